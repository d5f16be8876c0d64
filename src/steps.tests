import random

// Returns the step that's found in a hundred reports at 48,000 samples a second.
fn step_of(count: fn(Int) -> Int) -> Int? {
  var finder = StepFinder.new(48_000)
  for i in 0..100 { finder.add(count(i)) }
  finder.step()
}

type Step = Int where 1 <= it <= 1200

test "a step is found wherever the count starts, and whatever one wild count says" (
  step: Step,
  start: u32,
  wild_at: u8,
  wild: u32,
) {
  // Each report is read up to two steps late, so the count can't keep perfect time.
  var rng = random.new(u64(start))
  honest = List.filled_by(100, i => start + (4800 * i + rng.below(2 * step)) / step * step)
  expect step_of(i => if i == wild_at { wild } else { honest[i] }) == step
}

test "a count that keeps perfect time shows no step, even with lost reports or a wild one" {
  expect step_of(i => 4800 * i) is none
  expect step_of(i => 4800 * (i + i / 7)) is none
  expect step_of(i => 4800 * i - (if i == 50 { 960 } else { 0 })) is none
  expect step_of(_ => 77) is none
}

test "one slip shows the step, and a stall doesn't hide it" {
  expect step_of(i => 4800 * i - (if i > 50 { 1 } else { 0 })) == 1
  expect step_of(i => 4800 * i - (if i > 50 { 1200 } else { 0 })) == 1200
  expect step_of(i => 4800 * i - (if i > 70 { 1200 } else if i > 30 { 240 } else { 0 })) == 240
  expect step_of(i => 4800 * i / 256 * 256 - (if i > 80 { 1441 } else { 0 })) == 256
}

test "it takes a second slip to be sure" {
  var finder = StepFinder.new(48_000)
  for i in 0..150 {
    finder.add(4800 * i - 480 * (i / 50))
    if i <= 100 { expect not finder.is_sure() }
  }

  expect finder.is_sure()
}
