// Decides which packets go out on each tick, by their numbers.

// Limits on one tick, as multiples of what the music needs. A speaker has little room for a burst,
// and repairs mustn't swamp a network that's already losing packets.
const catch_up_speed = 4
const repair_speed = 2

pub type Pacer {
  pub readonly packets_per_tick: Size,
  pub readonly next: Size = 0,  // no packet from here on has been sent
  pub readonly repairs: List<Size> = [],
}
  claim every number in @repairs { number < @next }
  claim @repairs.is_sorted()

pub fn Pacer.new(packets_per_tick: Size) -> Pacer { Pacer { packets_per_tick } }

// Replaces the packets that are waiting for repair, since the newest report knows best.
pub fn Pacer.note_missing(edit self, missing: [Size]) {
  claim every number in missing {
    if number < @next { @repairs.has(number) }
  }

  claim every number in @repairs { missing.has(number) }

  @repairs = missing.filter(number => number < @next)
  @repairs.sort()
}

// Returns the packets to send now. Those before `first` are too late to be played, and those from
// `end` on are too early. A repair before `first_repair` would arrive too late.
pub fn Pacer.release(edit self, first: Size, first_repair: Size, end: Size) -> List<Size> {
  require first <= first_repair
  claim every number in result { first <= number < max(end, old @next) }
  claim result.size <= 6 * @packets_per_tick

  // A packet that could still be played is never passed over, whether it's new or lost.
  claim every number in max(first, old @next)..@next { result.has(number) }
  claim every number in old @repairs {
    if number >= first_repair { result.has(number) or @repairs.has(number) }
  }

  // A repair that would be late isn't sent, and so can't hold up another.
  claim every number in result { number >= min(first_repair, old @next) }

  // Nor is it put off. A repair waits only behind a full share of repairs that are due no later,
  // and a new packet only behind a full share of new ones.
  claim every waiting in @repairs {
    result.size >= 2 * @packets_per_tick
      and every i in 0..2 * @packets_per_tick { result[i] <= waiting }
  }

  claim @next >= min(end, max(first, old @next) + 4 * @packets_per_tick)

  var numbers = @repairs.filter(number => number >= first_repair)
  @repairs = numbers.split_off(min(repair_speed * @packets_per_tick, numbers.size))

  start = max(@next, first)
  @next = max(start, min(end, start + catch_up_speed * @packets_per_tick))
  numbers + List.filled_by(@next - start, i => Size(start + i))
}

test "each packet goes out once, and a backlog goes out gradually" {
  var pacer = Pacer.new(1)
  expect pacer.release(0, 0, 2) == [0, 1]
  expect pacer.release(0, 0, 2) == []
  expect pacer.release(0, 0, 8) == [2, 3, 4, 5]
  expect pacer.release(7, 7, 9) == [7, 8]
}

test "the most urgent repairs go first, and they don't hold up new packets" {
  var pacer = Pacer.new(1)
  for _ in 0..2 { _ = pacer.release(0, 0, 8) }
  pacer.note_missing([6, 0, 4, 2, 99])
  expect pacer.release(1, 1, 9) == [2, 4, 8]
  expect pacer.release(1, 1, 9) == [6]
  expect pacer.release(1, 1, 9) == []
}

test "a repair that would be late gives up its turn" {
  var pacer = Pacer.new(1)
  for _ in 0..2 { _ = pacer.release(0, 0, 8) }
  pacer.note_missing([1, 2, 3, 4])
  expect pacer.release(1, 3, 9) == [3, 4, 8]
}

test "a packet that has turned up isn't sent again" {
  var pacer = Pacer.new(1)
  _ = pacer.release(0, 0, 4)
  pacer.note_missing([1, 2])
  pacer.note_missing([2])
  expect pacer.release(0, 0, 4) == [2]
}
