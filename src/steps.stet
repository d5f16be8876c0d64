// Finds the steps that a speaker's count moves in, since many round it down to a whole buffer.
//
// The differences between such counts are all multiples of the step, while jitter and drift soon
// leave those of an exact count with no common divisor.
import /share/sound { SampleRate }

const counts_per_clue = 8
const clues_per_slip = counts_per_clue - 3  // Each has to have two counts on either side of it.
const max_clues = 64

// Asks are 100 ms apart, so a divisor of that size or more says only that the count keeps time.
const largest_step = 90ms

pub type StepFinder { rate: SampleRate, counts: List<Size> = [], clues: List<Int> = [] }

pub fn StepFinder.new(rate: SampleRate) -> StepFinder { StepFinder { rate } }

pub fn StepFinder.add(edit self, count: Size) {
  @counts.push(count)
  if @counts.size > counts_per_clue { _ = @counts.remove(0) }
  if @counts.size < counts_per_clue or not @counts.is_sorted() { return }

  // Any one of them may be wild, so each is left out in turn.
  var clue = 0
  for wild in 0..@counts.size { clue = max(clue, common_step(@counts, without: wild)) }
  if not (0 < clue <= largest_step.ms() * @rate / 1000) { return }
  @clues.push(clue)
  if @clues.size > max_clues { _ = @clues.remove(0) }
}

// Returns the step in samples, which is 1 for an exact count. Returns none while the count has only
// ever kept perfect time, as it can for minutes if its step fits the time between asks.
pub fn StepFinder.step(self) -> Int? {
  if @clues.is_empty() { return none }

  // A hiccup that isn't a whole number of steps leaves a few clues that the step doesn't divide.
  var step = 0
  for clue in @clues { step = step.gcd(clue) }
  for clue in @clues {
    if clue > step and 4 * @clues.count(other => other % clue == 0) >= 3 * @clues.size {
      step = clue
    }
  }

  step
}

// A count that has slipped only once may have hiccuped instead, by several smaller steps.
pub fn StepFinder.is_sure(self) -> Bool { @clues.size >= 2 * clues_per_slip }

fn common_step(counts: [Size], without: Size) -> Int {
  first = counts[if without == 0 { 1 } else { 0 }]
  var step = 0
  for i, count in counts {
    if i != without { step = step.gcd(count - first) }
    if step == 1 { break }
  }

  step
}
