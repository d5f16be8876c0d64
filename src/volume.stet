// A room's volume, which slides at the slope of a fade.
import /share/sound { Sample, SampleRate }

pub type Percent = Int where 0 <= it <= 100

// The samples that it takes to go from full level to silence, or back.
pub fn fade_length(rate: SampleRate) -> Size { 2 * rate }

// A level is a percentage times the length of a fade, so it moves by this much in each sample.
const slope = 100

pub type Volume { pub readonly rate: SampleRate, since: Size = 0, from: Size, to: Size }
  claim @from <= @full() and @to <= @full()

pub fn Volume.new(percent: Percent, rate: SampleRate) -> Volume {
  Volume { rate, from: percent * fade_length(rate), to: percent * fade_length(rate) }
}

// The level that leaves a sample untouched.
pub fn Volume.full(self) -> Size { slope * fade_length(@rate) }

pub fn Volume.level_at(self, position: Size) -> Size {
  claim result <= @full()

  moved = slope * max(position - @since, 0)
  @to.clamp(@from - moved, @from + moved)
}

pub fn Volume.slide_to(edit self, percent: Percent, position: Size) {
  // There's no jump, and two seconds later it has got there.
  claim @level_at(position) == (old self).level_at(position)
  claim every later: Size {
    if later >= position + 2 * @rate { 100 * @level_at(later) == percent * @full() }
  }

  self = Volume {
    ..self,
    since: position,
    from: @level_at(position),
    to: percent * fade_length(@rate),
  }
}

// Multiplies the sample by `level / full`.
pub fn scaled(sample: Sample, level: Size, full: Size) -> Sample {
  require level <= full, full > 0
  claim result.left == sample.left * level / full and result.right == sample.right * level / full
  claim if level == 0 { result == Sample { left: 0, right: 0 } }
  claim if level == full { result == sample }

  if level == full { return sample }
  Sample { left: i16(sample.left * level / full), right: i16(sample.right * level / full) }
}

expect scaled(Sample { left: 10_000, right: -10_000 }, 2, 5) == Sample { left: 4000, right: -4000 }

expect scaled(Sample { left: 32_767, right: -32_768 }, 1, 2)
  == Sample { left: 16_383, right: -16_384 }

test "a volume slides at the slope of a fade, and a new one goes on from the level reached" {
  var volume = Volume.new(100, rate: 48_000)
  volume.slide_to(40, 1000)
  percents = [1000, 1960, 58_599, 58_600, 1 << 50].map(at => F64(volume.level_at(at)) / 96_000.0)
  expect percents[..2] == [100.0, 99.0] and percents[2] > 40.0 and percents[3..] == [40.0, 40.0]

  volume.slide_to(90, 49_000)
  expect [49_000, 58_600, 87_400, 99_000].map(at => volume.level_at(at) / 96_000)
    == [50, 60, 90, 90]
}

test "a percentage is exact at any rate" (percent: Percent) {
  var volume = Volume.new(0, rate: 11_025)
  volume.slide_to(percent, 0)
  expect scaled(Sample { left: 100, right: 0 }, volume.level_at(22_050), volume.full()).left
    == percent
}
