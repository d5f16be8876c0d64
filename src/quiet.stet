// Finds where a waveform is quietest.
import /share/sound { Sample }

// A loud note passes through zero too, and is steepest there. So a place is judged by this many
// samples on each side of it, as well as its own.
pub const reach = 16

pub data Place { at: Size, loudness: Int }

pub spec fn loudness_at(samples: [Sample], at: Int) -> Int {
  samples[at - reach..at + reach + 1].sum(
    sample => Int(sample.left).abs() + Int(sample.right).abs()
  )
}

pub spec fn is_quietest(samples: [Sample], at: Int) -> Bool {
  reach <= at < samples.size - reach and every other in reach..samples.size - reach {
    loudness_at(samples, at) <= loudness_at(samples, other)
  }
}

fn level(sample: Sample) -> Int { Int(sample.left).abs() + Int(sample.right).abs() }

pub fn quietest(samples: [Sample]) -> Place {
  require samples.size > 2 * reach
  claim is_quietest(samples, result.at)
  claim result.loudness == loudness_at(samples, result.at)

  var loudness = samples[..2 * reach + 1].sum(sample => level(sample))
  var best = Place { at: reach, loudness }
  for at in reach + 1..samples.size - reach {
    invariant loudness == loudness_at(samples, at - 1)
    invariant reach <= best.at < at and best.loudness == loudness_at(samples, best.at)
    invariant every other in reach..at { best.loudness <= loudness_at(samples, other) }

    loudness += level(samples[at + reach]) - level(samples[at - reach - 1])
    if loudness < best.loudness { best = Place { at, loudness } }
  }

  best
}

test "a soft passage is preferred to a loud note's zero crossing" {
  samples = List.filled_by(400, i => {
    level = if 300 <= i < 333 { 5 } else { (i % 8 - 4) * 1000 }
    Sample { left: i16(level), right: 0 }
  })

  expect quietest(samples) == Place { at: 316, loudness: 165 }
}

test "both channels count, and so does the loudest negative level" {
  samples = List.filled_by(100, i => {
    if i < 67 { Sample { left: 0, right: -32_768 } } else { Sample { left: 9, right: -9 } }
  })

  expect quietest(samples).at == 83
}
