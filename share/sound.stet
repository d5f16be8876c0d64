// Sound, as the server and its speakers hold it.

// One instant of sound. Both channels are always inserted or dropped together.
pub data Sample { left: i16, right: i16 }

pub const silence = Sample { left: 0, right: 0 }

pub type SampleRate = Int where 8_000 <= it <= 192_000

pub const bytes_per_sample = 4

// Writes 16-bit little-endian PCM, left channel first.
pub fn to_pcm(samples: [Sample]) -> List<u8> {
  var bytes = List<u8>()
  bytes.reserve(samples.size * bytes_per_sample)
  for sample in samples {
    bytes.put_le16(u16.wrap(sample.left))
    bytes.put_le16(u16.wrap(sample.right))
  }

  bytes
}

pub fn from_stereo_pcm(bytes: [u8]) -> List<Sample> {
  require bytes.size % bytes_per_sample == 0

  List.filled_by(bytes.size / bytes_per_sample, i => {
    Sample { left: level_at(bytes, 4 * i), right: level_at(bytes, 4 * i + 2) }
  })
}

// Puts the same sound in both channels.
pub fn from_mono_pcm(bytes: [u8]) -> List<Sample> {
  require bytes.size % 2 == 0

  List.filled_by(bytes.size / 2, i => {
    level = level_at(bytes, 2 * i)
    Sample { left: level, right: level }
  })
}

fn level_at(bytes: [u8], at: Int) -> i16 { i16.wrap(u16(bytes[at]) | (u16(bytes[at + 1]) << 8)) }

expect to_pcm([Sample { left: 258, right: -2 }]) == [2, 1, 254, 255]
expect from_mono_pcm([254, 255]) == [Sample { left: -2, right: -2 }]

test "samples read back from PCM" (samples: List<Sample>) {
  expect from_stereo_pcm(to_pcm(samples)) == samples
}
