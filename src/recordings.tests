// Makes recordings for the tests.
import /share/sound { Sample }

pub fn chunk(name: Str, body: [u8]) -> List<u8> {
  concat([name, u32(body.size).le_bytes(), body, List.filled(body.size % 2, u8(0))])
}

pub fn format_fields(rate: u32, channels: u16 = 2, bits: u16 = 16, tag: u16 = 1) -> List<u8> {
  var fields = List<u8>()
  fields.put_le16(tag)
  fields.put_le16(channels)
  fields.put_le32(rate)
  fields.put_le32(rate * channels * bits / 8)
  fields.put_le16(channels * bits / 8)
  fields.put_le16(bits)
  fields
}

pub fn riff(chunks: [u8]) -> List<u8> { chunk("RIFF", concat(["WAVE", chunks])) }

pub fn wav_file(rate: u32, samples: [Sample]) -> List<u8> {
  riff(chunk("fmt ", format_fields(rate)) + chunk("data", sound.to_pcm(samples)))
}

// Returns music whose samples are all different, so that a listener can tell where each came from.
pub fn numbered_samples(start: Int, count: Size) -> List<Sample> {
  List.filled_by(count, i => {
    Sample { left: i16.wrap(start + i), right: i16(1 + ((start + i) >> 16)) }
  })
}

// Returns where a numbered sample came from, or none for silence.
pub fn number_of(sample: Sample) -> Int? {
  if sample.right == 0 {
    none
  } else {
    ((Int(sample.right) - 1) << 16) + Int(u16.wrap(sample.left))
  }
}
