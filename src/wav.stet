// Reads a WAV file a piece at a time, since hours of music needn't fit in memory.
import io
import /share/sound { Sample, SampleRate }

const pcm_tag: u16 = 1
const extensible_tag: u16 = 0xFFFE  // The real tag then comes later in the chunk.
const longest_format_chunk = 40

// A program that wrote to a pipe couldn't go back and fill in the size.
const unknown_size: u32 = 0xFFFF_FFFF

// Tags and pictures may follow the sound. More than this is taken for sound that wasn't counted.
const most_bytes_after_sound = 32_000_000

pub table Problem | message: Literal {
  not_wav         | "it isn't a WAV file"
  not_pcm         | "only 16-bit PCM, in mono or stereo, can be played"
  bad_rate        | "its sample rate isn't from 8,000 to 192,000"
  no_sound        | "it has no sound"
  cut_off         | "it ends too soon"
  outgrown        | "it's much longer than its header says, as can happen over 4 GB"
  other_rate      | "its sample rate isn't that of the first file"
  changed         | "it has changed since the server started"
}

pub data Unplayable { file: Text, problem: Problem }

Unplayable is Shown {
  fn text(self) -> LogLine { "can't play {@file}: {@problem.message}" }
}

table Channels | bytes_per_sample: Int {
  mono         | 2
  stereo       | 4
}

data Format { channels: Channels, rate: SampleRate }

data Header { format: Format, data_offset: Int, stated_size: u32 }

pub type Recording {
  file: io.File,
  format: Format,
  data_offset: Int,
  pub readonly length: Size,  // in samples
}

pub fn Recording.rate(self) -> SampleRate { @format.rate }

pub fn Recording.name(self) -> Str { @file.name }

pub fn open(path: Path) -> Recording {
  file = io.open(path)
  (format, data_offset, length) = find_sound(file) catch Problem(problem) {
    fail Unplayable { file: file.name, problem }
  }

  Recording { file, format, data_offset, length }
}

// Returns the format, the offset of the first sample, and the number of samples.
fn find_sound(file: io.File) -> (Format, Int, Size) {
  Header { format, data_offset, stated_size } = read_header(file, Int.max_value())
  length = sound_size(stated_size, file.size() - data_offset) / format.channels.bytes_per_sample
  if length <= 0 { fail Problem.no_sound }
  (format, data_offset, length)
}

// Looks for the sound only as far as the offset `end`.
fn read_header(file: io.File, end: Int) -> Header {
  start = file.read_exact(0, 12) else fail Problem.not_wav
  if not start.starts_with("RIFF") or not start.ends_with("WAVE") { fail Problem.not_wav }

  var format: Format? = none, offset = start.size
  while offset < end {
    chunk = file.read_exact(offset, 8) else fail Problem.no_sound
    size = chunk.le32(4) else panic("a chunk's header ends with its size")
    offset += chunk.size
    if chunk.starts_with("fmt ") {
      fields = file.read_exact(offset, min(Int(size), longest_format_chunk))
      format = parse_format(fields else fail Problem.cut_off)
    } else if chunk.starts_with("data") {
      found = format else fail Problem.not_wav
      return Header { format: found, data_offset: offset, stated_size: size }
    }

    offset += Int(size).round_up(2)
  }

  fail Problem.no_sound
}

// Returns how many bytes of sound a header promises, whether or not the file has them.
fn promised_size(stated: u32, rest_of_file: Int) -> Int {
  if stated == unknown_size { rest_of_file } else { Int(stated) }
}

// Returns how many of the bytes that are left are sound, given the size that the header states.
fn sound_size(stated: u32, rest_of_file: Int) -> Int fails Problem {
  // Whatever the header says, all that's played is there, and little that's there is left out.
  claim if succeeds { 0 <= rest_of_file - result <= 32_000_000 }

  // A header that's right is believed.
  claim if stated != unknown_size and 0 <= rest_of_file - stated <= 32_000_000 {
    succeeds and result == stated
  }

  size = promised_size(stated, rest_of_file)
  if size > rest_of_file { fail :cut_off }
  if rest_of_file - size > most_bytes_after_sound { fail :outgrown }
  size
}

expect sound_size(unknown_size, 5_000_000_000) == 5_000_000_000
expect sound_size(u32.wrap(5_000_000_000), 5_000_000_000) fails :outgrown
expect sound_size(0x7FFF_F000, 3_000_000_000) fails :outgrown  // a placeholder for the size

fn parse_format(fields: [u8]) -> Format fails Problem {
  tag = if fields.le16(0) == extensible_tag { fields.le16(24) } else { fields.le16(0) }
  if tag != pcm_tag or fields.le16(14) != 16 { fail :not_pcm }
  channels: Channels = match fields.le16(2) {
    some(1) => :mono
    some(2) => :stereo
    else => fail :not_pcm
  }

  rate = fields.le32(4) else fail :not_pcm
  Format { channels, rate: SampleRate.of(Int(rate)) else fail :bad_rate }
}

// Whether its format, or the place or length of its sound, isn't what it was when it was opened, or
// it's too short to hold that sound.
pub fn Recording.has_changed(self) -> Bool {
  header = read_header(@file, end: @data_offset) catch Problem(_) { return true }
  width = @format.channels.bytes_per_sample
  rest_of_file = @file.size() - @data_offset

  // This isn't `sound_size`, which judges whether a new file's header can be believed. A header
  // that was believed still holds, however much is added after the sound, and only whole samples of
  // that have to be there.
  size = promised_size(header.stated_size, rest_of_file)
  (header.format, header.data_offset, size / width) != (@format, @data_offset, @length)
    or rest_of_file < @length * width
}

// Returns none if the file has changed.
pub fn Recording.read(self, start: Size, count: Size) -> List<Sample>? {
  require start + count <= @length

  // A copy over the file can begin or end during the read, so it's checked on both sides.
  if @has_changed() { return none }
  width = @format.channels.bytes_per_sample
  bytes = try @file.read_exact(@data_offset + start * width, count * width)
  if @has_changed() { return none }
  match @format.channels {
    :mono => sound.from_mono_pcm(bytes)
    :stereo => sound.from_stereo_pcm(bytes)
  }
}
