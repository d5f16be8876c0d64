import io
import random { Rng }
import system { FakeDisk }
import ./recordings { chunk, format_fields, numbered_samples, riff, wav_file }

with Fs, Disk, FileInfo, FileControl = FakeDisk.new()

fn open_file(take bytes: List<u8>) -> Playlist {
  Fs.files["a.wav"] = bytes
  open(["a.wav"])
}

fn with_format(fields: [u8]) -> List<u8> {
  riff(chunk("fmt ", fields) + chunk("data", [1, 0, 2, 0]))
}

test "any part of the music can be read, across the ends of files" {
  Fs.files["a.wav"] = wav_file(8000, numbered_samples(0, 3))
  Fs.files["b.wav"] = wav_file(8000, numbered_samples(3, 1))
  Fs.files["c.wav"] = wav_file(8000, numbered_samples(4, 3))
  var playlist = open(["a.wav", "b.wav", "c.wav"])
  expect playlist.length() == 7 and playlist.rate == 8000

  start = each(0..=8)
  count = each(0..=8)
  expect playlist.read(start, count) == numbered_samples(start, min(count, max(7 - start, 0)))
}

test "mono plays in both channels, and other chunks are skipped" {
  format = chunk("fmt ", format_fields(44_100, channels: 1))
  var playlist =
    open_file(riff(chunk("LIST", "odd") + format + chunk("data", [1, 0, 2, 0]) + format))
  expect playlist.read(1, 9) == [Sample { left: 2, right: 2 }]
}

test "an extensible format is played if it holds PCM" {
  fields = format_fields(48_000, tag: 0xFFFE) + List.filled(8, u8(0))
  expect open_file(with_format(fields + [1] + List.filled(15, u8(0)))).length() == 1
  expect open_file(with_format(fields + [3] + List.filled(15, u8(0)))) fails Unplayable {
    problem: :not_pcm,
    ..,
  }
}

test "sound of an unknown size runs to the end of the file" {
  var bytes = wav_file(8000, numbered_samples(0, 5))
  for at in 40..44 { bytes[at] = 0xFF }
  var playlist = open_file(bytes)
  expect playlist.read(0, 9) == numbered_samples(0, 5)
}

test "a file that can't be played is refused, with the reason" {
  (bytes, problem) = each(
    (concat(["ID3 and then an MP3"]), wav.Problem.not_wav),
    (riff(chunk("data", [1, 0, 2, 0])), wav.Problem.not_wav),
    (with_format(format_fields(8000, bits: 24)), wav.Problem.not_pcm),
    (with_format(format_fields(8000, channels: 6)), wav.Problem.not_pcm),
    (with_format(format_fields(7999)), wav.Problem.bad_rate),
    (wav_file(8000, []), wav.Problem.no_sound),
    (copy wav_file(8000, numbered_samples(0, 2))[..51], wav.Problem.cut_off),
  )
  expect open_file(bytes) fails Unplayable(refusal) and refusal.problem == problem
}

test "files with different rates are refused" {
  Fs.files["a.wav"] = wav_file(44_100, numbered_samples(0, 1))
  Fs.files["b.wav"] = wav_file(48_000, numbered_samples(0, 1))
  expect open(["a.wav", "b.wav"]) fails Unplayable { file: "b.wav", problem: :other_rate }
}

test "a damaged header is refused, or else all of its sound can be read" (at: u8, byte: u8) {
  var bytes = wav_file(8000, numbered_samples(0, 4))
  bytes[Int(at) % 44] = byte
  var playlist = open_file(bytes) catch Unplayable(_) { return }
  expect playlist.read(0, 99).size == playlist.length()
}

// A WAV file, by its parts. Every byte of its sound is `level`.
data Layout {
  rate: u32,
  channels: u16,
  bits: u16,
  tag_before: Size,  // the size of a chunk before the sound
  sound_size: Size,
  is_size_stated: Bool,
  extra: Int,  // how many bytes come after the sound, or are missing from its end
  level: u8,
}

fn Layout.bytes(self) -> List<u8> {
  format = chunk("fmt ", format_fields(@rate, @channels, @bits))
  size: u32 = if @is_size_stated { u32(@sound_size) } else { 0xFFFF_FFFF }
  tag = chunk("LIST", List.filled(@tag_before, @level))
  riff(concat([tag, format, "data", size.le_bytes(), List.filled(@sound_size + @extra, @level)]))
}

fn Layout.length(self) -> Int {
  (if @is_size_stated { @sound_size } else { @sound_size + @extra }) / (2 * Int(@channels))
}

// A file has changed if its format, or the place or length of its sound, is different, or if it's
// too short to hold that sound. This shares nothing with `Recording.has_changed`.
fn Layout.is_changed_from(self, was: Layout) -> Bool {
  (@rate, @channels, @bits) != (was.rate, was.channels, was.bits)
    or @tag_before != was.tag_before
    or @length() != was.length()
    or (@is_size_stated and @extra < 0)
}

// Returns a layout that's often like this one, with another sound.
fn Layout.varied(self, edit rng: Rng) -> Layout {
  var layout = Layout { ..self, level: @level + 1 }
  for _ in 0..rng.below(3) {
    match rng.below(7) {
      0 => layout.rate = u32([8000, 44_100][rng.below(2)])
      1 => layout.channels = u16([1, 2][rng.below(2)])
      2 => layout.bits = u16([16, 24][rng.below(2)])
      3 => layout.tag_before = 4 * rng.below(3)
      4 => layout.sound_size = 4 * (2 + rng.below(3))
      5 => layout.is_size_stated = not layout.is_size_stated
      else => layout.extra = 4 * (rng.below(3) - 1)
    }
  }

  layout
}

const plain = Layout {
  rate: 8000,
  channels: 2,
  bits: 16,
  tag_before: 4,
  sound_size: 12,
  is_size_stated: true,
  extra: 0,
  level: 1,
}

test "whatever is copied over a file, it's read if it hasn't changed, and no part of it if it has" {
  var rng = random.new(u64(each(0..1000)))
  was = plain.varied(edit rng)
  var playlist = open_file(was.bytes()) catch Unplayable(_) { return }
  now = was.varied(edit rng)
  Fs.files["a.wav"] = now.bytes()
  place = rng.below(was.length())
  expect playlist.is_spoiled(1) == now.is_changed_from(was)
  if now.is_changed_from(was) {
    expect playlist.read(place, 1) fails Unplayable(_)
  } else {
    level = 0x101 * i16(now.level)
    expect playlist.read(place, 1) == [Sample { left: level, right: level }]
  }
}

test "a file that's renamed over a listed one is ignored" {
  var playlist = open_file(wav_file(8000, numbered_samples(0, 5)))
  Fs.files["b.wav"] = wav_file(44_100, numbered_samples(9, 2))
  io.rename("b.wav", "a.wav")
  expect playlist.read(0, 9) == numbered_samples(0, 5)
}

test "a file that only has a great deal added after its sound hasn't changed" {
  var playlist = open_file(wav_file(8000, numbered_samples(0, 5)))
  Fs.files["a.wav"] = wav_file(8000, numbered_samples(0, 5)) + List.filled(33_000_000, u8(0))
  expect playlist.read(0, 9) == numbered_samples(0, 5)
}

test "only a changed file is silent, and it's named once each time that it changes" {
  for i, name in ["a.wav", "b.wav", "c.wav"] {
    Fs.files[name] = wav_file(8000, numbered_samples(2 * i, 2))
  }

  var playlist = open(["a.wav", "b.wav", "c.wav"], :give_silence)
  for changes in 1..=2 {
    Fs.files["b.wav"] = wav_file(8000, numbered_samples(2, 3))
    for _ in 0..3 {
      expect playlist.read(1, 4)
        == numbered_samples(1, 1) + [silence, silence] + numbered_samples(4, 1)
    }

    Fs.files["b.wav"] = wav_file(8000, numbered_samples(2, 2))
    expect playlist.read(1, 4) == numbered_samples(1, 4) and Log.line.calls.size == changes
  }
}

test "a file that only loses half a sample from its end hasn't changed, though it couldn't be opened" {
  bytes = Layout { ..plain, sound_size: 14 }.bytes()
  var playlist = open_file(bytes)
  Fs.files["a.wav"] = bytes[..bytes.size - 2]
  expect playlist.read(0, 9).size == 3
  expect open(["a.wav"]) fails Unplayable { problem: :cut_off, .. }
}
