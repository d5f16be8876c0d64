// Several recordings, which are played one after another as if they were one.
import io
import /share/sound { Sample, SampleRate, silence }
import ./wav { Recording, Unplayable }

// What a read does when it comes to a file that has changed.
pub type IfChanged = refuse | give_silence

// Reads a recording, and deals with one that has changed. That's logged once, and again only if it
// has been read in between. It goes by name, since a file may be listed twice.
type Reader { if_changed: IfChanged, logged_as_changed: Set<Text> = Set() }

pub type Playlist { recordings: List<Recording>, pub readonly rate: SampleRate, reader: Reader }

// Opens every file now, so that a bad one is found before the music starts.
pub fn open(paths: [Path], if_changed: IfChanged = :refuse) -> Playlist {
  require not paths.is_empty()

  recordings = paths.map(path => wav.open(path))
  rate = recordings[0].rate()
  if recordings.first_where(recording => recording.rate() != rate) is some(odd) {
    fail Unplayable { file: odd.name(), problem: :other_rate }
  }

  Playlist { recordings, rate, reader: Reader { if_changed } }
}

pub fn Playlist.length(self) -> Size { @recordings.sum(recording => Int(recording.length)) }

pub fn Playlist.file_lengths(self) -> List<Size> { @recordings.map(recording => recording.length) }

// Whether there's a file with that number, and it has changed or can't be read. Files count from 1,
// as they do in a command.
pub fn Playlist.is_spoiled(self, number: Size) -> Bool {
  recording = @recordings.get(number - 1) else return false
  recording.has_changed() catch io.Error(_) { true }
}

// Returns fewer than `count` samples only where the music ends.
pub fn Playlist.read(edit self, start: Size, count: Size) -> List<Sample> {
  var samples = List<Sample>(), recording_start = 0
  for recording in @recordings {
    from = max(start - recording_start, 0)
    to = min(start + count - recording_start, recording.length)
    if from < to { samples.append(@reader.read(recording, from, to - from)) }
    recording_start += recording.length
  }

  samples
}

fn Reader.read(edit self, recording: Recording, start: Size, count: Size) -> List<Sample> {
  file = recording.name()
  if take recording.read(start, count) is some(samples) {
    @logged_as_changed.swap_remove(file)
    return samples
  }

  if @if_changed is :refuse { fail Unplayable { file, problem: :changed } }
  if @logged_as_changed.add(file) {
    Log.line("{file} has changed since the server started, so the rooms hear silence in its place")
  }

  List.filled(count, silence)
}
