// Several recordings, which are played one after another as if they were one.
import /share/sound { Sample, SampleRate }
import ./wav { Recording, Unplayable }

pub type Playlist { recordings: List<Recording>, pub readonly rate: SampleRate }

// Opens every file now, so that a bad one is found before the music starts.
pub fn open(paths: [Path]) -> Playlist {
  require not paths.is_empty()

  recordings = paths.map(path => wav.open(path))
  rate = recordings[0].rate()
  if recordings.first_where(recording => recording.rate() != rate) is some(odd) {
    fail Unplayable { file: odd.name(), problem: :other_rate }
  }

  Playlist { recordings, rate }
}

pub fn Playlist.length(self) -> Size { @recordings.sum(recording => Int(recording.length)) }

pub fn Playlist.file_lengths(self) -> List<Size> { @recordings.map(recording => recording.length) }

// Returns fewer than `count` samples only where the music ends.
pub fn Playlist.read(self, start: Size, count: Size) -> List<Sample> {
  var samples = List<Sample>(), recording_start = 0
  for recording in @recordings {
    from = max(start - recording_start, 0)
    to = min(start + count - recording_start, recording.length)
    if from < to { samples.append(recording.read(from, to - from)) }
    recording_start += recording.length
  }

  samples
}
