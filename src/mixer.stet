// Makes each room's sound from the music and the operator's commands. A *position* counts the
// samples on the timeline, pauses included, and a *place* counts those of the music alone.
//
// Rooms read their sound a little ahead, and each in its own blocks. So a command is written down
// with its position, and every room finds it there.
import /share/sound { Sample, SampleRate }
import /share/wire { RoomName }
import ./deck { Deck, Passage }
import ./volume { Percent, Volume }

const silence = Sample { left: 0, right: 0 }

// Files count from 1.
pub type Command =
  | pause
  | play
  | play_from(file: Size)
  | only(file: Size)
  | volume(percent: Percent, room: Text)

pub type Unknown = no_such_file | no_such_room

// What's heard at one position.
pub data Progress { is_paused: Bool, file: Size, seconds: Size }

// How things stand at a position, after any commands there. It holds until the next cue.
data Cue { at: Size, deck: Deck, volumes: Map<Text, Volume> }

pub type Mixer {
  rate: SampleRate,
  files: List<Passage>,
  cues: List<Cue>,
  pub readonly fixed_until: Size = 0,  // No command can change the sound before this position.
}

pub fn Mixer.new(rate: SampleRate, file_lengths: [Size], rooms: [RoomName]) -> Mixer {
  require not file_lengths.is_empty(), file_lengths.all(length => length > 0)

  var files = List<Passage>(), end = 0
  for length in file_lengths {
    files.push(Passage { start: end, end: end + length })
    end += length
  }

  var volumes = Map<Text, Volume>()
  for room in rooms { volumes[room] = Volume.new(100, rate) }
  deck = Deck.new(Passage { start: 0, end }, volume.fade_length(rate))
  Mixer { rate, files, cues: [Cue { at: 0, deck, volumes }] }
}

fn Mixer.cue_index(self, position: Size) -> Size {
  @cues.find_last_where(cue => cue.at <= position) else panic("that position was forgotten")
}

fn Cue.deck_at(self, position: Size) -> Deck { @deck.after(position - @at) }

fn Mixer.file(self, number: Size) -> Passage {
  @files.get(number - 1) else fail Unknown.no_such_file
}

// The command takes effect at `position`, or as soon after as the sound can still be changed.
pub fn Mixer.obey(edit self, command: Command, position: Size) {
  at = max(position, @fixed_until)
  latest = @cues[@cues.size - 1]
  var deck = latest.deck_at(at), volumes = copy latest.volumes
  match command {
    :pause => deck.pause()
    :play => deck.play(is_at_file_start: @files.any(file => file.start == deck.place))
    :play_from(number) =>
      deck.choose(Passage { start: @file(number).start, end: @file(@files.size).end })
    :only(number) => deck.choose(@file(number))
    :volume(percent, room) => {
      edit level = volumes.get(room) else fail Unknown.no_such_room

      // Before the first sample, there's no earlier level to slide from.
      if at == 0 { level = Volume.new(percent, @rate) } else { level.slide_to(percent, at) }
    }
  }

  if latest.at == at { _ = @cues.pop() }
  @cues.push(Cue { at, deck, volumes })
  @fixed_until = at
}

// Returns that much of a room's sound. `read` takes a place and a count, and returns that much
// music.
pub fn Mixer.read<E>(
  edit self,
  room: Str,
  start: Size,
  count: Size,
  read: fn(Size, Size) -> List<Sample> fails E,
) -> List<Sample> fails E {
  @fixed_until = max(@fixed_until, start + count)
  var samples = List<Sample>()
  while samples.size < count {
    position = start + samples.size
    index = @cue_index(position)
    end = if @cues.get(index + 1) is some(next) {
      min(next.at, start + count)
    } else {
      start + count
    }

    samples.append(@cues[index].read_run(room, position, end - position, read))
  }

  samples
}

// Returns up to `count` samples. It stops early where the deck pauses or starts another passage.
fn Cue.read_run<E>(
  self,
  room: Str,
  position: Size,
  count: Size,
  read: fn(Size, Size) -> List<Sample> fails E,
) -> List<Sample> fails E {
  deck = @deck_at(position)
  if deck.is_paused() { return List.filled(count, silence) }

  level = @volumes.get(room) else panic("every room has a volume")
  length = min(count, deck.run_length())
  music = read(deck.place, length)
  List.filled_by(length, i => {
    volume.scaled(
      music[i],
      deck.level_after(i) * level.level_at(position + i),
      deck.full * level.full(),
    )
  })
}

// There's no position until the timeline starts.
pub fn Mixer.progress(self, position: Size?) -> Progress {
  at = position else return Progress { is_paused: true, file: 1, seconds: 0 }
  deck = @cues[@cue_index(at)].deck_at(at)
  file = @files.count(file => file.start <= deck.place)
  Progress {
    is_paused: deck.is_paused(),
    file,
    seconds: (deck.place - @files[file - 1].start) / @rate,
  }
}

// Nothing before `position` may be read or asked about afterward.
pub fn Mixer.forget_before(edit self, position: Size) {
  @cues.remove_range(0, @cue_index(position))
}
