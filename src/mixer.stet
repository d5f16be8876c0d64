// Makes each room's sound from the music and the operator's commands. A *position* counts the
// samples on the timeline, pauses included, and a *place* counts those of the music alone.
//
// Rooms read their sound a little ahead, and each in its own blocks. So a command is written down
// with its position, and every room finds it there.
import /share/sound { Sample, SampleRate, silence }
import /share/wire { RoomName }
import ./deck { Deck, Passage }
import ./delay { Pause }
import ./volume { Percent, Volume }

// Files count from 1.
pub type Command =
  | pause
  | play
  | play_from(file: Size)
  | only(file: Size)
  | volume(percent: Percent, room: Text)

pub type Unknown = no_such_file | no_such_room

// What's heard at one position.
pub data Progress { is_paused: Bool, file: Size, seconds: Size }

// How things stand at a position, after any commands there. It holds until the next cue.
data Cue { at: Size, deck: Deck, volumes: Map<Text, Volume> }

pub type Mixer {
  rate: SampleRate,
  files: List<Passage>,
  cues: List<Cue>,
  pub readonly fixed_until: Size = 0,  // No command can change the sound before this position.
}
  claim not @cues.is_empty() and every cue in @cues { cue.at <= @fixed_until }
  claim every i in 0..@cues.size, j in i + 1..@cues.size { @cues[i].at < @cues[j].at }
  claim every cue in @cues {
    cue.deck.full == 2 * @rate and every _, level in cue.volumes { level.rate == @rate }
  }

  // What one room has been given can't be changed for another.
  claim every method {
    @fixed_until >= old @fixed_until and every position in @cues[0].at..old @fixed_until {
      identical(@cue_at(position), (old self).cue_at(position))
    }
  }

spec fn Mixer.cue_at(self, position: Int) -> Cue? { @cues.last_where(cue => cue.at <= position) }

// Whether the music is paused there, or the room's volume is 0.
spec fn Cue.is_silent(self, room: Str, position: Int) -> Bool {
  Size.of(position) is some(at)
    and at >= @at
    and (@deck_at(at).is_paused()
      or (@volumes.get(room) is some(level) and level.level_at(at) == 0))
}

// Whether it's the music from the deck's place, times the fade and the room's volume.
spec fn Cue.gives(self, room: Str, position: Int, music: [Sample], sample: Sample) -> Bool {
  at = Size.of(position) else return false
  if at < @at { return false }
  deck = @deck_at(at)
  if deck.is_paused() { return sample == silence }
  level = @volumes.get(room) else return false
  source = music.get(deck.place) else return false
  gain = deck.level_after(0) * level.level_at(at)
  full = deck.full * level.full()
  full > 0
    and sample.left == source.left * gain / full
    and sample.right == source.right * gain / full
}

// Whether each read so far gave the part of this music that it was asked for.
spec fn reads_are_of(music: [Sample]) -> Bool {
  every read_music(start, count, _) returned part {
    start + count <= music.size and part == music[start..start + count]
  }
}

// A claim can't name a callback's calls, so they all go through here.
fn read_music<E>(
  start: Size,
  count: Size,
  read: fn(Size, Size) -> List<Sample> fails E,
) -> List<Sample> fails E {
  read(start, count)
}

pub fn Mixer.new(rate: SampleRate, file_lengths: [Size], rooms: [RoomName]) -> Mixer {
  require not file_lengths.is_empty(), file_lengths.all(length => length > 0)

  var files = List<Passage>(), end = 0
  for length in file_lengths {
    files.push(Passage { start: end, end: end + length })
    end += length
  }

  var volumes = Map<Text, Volume>()
  for room in rooms { volumes[room] = Volume.new(100, rate) }

  deck = Deck.new(Passage { start: 0, end }, volume.fade_length(rate))
  Mixer { rate, files, cues: [Cue { at: 0, deck, volumes }] }
}

fn Mixer.cue_index(self, position: Size) -> Size {
  @cues.find_last_where(cue => cue.at <= position) else panic("that position was forgotten")
}

fn Cue.deck_at(self, position: Size) -> Deck { @deck.after(position - @at) }

fn Mixer.file(self, number: Size) -> Passage {
  @files.get(number - 1) else fail Unknown.no_such_file
}

// The command takes effect at `position`, or as soon after as the sound can still be changed.
pub fn Mixer.obey(edit self, command: Command, position: Size) {
  claim if fails { identical(self, old self) }
  claim if succeeds { @fixed_until == max(position, old @fixed_until) }

  // Unless it chooses a file, a command leaves the music's place, its stop and its level as they
  // were.
  claim if succeeds and command is :pause | :play | :volume(_, _) {
    @cue_at(@fixed_until) is some(cue)
      and (old self).cue_at(@fixed_until) is some(earlier)
      and cue.at == @fixed_until
      and cue.deck.place == earlier.deck_at(@fixed_until).place
      and cue.deck.stop == earlier.deck_at(@fixed_until).stop
      and cue.deck.level == earlier.deck_at(@fixed_until).level
  }

  // Two seconds after `pause` or `volume 0`, there's silence until another command.
  claim if succeeds and @cue_at(@fixed_until) is some(cue) {
    every later: Size, room: Text {
      if later >= cue.at + 2 * @rate
          and (command is :pause or (command is :volume(0, named) and named == room)) {
        cue.is_silent(room, later)
      }
    }
  }

  at = max(position, @fixed_until)
  latest = @cues[@cues.size - 1]
  var deck = latest.deck_at(at), volumes = copy latest.volumes
  match command {
    :pause => deck.pause()
    :play => deck.play(is_at_file_start: @files.any(file => file.start == deck.place))
    :play_from(number) =>
      deck.choose(Passage { start: @file(number).start, end: @file(@files.size).end })
    :only(number) => deck.choose(@file(number))
    :volume(percent, room) => {
      edit level = volumes.get(room) else fail Unknown.no_such_room

      // Before the first sample, there's no earlier level to slide from.
      if at == 0 { level = Volume.new(percent, @rate) } else { level.slide_to(percent, at) }
    }
  }

  if latest.at == at { _ = @cues.pop() }
  @cues.push(Cue { at, deck, volumes })
  @fixed_until = at
}

// Returns that much of a room's sound. `read` takes a place and a count, and returns that much
// music.
pub fn Mixer.read<E>(
  edit self,
  room: Str,
  start: Size,
  count: Size,
  read: fn(Size, Size) -> List<Sample> fails E,
) -> List<Sample> fails E {
  claim identical(@cues, old @cues) and @fixed_until >= start + count
  claim if succeeds { result.size == count }

  // A pause or a volume of 0 is silent, whatever `read` gives.
  claim if succeeds {
    every i in 0..count {
      if @cue_at(start + i) is some(cue) and cue.is_silent(room, start + i) { result[i] == silence }
    }
  }

  claim if succeeds {
    every music: List<Sample> {
      if reads_are_of(music) {
        every i in 0..count {
          @cue_at(start + i) is some(cue) and cue.gives(room, start + i, music, result[i])
        }
      }
    }
  }

  @fixed_until = max(@fixed_until, start + count)
  var samples = List<Sample>()
  while samples.size < count {
    invariant samples.size <= count
    invariant every i in 0..samples.size {
      if @cue_at(start + i) is some(cue) and cue.is_silent(room, start + i) {
        samples[i] == silence
      }
    }

    invariant every music: List<Sample> {
      if reads_are_of(music) {
        every i in 0..samples.size {
          @cue_at(start + i) is some(cue) and cue.gives(room, start + i, music, samples[i])
        }
      }
    }

    position = start + samples.size
    index = @cue_index(position)
    end = if @cues.get(index + 1) is some(next) {
      min(next.at, start + count)
    } else {
      start + count
    }

    samples.append(@cues[index].read_run(room, position, end, read))
  }

  samples
}

// Returns the sound up to `end`, or less if the deck pauses or starts another passage before then.
fn Cue.read_run<E>(
  self,
  room: Str,
  position: Size,
  end: Size,
  read: fn(Size, Size) -> List<Sample> fails E,
) -> List<Sample> fails E {
  require @at <= position <= end
  claim if succeeds { position + result.size <= end }
  claim if succeeds {
    every i in 0..result.size {
      if @is_silent(room, position + i) { result[i] == silence }
    }
  }

  claim if succeeds {
    every music: List<Sample> {
      if reads_are_of(music) {
        every i in 0..result.size { @gives(room, position + i, music, result[i]) }
      }
    }
  }

  deck = @deck_at(position)
  if deck.is_paused() { return List.filled(end - position, silence) }

  level = @volumes.get(room) else panic("every room has a volume")
  length = min(end - position, deck.run_length())
  music = read_music(deck.place, length, read)
  List.filled_by(length, i => {
    volume.scaled(
      music[i],
      deck.level_after(i) * level.level_at(position + i),
      deck.full * level.full(),
    )
  })
}

// Returns the pauses before `end` that haven't been forgotten. A room may skip them, so they're
// fixed as if they'd been read.
pub fn Mixer.pauses_before(edit self, end: Size) -> List<Pause> {
  claim identical(@cues, old @cues) and @fixed_until == max(old @fixed_until, end)
  claim every pause in result, position in pause.start..pause.end {
    position < end
      and @cue_at(position) is some(cue)
      and every room: Text { cue.is_silent(room, position) }
  }

  @fixed_until = max(@fixed_until, end)
  var pauses = List<Pause>()
  for i, cue in @cues {
    start = cue.at + cue.deck.length_before_pause()
    until = min(@cues.get(i + 1)?.at else end, end)
    if start >= until { continue }

    // A pause runs on through a cue that leaves it paused.
    if edit pauses.last() is some(last) and last.end == start {
      last.end = until
    } else {
      pauses.push(Pause { start, end: until })
    }
  }

  pauses
}

// There's no position until the timeline starts.
pub fn Mixer.progress(self, position: Size?) -> Progress {
  at = position else return Progress { is_paused: true, file: 1, seconds: 0 }
  deck = @cues[@cue_index(at)].deck_at(at)
  file = @files.count(file => file.start <= deck.place)
  Progress {
    is_paused: deck.is_paused(),
    file,
    seconds: (deck.place - @files[file - 1].start) / @rate,
  }
}

// Nothing before `position` may be read or asked about afterward.
pub fn Mixer.forget_before(edit self, position: Size) {
  @cues.remove_range(0, @cue_index(position))
}
