import random

const rate = 8000
const fade = 2 * rate
const lengths: List<Size> = [40_000, 4000, 20_000]  // The second is shorter than a fade.
const rooms: List<RoomName> = ["chapel", "lounge"]

// Loud music, in which no two samples are alike.
fn music(start: Size, count: Size) -> List<Sample> {
  expect start + count <= lengths.sum()
  List.filled_by(count, i => Sample { left: i16(start + i - 32_768), right: 32_767 })
}

// What README.md says that commands do, a sample at a time. It shares nothing with the mixer.
type Model {
  file: Int = 1,
  offset: Int = 0,
  is_only: Bool = false,
  wants_sound: Bool = false,
  chosen: (Int, Bool)? = none,  // a file, and whether it's the only one
  level: Int = 0,
  volumes: List<F64> = [1.0, 1.0],
  wanted_volumes: List<F64> = [1.0, 1.0],
  has_begun: Bool = false,
}

fn Model.obey(edit self, command: Command) {
  match command {
    :pause | :play => {
      @wants_sound = command is :play
      @chosen = none
    }
    :play_from(file) | :only(file) => {
      @wants_sound = false
      @chosen = (file, command is :only(_))
    }
    :volume(percent, room) => {
      @wanted_volumes[if room == "chapel" { 0 } else { 1 }] = F64(percent) / 100.0
      if not @has_begun { @volumes = @wanted_volumes }
    }
  }

  @start_chosen_if_silent()
}

fn Model.start_chosen_if_silent(edit self) {
  if @level > 0 { return }
  (file, is_only) = @chosen.take() else return
  self = Model { ..self, file, offset: 0, is_only, wants_sound: true }
}

fn Model.progress(self) -> Progress {
  Progress { is_paused: @level == 0 and not @wants_sound, file: @file, seconds: @offset / rate }
}

// Returns the sample that's played, and how much of it each room hears.
fn Model.step(edit self) -> (Sample, [F64; 2]) {
  if @wants_sound and @level == 0 and @offset == 0 { @level = fade }
  sample = music(lengths[..@file - 1].sum() + @offset, 1)[0]
  gains = [F64(@level) / F64(fade) * @volumes[0], F64(@level) / F64(fade) * @volumes[1]]
  if @wants_sound or @level > 0 {
    @offset += 1
    @level = if @wants_sound { min(@level + 1, fade) } else { @level - 1 }
  }

  if @offset == lengths[@file - 1] {
    if @is_only or @file == lengths.size {
      self = Model { ..self, is_only: false, wants_sound: false, level: 0 }
    }

    @file = @file % lengths.size + 1
    @offset = 0
  }

  @start_chosen_if_silent()
  for i, edit level in @volumes {
    level = @wanted_volumes[i].clamp(level - 1.0 / F64(fade), level + 1.0 / F64(fade))
  }

  @has_begun = true
  (sample, gains)
}

fn expect_scaled(heard: Sample, source: Sample, gain: F64) {
  if gain == 0.0 {
    expect heard == silence
  } else if gain == 1.0 {
    expect heard == source
  } else {
    expect (F64(heard.left) - gain * F64(source.left)).abs() <= 1.001
    expect (F64(heard.right) - gain * F64(source.right)).abs() <= 1.001
  }
}

// Most gaps are round, so that commands land on the ends of fades and files, and just beside them.
const gaps: List<Size> = [0, 0, 1, 3999, 4000, 4000, 8000, 15_999, 16_000, 20_000, 1234]

fn random_command(edit rng: random.Rng) -> Command {
  match rng.below(7) {
    0 | 1 => :pause
    2 | 3 => :play
    4 => :play_from(1 + rng.below(3))
    5 => :only(1 + rng.below(3))
    else => :volume([0, 100, rng.below(101)][rng.below(3)], rooms[rng.below(2)])
  }
}

test "whatever the commands, and however the rooms read, they hear what the model does" {
  set_time_limit(120s)
  var rng = random.new(u64(each(0..60)))
  var mixer = Mixer.new(rate, lengths, rooms), model = Model {}, position = 0
  var expected = List<(Sample, [F64; 2])>(), heard = [List<Sample>(), List<Sample>()]
  var was_paused = List<Bool>()
  for _ in 0..46 {
    command = random_command(edit rng)
    mixer.obey(command, position)
    model.obey(command)
    expect mixer.progress(position) == model.progress()
    for _ in 0..gaps[rng.below(gaps.size)] {
      was_paused.push(model.progress().is_paused)
      expected.push(model.step())
    }

    position = expected.size
    expect mixer.progress(position) == model.progress()
    for i, edit samples in heard {
      pauses = mixer.pauses_before(position)
      for at in samples.size..position {
        expect pauses.any(pause => pause.start <= at < pause.end) == was_paused[at]
      }

      samples.append(
        mixer.read(rooms[i], samples.size, rng.below(position - samples.size + 1), music)
      )
    }

    mixer.forget_before(min(heard[0].size, heard[1].size))
  }

  for room, samples in heard {
    for i, sample in samples { expect_scaled(sample, expected[i].0, expected[i].1[room]) }
  }
}

test "a command never changes what one room has already been given" {
  var mixer = Mixer.new(rate, lengths, rooms)
  mixer.obey(:play, 0)
  chapel = mixer.read("chapel", 0, 5000, music)
  mixer.obey(:pause, 1000)
  lounge = mixer.read("lounge", 0, 30_000, music)
  expect lounge == chapel + mixer.read("chapel", 5000, 25_000, music)
  expect lounge[20_999] != silence and lounge[21_000] == silence
}

test "a pause runs on through a change of volume, and what a room may skip of it stays a pause" {
  var mixer = Mixer.new(rate, lengths, rooms)
  mixer.obey(:volume(40, "chapel"), 100)
  expect mixer.pauses_before(300) == [Pause { start: 0, end: 300 }]
  mixer.obey(:play, 200)
  expect mixer.pauses_before(1300) == [Pause { start: 0, end: 300 }]
}

test "an unknown file or room changes nothing" {
  var mixer = Mixer.new(rate, lengths, rooms)
  expect mixer.obey(each(Command.play_from(0), Command.only(4)), 9) fails :no_such_file
  expect mixer.obey(:volume(40, "attic"), 9) fails :no_such_room
  expect mixer == Mixer.new(rate, lengths, rooms)
}

test "commands take no more memory once they're past" {
  var mixer = Mixer.new(rate, lengths, rooms)
  for position in 0..1000 {
    for command in [Command.play, Command.pause] { mixer.obey(command, position + 10) }
    mixer.forget_before(position)
    expect mixer.cues.size <= 12
  }
}
