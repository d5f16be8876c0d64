import random
import ./feed { tick_length }
import ./house { Program }
import ./perfect_speakers { answer_asks, seat_speaker, ticks }
import ./recordings { number_of, numbered_samples }
import ./stream { AllowedRate }

const rooms: List<RoomName> = ["a", "b"]

// A house, and the controls that play it.
type Rig { rate: SampleRate, house: House<u8>, controls: Controls }

fn Rig.new(
  rate: SampleRate = 8000,
  allowed_rate: AllowedRate = 500,
  file_seconds: [Size] = [10, 10],
) -> Rig {
  Rig {
    rate,
    house: House.new<u8>(rooms, Program { rate, length: none, allowed_rate }),
    controls: Controls.new(rate, file_seconds.map(seconds => Size(seconds * rate)), rooms),
  }
}

fn Rig.obey(edit self, command: Command, now: Duration) { @controls.obey(command, @house, now) }

fn Rig.progress(self, now: Duration) -> Progress { @controls.progress(@house, now) }

// Runs with perfect speakers, and returns all but the asks.
fn Rig.run(edit self, from: Duration, end: Duration) -> List<Letter<u8>> {
  @run_with(from, end, numbered_samples)
}

fn Rig.run_with(
  edit self,
  from: Duration,
  end: Duration,
  music: fn(Size, Size) -> List<Sample>,
) -> List<Letter<u8>> {
  var letters = List<Letter<u8>>()
  for now in ticks(from, end) {
    letters.append(@controls.play(edit @house, now, music))
    answer_asks(edit @house, @rate, now)
  }

  letters
}

test "each room keeps its last delay through any commands, and the mixer never hears of it" {
  var rng = random.new(u64(each(0..60))), rig = Rig.new(), undelayed = Rig.new(), delays = [0, 0]
  for _ in 0..46 {
    (room, ms) = (rng.below(2), rng.below(201))
    if rng.below(2) == 0 {
      rig.obey(:delay(ms, rooms[room]), 0s)
      delays[room] = ms
    } else {
      changes: List<mixer.Command> = [
        :pause,
        :play,
        :play_from(2),
        :only(1),
        :volume(ms / 2, rooms[room]),
      ]
      change = changes[rng.below(changes.size)]
      rig.obey(:mix(change), 0s)
      undelayed.obey(:mix(change), 0s)
    }

    expect rig.controls.status(rig.house, 0s).rooms.map(status => Int(status.delay_ms)) == delays
    expect rig.controls.mixer == undelayed.controls.mixer
  }
}

test "a delay for an unknown room changes nothing" {
  var rig = Rig.new()
  expect rig.obey(:delay(30, "attic"), 0s) fails :no_such_room
  expect rig.controls == Rig.new().controls
}

// Returns the count at which a speaker's silence ends, and the place in the music that it then
// plays.
fn first_music(letters: [Letter<u8>], address: u8) -> (Int, Int)? {
  for letter in letters {
    if letter.to == address and letter.message is :audio(_, packet) {
      for i, sample in packet.samples {
        if number_of(sample) is some(place) { return (packet.play_at + i, place) }
      }
    }
  }

  none
}

test "commands wait for the rooms, and a volume is then in place from the first sample" {
  var rig = Rig.new()
  rig.obey(:mix(:volume(0, "b")), 0s)
  rig.obey(:mix(:play_from(2)), 0s)
  expect rig.run(0s, 60s).is_empty()
  expect rig.progress(60s) == Progress { is_paused: true, file: 1, seconds: 0 }
  seat_speaker(edit rig.house, 1, "a", 60s)
  seat_speaker(edit rig.house, 2, "b", 60s)
  letters = rig.run(60s, 70s)
  expect first_music(letters, 1) == (512_080, 80_000) and first_music(letters, 2) is none
  expect rig.progress(70s) == Progress { is_paused: false, file: 2, seconds: 5 }
  expect rig.house.take_notices() == [:joined("a"), :joined("b"), :rooms_ready]
  expect not rig.house.is_over(1000h)
}

test "a command's wait is the one in LIMITS.md, in rooms whose blocks don't line up" {
  (rate, allowed_rate, wait) = each(
    (48_000, 500, 1.05s),
    (8000, 500, 1.29s),
    (192_000, 5000, 1.01s),
    (44_100, 50, 1.46s),
    (8000, 275, 1.49s),
    (8000, 50, 3.54s),
  )
  var rig = Rig.new(rate, allowed_rate)
  seat_speaker(edit rig.house, 1, "a", 0s)
  now = 18s + 130ms * each(0..20)
  _ = rig.run(0s, 14s)
  seat_speaker(edit rig.house, 2, "b", 14s)
  _ = rig.run(14s, now + tick_length)
  rig.obey(:mix(:play), now)
  letters = rig.run(now + tick_length, now + 4s)
  (count, place) = first_music(letters, 1) else panic("no music")
  expect place == 0 and first_music(letters, 2) == (count, 0)
  expect wait - 10ms < 1s * count / rate - now <= wait
}

test "a server that was held up catches up through the commands that it had taken" {
  var rig = Rig.new()
  seat_speaker(edit rig.house, 1, "a", 0s)
  seat_speaker(edit rig.house, 2, "b", 0s)
  _ = rig.run(0s, 6s)
  rig.obey(:mix(:play), 6s)
  expect first_music(rig.run(8.5s, 9s), 1) is some((count, place)) and count - place == 58_257
}

test "a delay in a pause is exact, however soon `play` follows" {
  (rate, allowed_rate) = each((48_000, 500), (8000, 50), (192_000, 5000))
  (before, after) = each((0, 200), (200, 0), (30, 31))
  now = each(3.01s, 3.1s, 6s, 6.02s)  // The rooms are ready at the first of these.
  var rig = Rig.new(rate, allowed_rate)
  rig.obey(:delay(before, "b"), 0s)
  seat_speaker(edit rig.house, 1, "a", 0s)
  seat_speaker(edit rig.house, 2, "b", 0s)
  _ = rig.run(0s, now + tick_length)
  rig.obey(:delay(after, "b"), now)
  rig.obey(:mix(:play), now)
  letters = rig.run(now + tick_length, now + 4s)
  (count, place) = first_music(letters, 1) else panic("no music")
  expect place == 0 and first_music(letters, 2) == (count + after * rate / 1000, 0)
}

// Returns all that a speaker was sent, apart from silence.
fn sound_in(letters: [Letter<u8>], address: u8) -> List<Sample> {
  var samples = List<Sample>()
  for letter in letters {
    if letter.to == address and letter.message is :audio(_, packet) {
      samples.extend(packet.samples.filter(sample => number_of(sample) is not none))
    }
  }

  samples
}

// Returns how many single samples of `source` were repeated or left out. Nothing else may differ.
fn corrections_in(heard: [Sample], source: [Sample]) -> Int {
  var at = 0, corrections = 0
  for i, sample in heard {
    if source.get(at) != sample {
      corrections += 1
      if sample == heard[i - 1] { continue }
      at += 1
      expect source[at] == sample
    }

    at += 1
  }

  expect at == source.size
  corrections
}

test "whenever a room's delay is changed, it hears the same music, and the other room notices nothing" {
  set_time_limit(120s)
  var rng = random.new(u64(each(0..40)))
  var rig = Rig.new(8000, [50, 500, 5000][rng.below(3)])
  seat_speaker(edit rig.house, 1, "a", 0s)
  seat_speaker(edit rig.house, 2, "b", 0s)
  var undelayed = copy rig, letters = List<Letter<u8>>(), expected = List<Letter<u8>>()
  var now = 0s
  for step in 0..=100 {
    // It ends with a long pause, which makes up any delay that's left, and then a file.
    command = if step == 100 {
      Command.mix(:only(1))
    } else if step == 99 {
      Command.mix(:pause)
    } else {
      [Command.mix(:pause), Command.mix(:play), Command.mix(:only(2))][rng.below(3)]
    }

    if step < 99 and rng.below(2) == 0 {
      rig.obey(:delay([0, 200, rng.below(201)][rng.below(3)], "b"), now)
    } else {
      rig.obey(command, now)
      undelayed.obey(command, now)
    }

    end = now + if step >= 99 { 20s } else { [0s, 10ms, 100ms, 2.1s, 3s][rng.below(5)] }
    letters.append(rig.run(now, end))
    expected.append(undelayed.run(now, end))
    expect rig.progress(end) == undelayed.progress(end)
    now = end
  }

  expect letters.filter(letter => letter.to == 1) == expected.filter(letter => letter.to == 1)
  expect rig.house.take_notices() == undelayed.house.take_notices()
  expect rig.house.status(now).spread() is some(spread) and spread <= 625us

  :playing(playing) = rig.house.status(now).rooms[1].activity else panic("it isn't playing")
  expect corrections_in(sound_in(letters, 2), sound_in(expected, 2))
    <= playing.stream.inserted + playing.stream.dropped
}

// Even at the very end of a fade, only a few samples of this are 0.
fn loud_music(_start: Size, count: Size) -> List<Sample> {
  List.filled(count, Sample { left: 32_767, right: 32_767 })
}

// When three commands are sent: `pause`, one that changes room b's delay, and `play`.
data Presses { pause: Duration, delay: Duration, play: Duration }

// Returns the counts at which a speaker's music first stops, and goes on again.
fn first_pause(letters: [Letter<u8>], address: u8) -> (Int, Int) {
  var has_begun = false, stops: Int? = none
  for letter in letters {
    :audio(_, packet) = letter.message else continue
    if letter.to != address { continue }
    for i, sample in packet.samples {
      if sample.left != 0 {
        if stops is some(count) { return (count, packet.play_at + i) }
        has_begun = true
      } else if has_begun and stops is none {
        stops = packet.play_at + i
      }
    }
  }

  panic("there's no pause")
}

// How many samples room b is behind room a, on each side of a pause. `rig` has run to `now`.
data Outcome { behind_before: Int, behind_after: Int, rig: Rig, now: Duration }

fn change_in_a_pause(
  rate: SampleRate,
  allowed_rate: AllowedRate,
  before: DelayMs,
  after: DelayMs,
  presses: Presses,
) -> Outcome {
  var rig = Rig.new(rate, allowed_rate, file_seconds: [3600])
  rig.obey(:delay(before, "b"), 0s)
  rig.obey(:mix(:play), 0s)
  seat_speaker(edit rig.house, 1, "a", 0s)
  seat_speaker(edit rig.house, 2, "b", 0s)
  var letters = List<Letter<u8>>(), now = 0s
  for (at, command) in [
    (presses.pause, Command.mix(:pause)),
    (presses.delay, Command.delay(after, "b")),
    (presses.play, Command.mix(:play)),
  ] {
    letters.append(rig.run_with(now, at + tick_length, loud_music))
    now = at + tick_length
    rig.obey(command, at)
  }

  letters.append(rig.run_with(now, now + 4s, loud_music))
  (a, b) = (first_pause(letters, 1), first_pause(letters, 2))
  Outcome { behind_before: b.0 - a.0, behind_after: b.1 - a.1, rig, now: now + 4s }
}

test "a pause that's shorter than a block makes a whole change of delay" {
  (before, after) = each((0, 200), (200, 0))
  pause = 10s + 50ms * each(0..10)
  presses = Presses { pause, delay: pause + 2.02s, play: pause + 2.3s }
  outcome = change_in_a_pause(48_000, 50, before, after, presses)
  expect (outcome.behind_before, outcome.behind_after) == (48 * before, 48 * after)
}

test "a pause is cut by as much as it has room for, and the room slides the rest" {
  set_time_limit(120s)
  (length, rest) = each((220ms, 0), (100ms, 4800))
  pause = 10s + 10ms * each(0..5)
  presses = Presses { pause, delay: pause + 2.02s, play: pause + 2s + length }
  var outcome = change_in_a_pause(48_000, 500, 200, 0, presses)
  expect (outcome.behind_before, outcome.behind_after) == (9600, rest)

  for second in 0..210 {
    _ = outcome.rig.run(outcome.now + 1s * second, outcome.now + 1s * (second + 1))
  }

  status = outcome.rig.house.status(outcome.now + 210s)
  :playing(playing) = status.rooms[1].activity else panic("it isn't playing")
  expect status.spread() is some(spread) and spread <= 625us
  expect playing.stream.inserted == 0 and 0 <= rest - playing.stream.dropped <= 30
}

test "whatever its length and the options, a pause makes as much of a change as it has room for" {
  set_time_limit(300s)
  var rng = random.new(u64(each(0..400)))
  rate: SampleRate = [8000, 44_100, 48_000, 192_000][rng.below(4)]
  allowed_rate: AllowedRate = [50, 500, 5000, 50 + rng.below(4950)][rng.below(4)]
  before: DelayMs = [0, 200, rng.below(201)][rng.below(3)]
  after: DelayMs = [0, 200, rng.below(201)][rng.below(3)]
  length = 1ms * (1 + rng.below([10, 250, 3000][rng.below(3)]))
  pause = 5s + 1ms * rng.below(2500)
  play = pause + 2s + length
  delay = [play, play - 1ms * rng.below(length.ms()), pause + 1ms * rng.below(2000)][rng.below(3)]
  outcome = change_in_a_pause(rate, allowed_rate, before, after, Presses { pause, delay, play })

  room = play.ms() * rate / 1000 - (pause + 2s).ms() * rate / 1000
  expected = max(after * rate / 1000, outcome.behind_before - room)
  if delay >= pause + 2s {
    expect (outcome.behind_before, outcome.behind_after) == (before * rate / 1000, expected)
  } else {
    // It began to slide in the fade, and the corrections can be half a millisecond behind that.
    expect (outcome.behind_after - expected).abs() <= rate / 2000 + 2
  }
}
