import random
import ./recordings { number_of, numbered_samples }

const program = Program { rate: 8000, length: 80_000, allowed_rate: 500 }

// In these tests, a speaker's session is its address plus 100.
fn seat_speaker(edit house: House<u8>, address: u8, room: RoomName, now: Duration) {
  session = u64(address) + 100
  expect house.join(address, Join { session: 0, room }, session, now) is some(:welcome(_))
  expect house.join(address, Join { session, room }, 0, now) is none
}

// Runs with perfect speakers that answer at once, and returns all but the asks.
fn run(edit house: House<u8>, from: Duration, end: Duration) -> List<Letter<u8>> {
  run_with(edit house, from, end, numbered_samples)
}

fn run_with(
  edit house: House<u8>,
  from: Duration,
  end: Duration,
  music: fn(Size, Size) -> List<Sample>,
) -> List<Letter<u8>> {
  var letters = List<Letter<u8>>()
  for tick in from / feed.tick_length..end / feed.tick_length {
    now = feed.tick_length * tick
    letters.append(house.play(now, music))
    for letter in house.ask(now) {
      :ask(ask) = letter.message else panic("not an ask")
      report = Report {
        session: ask.session,
        number: ask.number,
        played: now.ms() * house.program.rate / 1000,
        missing: [],
      }

      house.hear(letter.to, report, now)
    }
  }

  letters
}

// Returns the count at which a speaker starts to play, and the sample that it starts with.
fn first_sound(letters: [Letter<u8>], address: u8) -> (Size, Sample)? {
  :audio(_, packet) =
    (try letters.first_where(letter => letter.to == address)).message else return none
  (packet.play_at, packet.samples[0])
}

test "the music starts in every room together, once all are ready" {
  var house = House.new<u8>(["a", "b"], program)
  seat_speaker(edit house, 1, "a", 0s)
  expect run(edit house, 0s, 5s).is_empty()
  seat_speaker(edit house, 2, "b", 5s)
  letters = run(edit house, 5s, 9s)
  expect first_sound(letters, 1) == (72_080, numbered_samples(0, 1)[0])
  expect first_sound(letters, 2) == first_sound(letters, 1)
  expect house.take_notices() == [:joined("a"), :joined("b"), :music_started]
  expect not house.is_over(19.5s) and house.is_over(19.51s)
}

test "a missing room holds the music up for ten seconds, and can come in later" {
  var house = House.new<u8>(["a", "b"], program)
  expect run(edit house, 0s, 60s).is_empty()
  seat_speaker(edit house, 1, "a", 60s)
  expect first_sound(run(edit house, 60s, 75s), 1) == (592_080, numbered_samples(0, 1)[0])
  seat_speaker(edit house, 2, "b", 75s)
  expect first_sound(run(edit house, 75s, 80s), 2) == (632_080, numbered_samples(40_000, 1)[0])
}

test "a report counts only with the speaker's address and its session" (played: wire.Count) {
  var house = House.new<u8>(["a", "b"], program)
  seat_speaker(edit house, 1, "a", 0s)
  seat_speaker(edit house, 2, "b", 0s)
  _ = house.ask(0s)
  house.hear(2, Report { session: 101, number: 0, played, missing: [] }, 1s)
  house.hear(3, Report { session: 101, number: 0, played, missing: [] }, 1s)
  house.hear(1, Report { session: 102, number: 0, played, missing: [] }, 1s)
  expect house.play(3.01s, numbered_samples) == [
    Letter { to: 1, message: :bye(101, :silent) },
    Letter { to: 2, message: :bye(102, :silent) },
  ]
}

test "an invitation is no use from another address, or without its session" {
  var house = House.new<u8>(["a"], program)
  _ = house.join(1, Join { session: 0, room: "a" }, 101, 0s)
  expect house.join(2, Join { session: 101, room: "a" }, 102, 0s) == :refused(:occupied)
  expect house.join(1, Join { session: 99, room: "a" }, 103, 0s)
    == :welcome(Welcome { session: 101, rate: 8000 })
  expect run(edit house, 0s, 5s).is_empty() and house.ask(5s).is_empty()
}

test "a speaker that repeats its join, because its first ask was lost, plays on undisturbed" {
  var house = House.new<u8>(["a"], program)
  seat_speaker(edit house, 1, "a", 0s)
  _ = run(edit house, 0s, 5s)
  var undisturbed = copy house
  expect house.join(1, Join { session: 101, room: "a" }, 102, 5s) is none
  letters = run(edit house, 5s, 6s)
  expect not letters.is_empty() and letters == run(edit undisturbed, 5s, 6s)
}

fn house_with_mixer(rate: SampleRate = 8000, allowed_rate: AllowedRate = 500) -> House<u8> {
  mixer = Mixer.new(rate, [10 * rate, 10 * rate], ["a", "b"])
  House.new<u8>(["a", "b"], Program { rate, length: 20 * rate, allowed_rate }, mixer)
}

// Returns the count at which a speaker's silence ends, and the place in the music that it then
// plays.
fn first_music(letters: [Letter<u8>], address: u8) -> (Int, Int)? {
  for letter in letters {
    if letter.to == address and letter.message is :audio(_, packet) {
      for i, sample in packet.samples {
        if number_of(sample) is some(place) { return (packet.play_at + i, place) }
      }
    }
  }

  none
}

test "commands wait for the rooms, and a volume is then in place from the first sample" {
  var house = house_with_mixer()
  house.obey(:volume(0, "b"), 0s)
  house.obey(:play_from(2), 0s)
  expect run(edit house, 0s, 60s).is_empty()
  expect house.progress(60s) == Progress { is_paused: true, file: 1, seconds: 0 }
  seat_speaker(edit house, 1, "a", 60s)
  seat_speaker(edit house, 2, "b", 60s)
  letters = run(edit house, 60s, 70s)
  expect first_music(letters, 1) == (512_080, 80_000) and first_music(letters, 2) is none
  expect house.progress(70s) == Progress { is_paused: false, file: 2, seconds: 5 }
  expect house.take_notices() == [:joined("a"), :joined("b"), :rooms_ready]
  expect not house.is_over(1000h)
}

test "a command's wait is the one in README.md, in rooms whose blocks don't line up" {
  (rate, allowed_rate, wait) = each(
    (48_000, 500, 1.05s),
    (8000, 500, 1.29s),
    (192_000, 5000, 1.01s),
    (44_100, 50, 1.46s),
    (8000, 275, 1.49s),
    (8000, 50, 3.54s),
  )
  var house = house_with_mixer(rate, allowed_rate)
  seat_speaker(edit house, 1, "a", 0s)
  now = 18s + 130ms * each(0..20)
  _ = run(edit house, 0s, 14s)
  seat_speaker(edit house, 2, "b", 14s)
  _ = run(edit house, 14s, now + feed.tick_length)
  house.obey(:play, now)
  letters = run(edit house, now + feed.tick_length, now + 4s)
  (count, place) = first_music(letters, 1) else panic("no music")
  expect place == 0 and first_music(letters, 2) == (count, 0)
  expect wait - 10ms < 1s * count / rate - now <= wait
}

test "a server that was held up catches up through the commands that it had taken" {
  var house = house_with_mixer()
  seat_speaker(edit house, 1, "a", 0s)
  seat_speaker(edit house, 2, "b", 0s)
  _ = run(edit house, 0s, 6s)
  house.obey(:play, 6s)
  expect first_music(run(edit house, 8.5s, 9s), 1) is some((count, place))
    and count - place == 58_257
}

test "a delay in a pause is exact, however soon `play` follows" {
  (rate, allowed_rate) = each((48_000, 500), (8000, 50), (192_000, 5000))
  (before, after) = each((0, 200), (200, 0), (30, 31))
  now = each(3.01s, 3.1s, 6s, 6.02s)  // The rooms are ready at the first of these.
  var house = house_with_mixer(rate, allowed_rate)
  house.obey(:delay(before, "b"), 0s)
  seat_speaker(edit house, 1, "a", 0s)
  seat_speaker(edit house, 2, "b", 0s)
  _ = run(edit house, 0s, now + feed.tick_length)
  house.obey(:delay(after, "b"), now)
  house.obey(:play, now)
  letters = run(edit house, now + feed.tick_length, now + 4s)
  (count, place) = first_music(letters, 1) else panic("no music")
  expect place == 0 and first_music(letters, 2) == (count + after * rate / 1000, 0)
}

// Returns all that a speaker was sent, apart from silence.
fn sound_in(letters: [Letter<u8>], address: u8) -> List<Sample> {
  var samples = List<Sample>()
  for letter in letters {
    if letter.to == address and letter.message is :audio(_, packet) {
      samples.extend(packet.samples.filter(sample => number_of(sample) is not none))
    }
  }

  samples
}

// Returns how many single samples of `source` were repeated or left out. Nothing else may differ.
fn corrections_in(heard: [Sample], source: [Sample]) -> Int {
  var at = 0, corrections = 0
  for i, sample in heard {
    if source.get(at) != sample {
      corrections += 1
      if sample == heard[i - 1] { continue }
      at += 1
      expect source[at] == sample
    }

    at += 1
  }

  expect at == source.size
  corrections
}

test "whenever a room's delay is changed, it hears the same music, and the other room notices nothing" {
  set_time_limit(120s)
  var rng = random.new(u64(each(0..40)))
  var house = house_with_mixer(8000, [50, 500, 5000][rng.below(3)])
  seat_speaker(edit house, 1, "a", 0s)
  seat_speaker(edit house, 2, "b", 0s)
  var undelayed = copy house, letters = List<Letter<u8>>(), expected = List<Letter<u8>>()
  var now = 0s
  for step in 0..=100 {
    // It ends with a long pause, which makes up any delay that's left, and then a file.
    command = if step == 100 {
      Command.only(1)
    } else if step == 99 {
      Command.pause
    } else {
      [Command.pause, Command.play, Command.only(2)][rng.below(3)]
    }

    if step < 99 and rng.below(2) == 0 {
      house.obey(:delay([0, 200, rng.below(201)][rng.below(3)], "b"), now)
    } else {
      house.obey(command, now)
      undelayed.obey(command, now)
    }

    end = now + if step >= 99 { 20s } else { [0s, 10ms, 100ms, 2.1s, 3s][rng.below(5)] }
    letters.append(run(edit house, now, end))
    expected.append(run(edit undelayed, now, end))
    expect house.progress(end) == undelayed.progress(end)
    now = end
  }

  expect letters.filter(letter => letter.to == 1) == expected.filter(letter => letter.to == 1)
  expect house.take_notices() == undelayed.take_notices()
  expect house.status(now).spread() is some(spread) and spread <= 625us

  :playing(playing) = house.status(now).rooms[1].activity else panic("it isn't playing")
  expect corrections_in(sound_in(letters, 2), sound_in(expected, 2))
    <= playing.stream.inserted + playing.stream.dropped
}

// Even at the very end of a fade, only a few samples of this are 0.
fn loud_music(_start: Size, count: Size) -> List<Sample> {
  List.filled(count, Sample { left: 32_767, right: 32_767 })
}

// When three commands are sent: `pause`, one that changes room b's delay, and `play`.
data Presses { pause: Duration, delay: Duration, play: Duration }

// Returns the counts at which a speaker's music first stops, and goes on again.
fn first_pause(letters: [Letter<u8>], address: u8) -> (Int, Int) {
  var has_begun = false, stops: Int? = none
  for letter in letters {
    :audio(_, packet) = letter.message else continue
    if letter.to != address { continue }
    for i, sample in packet.samples {
      if sample.left != 0 {
        if stops is some(count) { return (count, packet.play_at + i) }
        has_begun = true
      } else if has_begun and stops is none {
        stops = packet.play_at + i
      }
    }
  }

  panic("there's no pause")
}

// How many samples room b is behind room a, on each side of a pause. `house` has run to `now`.
data Outcome { behind_before: Int, behind_after: Int, house: House<u8>, now: Duration }

fn change_in_a_pause(
  rate: SampleRate,
  allowed_rate: AllowedRate,
  before: mixer.DelayMs,
  after: mixer.DelayMs,
  presses: Presses,
) -> Outcome {
  hour = Program { rate, length: 3600 * rate, allowed_rate }
  var house = House.new<u8>(["a", "b"], hour, Mixer.new(rate, [hour.length], ["a", "b"]))
  house.obey(:delay(before, "b"), 0s)
  house.obey(:play, 0s)
  seat_speaker(edit house, 1, "a", 0s)
  seat_speaker(edit house, 2, "b", 0s)
  var letters = List<Letter<u8>>(), now = 0s
  for (at, command) in [
    (presses.pause, Command.pause),
    (presses.delay, Command.delay(after, "b")),
    (presses.play, Command.play),
  ] {
    letters.append(run_with(edit house, now, at + feed.tick_length, loud_music))
    now = at + feed.tick_length
    house.obey(command, at)
  }

  letters.append(run_with(edit house, now, now + 4s, loud_music))
  (a, b) = (first_pause(letters, 1), first_pause(letters, 2))
  Outcome { behind_before: b.0 - a.0, behind_after: b.1 - a.1, house, now: now + 4s }
}

test "a pause that's shorter than a block makes a whole change of delay" {
  (before, after) = each((0, 200), (200, 0))
  pause = 10s + 50ms * each(0..10)
  presses = Presses { pause, delay: pause + 2.02s, play: pause + 2.3s }
  outcome = change_in_a_pause(48_000, 50, before, after, presses)
  expect (outcome.behind_before, outcome.behind_after) == (48 * before, 48 * after)
}

test "a pause is cut by as much as it has room for, and the room slides the rest" {
  set_time_limit(120s)
  (length, rest) = each((220ms, 0), (100ms, 4800))
  pause = 10s + 10ms * each(0..5)
  presses = Presses { pause, delay: pause + 2.02s, play: pause + 2s + length }
  var outcome = change_in_a_pause(48_000, 500, 200, 0, presses)
  expect (outcome.behind_before, outcome.behind_after) == (9600, rest)

  for second in 0..210 {
    _ = run(edit outcome.house, outcome.now + 1s * second, outcome.now + 1s * (second + 1))
  }

  status = outcome.house.status(outcome.now + 210s)
  :playing(playing) = status.rooms[1].activity else panic("it isn't playing")
  expect status.spread() is some(spread) and spread <= 625us
  expect playing.stream.inserted == 0 and 0 <= rest - playing.stream.dropped <= 30
}

test "whatever its length and the options, a pause makes as much of a change as it has room for" {
  set_time_limit(300s)
  var rng = random.new(u64(each(0..400)))
  rate: SampleRate = [8000, 44_100, 48_000, 192_000][rng.below(4)]
  allowed_rate: AllowedRate = [50, 500, 5000, 50 + rng.below(4950)][rng.below(4)]
  before: mixer.DelayMs = [0, 200, rng.below(201)][rng.below(3)]
  after: mixer.DelayMs = [0, 200, rng.below(201)][rng.below(3)]
  length = 1ms * (1 + rng.below([10, 250, 3000][rng.below(3)]))
  pause = 5s + 1ms * rng.below(2500)
  play = pause + 2s + length
  delay = [play, play - 1ms * rng.below(length.ms()), pause + 1ms * rng.below(2000)][rng.below(3)]
  outcome = change_in_a_pause(rate, allowed_rate, before, after, Presses { pause, delay, play })

  room = play.ms() * rate / 1000 - (pause + 2s).ms() * rate / 1000
  expected = max(after * rate / 1000, outcome.behind_before - room)
  if delay >= pause + 2s {
    expect (outcome.behind_before, outcome.behind_after) == (before * rate / 1000, expected)
  } else {
    // It began to slide in the fade, and the corrections can be half a millisecond behind that.
    expect (outcome.behind_after - expected).abs() <= rate / 2000 + 2
  }
}
