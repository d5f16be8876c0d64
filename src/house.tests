import ./perfect_speakers { answer_asks, seat_speaker, ticks }
import ./recordings { numbered_samples }

const program = Program { rate: 8000, length: 80_000, allowed_rate: 500 }

// Runs with perfect speakers, and returns all but the asks.
fn run(edit house: House<u8>, from: Duration, end: Duration) -> List<Letter<u8>> {
  var letters = List<Letter<u8>>()
  for now in ticks(from, end) {
    letters.append(house.play_as_is(now, numbered_samples))
    answer_asks(edit house, program.rate, now)
  }

  letters
}

// Returns the count at which a speaker starts to play, and the sample that it starts with.
fn first_sound(letters: [Letter<u8>], address: u8) -> (Size, Sample)? {
  :audio(_, packet) =
    (try letters.first_where(letter => letter.to == address)).message else return none
  (packet.play_at, packet.samples[0])
}

test "the music starts in every room together, once all are ready" {
  var house = House.new<u8>(["a", "b"], program)
  seat_speaker(edit house, 1, "a", 0s)
  expect run(edit house, 0s, 5s).is_empty()
  seat_speaker(edit house, 2, "b", 5s)
  letters = run(edit house, 5s, 9s)
  expect first_sound(letters, 1) == (72_080, numbered_samples(0, 1)[0])
  expect first_sound(letters, 2) == first_sound(letters, 1)
  expect house.take_notices() == [:joined("a"), :joined("b"), :music_started]
  expect not house.is_over(19.5s) and house.is_over(19.51s)
}

test "a missing room holds the music up for ten seconds, and can come in later" {
  var house = House.new<u8>(["a", "b"], program)
  expect run(edit house, 0s, 60s).is_empty()
  seat_speaker(edit house, 1, "a", 60s)
  expect first_sound(run(edit house, 60s, 75s), 1) == (592_080, numbered_samples(0, 1)[0])
  seat_speaker(edit house, 2, "b", 75s)
  expect first_sound(run(edit house, 75s, 80s), 2) == (632_080, numbered_samples(40_000, 1)[0])
}

test "a report counts only with the speaker's address and its session" (played: wire.Count) {
  var house = House.new<u8>(["a", "b"], program)
  seat_speaker(edit house, 1, "a", 0s)
  seat_speaker(edit house, 2, "b", 0s)
  _ = house.ask(0s)
  house.hear(2, Report { session: 101, number: 0, played, missing: [] }, 1s)
  house.hear(3, Report { session: 101, number: 0, played, missing: [] }, 1s)
  house.hear(1, Report { session: 102, number: 0, played, missing: [] }, 1s)
  expect house.play_as_is(3.01s, numbered_samples) == [
    Letter { to: 1, message: :bye(101, :silent) },
    Letter { to: 2, message: :bye(102, :silent) },
  ]
}

test "an invitation is no use from another address, or without its session" {
  var house = House.new<u8>(["a"], program)
  _ = house.join(1, Join { session: 0, room: "a" }, 101, 0s)
  expect house.join(2, Join { session: 101, room: "a" }, 102, 0s) == :refused(:occupied)
  expect house.join(1, Join { session: 99, room: "a" }, 103, 0s)
    == :welcome(Welcome { session: 101, rate: 8000 })
  expect run(edit house, 0s, 5s).is_empty() and house.ask(5s).is_empty()
}

test "a speaker that repeats its join, because its first ask was lost, plays on undisturbed" {
  var house = House.new<u8>(["a"], program)
  seat_speaker(edit house, 1, "a", 0s)
  _ = run(edit house, 0s, 5s)
  var undisturbed = copy house
  expect house.join(1, Join { session: 101, room: "a" }, 102, 5s) is none
  letters = run(edit house, 5s, 6s)
  expect not letters.is_empty() and letters == run(edit undisturbed, 5s, 6s)
}
