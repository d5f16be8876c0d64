// Speakers with exact clocks that answer at once, for tests that look at a house's letters.
import /share/sound { SampleRate }
import /share/wire { Join, Report, RoomName }
import ./feed { tick_length }
import ./house { House }

// A speaker's session is its address plus 100.
pub fn seat_speaker(edit house: House<u8>, address: u8, room: RoomName, now: Duration) {
  session = u64(address) + 100
  expect house.join(address, Join { session: 0, room }, session, now) is some(:welcome(_))
  expect house.join(address, Join { session, room }, 0, now) is none
}

pub fn answer_asks(edit house: House<u8>, rate: SampleRate, now: Duration) {
  for letter in house.ask(now) {
    :ask(ask) = letter.message else panic("not an ask")
    played = now.ms() * rate / 1000
    house.hear(
      letter.to,
      Report { session: ask.session, number: ask.number, played, missing: [] },
      now,
    )
  }
}

// Returns the time of each tick from `from` up to `end`.
pub fn ticks(from: Duration, end: Duration) -> List<Duration> {
  first = from / tick_length
  List.filled_by(max(end / tick_length - first, 0), i => tick_length * (first + i))
}
