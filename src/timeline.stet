// When each sample of the music should be heard. It runs on the server's clock, so no speaker can
// pull the others along with it.
import /share/sound { SampleRate }

pub data Timeline { start: Duration, rate: SampleRate, length: Size }

// This is negative before the music starts.
pub fn Timeline.position_at(self, time: Duration) -> Int {
  ((time - @start).micros() * @rate).floor_div(1_000_000)
}

pub fn Timeline.time_of(self, position: Size) -> Duration {
  @start + 1us * (position * 1_000_000).ceil_div(@rate)
}

pub fn Timeline.end(self) -> Duration { @time_of(@length) }

expect Timeline { start: 2s, rate: 48_000, length: 0 }.position_at(1.5s) == -24_000
expect Timeline { start: 2s, rate: 44_100, length: 44_100 * 36_000 }.end() == 10h + 2s

test "a position's time is when that position is reached" (rate: SampleRate, position: u32) {
  timeline = Timeline { start: 3s, rate, length: 0 }
  expect timeline.position_at(timeline.time_of(position)) == position
  expect timeline.position_at(timeline.time_of(position) - 1us) == Int(position) - 1
}
