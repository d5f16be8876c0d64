// When each sample of the music should be heard. It runs on the server's clock, so no speaker can
// pull the others along with it.
import /share/sound { SampleRate }

// It has no length if it goes on for good, as it does when the music can be paused.
pub data Timeline { start: Duration, rate: SampleRate, length: Size? }

// This is negative before the music starts. Whole seconds are taken apart, here and below, since
// microseconds times the rate would overflow within two years.
pub fn Timeline.position_at(self, time: Duration) -> Int {
  micros = (time - @start).micros()
  micros.floor_div(1_000_000) * @rate + micros.floor_mod(1_000_000) * @rate / 1_000_000
}

pub fn Timeline.time_of(self, position: Size) -> Duration {
  @start + 1s * (position / @rate) + 1us * (position % @rate * 1_000_000).ceil_div(@rate)
}

pub fn Timeline.end(self) -> Duration { @time_of(@length else return forever) }

expect Timeline { start: 2s, rate: 48_000, length: 0 }.position_at(1.5s) == -24_000
expect Timeline { start: 2s, rate: 44_100, length: 44_100 * 36_000 }.end() == 10h + 2s
expect Timeline { start: 2s, rate: 44_100, length: none }.end() == forever

test "it can run for ten years at the highest rate" {
  timeline = Timeline { start: 0s, rate: 192_000, length: none }
  expect timeline.position_at(87_600h) == 87_600 * 3600 * 192_000
  expect timeline.time_of(87_600 * 3600 * 192_000) == 87_600h
}

test "a position's time is when that position is reached" (rate: SampleRate, position: u32) {
  timeline = Timeline { start: 3s, rate, length: 0 }
  expect timeline.position_at(timeline.time_of(position)) == position
  expect timeline.position_at(timeline.time_of(position) - 1us) == Int(position) - 1
}
