// The lounge's count jumps, or changes speed.
import random
import /src/stream { AllowedRate }
import ./evening { Evening, Mishap, bad_wifi, chapel_and_lounge, lounge }
import ./glances {
  expect_drift, expect_no_overshoot, expect_together, expect_true_reports, glances_until, since,
}

// Plays to the end, and judges the evening from the time of the lounge's hiccup.
fn expect_recovery(edit evening: Evening, at: Duration, hiccup: Mishap, made_up_after: Duration) {
  glances = since(glances_until(edit evening, forever), at)
  evening.expect_all_was_heard()
  expect_drift(glances, -80, tolerance: 10.0)
  expect_together(since(glances, at + made_up_after), 1ms)
  expect_no_overshoot(glances, hiccup, 1ms)
  expect_true_reports(since(glances, at + 20s))
}

test "a hiccup is made up by single samples, and isn't taken for drift" {
  (at, hiccup, made_up_after) = each(
    (130s, Mishap.stall(20ms), 75s),
    (130s, Mishap.stall(45ms), 135s),
    (20s, Mishap.stall(40ms), 125s),
    (130s, Mishap.skip(20ms), 60s),
  )
  var evening = chapel_and_lounge([(at, hiccup)])
  expect_recovery(edit evening, at, hiccup, made_up_after)
}

type HiccupMs = Int where 1 <= it <= 49
type HiccupSecond = Int where 20 <= it <= 150

test "no hiccup under 50 ms silences a room, passes for drift or pushes it past the others" (
  ms: HiccupMs,
  is_stall: Bool,
  second: HiccupSecond,
  seed: u64,
) {
  set_time_limit(300s)
  hiccup: Mishap = if is_stall { :stall(1ms * ms) } else { :skip(1ms * ms) }
  var evening = chapel_and_lounge([(1s * second, hiccup)])
  evening.rng = random.new(seed)

  // It takes under 20 seconds to be believed, and is then made up by at least 0.4 ms a second.
  expect_recovery(edit evening, 1s * second, hiccup, made_up_after: 20s + 2.5s * ms)
}

test "on a bad network too, a hiccup is believed within 20 seconds and made up" {
  set_time_limit(300s)
  ms = each(12, 20, 48)
  hiccup = each(Mishap.stall(1ms * ms), Mishap.skip(1ms * ms))
  var evening = chapel_and_lounge([(130s, hiccup)])
  evening.network = bad_wifi
  evening.rng = random.new(u64(100 * ms + each(0..10)))
  glances = since(glances_until(edit evening, forever), 130s)
  evening.expect_all_was_heard()
  expect_true_reports(since(glances, 150s))
  expect_drift(glances, -80, tolerance: 25.0)
  expect_no_overshoot(glances, hiccup, 2ms)
  expect_together(since(glances, 150s + 2.5s * ms), 2ms)
}

test "the reported gap is the one that's being heard, however fast a room catches up" (
  allowed_rate: AllowedRate,
  is_stall: Bool,
  seed: u64,
) {
  set_time_limit(120s)
  hiccup: Mishap = if is_stall { :stall(40ms) } else { :skip(40ms) }
  var evening = chapel_and_lounge([(40s, hiccup)], allowed_rate)
  evening.rng = random.new(seed)
  expect_true_reports(since(glances_until(edit evening, 39.9s), 20s))
  expect_true_reports(since(glances_until(edit evening, 90s), 60s))
}

test "a second stall, while the first is being made up, is made up too" {
  second = each(135s, 150s, 170s)
  var evening = chapel_and_lounge([(130s, :stall(20ms)), (second, :stall(25ms))])
  expect_recovery(edit evening, second, :stall(25ms), made_up_after: 135s)
}

test "a jump that's only just over 50 ms still starts a new stream" {
  at = each(20s, 130s)
  var evening = chapel_and_lounge([(at, each(Mishap.stall(51ms), Mishap.skip(51ms)))])
  evening.run_until(at + 20s)
  expect evening.house.take_notices() == [:music_started, :left("lounge", :out_of_step)]
}

test "a speaker that stalls for 300 ms is started again, where the music has got to" {
  var evening = chapel_and_lounge([(130s, :stall(300ms))])
  evening.run_until(150s)
  expect evening.house.take_notices() == [:music_started, :left("lounge", :out_of_step)]
  evening.restart_lounge()
  glances = glances_until(edit evening, forever)
  expect glances[0].time < 155s
  expect_together(glances, 2ms)
  expect evening.house.take_notices() == [:joined("lounge")]
}

test "a real change of speed is followed" {
  var evening = chapel_and_lounge([(130s, :speed_up(40))])
  glances = glances_until(edit evening, forever)
  evening.expect_all_was_heard()
  expect_together(glances, 2ms)
  expect_drift(since(glances, 280s), -40, tolerance: 5.0)
}

test "one report that's 20 ms short changes nothing" {
  var evening = chapel_and_lounge([])

  // Only the quickest report in a second is used, so this tries a whole second's worth.
  evening.run_until(130s + 100ms * each(0..11))
  evening.rooms[lounge].next_report_short_by = 20ms
  glances = glances_until(edit evening, forever)
  evening.expect_all_was_heard()
  expect_together(glances, 1ms)
  expect_drift(glances, -80, tolerance: 5.0)
}
