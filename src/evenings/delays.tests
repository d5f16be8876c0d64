// The lounge is held back by a delay, or slides to a new one.
import /share/sound { SampleRate }
import /src/delay { DelayMs }
import ./evening { Evening, Mishap, Network, bad_wifi, lounge, quiet_network }
import ./glances { Glance, expect_together, expect_true_reports, glances_until, since }

// The music starts as soon as the rooms are ready, with the lounge that far behind.
fn delayed_lounge(
  ms: DelayMs,
  rate: SampleRate,
  length: Duration,
  drifts: [Int] = [50, -80],
) -> Evening {
  var evening = Evening.new(rate, length, drifts, quiet_network, takes_commands: true)
  delay_lounge(edit evening, ms)
  expect evening.send("play") == "ok"
  evening
}

fn delay_lounge(edit evening: Evening, ms: DelayMs) {
  expect evening.send("delay {ms} lounge") == "ok"
}

// Plays until the music has ended. No room may have missed any, or started again.
fn watch_service(edit evening: Evening) -> List<Glance> {
  glances = glances_until(edit evening, 1s * evening.settings.length / evening.settings.rate + 6s)
  expect evening.house.take_notices() == [:rooms_ready]
  for room in evening.rooms {
    expect room.silences == 0 and room.position == evening.settings.length - 1
    expect room.heard == evening.settings.length + room.inserted - room.dropped
  }

  glances
}

// Returns the glances with the lounge measured against its own delayed time.
fn less_delay(glances: [Glance], ms: Int) -> List<Glance> {
  glances.map(glance => Glance { ..glance, behind: glance.behind - 1ms * ms })
}

test "a delayed room stays that far behind for an hour on a bad network, and misses nothing" {
  set_time_limit(300s)
  var evening = delayed_lounge(200, 48_000, 1h)
  evening.rooms[lounge].network = Network { jitter: 5ms, loss: 0.05 }
  glances = less_delay(since(watch_service(edit evening), 1m), 200)
  expect_together(glances, 3ms)
  expect_true_reports(glances)
  expect evening.resent > 30_000
}

// Room.listen_until checks that each correction is a single sample, and within the allowed rate.
test "a delay that's changed in the music slides there, and the report says how far it has to go" {
  set_time_limit(120s)
  (before, after) = each((0, 200), (200, 0), (10, 40))
  var evening = delayed_lounge(before, 8000, 15m, [50, each(-200, -80, 80, 200)])
  evening.rooms[lounge].network = each(quiet_network, bad_wifi)
  evening.run_until(1m)
  delay_lounge(edit evening, after)
  glances = less_delay(watch_service(edit evening), after)
  expect_true_reports(since(glances, 62s))

  // A clock that drifts the wrong way takes its share of the 500 corrections in a million.
  against = max(evening.rooms[lounge].drift_ppm * (after - before).sign(), 0)
  expect_together(since(glances, 65s + 1050s * (after - before).abs() / (500 - against)), 3ms)
}

test "while a delay slides, a hiccup is made up, and a long stall still starts a new stream" {
  (mishap, is_made_up) =
    each((Mishap.stall(40ms), true), (Mishap.skip(40ms), true), (Mishap.stall(300ms), false))
  var evening = delayed_lounge(0, 8000, 11m)
  evening.rooms[lounge].mishaps = [(130s, mishap)]
  evening.run_until(1m)
  delay_lounge(edit evening, 200)
  if is_made_up {
    expect_together(less_delay(since(watch_service(edit evening), 10m), 200), 2ms)
  } else {
    evening.run_until(150s)
    expect evening.house.take_notices() == [:rooms_ready, :left("lounge", :out_of_step)]
    evening.restart_lounge()
    expect_together(less_delay(glances_until(edit evening, 3m), 200), 2ms)
  }
}
