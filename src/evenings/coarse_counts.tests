// A speaker rounds its count down, so that it moves in steps.
import /share/sound { SampleRate }
import ./evening { Evening, bad_wifi, chapel_and_lounge, lounge, quiet_network }
import ./glances { expect_drift, expect_together, expect_true_reports, glances_until, since }

// The lounge rounds its count down to a whole buffer.
fn coarse_lounge(step: Int, rate: SampleRate = 48_000) -> Evening {
  var evening = chapel_and_lounge([], length: 5m, rate: rate)
  evening.rooms[lounge].step = step
  evening
}

test "a count that moves in steps spoils neither the drift nor the report" {
  set_time_limit(120s)
  (step, tolerance, limit) = each((64, 23.0, 2.4ms), (256, 89.0, 6.4ms), (1024, 356.0, 22.4ms))
  var evening = coarse_lounge(step)
  glances = since(glances_until(edit evening, forever), 120s)
  expect_drift(glances, -80, tolerance)
  expect_together(glances, limit)
  expect_true_reports(glances)
  evening.expect_all_was_heard()
}

test "a stall is still a hiccup when the count moves in steps" {
  set_time_limit(120s)
  var evening = coarse_lounge(256)
  evening.rooms[lounge].mishaps = [(130s, :stall(30ms))]
  glances = glances_until(edit evening, forever)
  expect_true_reports(since(glances, 150s))
  expect_together(since(glances, 250s), 6.4ms)
  expect_drift(since(glances, 120s), -80, tolerance: 89.0)
  evening.expect_all_was_heard()
}

// At this rate, 80 and 200 samples fit the time between asks, and 171 doesn't.
test "two rooms whose counts both move in steps are within one step of each other" {
  set_time_limit(120s)
  var evening = Evening.new(8000, 10m, each([50, -80], [80, -89], [-190, 7]), quiet_network)
  step = each(80, 171, 200)
  for edit room in evening.rooms { room.step = step }
  glances = since(glances_until(edit evening, forever), 120s)
  expect_together(glances, 1s * step / 8000 + 1ms)
  expect_true_reports(glances)
  evening.expect_all_was_heard()
}

test "steps are still allowed for on a bad network, or if they're up to 85 ms" {
  set_time_limit(120s)
  (step, network) =
    each((43, bad_wifi), (200, bad_wifi), (341, quiet_network), (683, quiet_network))
  var evening = coarse_lounge(step, rate: 8000)
  evening.network = network
  glances = since(glances_until(edit evening, forever), 120s)
  expect_together(glances, 1s * step / 8000 + 1ms)
  expect_true_reports(glances)
  evening.expect_all_was_heard()
}
