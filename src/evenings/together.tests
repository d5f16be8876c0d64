// Rooms with steady clocks stay together, through jitter, losses and outages.
import random
import ./evening { Evening, Network, Outage, bad_wifi }

// Plays until then, or until the music ends. The server's report has to be right to within its own
// margin, and a sample at each end.
fn widest_spread_until(edit evening: Evening, end: Duration) -> Duration {
  var widest = 0s
  evening.watch_until(end, seen => {
    spread = seen.spread() else return
    widest = max(widest, spread)
    if seen.now.ms() % 1000 != 0 { return }
    status = seen.house.status(seen.now)
    if status.spread() is some(reported) {
      expect (reported - spread).abs() <= status.uncertainty() + 2s / seen.settings.rate
    }
  })

  widest
}

// Left alone, the first two of these rooms would end more than three seconds apart.
test "rooms stay together for three hours on a bad network, and miss nothing" {
  set_time_limit(300s)
  var evening = Evening.new(8000, 3h, [180, -120, 15], bad_wifi)
  expect widest_spread_until(edit evening, 1m) <= 3ms
  expect widest_spread_until(edit evening, forever) <= 2ms
  evening.expect_all_was_heard()
  expect evening.resent > 40_000
}

// The rooms are furthest apart at first. Until their drift is known, these clocks part by over 2 ms
// even without jitter, and the first figures for it then come from only ten noisy points.
test "in two hundred evenings on a bad network, the rooms start close and draw together" {
  set_time_limit(600s)
  var widest_at_first = List<Duration>(), restarted = 0
  for seed in 0..200 {
    var evening = Evening.new(8000, 150s, [180, -120, 15], bad_wifi)
    evening.rng = random.new(u64(seed))

    // Two wild reports among a speaker's first few points outvote the rest, and it starts again.
    at_start = widest_spread_until(edit evening, 6s)
    if evening.house.status(6s).rooms.any(room => room.activity is :no_speaker) {
      restarted += 1
      continue
    }

    widest_at_first.push(max(at_start, widest_spread_until(edit evening, 1m)))
    expect widest_spread_until(edit evening, forever) <= 2ms
    evening.expect_all_was_heard()
  }

  expect restarted <= 1
  expect widest_at_first.all(widest => widest <= 4.5ms)
  expect widest_at_first.count(widest => widest <= 3ms) >= 180
}

test "on a steady network, rooms stay within about a millisecond at any sample rate" {
  set_time_limit(120s)
  var evening = Evening.new(each(44_100, 192_000), 2m, [100, -100], Network { jitter: 200us })
  expect widest_spread_until(edit evening, 30s) <= 2ms
  expect widest_spread_until(edit evening, forever) <= 1.1ms
  evening.expect_all_was_heard()
  expect evening.resent == 0
}

test "losses are repaired at the ends of the ranges of sample rates and allowed rates" {
  set_time_limit(120s)
  rate = each(8000, 44_100, 192_000)
  var evening = Evening.new(rate, 30s, [20, -20], bad_wifi, allowed_rate: each(50, 5000))
  _ = widest_spread_until(edit evening, forever)
  evening.expect_all_was_heard()
  expect evening.resent > 0
}

test "nothing is missed when the network is down for half a second" {
  var evening = Evening.new(48_000, 20s, [100, -100], Network {})
  evening.cut_off_every_room(Outage { from: 10s, until: 10.5s })
  _ = widest_spread_until(edit evening, forever)
  evening.expect_all_was_heard()
}

test "after a longer outage, the music goes on from the right place" {
  var evening = Evening.new(48_000, 30s, [100, -100], Network {})
  evening.cut_off_every_room(Outage { from: 20s, until: 22.5s })
  evening.run_until(23s)
  expect widest_spread_until(edit evening, forever) <= 1.5ms
  expect evening.house.take_notices() == [:music_started]
  for room in evening.rooms { expect 1500 * 48 <= room.silences <= 1800 * 48 }
}

test "a speaker that drifts faster than the allowed rate is started again before it echoes" {
  var evening = Evening.new(8000, 3m, [1000, 0], Network {})
  evening.watch_until(2m, seen => {
    expect (seen.spread() else 0s) <= 52ms or seen.rooms[0].silences > 0
  })

  expect evening.house.take_notices() == [:music_started, :left("chapel", :out_of_step)]
}
