// The lounge's network gets slower, in one direction or both.
import random
import ./evening {
  Evening, Mishap, Queue, bad_wifi, chapel, chapel_and_lounge, lounge, quiet_network,
}
import ./glances { expect_no_overshoot, expect_together, expect_true_reports, glances_until, since }

test "a long stall isn't overlooked because the network has become a little slower" {
  var evening = chapel_and_lounge([(135s, :stall(300ms))])
  evening.rooms[lounge].queue = Queue { from: 130s, until: forever, back: 2ms }
  evening.run_until(155s)
  expect evening.house.take_notices() == [:music_started, :left("lounge", :out_of_step)]
}

test "a room is still followed if its network slows just before its drift would be known" {
  var evening = Evening.new(16_000, 1m, [150, -250], quiet_network)
  evening.rooms[lounge].queue = Queue { from: 9s, until: forever, back: 2ms }
  glances = glances_until(edit evening, forever)
  evening.expect_all_was_heard()
  expect_true_reports(glances)

  // The queue can hide its own 2 ms, and a line without drift can lag by as much again.
  expect_together(glances, 4ms)
}

test "a hiccup during congestion is made up, and the queue doesn't push the room past the others" {
  set_time_limit(120s)
  hiccup = each(Mishap.stall(20ms), Mishap.skip(20ms))
  queue = each(5ms, 80ms)
  (out, back) = each((queue, 0s), (0s, queue))
  var evening = chapel_and_lounge([(140s, hiccup)])
  evening.rooms[lounge].queue = Queue { from: 130s, until: 200s, out, back }
  glances = since(glances_until(edit evening, forever), 140s)
  evening.expect_all_was_heard()
  expect_no_overshoot(glances, hiccup, 1ms)
  expect_true_reports(since(glances, 160s))
  expect_together(since(glances, 270s), 1ms)
}

test "a queue that lasts for twenty minutes doesn't move a room" {
  set_time_limit(120s)
  delay = each(80ms, 200ms)
  (out, back) = each((0s, delay), (delay, 0s))
  var evening = chapel_and_lounge([], length: 130s + 23m)
  evening.rooms[lounge].queue = Queue { from: 130s, until: 130s + 20m, out, back }
  glances = since(glances_until(edit evening, forever), 60s)
  expect_together(glances, 2ms)
  expect_true_reports(glances)
  evening.expect_all_was_heard()
}

test "nor does a network that's slower both ways for good" {
  set_time_limit(120s)
  var evening = chapel_and_lounge([], length: 130s + 20m)
  evening.rooms[lounge].queue = Queue { from: 130s, until: forever, out: 20ms, back: 20ms }
  glances = since(glances_until(edit evening, forever), 60s)
  expect_together(glances, 2ms)
  expect_true_reports(glances)
  evening.expect_all_was_heard()
}

test "a speaker that stalls for 300 ms during a long queue is started again, once" {
  set_time_limit(120s)
  (out, back) = each((0s, 80ms), (80ms, 0s))
  var evening = chapel_and_lounge([(280s, :stall(300ms))], length: 130s + 24m)
  evening.rooms[lounge].queue = Queue { from: 130s, until: 130s + 20m, out, back }
  evening.run_until(280s)
  expect evening.house.take_notices() == [:music_started]
  evening.run_until(300s)
  expect evening.house.take_notices() == [:left("lounge", :out_of_step)]
  evening.restart_lounge()
  glances = glances_until(edit evening, forever)
  expect evening.house.take_notices() == [:joined("lounge")]
  expect_true_reports(glances)
  expect_together(since(glances, 130s + 23m), 1ms)
}

test "a speaker that joins during a queue is off by half of it, until it clears" {
  var evening = chapel_and_lounge([])
  evening.rooms[lounge].queue = Queue { from: 0s, until: 130s, back: 40ms }
  glances = glances_until(edit evening, forever)
  evening.expect_all_was_heard()
  expect_true_reports(glances)
  expect_together(glances, 21ms)
  expect_together(since(glances, 240s), 1ms)
}

test "on a bad network too, a queue that lasts doesn't move a room" {
  set_time_limit(300s)
  delay = each(12ms, 80ms)
  (out, back) = each((0s, delay), (delay, 0s))
  var evening = Evening.new(8000, 130s + 23m, [50, -80], bad_wifi)
  evening.rng = random.new(u64(each(0..3)))
  evening.rooms[lounge].queue = Queue { from: 130s, until: 130s + 20m, out, back }
  glances = since(glances_until(edit evening, forever), 60s)
  evening.expect_all_was_heard()
  expect_together(glances, 3ms)
  expect_true_reports(glances)
}

test "a room plays on when its reports take longer than a repair could wait" {
  var evening = chapel_and_lounge([])
  evening.rooms[lounge].queue = Queue { from: 130s, until: 300s, back: each(1.2s, 2.8s) }
  glances = since(glances_until(edit evening, forever), 60s)
  evening.expect_all_was_heard()
  expect_together(glances, 2ms)
  expect_true_reports(glances)
}

test "a speaker whose answers take over a second keeps its room, and waits until they're quicker" {
  set_time_limit(120s)
  length = 70 * 48_000
  var evening = Evening.unseated(48_000, [length], [0, 0], quiet_network)
  for edit room in evening.rooms { room.wander_ppm = 0.0 }
  evening.rooms[lounge].queue = Queue { from: 0s, until: 35s, back: 1.2s }
  evening.seat(chapel)
  evening.run_until(2.4s)  // Both of the lounge's joins wait in the queue too.
  evening.seat(lounge)
  for time in [10s, 14s, 15s, 20s, 30s] {
    evening.run_until(time)
    expect evening.report()[2] == "  lounge: measuring its clock"
    expect (evening.rooms[chapel].heard > 0) == (time >= 15s)
  }

  glances = glances_until(edit evening, forever)
  expect glances[0].time <= 40s
  expect_together(glances, 1ms)
  for room in evening.rooms { expect room.silences == 0 and room.position == length - 1 }
  expect evening.house.take_notices() == [:joined("chapel"), :joined("lounge"), :music_started]
}
