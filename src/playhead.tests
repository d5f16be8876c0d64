const pauses: List<Pause> = [Pause { start: 500, end: 1000 }]

fn plan_for(wanted_delay: Size) -> DelayPlan { DelayPlan { wanted_delay, pauses } }

fn Playhead.change_to(edit self, wanted: Size) {
  @drop_spare_padding(plan_for(wanted))
  @use_pause(plan_for(wanted))
}

test "a stream comes in behind the others, and with silence if the timeline is too new" {
  expect Playhead.new(500, 30) == Playhead { position: 470, padding: 0, reached_delay: 30 }
  expect Playhead.new(10, 30) == Playhead { position: 0, padding: 20, reached_delay: 30 }
}

test "in a pause, a longer delay adds silence, and a shorter one first takes that back" {
  var playhead = Playhead.new(1029, 30)
  playhead.change_to(200)
  expect playhead == Playhead { position: 999, padding: 170, reached_delay: 200 }
  playhead.advance(100, 0)
  playhead.change_to(129)
  expect playhead == Playhead { position: 1000, padding: 0, reached_delay: 129 }
}

test "a shorter delay skips no further than the end of the pause" {
  var playhead = Playhead.new(1150, 200)
  playhead.change_to(20)
  expect playhead == Playhead { position: 1000, padding: 0, reached_delay: 150 }
}

test "in the music, a delay slides by single samples, and waits for the corrections" {
  (wanted, lagging, delays) = each((32, -1ms, [31, 32, 32]), (28, 1ms, [29, 28, 28]))
  var playhead = Playhead.new(1030, 30)
  playhead.change_to(wanted)
  playhead.slide(plan_for(wanted), lagging)
  expect playhead == Playhead { position: 1000, padding: 0, reached_delay: 30 }
  for delay in delays {
    playhead.slide(plan_for(wanted), 0s)
    expect playhead == Playhead { position: 1000, padding: 0, reached_delay: delay }
  }
}

test "a change waits for a pause that's just ahead, and a read stops there" {
  var playhead = Playhead.new(430, 30)
  playhead.change_to(30)
  expect playhead.readable(plan_for(30), 2000) == 2000
  plan = plan_for(each(0, 200))
  playhead.move_toward(plan, 0s)
  expect playhead.reached_delay == 30
  expect playhead.readable(plan, 60) == 60 and playhead.readable(plan, 2000) == 100
}
