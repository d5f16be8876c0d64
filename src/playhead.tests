const pauses: List<Pause> = [Pause { start: 500, end: 1000 }]

fn Playhead.change_to(edit self, wanted: Size) {
  @hold_back(wanted, pauses)
  @use_pause()
}

test "a stream comes in behind the others, and with silence if the timeline is too new" {
  expect Playhead.new(500, 30) == Playhead { position: 470, padding: 0, delay: 30, wanted: 30 }
  expect Playhead.new(10, 30) == Playhead { position: 0, padding: 20, delay: 30, wanted: 30 }
}

test "in a pause, a longer delay adds silence, and a shorter one first takes that back" {
  var playhead = Playhead.new(1029, 30)
  playhead.change_to(200)
  expect playhead == Playhead { position: 999, padding: 170, delay: 200, wanted: 200, pauses }
  playhead.advance(100, 0)
  playhead.change_to(129)
  expect playhead == Playhead { position: 1000, padding: 0, delay: 129, wanted: 129, pauses }
}

test "a shorter delay skips no further than the end of the pause" {
  var playhead = Playhead.new(1150, 200)
  playhead.change_to(20)
  expect playhead == Playhead { position: 1000, padding: 0, delay: 150, wanted: 20, pauses }
}

test "in the music, a delay slides by single samples, and waits for the corrections" {
  (wanted, lagging, delays) = each((32, -1ms, [31, 32, 32]), (28, 1ms, [29, 28, 28]))
  var playhead = Playhead.new(1030, 30)
  playhead.change_to(wanted)
  playhead.slide(lagging)
  expect playhead == Playhead { position: 1000, padding: 0, delay: 30, wanted, pauses }
  for delay in delays {
    playhead.slide(0s)
    expect playhead == Playhead { position: 1000, padding: 0, delay, wanted, pauses }
  }
}

test "a change waits for a pause that's just ahead, and a read stops there" {
  var playhead = Playhead.new(430, 30)
  playhead.change_to(30)
  expect playhead.readable(2000) == 2000
  playhead.change_to(each(0, 200))
  playhead.slide(0s)
  expect playhead.delay == 30 and playhead.readable(60) == 60 and playhead.readable(2000) == 100
}
