// The timeline is paused until position 1000.
fn pause_length(start: Size, count: Size) -> Size { (1000 - start).clamp(0, count) }

test "a stream comes in behind the others, and with silence if the timeline is too new" {
  expect Playhead.new(500, 30) == Playhead { position: 470, padding: 0, delay: 30, wanted: 30 }
  expect Playhead.new(10, 30) == Playhead { position: 0, padding: 20, delay: 30, wanted: 30 }
}

test "in a pause, a longer delay adds silence, and a shorter one first takes that back" {
  var playhead = Playhead.new(1029, 30)
  playhead.hold_back(200, pause_length)
  expect playhead == Playhead { position: 999, padding: 170, delay: 200, wanted: 200 }
  playhead.advance(100, 0)
  playhead.hold_back(129, pause_length)
  expect playhead == Playhead { position: 1000, padding: 0, delay: 129, wanted: 129 }
}

test "a shorter delay skips no further than the end of the pause" {
  var playhead = Playhead.new(1150, 200)
  playhead.hold_back(20, pause_length)
  expect playhead == Playhead { position: 1000, padding: 0, delay: 150, wanted: 20 }
}

test "in the music, a delay slides by single samples, and waits for the corrections" {
  (wanted, lagging, delays) = each((32, -1ms, [31, 32, 32]), (28, 1ms, [29, 28, 28]))
  var playhead = Playhead.new(1030, 30)
  playhead.hold_back(wanted, pause_length)
  playhead.slide(lagging)
  expect playhead == Playhead { position: 1000, padding: 0, delay: 30, wanted }
  for delay in delays {
    playhead.slide(0s)
    expect playhead == Playhead { position: 1000, padding: 0, delay, wanted }
  }
}
