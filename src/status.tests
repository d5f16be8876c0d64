import /share/sound { Sample }
import ./drift { DriftMeter, Reading }

// A room whose clock is fast by 125 in a million, and that has been given one block.
fn room(name: Str, lateness: Duration, round_trip: Duration) -> RoomStatus {
  var meter = DriftMeter.new(8000), stream = Stream.new(500)
  for second in 0..20 {
    asked_at = 1s * second
    meter.add(Reading { asked_at, answered_at: asked_at + round_trip, played: 8001 * second })
  }

  _ = stream.extend(List.filled(3000, Sample { left: 0, right: 0 }), lateness)
  estimate = meter.estimate else panic("no estimate")
  RoomStatus { name, activity: :playing(Playing { lateness, estimate, stream, resent: 4 }) }
}

test "the report gives the gap between the earliest room and the latest" {
  rooms: List<RoomStatus> = [
    room("a", 200us, 4ms),
    room("b", -1250us, 1ms),
    RoomStatus { name: "c", activity: :no_speaker },
    room("d", 500us, 2ms),
  ]
  expect Status { elapsed: 3h + 4m + 5s, rooms }.lines().join("\n") == """
    3:04:05 the rooms are 1.75 ms apart, give or take 3.00 ms
      a: 0.20 ms late, drift +125.0 ppm, 2999 samples = 3000 used + 0 inserted - 1 dropped, 4 resent
      b: 1.25 ms early, drift +125.0 ppm, 3001 samples = 3000 used + 1 inserted - 0 dropped, 4 resent
      c: no speaker
      d: 0.50 ms late, drift +125.0 ppm, 2999 samples = 3000 used + 0 inserted - 1 dropped, 4 resent
    """
}

test "there's no gap to report until two rooms play" {
  expect Status { elapsed: none, rooms: [] }.lines() == ["waiting for speakers"]
  expect Status { elapsed: 0s, rooms: [room("a", 0s, 0s)] }.headline()
    == "0:00:00 fewer than two rooms are playing"
}

test "a report ends with what's heard, if the server takes commands" {
  progress = Progress { is_paused: true, file: 2, seconds: 67 }
  expect Status { elapsed: none, rooms: [], progress }.lines()
    == ["waiting for speakers", "paused 2 0:01:07"]
  expect progress_line(Progress { is_paused: false, file: 1, seconds: 36_000 })
    == "playing 1 10:00:00"
}

test "a room's line ends with its delay" {
  expect RoomStatus { ..room("a", 200us, 4ms), delay_ms: 30 }.line()
    == "  a: 0.20 ms late, drift +125.0 ppm, 2999 samples = 3000 used + 0 inserted - 1 dropped, 4 resent, delay 30 ms"
}
