import /share/wire { RoomName }
import ./house { Program }

// A panel, and what it's wired to.
type Rig { panel: Panel = Panel.new(), controls: Controls, house: House<u8> }

fn Rig.new() -> Rig {
  rooms: List<RoomName> = ["lounge", "family room"]
  Rig {
    controls: Controls.new(8000, [10, 20, 30], rooms),
    house: House.new<u8>(rooms, Program { rate: 8000, length: none, allowed_rate: 500 }),
  }
}

fn Rig.press(edit self, datagram: [u8], now: Duration, spoiled: [Size] = []) -> Text {
  @panel.answer(edit @controls, @house, datagram, now, file => spoiled.has(file))
}

test "each command is read, with or without a newline" {
  (text, request) = each(
    ("status", Request.status),
    ("pause", Request.command(:mix(:pause))),
    ("play", Request.command(:mix(:play))),
    ("play 3", Request.command(:mix(:play_from(3)))),
    ("only 02", Request.command(:mix(:only(2)))),
    ("volume 0 lounge", Request.command(:mix(:volume(0, "lounge")))),
    ("volume 100 family room", Request.command(:mix(:volume(100, "family room")))),
    ("delay 0 lounge", Request.command(:delay(0, "lounge"))),
    ("delay 200 family room", Request.command(:delay(200, "family room"))),
  )
  datagram = text + each("", "\n", "\r\n")
  expect parse(datagram) == request

  var rig = Rig.new()
  expect rig.press(datagram, 0s) == if text == "status" { "paused 1 0:00:00\n" } else { "ok\n" }
}

fn expect_errors(reason: Str, texts: [Str]) {
  var rig = Rig.new()
  _ = rig.press("play 2", 0s)
  before = copy rig
  for text in texts { expect rig.press(text, 1s) == "error: {reason}\n" }

  expect rig.panel == before.panel and rig.controls == before.controls
}

test "an error gives its reason, and changes nothing" {
  expect_errors("that isn't a command", [
    "", "\n", "PAUSE", " pause", "pause ", "pause 1", "pause\n\n", "pause\nplay", "only",
  ])
  expect_errors("there's no such file", [
    "play 0",
    "only 4",
    "play -1",
    "play +1",
    "play 1 2",
    "play ",
    "play 18446744073709551615",
  ])
  expect_errors("a volume is a whole number from 0 to 100", [
    "volume 101 lounge", "volume -0 lounge", "volume 4.5 lounge", "volume lounge",
  ])
  expect_errors("there's no such room", [
    "volume 40 attic", "volume 40", "volume 40 family", "volume 40  lounge",
  ])
  expect_errors("a delay is a whole number from 0 to 200", [
    "delay 201 lounge", "delay -1 lounge", "delay 2.5 lounge", "delay 30ms lounge", "delay lounge",
  ])
  expect_errors("there's no such room", ["delay 30", "delay 30 attic"])
}

test "a file that has changed is refused, even in a double press, and nothing else is" {
  var rig = Rig.new()
  text = each("play 2", "only 2")
  _ = rig.press(text, 0s)
  before = copy rig
  expect rig.press(text, each(1s, 9s), spoiled: [2])
    == "error: that file has changed, or can't be read\n"
  expect rig.panel == before.panel and rig.controls == before.controls
  expect rig.press(each("play", "play 1", "only 3"), 9s, spoiled: [2]) == "ok\n"
}

test "any datagram gets one line back" (start: u8, rest: List<u8>) {
  var rig = Rig.new()
  datagram = concat([
    ["", "play ", "only ", "volume ", "volume 40 ", "delay ", "delay 30 "][start % 7],
    rest,
  ])
  reply = rig.press(datagram, 0s)
  expect reply.ends_with("\n") and reply.count("\n") == 1 and reply.size <= 50
}

// Returns when each command that was obeyed was sent.
fn obeyed(presses: [(Duration, Str)]) -> List<Duration> {
  var rig = Rig.new(), times = List<Duration>()
  for (now, text) in presses {
    _ = rig.press(text, now)
    if rig.panel.last_accepted?.at == now { times.push(now) }
  }

  times
}

test "a command that repeats the last accepted one within two seconds does nothing" {
  expect obeyed([(0s, "play 3"), (1.5s, "play 03\n"), (2s, "play 3"), (2.01s, "play 3")])
    == [0s, 2.01s]
  expect obeyed([(0s, "play 3"), (1s, "status"), (1.1s, "play 9"), (1.2s, "play 3")]) == [0s]
  expect obeyed([(0s, "play 3"), (1s, "only 3"), (1.1s, "play 3")]) == [0s, 1s, 1.1s]
  expect obeyed([(0s, "volume 4 lounge"), (1s, "volume 4 family room")]) == [0s, 1s]
}

test "a delay replaces the room's last one, and is reported though it has no speaker" {
  var rig = Rig.new()
  for now in [0s, 5s] { expect rig.press("delay 30 family room", now) == "ok\n" }

  expect rig.controls.status(rig.house, 5s).lines()[1..3]
    == ["  lounge: no speaker", "  family room: no speaker, delay 30 ms"]
}
