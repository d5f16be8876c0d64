// Runs whole services through drifting speakers, and checks every sample that they play.
import random
import /share/sound { Sample, silence }
import /share/wire { RoomName }
import /src/feed { tick_length }
import /src/mixer { Command, Mixer }
import /src/recordings { numbered_samples }
import /src/stream { Stream }
import ./evening { Evening, Network, Outage, Room, bad_wifi, chapel, lounge, quiet_network }

const rate = 48_000
const files: List<Size> = [60 * rate, 20 * rate, 10 * rate]
const file_2 = 60 * rate  // its place in the music
const file_3 = 80 * rate
const fade = 96_000
const block_size = 2001

const names: List<RoomName> = ["chapel", "lounge"]

// What a speaker played for one block of its source. Only its size is kept if it was all silence.
data Block { position: Int, size: Int, samples: List<Sample> }

// One stream, as its speaker plays it. The server's counts say how to cut it into blocks.
type Listener {
  first_position: Int? = none,
  count: Int = 0,  // the speaker's, at the start of the next block
  sent: Int = 0,
  block_sizes: Deque<Int> = Deque(),  // of those that have been sent and not yet heard
  blocks: List<Block> = [],
}

type Service {
  evening: Evening,
  listeners: List<Listener> = [Listener {}, Listener {}],
  start: Duration? = none,  // of the timeline
}

// Returns once the rooms are ready and are playing silence. `early` is pressed before they join.
fn Service.new(
  network: Network = quiet_network,
  seated: [Size] = [chapel, lounge],
  early: [Str] = [],
) -> Service {
  var evening = Evening.unseated(rate, files, [50, -80], network, takes_commands: true)
  for edit room in evening.rooms {
    room.wander_ppm = 0.0
    room.unjudged = []
  }

  var service = Service { evening }
  for text in early { expect service.evening.send(text) == "ok" }
  for room in seated { service.seat(room) }
  service.wait(if seated.size == names.size { 5s } else { 15s })
  expect not service.listeners[chapel].blocks.is_empty()
  service
}

// Seats the room's speaker, with someone new to listen to it.
fn Service.seat(edit self, room: Size) {
  @evening.seat(room)
  @evening.rooms[room].unjudged = []
  @listeners[room] = Listener {}
}

fn position_at(start: Duration?, time: Duration) -> Int {
  (time - (start else panic("the rooms aren't ready"))).ms() * rate / 1000
}

// Lets the evening run for that long, while the listeners follow each tick.
fn Service.wait(edit self, time: Duration) {
  @evening.watch_until(@evening.now + time, evening => {
    now = evening.now - tick_length
    for room, status in evening.house.status(now).rooms {
      :playing(playing) = status.activity else continue
      if @start is none { @start = now + 1s }
      edit listener = @listeners[room]
      if listener.first_position is none { listener.first_position = position_at(@start, now + 1s) }
      listener.note_sent(playing.stream)
      listener.listen(edit evening.rooms[room])
    }
  })
}

fn Listener.note_sent(edit self, stream: Stream) {
  if stream.length > @sent {
    @block_sizes.push_back(stream.length - @sent)
    @sent = stream.length
  }

  expect stream.used == (@blocks.size + @block_sizes.size) * block_size
  expect @sent == stream.used + stream.inserted - stream.dropped
}

fn Listener.listen(edit self, edit room: Room) {
  edit heard = room.unjudged else panic("it isn't recording")
  first_position = @first_position else return
  if @blocks.is_empty() {
    wait = min((room.recent_packets.get(0) else return).play_at - @count, heard.size)
    expect heard[..wait].all(sample => sample == silence)
    heard.remove_range(0, wait)
    @count += wait
  }

  while @block_sizes.first() is some(size) and heard.size >= size {
    samples = if heard[..size].all(sample => sample == silence) {
      heard[..0]
    } else {
      heard[..size]
    }

    @blocks.push(Block { position: first_position + @blocks.size * block_size, size, samples })
    heard.remove_range(0, size)
    @count += size
    _ = @block_sizes.pop_front()
  }
}

fn Service.unplug_for_ten_seconds(edit self, room: Size) {
  now = @evening.now
  @evening.rooms[room].outage = Outage { from: now, until: now + 10s, lost: :all_to_speaker }
  @wait(10s)
  expect @evening.house.take_notices().last() == :left(names[room], :silent)
  @seat(room)
}

// Returns the position where it should take effect, after the 1.05 seconds that LIMITS.md gives.
fn Service.press(edit self, text: Str) -> Int {
  expect @evening.send(text) == "ok"
  position_at(@start, @evening.now) + 50_257
}

// Returns how far apart the rooms really are, if each hears what's expected at each position.
fn Service.gap(self) -> Duration {
  positions = [chapel, lounge].map(room => {
    last = @listeners[room].blocks.last() else panic("nothing was heard")
    last.position + @evening.rooms[room].player.played - @listeners[room].count
  })

  1s * (positions[0] - positions[1]).abs() / rate
}

// Every block that the room heard has to be that sound, with at most one sample repeated or
// dropped.
fn Service.expect_sound(self, room: Size, sound: fn(Int) -> List<Sample>) {
  blocks = @listeners[room].blocks
  expect (blocks.last() else panic("nothing was heard")).position
    > position_at(@start, @evening.now - 0.1s)
  for block in blocks {
    source = sound(block.position)
    heard = if block.samples.is_empty() { List.filled(block.size, silence) } else { block.samples }
    var at = 0
    while at < min(heard.size, block_size) and heard[at] == source[at] { at += 1 }
    match heard.size - block_size {
      0 => expect at == block_size
      1 => expect heard[at..] == source[at - 1..]
      -1 => expect heard[at..] == source[at + 1..]
      else => panic("too many corrections")
    }
  }
}

// From position `at` until the next part, the music goes on from `place`. Its level is out of
// 96,000, and moves by `slope` in each sample.
data Part { at: Int, place: Int = 0, level: Int = fade, slope: Int = 0 }

fn zeros(at: Int) -> Part { Part { at, level: 0 } }

// The room has to have heard zeros, and then these parts.
fn Service.expect_parts(self, room: Size, parts: [Part]) {
  @expect_sound(room, start => {
    var samples = List<Sample>()
    while samples.size < block_size {
      position = start + samples.size
      part = parts.last_where(part => part.at <= position) else zeros(0)
      end = parts.first_where(next => position < next.at < start + block_size)?.at
        else (start + block_size)
      for i, sample in numbered_samples(part.place + position - part.at, end - position) {
        level = (part.level + part.slope * (position + i - part.at)).clamp(0, fade)
        samples.push(Sample {
          left: i16(sample.left * level / fade),
          right: i16(sample.right * level / fade),
        })
      }
    }

    samples
  })
}

fn Service.expect_in_both(edit self, parts: [Part]) { @expect_in_each(parts, parts) }

fn Service.expect_in_each(edit self, in_chapel: [Part], in_lounge: [Part]) {
  @expect_parts(chapel, in_chapel)
  @expect_parts(lounge, in_lounge)
  expect @evening.house.take_notices() == [:joined("chapel"), :joined("lounge"), :rooms_ready]
}

test "it starts paused, plays everything untouched, and waits at the start again" {
  var service = Service.new()
  service.wait(30s)
  expect service.evening.send("status") == "paused 1 0:00:00"
  play = service.press("play")
  service.wait(100s)
  expect service.evening.send("status") == "paused 1 0:00:00"
  expect not service.evening.house.is_over(service.evening.now)
  service.expect_in_both([Part { at: play }, zeros(play + 4_320_000)])
}

test "a pause of twenty minutes loses no music, and the rooms stay together" {
  set_time_limit(120s)
  var service = Service.new()
  play = service.press("play")
  service.wait(10s)
  pause = service.press("pause")
  service.wait(3s)
  expect service.evening.send("status") == "playing 1 0:00:11"
  service.wait(20m)
  expect service.evening.send("status") == "paused 1 0:00:12"
  resume = service.press("play")
  for _ in 0..40 {
    service.wait(100ms)
    expect service.gap() <= 1ms
  }

  service.expect_in_both([
    Part { at: play },
    Part { at: pause, place: pause - play, slope: -1 },
    Part { at: resume, place: pause - play + fade, level: 0, slope: 1 },
  ])
}

test "`only` stops exactly at its file's end, even if it's paused halfway" {
  var service = Service.new()
  play = service.press("play")
  service.wait(10s)
  only = service.press("only 2")
  var parts: List<Part> = [
    Part { at: play },
    Part { at: only, place: only - play, slope: -1 },
    Part { at: only + fade, place: file_2 },
  ]
  var end = only + fade + 960_000
  if each(false, true) {
    service.wait(12s)
    pause = service.press("pause")
    service.wait(5s)
    resume = service.press("play")
    parts.push(Part { at: pause, place: file_2 + 10 * rate, slope: -1 })
    parts.push(Part { at: resume, place: file_2 + 12 * rate, level: 0, slope: 1 })
    end += resume - (pause + fade)
  }

  service.wait(30s)
  expect service.evening.send("status") == "paused 3 0:00:00"
  third = service.press("play")
  service.wait(5s)
  last = service.press("only 3")
  service.wait(15s)
  expect service.evening.send("status") == "paused 1 0:00:00"
  service.expect_in_both(
    parts + [
      zeros(end),
      Part { at: third, place: file_3 },
      Part { at: last, place: file_3 + 5 * rate, slope: -1 },
      Part { at: last + fade, place: file_3 },
      zeros(last + fade + 480_000),
    ]
  )
}

test "`play` during the fade for another file brings the music back" {
  var service = Service.new()
  play = service.press("play")
  service.wait(10s)
  dip = service.press("play 3")
  service.wait(1s)
  back = service.press("play")
  service.wait(10s)
  expect service.evening.send("status") == "playing 1 0:00:19"
  service.expect_in_both([
    Part { at: play },
    Part { at: dip, place: dip - play, slope: -1 },
    Part { at: back, place: back - play, level: fade / 2, slope: 1 },
  ])
}

test "a volume belongs to its room, and outlasts its speaker" {
  var service = Service.new()
  play = service.press("play")
  service.wait(5s)
  soft = service.press("volume 40 lounge")
  service.wait(5s)
  off = service.press("volume 0 lounge")
  service.wait(3s)
  service.expect_parts(lounge, [
    Part { at: play },
    Part { at: soft, place: soft - play, slope: -1 },
    Part { at: soft + 57_600, place: soft + 57_600 - play, level: fade * 40 / 100 },
    Part { at: off, place: off - play, level: fade * 40 / 100, slope: -1 },
  ])

  service.unplug_for_ten_seconds(lounge)
  service.wait(10s)
  on = service.press("volume 100 lounge")
  service.wait(5s)
  expect service.listeners[lounge].blocks[0].position < on - 5 * rate
  service.expect_parts(lounge, [Part { at: on, place: on - play, level: 0, slope: 1 }])
  service.expect_parts(chapel, [Part { at: play }])
}

// Evening.tick checks that each resent packet is the same as its original.
test "on a bad network, a room that joins in a pause hears what the other does, whatever's pressed" {
  set_time_limit(120s)
  var service = Service.new(bad_wifi, seated: [chapel]), rng = random.new(u64(each(0..3)))
  var expected = Mixer.new(rate, files, names)
  expected.obey(:play, service.press("play"))
  service.wait(5s)
  expected.obey(:pause, service.press("pause"))
  service.wait(5s)
  service.seat(lounge)
  service.wait(10s)
  expect not service.listeners[lounge].blocks.is_empty()
  expect service.listeners[lounge].blocks.all(block => block.samples.is_empty())

  var command = Command.play, text = "play"
  end = service.evening.now + 5m
  while service.evening.now < end {
    expected.obey(command, service.press(text))
    service.wait(10ms * rng.below([5, 300, 1000][rng.below(3)]))
    expect service.gap() <= 3ms

    // None repeats the one before it, since that might count as one press.
    file = 1 + rng.below(3)
    choices = [
      (Command.pause, "pause"),
      (Command.play, "play"),
      (Command.play_from(file), "play {file}"),
      (Command.only(file), "only {file}"),
    ]
    choice =
      rng.choice(choices.filter(choice => choice.0 != command)) else panic("there are choices")
    (command, text) = choice
  }

  for room in [chapel, lounge] {
    service.expect_sound(
      room,
      start => expected.read("chapel", start, block_size, numbered_samples),
    )
  }

  expect service.evening.resent > 1000
}

test "a double press starts a file once, and a later press starts it again" {
  var service = Service.new()
  first = service.press("play 3")
  service.wait(100ms)
  expect service.evening.send("play 3") == "ok"
  service.wait(5s)
  again = service.press("play 3")
  service.wait(8s)
  service.expect_in_both([
    Part { at: first, place: file_3 },
    Part { at: again, place: file_3 + again - first, slope: -1 },
    Part { at: again + fade, place: file_3 },
  ])
}

test "errors don't disturb the music" {
  var service = Service.new()
  play = service.press("play")
  for text in ["play 0", "only 4", "volume 101 lounge", "volume 40 attic", "PAUSE", ""] {
    service.wait(1s)
    expect service.evening.send(text).starts_with("error: ")
  }

  service.wait(5s)
  service.expect_in_both([Part { at: play }])
}

fn later(parts: [Part], samples: Int) -> List<Part> {
  parts.map(part => Part { ..part, at: part.at + samples })
}

// All the while, the rooms have to keep time, and the report mustn't take a delay for a gap.
fn Service.wait_in_step(edit self, time: Duration) {
  for _ in 0..time / 100ms {
    @wait(100ms)
    expect @gap() <= 2ms
    expect @evening.house.status(@evening.now).spread() is some(reported) and reported < 2ms
  }
}

test "a delay that waited for the rooms is in place from the first sample" {
  var service = Service.new(early: ["delay 30 lounge", "play"])
  service.wait_in_step(1m)
  expect service.evening.report()[1].ends_with(" resent")
  expect service.evening.report()[2].ends_with(" resent, delay 30 ms")
  service.wait_in_step(35s)
  parts = [Part { at: 0 }, zeros(4_320_000)]
  service.expect_in_each(parts, later(parts, 1440))
}

test "a change of delay makes that room's pause longer or shorter by as much" {
  var service = Service.new()
  play = service.press("play")
  service.wait(10s)
  pause = service.press("pause")
  service.wait(5s)
  _ = service.press("delay 200 lounge")
  service.wait_in_step(3s)
  resume = service.press("play")
  service.wait_in_step(10s)
  second_pause = service.press("pause")
  service.wait_in_step(5s)
  _ = service.press("delay 20 lounge")
  service.wait_in_step(3s)
  second_resume = service.press("play")
  service.wait_in_step(10s)

  first: List<Part> = [Part { at: play }, Part { at: pause, place: 10 * rate, slope: -1 }]
  second: List<Part> = [
    Part { at: resume, place: 12 * rate, level: 0, slope: 1 },
    Part { at: second_pause, place: 22 * rate, slope: -1 },
  ]
  third: List<Part> = [Part { at: second_resume, place: 24 * rate, level: 0, slope: 1 }]
  service.expect_in_each(
    first + second + third,
    first + later(second, 9600) + later(third, 9600 - 8640),
  )
}

test "a delay belongs to its room, and each speaker comes in with it" {
  var service = Service.new(seated: [chapel])
  _ = service.press("delay 80 lounge")
  expect service.evening.report()[2] == "  lounge: no speaker, delay 80 ms"
  play = service.press("play")
  service.wait(2s)
  service.seat(lounge)
  for is_back in [false, true] {
    if is_back { service.unplug_for_ten_seconds(lounge) }
    service.wait(4.5s)
    service.wait_in_step(5s)
    service.expect_parts(lounge, [Part { at: play + 3840 }])
  }

  service.expect_parts(chapel, [Part { at: play }])
}

test "a delayed room hears all of an `only`, and is with the other once its delay is 0" {
  var service = Service.new()
  _ = service.press("delay 200 chapel")
  service.wait_in_step(3s)
  only = service.press("only 2")
  service.wait_in_step(22s)
  expect service.evening.send("status") == "paused 3 0:00:00"
  _ = service.press("delay 0 chapel")
  service.wait_in_step(3s)
  play = service.press("play")
  service.wait_in_step(5s)
  expect not service.evening.report().any(line => line.contains("delay"))

  second: List<Part> = [Part { at: only, place: file_2 }, zeros(only + 960_000)]
  third: List<Part> = [Part { at: play, place: file_3 }]
  service.expect_in_each(later(second, 9600) + third, second + third)
}

test "a delayed room's volume slides at the same samples, and `status` goes by the others" {
  var service = Service.new(early: ["delay 200 lounge"])
  play = service.press("play")
  service.wait(5.1s)
  expect service.evening.send("status") == "playing 1 0:00:04"
  off = service.press("volume 0 lounge")
  service.wait(5s)
  service.expect_in_each(
    [Part { at: play }],
    later([Part { at: play }, Part { at: off, place: off - play, slope: -1 }], 9600),
  )
}
