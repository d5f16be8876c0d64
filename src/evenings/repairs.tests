// Plays music through networks that lose packets, and counts those that each room misses.
import random { Rng }
import /share/sound { SampleRate }
import /share/wire { FromServer, Packet, packet_size }
import /src/recordings { numbered_samples }
import ./evening {
  Evening, Network, Outage, Queue, chapel, chapel_and_lounge, lounge, quiet_network,
}
import ./link { Link, Slowdown }

fn on_link(take link: Link, rooms: Size, network: Network, rate: SampleRate = 48_000) -> Evening {
  var evening = Evening.new(rate, 1h, List.filled_by(rooms, i => [50, -80][i % 2]), network)
  evening.link = link
  evening
}

// No room may have missed a packet since then, or ever have started again.
fn expect_whole_since(edit evening: Evening, time: Duration) {
  for room in evening.rooms { expect room.missed_since(time) == 0 }
  expect evening.house.take_notices() == [:music_started]
}

test "after an outage on a busy link, the music comes back and the resends stop" {
  set_time_limit(300s)
  (rooms, bits_per_second, queue_bytes, most_sent) = each(
    (2, 6_000_000, 200_000, 3_500_000),
    (1, 2_000_000, 32_000, 1_800_000),
    (1, 2_000_000, 100_000, 1_800_000),
    (2, 5_000_000, 250_000, 3_500_000),
    (6, 15_000_000, 750_000, 10_500_000),
  )
  var evening = on_link(Link.new(bits_per_second, queue_bytes), rooms, quiet_network)
  evening.cut_off_every_room(Outage { from: 30s, until: 31s })
  var bits_sent = List<Int>()
  for second in 36..=336 {
    evening.run_until(1s * second)
    bits_sent.push(8 * (evening.link else panic("there's a link")).offered_bytes)
  }

  expect_whole_since(edit evening, 36s)
  for i in 10..bits_sent.size { expect bits_sent[i] - bits_sent[i - 10] < 10 * most_sent }
}

test "the music comes back after five seconds of a link that's too slow for it" {
  set_time_limit(120s)
  link =
    Link.new(6_000_000, 200_000, Slowdown { from: 30s, until: 35s, bits_per_second: 2_500_000 })
  var evening = on_link(link, 2, each(quiet_network, Network { jitter: 5ms, loss: 0.05 }))
  evening.run_until(2m)
  expect_whole_since(edit evening, 40s)
}

// In bits a second, for one room.
fn music_needs(rate: SampleRate) -> Int {
  packet = Packet { number: 0, play_at: 0, samples: numbered_samples(0, packet_size) }
  8 * FromServer.audio(0, packet).encode().size * rate / packet_size
}

// Returns either end of the range as often as all that's between them.
fn draw(edit rng: Rng, low: Int, high: Int) -> Int {
  [low, high, low + rng.below(high - low)][rng.below(3)]
}

test "five seconds after any link has a quarter to spare again, every room is whole for good" {
  set_time_limit(600s)
  var rng = random.new(u64(each(0..300)))
  rooms = draw(edit rng, 1, 6)
  rate: SampleRate = [8000, 16_000, 44_100, 48_000, 192_000][rng.below(5)]
  speed = rooms * music_needs(rate) * draw(edit rng, 125, 200) / 100

  // A queue has to hold what's sent in one tick, which is a whole packet for each room or more.
  queue_bytes = max(speed / 8 * draw(edit rng, 20, 500) / 1000, 2200 * rooms)
  from = 5s + 10ms * rng.below(1500)
  until = from + 10ms * [draw(edit rng, 10, 250), draw(edit rng, 250, 800)][rng.below(2)]
  slow_speed = rooms * music_needs(rate) * draw(edit rng, 40, 120) / 100
  is_outage = rng.below(2) == 0
  slowdown: Slowdown? = if is_outage {
    none
  } else {
    Slowdown { from, until, bits_per_second: slow_speed }
  }

  var evening = on_link(Link.new(speed, queue_bytes, slowdown), rooms, quiet_network, rate)
  if is_outage { evening.cut_off_every_room(Outage { from, until }) }

  // A speaker that has lost its room tries for it again four times a second.
  while evening.now < until + 5s {
    evening.run_until(min(evening.now + 250ms, until + 5s))
    if is_outage and from <= evening.now < until { continue }
    for i, room in evening.house.status(evening.now).rooms {
      if room.activity is :no_speaker { evening.seat(i) }
    }
  }

  silences = evening.rooms.map(room => room.silences)
  evening.run_until(until + 30s)
  expect evening.rooms.map(room => room.silences) == silences
}

// From 20 seconds in, the lounge's network is slower. Later, what's sent for a while is lost.
fn behind_a_queue(
  rate: SampleRate,
  out: Duration,
  back: Duration,
  from: Duration,
  until: Duration,
) -> Evening {
  var evening = Evening.new(rate, 1h, [50, -80], quiet_network)
  evening.rooms[lounge].queue = Queue { from: 20s, until: forever, out, back }
  evening.rooms[lounge].outage = Outage { from, until, lost: :all_to_speaker }
  evening.run_until(until + 5s)
  evening
}

test "behind a queue, most of half a second of lost packets is resent in time" {
  set_time_limit(120s)
  (rate, out, back, most_missed) = each(
    (48_000, 250ms, 0s, 25),
    (48_000, 200ms, 0s, 5),
    (192_000, 200ms, 0s, 20),
    (48_000, 0s, 250ms, 0),
  )
  from = 30s + 10ms * each(0..10)
  var evening = behind_a_queue(rate, out, back, from, from + 500ms)
  expect evening.rooms.sum(room => room.missed_since(0s)) <= most_missed
  expect_whole_since(edit evening, from + 1.5s)
}

test "whatever the queues, a lost packet is played if its report leaves time for one more trip" {
  set_time_limit(300s)
  var rng = random.new(u64(each(0..100)))
  rate: SampleRate = [8000, 44_100, 96_000, 192_000][rng.below(4)]
  (out, back) = (1ms * draw(edit rng, 0, 250), 1ms * draw(edit rng, 0, 250))
  from = 22s + 10ms * rng.below(100)
  until = from + 10ms * draw(edit rng, 1, 200)
  var evening = behind_a_queue(rate, out, back, from, until)

  // The next ask is sent within 100 ms, and its answer waits for a tick.
  reported = until + 100ms + out + back + 10ms
  expect_whole_since(edit evening, reported + out + 5ms)
}

// A link that's far too slow has such a queue, and its speakers keep losing their rooms.
test "a speaker that joins behind a queue of over a second is whole five seconds after it clears" {
  set_time_limit(120s)
  (queue, clears) = (each(1.1s, 2s, 2.9s), 20s + 250ms * each(0..4))
  var evening = Evening.new(8000, 1h, [50, -80], quiet_network)
  evening.rooms[lounge].queue = Queue { from: 0s, until: clears, out: queue }
  evening.run_until(clears + 5s)
  expect evening.rooms[lounge].heard > 0
  evening.run_until(clears + 30s)
  expect_whole_since(edit evening, clears + 5s)
}

fn resent_to(evening: Evening, room: Size) -> Int {
  :playing(playing) =
    evening.house.status(evening.now).rooms[room].activity else panic("it isn't playing")
  playing.resent
}

test "a room that gets no audio is still reported as in step, and only its resends show it" {
  set_time_limit(120s)
  var evening = chapel_and_lounge([], length: 70s, rate: 48_000), resent = Map<Int, Int>()
  evening.rooms[lounge].outage = Outage { from: 20s, until: 45s, lost: :audio }
  for second in 20..=80 {
    evening.run_until(1s * second)
    expect evening.house.status(evening.now).spread() is some(reported) and reported < 1ms
    expect resent_to(evening, chapel) == 0
    resent[second] = resent_to(evening, lounge)
  }

  expect resent.get(30) is some(before) and resent.get(40) is some(after) and after - before > 3000
  expect evening.rooms[chapel].missed_since(0s) == 0 and evening.rooms[chapel].silences == 0
  expect evening.rooms[lounge].silences > 23 * 48_000
  expect evening.rooms.all(room => room.position == 70 * 48_000 - 1)
  expect_whole_since(edit evening, 46s)
}
