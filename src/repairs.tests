// Plays music through networks that lose packets, and counts those that each room misses.
import ./evening { Evening, Network, quiet_network }
import ./link { Link, Slowdown }

fn on_link(take link: Link, rooms: Size, network: Network) -> Evening {
  var evening = Evening.new(48_000, 1h, List.filled_by(rooms, i => [50, -80][i % 2]), network)
  evening.link = link
  evening
}

fn play_until(edit evening: Evening, end: Duration) {
  while evening.now < end { evening.tick() }
}

// No room may have missed a packet since then, or ever have started again.
fn expect_whole_since(edit evening: Evening, time: Duration) {
  for room in evening.rooms { expect room.missed_since(time) == 0 }
  expect evening.house.take_notices() == [:music_started]
}

test "after an outage on a busy link, the music comes back and the resends stop" {
  set_time_limit(300s)
  (rooms, bits_per_second, queue_bytes, most_sent) = each(
    (2, 6_000_000, 200_000, 3_500_000),
    (1, 2_000_000, 32_000, 1_800_000),
    (1, 2_000_000, 100_000, 1_800_000),
    (2, 5_000_000, 250_000, 3_500_000),
    (6, 15_000_000, 750_000, 10_500_000),
  )
  network = Network { ..quiet_network, outage: (30s, 31s) }
  var evening = on_link(Link.new(bits_per_second, queue_bytes), rooms, network)
  var bits_sent = List<Int>()
  for second in 36..=336 {
    play_until(edit evening, 1s * second)
    bits_sent.push(8 * (evening.link else panic("there's a link")).offered_bytes)
  }

  expect_whole_since(edit evening, 36s)
  for i in 10..bits_sent.size { expect bits_sent[i] - bits_sent[i - 10] < 10 * most_sent }
}

test "the music comes back after five seconds of a link that's too slow for it" {
  set_time_limit(120s)
  link =
    Link.new(6_000_000, 200_000, Slowdown { from: 30s, until: 35s, bits_per_second: 2_500_000 })
  var evening = on_link(link, 2, each(quiet_network, Network { jitter: 5ms, loss: 0.05 }))
  play_until(edit evening, 2m)
  expect_whole_since(edit evening, 40s)
}
