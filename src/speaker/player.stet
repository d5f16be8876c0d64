// A speaker's side of one session: it holds packets until they're due, and says which it lacks.
import /share/sound { Sample, silence }
import /share/wire { Ask, Count, Packet, Report, Welcome, packet_size }

const buffer_seconds = 2

pub type Player {
  pub readonly welcome: Welcome,
  pub readonly played: Count = 0,
  first_count: Int = 0,  // when packet 0 is played
  packets: Map<Size, List<Sample>> = Map(),
}

pub fn Player.new(welcome: Welcome) -> Player { Player { welcome } }

// Ignores a packet that's too late, or too early for the buffer.
pub fn Player.store(edit self, packet: Packet) {
  if packet.play_at + packet.samples.size <= @played { return }
  if packet.play_at > @played + buffer_seconds * @welcome.rate { return }
  if packet.number > packet.play_at / packet_size { return }  // It would start before count 0.
  @first_count = packet.play_at - packet.number * packet_size
  @packets[packet.number] = packet.samples
}

pub fn Player.answer(self, ask: Ask) -> Report {
  var missing = List<Size>()
  for number in ask.first..ask.end {
    if missing.size == wire.max_missing { break }
    if not @packets.has(number) { missing.push(number) }
  }

  Report { session: @welcome.session, number: ask.number, played: @played, missing }
}

// Returns what's heard until the count reaches `end`.
pub fn Player.play_until(edit self, end: Count) -> List<Sample> {
  var heard = List<Sample>()
  while @played < end {
    number = (@played - @first_count).floor_div(packet_size)
    from = (@played - @first_count).floor_mod(packet_size)
    count = min(packet_size - from, end - @played)
    size_after = heard.size + count
    if number >= 0 and @packets.get(number) is some(samples) and from < samples.size {
      heard.extend(samples[from..].first_items(count))
    }

    heard.grow_to(size_after, silence)
    if number >= 0 and from + count == packet_size { @packets.swap_remove(number) }
    @played += count
  }

  heard
}

test "packets are played at their counts, in any order, with silence where one is missing" {
  tone = List.filled(packet_size, Sample { left: 1, right: 1 })
  var player = Player.new(Welcome { session: 7, rate: 8000 })
  player.store(Packet { number: 2, play_at: 612, samples: tone[..9] })
  player.store(Packet { number: 0, play_at: 100, samples: tone })
  player.store(Packet { number: 99, play_at: 25_444, samples: tone })
  expect player.answer(Ask { session: 7, number: 5, first: 0, end: 4 })
    == Report { session: 7, number: 5, played: 0, missing: [1, 3] }

  heard = player.play_until(each(0, 100, 200, 615, 700)) + player.play_until(1000)
  expect heard
    == List.filled(100, silence)
      + tone
      + List.filled(256, silence)
      + tone[..9]
      + List.filled(379, silence)
  player.store(Packet { number: 1, play_at: 356, samples: tone })
  expect player.packets.is_empty()
}
