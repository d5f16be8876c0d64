import ./drift { DriftMeter, Reading }
import ./recordings { numbered_samples }

const rate = 8000
const music_length = 10 * rate + 7
const music = Timeline { start: 21s, rate, length: music_length }

fn read_music(start: Size, count: Size) -> List<Sample> {
  numbered_samples(start, min(count, max(music_length - start, 0)))
}

// A speaker whose count was `at_zero` when the server started.
fn clock(drift_ppm: Int, at_zero: Size = 0) -> Estimate {
  var meter = DriftMeter.new(rate)
  for second in 0..20 {
    played = at_zero + second * rate * (1_000_000 + drift_ppm) / 1_000_000
    meter.add(Reading { asked_at: 1s * second, answered_at: 1s * second, played })
  }

  meter.estimate else panic("no estimate")
}

fn feed_at(now: Duration, estimate: Estimate) -> Feed {
  start(music, 500, estimate, now) else panic("no feed")
}

fn Feed.tick(edit self, now: Duration, estimate: Estimate, delay: Size = 0) -> List<Packet> {
  @make_blocks(now, estimate, DelayPlan { wanted_delay: delay, pauses: [] }, read_music)
  @release_packets(now, way_out: 0s)
}

test "a perfect speaker gets exactly the music, each packet a second before it's due" {
  estimate = clock(0, at_zero: 5)
  var feed = feed_at(20s, estimate), heard = List<Sample>()
  for tick in 0..1200 {
    now = 20s + tick_length * tick
    for packet in feed.tick(now, estimate) {
      expect packet.play_at == 5 + 21 * rate + heard.size
      expect lead - tick_length <= music.time_of(heard.size) - now <= lead
      heard.extend(packet.samples)
    }
  }

  expect heard == read_music(0, music_length)
}

test "a fast speaker gets extra samples, and a slow one fewer" {
  (drift_ppm, extra) = each((250, 20), (-250, -20))
  estimate = clock(drift_ppm)
  var feed = feed_at(20s, estimate), length = 0
  for tick in 0..1200 {
    for packet in feed.tick(20s + tick_length * tick, estimate) { length += packet.samples.size }
  }

  expect length == music_length + feed.stream.inserted - feed.stream.dropped
  expect feed.stream.inserted == 0 or feed.stream.dropped == 0
  expect feed.lateness(estimate).abs() <= 625us  // the urgent limit, and one sample
  expect (length - music_length - extra).abs() <= 5
}

test "a speaker that joins late starts where the music has got to" {
  var feed = feed_at(25s, clock(0))
  expect feed.tick(25.01s, clock(0))
    == [Packet { number: 0, play_at: 26 * rate, samples: read_music(5 * rate, packet_size) }]
}

test "a lost packet is resent as it was, whatever has been learned since, until it's due" {
  var feed = feed_at(20s, clock(250)), sent = List<Packet>()
  for tick in 0..300 { sent.append(feed.tick(20s + tick_length * tick, clock(250))) }

  (first, end) = feed.repairable_at(23s, way_out: 0s)
  feed.note_missing([first - 1, first, end - 1, end + 5], asked_at: 23s)
  resent = feed.tick(23s, clock(-250, at_zero: 9999)).filter(packet => packet.number < end)
  expect resent == [sent[first], sent[end - 1]] and feed.resent == 2
}

test "a wild estimate changes neither the allowed rate nor the pace" (at_zero: Count) {
  wild = clock(0, at_zero)
  var feed = feed_at(20s, clock(0))
  for tick in 0..300 { expect feed.tick(20s + tick_length * tick, wild).size <= 1 }

  expect feed.repairable_at(23s, way_out: 0s).1 == 94
  expect (feed.stream.inserted + feed.stream.dropped) * 2000 <= feed.stream.length
}

expect start(music, 500, clock(0, at_zero: 1 << 48), 20s) is none

test "a delayed speaker gets silence and then the music, each packet a second before it's due" {
  var feed = start(music, 500, clock(0), 20s, delay: 1600) else panic("no feed")
  var heard = List<Sample>()
  for tick in 0..1200 {
    now = 20s + tick_length * tick
    for packet in feed.tick(now, clock(0), delay: 1600) {
      expect packet.play_at == 21 * rate + heard.size
      expect lead - tick_length <= music.time_of(heard.size) - now <= lead
      heard.extend(packet.samples)
    }

    expect feed.audible_lateness(clock(0)).abs() < 10us
  }

  expect heard == List.filled(1600, silence) + read_music(0, music_length)
}

test "a delayed speaker's lost packet is resent until its own time, and not just the others'" {
  var feed = start(music, 500, clock(0), 25s, delay: 1600) else panic("no feed")
  expect feed.first_position == 5 * rate - 1600
  for tick in 0..100 {
    _ = feed.tick(25s + tick_length * tick, clock(0), delay: 1600)
  }

  feed.note_missing([0], asked_at: 26s)
  expect feed.tick(26s, clock(0), delay: 1600)[0]
    == Packet { number: 0, play_at: 26 * rate, samples: read_music(38_400, packet_size) }
}

test "a delay in the music is made by corrections, and what's left of it is reported" {
  var feed = feed_at(20s, clock(0))
  for tick in 0..600 {
    _ = feed.tick(20s + tick_length * tick, clock(0), delay: 1600)
    expect feed.lateness(clock(0)).abs() <= 625us
  }

  // Of 25 blocks, the first four went by before the error was urgent, and 16 more have been heard.
  expect (feed.stream.used, feed.stream.inserted, feed.stream.dropped) == (25 * 2001, 21, 0)
  expect (feed.audible_lateness(clock(0)) + 198ms).abs() < 10us
}
