// Plays whole evenings through drifting speakers on a bad network, and judges the rules by what a
// listener in each room would hear, and not by the server's own counts.
import random { Rng }
import /share/sound { Sample, SampleRate }
import /share/wire { Count, FromServer, Join, Packet, Report, RoomName, Welcome }
import ./feed { tick_length }
import ./house { House, Letter, Notice, Program }
import ./link { Link }
import ./mixer { DelayMs, Mixer }
import ./recordings { number_of, numbered_samples }
import ./speaker/player { Player }
import ./stream { AllowedRate }

pub data Network {
  delay: Duration = 500us,  // at least, each way
  jitter: Duration = 0s,    // on average, each way
  loss: F64 = 0.0,
  copies: F64 = 0.0,
  wild_counts: F64 = 0.0,
  outage: (Duration, Duration) = (0s, 0s),
}

pub const bad_wifi = Network { jitter: 5ms, loss: 0.05, copies: 0.01, wild_counts: 0.01 }

pub type Mishap = stall(Duration) | skip(Duration) | speed_up(ppm: Int)

// Extra delay on the way to one room and back, for a while.
pub data Queue { from: Duration, until: Duration, out: Duration = 0s, back: Duration = 0s }

pub data Room {
  drift_ppm: Int,
  player: Player,
  wander_ppm: F64 = 10.0,  // A crystal wanders every hour or so, as its room warms and cools.
  mishaps: List<(Duration, Mishap)> = [],  // each with the time when it happens
  network: Network? = none,  // if it isn't the evening's
  queue: Queue? = none,
  cut_off: (Duration, Duration) = (0s, 0s),  // All that's sent to it between these times is lost.
  step: Int = 1,                             // It rounds its count down to a multiple of this.
  next_report_short_by: Duration = 0s,
  recent_packets: Map<Int, Packet> = Map(),
  awaited: Set<Size> = Set(),  // the `play_at` of each packet that hasn't arrived in time so far
  position: Int? = none,       // of the last sample that was heard
  heard: Int = 0,
  silences: Int = 0,
  inserted: Int = 0,
  dropped: Int = 0,

  // Faded music can't be judged by its numbers. So if there's a list here, what's heard goes in it.
  unjudged: List<Sample>? = none,
}

// Returns how much more the speaker has played, in seconds, than it would have without the mishap.
fn Mishap.gain_after(self, time: Duration) -> F64 {
  if time < 0s { return 0.0 }
  match self {
    :stall(length) => -min(time, length).float_seconds()
    :skip(length) => length.float_seconds()
    :speed_up(ppm) => time.float_seconds() * F64(ppm) / 1e6
  }
}

fn Room.count_at(self, time: Duration) -> Count {
  var seconds = time.float_seconds()
  for (at, mishap) in @mishaps { seconds += mishap.gain_after(time - at) }
  wander = @wander_ppm / 1e6 * 600.0 * (seconds / 600.0 + F64(@drift_ppm)).sin()
  count = (1.0 + seconds * (1.0 + F64(@drift_ppm) / 1e6) + wander) * F64(@player.welcome.rate)
  count.to_int(0, (1 << 48) - 1) else panic("out of range")
}

fn Room.listen_until(edit self, time: Duration, program: Program) {
  samples = @player.play_until(@count_at(time))
  if edit @unjudged is some(unjudged) { return unjudged.append(samples) }
  for sample in samples {
    position = number_of(sample) else {
      if @position is some(last) and last < program.length - 1 { @silences += 1 }
      continue
    }

    if @position is some(last) and position != last + 1 and @silences == 0 {
      expect position == last or position == last + 2
      if position == last { @inserted += 1 } else { @dropped += 1 }

      // This allows for the rest of the block, which hasn't been heard yet.
      expect (@inserted + @dropped - 1) * 1_000_000 <= program.allowed_rate * @heard
    }

    @position = position
    @heard += 1
  }
}

// Returns how many packets hadn't arrived when they were due, of those due since `time`.
pub fn Room.missed_since(self, time: Duration) -> Int {
  @awaited.count(play_at => @count_at(time) <= play_at < @player.played)
}

pub type Datagram = to_speaker(FromServer) | to_server(Report)
pub data InFlight { arrives: Duration, room: Size, datagram: Datagram }

fn is_sooner(a: InFlight, b: InFlight) -> Bool { a.arrives < b.arrives }

pub data Evening {
  program: Program,
  network: Network,
  house: House<Size>,
  rooms: List<Room>,
  link: Link? = none,  // Everything that's sent to a speaker goes through it.
  rng: Rng = random.new(1),
  in_flight: Heap<InFlight> = Heap(),
  now: Duration = 0s,
  resent: Int = 0,
}

pub fn Evening.new(
  rate: SampleRate,
  length: Duration,
  drifts: [Int],
  network: Network,
  allowed_rate: AllowedRate = 500,
  takes_commands: Bool = false,
) -> Evening {
  program = Program { rate, length: length.seconds() * rate, allowed_rate }
  names = List.filled_by(drifts.size, i => RoomName.of("{i}") else panic("a bad name"))
  mixer: Mixer? = if takes_commands { Mixer.new(rate, [program.length], names) } else { none }
  var house = House.new<Size>(names, program, mixer), rooms = List<Room>()
  for i, drift_ppm in drifts {
    for _ in 0..2 {
      _ = house.join(i, Join { session: u64(i), room: names[i] }, u64(i), 0s)
    }

    rooms.push(Room { drift_ppm, player: Player.new(Welcome { session: u64(i), rate }) })
  }

  _ = house.take_notices()
  Evening { program, network, house, rooms }
}

fn Evening.post(edit self, sent: Duration, room: Size, datagram: Datagram) {
  network = @rooms[room].network else @network
  if network.outage.0 <= sent < network.outage.1 { return }
  (cut_from, cut_until) = @rooms[room].cut_off
  if datagram is :to_speaker(_) and cut_from <= sent < cut_until { return }
  var delay = network.delay
  if edit @link is some(link) and datagram is :to_speaker(message) {
    delay += link.carry(sent, message.encode().size) else return
  }

  if @rng.float() < network.loss { return }
  if @rooms[room].queue is some(queue) and queue.from <= sent < queue.until {
    delay += if datagram is :to_speaker(_) { queue.out } else { queue.back }
  }

  for _ in 0..(if @rng.float() < network.copies { 2 } else { 1 }) {
    jitter = -network.jitter.float_seconds() * (1.0 - @rng.float()).ln()
    arrives = sent + delay + (Duration.from_float_seconds(jitter) else panic("infinite"))
    @in_flight.push(InFlight { arrives, room, datagram }, is_sooner)
  }
}

fn Evening.deliver(edit self, flight: InFlight) {
  edit room = @rooms[flight.room]
  room.listen_until(flight.arrives, @program)
  match flight.datagram {
    :to_server(report) => @house.hear(flight.room, report, flight.arrives)
    :to_speaker(:audio(_, packet)) => {
      if packet.play_at >= room.player.played { room.awaited.swap_remove(packet.play_at) }
      room.player.store(packet)
    }
    :to_speaker(:ask(ask)) => {
      var report = room.player.answer(ask)
      report.played -= report.played % room.step
      report.played -= replace(edit room.next_report_short_by, 0s).ms() * @program.rate / 1000
      if @rng.float() < @network.wild_counts { report.played = @rng.below(1 << @rng.below(49)) }
      @post(flight.arrives, flight.room, :to_server(report))
    }
    :to_speaker(_) => {}
  }
}

pub fn Evening.tick(edit self) {
  length = @program.length
  letters = @house.play(@now, (start, count) => {
    numbered_samples(start, min(count, max(length - start, 0)))
  })

  for letter in letters + @house.ask(@now) {
    if letter.message is :audio(_, packet) {
      edit recent = @rooms[letter.to].recent_packets
      if recent.get(packet.number % 1024) is some(original) and original.number == packet.number {
        expect packet == original
        @resent += 1
      } else {
        @rooms[letter.to].awaited.add(packet.play_at)
      }

      recent[packet.number % 1024] = packet
    }

    @post(@now, letter.to, :to_speaker(letter.message))
  }

  @now += tick_length
  while @in_flight.peek() is some(next) and next.arrives <= @now {
    @deliver(@in_flight.pop(is_sooner) else panic("it was just there"))
  }

  for edit room in @rooms { room.listen_until(@now, @program) }
}

// Returns how far apart the rooms really are, or none unless all are in the middle of the music.
fn Evening.spread(self) -> Duration? {
  positions = @rooms.filter_map(room => room.position)
  if positions.size < @rooms.size or positions.has(@program.length - 1) { return none }
  1s * ((try positions.max()) - (try positions.min())) / @program.rate
}

// Returns the widest spread until then, or until the music ends. The server's report has to be
// right to within its own margin, and a sample at each end.
fn Evening.run_until(edit self, end: Duration) -> Duration {
  var widest = 0s
  while @now < end and not @house.is_over(@now) {
    @tick()
    spread = @spread() else continue
    widest = max(widest, spread)
    if @now.ms() % 1000 != 0 { continue }
    status = @house.status(@now)
    if status.spread() is some(reported) {
      expect (reported - spread).abs() <= status.uncertainty() + 2s / @program.rate
    }
  }

  widest
}

fn Evening.expect_all_was_heard(edit self) {
  expect @house.take_notices() == [:music_started]
  for i, room in @rooms {
    expect room.silences == 0 and room.position == @program.length - 1
    expect room.heard == @program.length + room.inserted - room.dropped
    :playing(playing) = @house.status(@now).rooms[i].activity else panic("it isn't playing")
    expect (playing.stream.length, playing.stream.inserted, playing.stream.dropped)
      == (room.heard, room.inserted, room.dropped)
  }
}

// Left alone, the first two of these rooms would end more than three seconds apart.
test "rooms stay together for three hours on a bad network, and miss nothing" {
  set_time_limit(300s)
  var evening = Evening.new(8000, 3h, [180, -120, 15], bad_wifi)
  expect evening.run_until(1m) <= 3ms
  expect evening.run_until(forever) <= 2ms
  evening.expect_all_was_heard()
  expect evening.resent > 40_000
}

// The rooms are furthest apart at first. Until their drift is known, these clocks part by over 2 ms
// even without jitter, and the first figures for it then come from only ten noisy points.
test "in two hundred evenings on a bad network, the rooms start close and draw together" {
  set_time_limit(600s)
  var widest_at_first = List<Duration>(), restarted = 0
  for seed in 0..200 {
    var evening = Evening.new(8000, 150s, [180, -120, 15], bad_wifi)
    evening.rng = random.new(u64(seed))

    // Two wild reports among a speaker's first few points outvote the rest, and it starts again.
    at_start = evening.run_until(6s)
    if evening.house.status(6s).rooms.any(room => room.activity is :no_speaker) {
      restarted += 1
      continue
    }

    widest_at_first.push(max(at_start, evening.run_until(1m)))
    expect evening.run_until(forever) <= 2ms
    evening.expect_all_was_heard()
  }

  expect restarted <= 1
  expect widest_at_first.all(widest => widest <= 4.5ms)
  expect widest_at_first.count(widest => widest <= 3ms) >= 180
}

test "on a steady network, rooms stay within about a millisecond at any sample rate" {
  set_time_limit(120s)
  var evening = Evening.new(each(44_100, 192_000), 2m, [100, -100], Network { jitter: 200us })
  expect evening.run_until(30s) <= 2ms
  expect evening.run_until(forever) <= 1.1ms
  evening.expect_all_was_heard()
  expect evening.resent == 0
}

test "losses are repaired at the ends of the ranges of sample rates and allowed rates" {
  set_time_limit(120s)
  rate = each(8000, 44_100, 192_000)
  var evening = Evening.new(rate, 30s, [20, -20], bad_wifi, allowed_rate: each(50, 5000))
  _ = evening.run_until(forever)
  evening.expect_all_was_heard()
  expect evening.resent > 0
}

test "nothing is missed when the network is down for half a second" {
  var evening = Evening.new(48_000, 20s, [100, -100], Network { outage: (10s, 10.5s) })
  _ = evening.run_until(forever)
  evening.expect_all_was_heard()
}

test "after a longer outage, the music goes on from the right place" {
  var evening = Evening.new(48_000, 30s, [100, -100], Network { outage: (20s, 22.5s) })
  while evening.now < 23s { evening.tick() }
  expect evening.run_until(forever) <= 1.5ms
  expect evening.house.take_notices() == [:music_started]
  for room in evening.rooms { expect 1500 * 48 <= room.silences <= 1800 * 48 }
}

test "a speaker that drifts faster than the allowed rate is started again before it echoes" {
  var evening = Evening.new(8000, 3m, [1000, 0], Network {})
  while evening.now < 2m {
    evening.tick()
    expect (evening.spread() else 0s) <= 52ms or evening.rooms[0].silences > 0
  }

  expect evening.house.take_notices() == [:music_started, :left("0", :out_of_step)]
}

const chapel = 0
const lounge = 1

pub const quiet_network = Network { delay: 50us, jitter: 50us }

// Both speakers join at time 0, and only the lounge misbehaves.
fn chapel_and_lounge(
  mishaps: [(Duration, Mishap)],
  allowed_rate: AllowedRate = 500,
  length: Duration = 6m,
) -> Evening {
  var evening = Evening.new(16_000, length, [50, -80], quiet_network, allowed_rate)
  for edit room in evening.rooms { room.wander_ppm = 0.0 }
  evening.rooms[lounge].mishaps = mishaps
  evening
}

// How far the lounge really is behind the chapel, and what the server reports at that time.
data Glance { time: Duration, behind: Duration, gap: Duration, margin: Duration, drift_ppm: F64? }

fn Evening.glance(self) -> Glance? {
  if @spread() is none { return none }
  samples_behind = (try @rooms[chapel].position) - (try @rooms[lounge].position)
  status = @house.status(@now)
  :playing(playing) = status.rooms[lounge].activity else return none
  Glance {
    time: @now,
    behind: 1s * samples_behind / @program.rate,
    gap: try status.spread(),
    margin: status.uncertainty(),
    drift_ppm: playing.estimate.drift.map(drift => drift * 1e6),
  }
}

// Plays until then, or until the music ends, and glances at the rooms ten times a second.
fn Evening.watch_until(edit self, end: Duration) -> List<Glance> {
  var glances = List<Glance>()
  while @now < end and not @house.is_over(@now) {
    @tick()
    if @now.ms() % 100 == 0 and @glance() is some(glance) { glances.push(glance) }
  }

  glances
}

fn since(glances: [Glance], time: Duration) -> List<Glance> {
  later = glances.filter(glance => glance.time >= time)
  expect not later.is_empty()
  later
}

fn expect_together(glances: [Glance], limit: Duration) {
  for glance in glances { expect glance.behind.abs() <= limit }
}

fn expect_drift(glances: [Glance], ppm: Int, tolerance: F64) {
  for glance in glances {
    expect glance.drift_ppm is some(reported) and (reported - F64(ppm)).abs() <= tolerance
  }
}

fn expect_true_reports(glances: [Glance]) {
  for glance in glances {
    expect (glance.gap - glance.behind.abs()).abs() <= glance.margin + 500us
  }
}

fn expect_no_overshoot(glances: [Glance], hiccup: Mishap, limit: Duration) {
  for glance in glances {
    overshoot = if hiccup is :stall(_) { -glance.behind } else { glance.behind }
    expect overshoot <= limit
  }
}

// Plays to the end, and judges the evening from the time of the lounge's hiccup.
fn expect_recovery(edit evening: Evening, at: Duration, hiccup: Mishap, made_up_after: Duration) {
  glances = since(evening.watch_until(forever), at)
  evening.expect_all_was_heard()
  expect_drift(glances, -80, tolerance: 10.0)
  expect_together(since(glances, at + made_up_after), 1ms)
  expect_no_overshoot(glances, hiccup, 1ms)
  expect_true_reports(since(glances, at + 20s))
}

test "a hiccup is made up by single samples, and isn't taken for drift" {
  (at, hiccup, made_up_after) = each(
    (130s, Mishap.stall(20ms), 75s),
    (130s, Mishap.stall(45ms), 135s),
    (20s, Mishap.stall(40ms), 125s),
    (130s, Mishap.skip(20ms), 60s),
  )
  var evening = chapel_and_lounge([(at, hiccup)])
  expect_recovery(edit evening, at, hiccup, made_up_after)
}

type HiccupMs = Int where 1 <= it <= 49
type HiccupSecond = Int where 20 <= it <= 150

test "no hiccup under 50 ms silences a room, passes for drift or pushes it past the others" (
  ms: HiccupMs,
  is_stall: Bool,
  second: HiccupSecond,
  seed: u64,
) {
  set_time_limit(300s)
  hiccup: Mishap = if is_stall { :stall(1ms * ms) } else { :skip(1ms * ms) }
  var evening = chapel_and_lounge([(1s * second, hiccup)])
  evening.rng = random.new(seed)

  // It takes under 20 seconds to be believed, and is then made up by at least 0.4 ms a second.
  expect_recovery(edit evening, 1s * second, hiccup, made_up_after: 20s + 2.5s * ms)
}

test "on a bad network too, a hiccup is believed within 20 seconds and made up" {
  set_time_limit(300s)
  ms = each(12, 20, 48)
  hiccup = each(Mishap.stall(1ms * ms), Mishap.skip(1ms * ms))
  var evening = chapel_and_lounge([(130s, hiccup)])
  evening.network = bad_wifi
  evening.rng = random.new(u64(100 * ms + each(0..10)))
  glances = since(evening.watch_until(forever), 130s)
  evening.expect_all_was_heard()
  expect_true_reports(since(glances, 150s))
  expect_drift(glances, -80, tolerance: 25.0)
  expect_no_overshoot(glances, hiccup, 2ms)
  expect_together(since(glances, 150s + 2.5s * ms), 2ms)
}

test "the reported gap is the one that's being heard, however fast a room catches up" (
  allowed_rate: AllowedRate,
  is_stall: Bool,
  seed: u64,
) {
  set_time_limit(120s)
  hiccup: Mishap = if is_stall { :stall(40ms) } else { :skip(40ms) }
  var evening = chapel_and_lounge([(40s, hiccup)], allowed_rate)
  evening.rng = random.new(seed)
  expect_true_reports(since(evening.watch_until(39.9s), 20s))
  expect_true_reports(since(evening.watch_until(90s), 60s))
}

test "a second stall, while the first is being made up, is made up too" {
  second = each(135s, 150s, 170s)
  var evening = chapel_and_lounge([(130s, :stall(20ms)), (second, :stall(25ms))])
  expect_recovery(edit evening, second, :stall(25ms), made_up_after: 135s)
}

test "a jump that's only just over 50 ms still starts a new stream" {
  at = each(20s, 130s)
  var evening = chapel_and_lounge([(at, each(Mishap.stall(51ms), Mishap.skip(51ms)))])
  _ = evening.watch_until(at + 20s)
  expect evening.house.take_notices() == [:music_started, :left("1", :out_of_step)]
}

// The room's speaker starts again, and ignores whatever was on its way.
pub fn Evening.rejoin(edit self, index: Size) {
  room = RoomName.of("{index}") else panic("a bad name")
  for _ in 0..2 { _ = @house.join(index, Join { session: 9, room }, 9, @now) }

  for flight in replace(edit @in_flight, Heap()).unordered() {
    if flight.room != index { @in_flight.push(flight, is_sooner) }
  }

  @rooms[index].player = Player.new(Welcome { session: 9, rate: @program.rate })
  @rooms[index].recent_packets.clear()
}

fn Evening.rejoin_lounge(edit self) {
  @rejoin(lounge)
  @rooms[lounge].position = none
}

test "a speaker that stalls for 300 ms is started again, where the music has got to" {
  var evening = chapel_and_lounge([(130s, :stall(300ms))])
  _ = evening.watch_until(150s)
  expect evening.house.take_notices() == [:music_started, :left("1", :out_of_step)]
  evening.rejoin_lounge()
  glances = evening.watch_until(forever)
  expect glances[0].time < 155s
  expect_together(glances, 2ms)
  expect evening.house.take_notices() == [:joined("1")]
}

test "a real change of speed is followed" {
  var evening = chapel_and_lounge([(130s, :speed_up(40))])
  glances = evening.watch_until(forever)
  evening.expect_all_was_heard()
  expect_together(glances, 2ms)
  expect_drift(since(glances, 280s), -40, tolerance: 5.0)
}

test "one report that's 20 ms short changes nothing" {
  var evening = chapel_and_lounge([])

  // Only the quickest report in a second is used, so this tries a whole second's worth.
  _ = evening.watch_until(130s + 100ms * each(0..11))
  evening.rooms[lounge].next_report_short_by = 20ms
  glances = evening.watch_until(forever)
  evening.expect_all_was_heard()
  expect_together(glances, 1ms)
  expect_drift(glances, -80, tolerance: 5.0)
}

test "a long stall isn't overlooked because the network has become a little slower" {
  var evening = chapel_and_lounge([(135s, :stall(300ms))])
  evening.rooms[lounge].queue = Queue { from: 130s, until: forever, back: 2ms }
  _ = evening.watch_until(155s)
  expect evening.house.take_notices() == [:music_started, :left("1", :out_of_step)]
}

test "a room is still followed if its network slows just before its drift would be known" {
  var evening = Evening.new(16_000, 1m, [150, -250], quiet_network)
  evening.rooms[lounge].queue = Queue { from: 9s, until: forever, back: 2ms }
  glances = evening.watch_until(forever)
  evening.expect_all_was_heard()
  expect_true_reports(glances)

  // The queue can hide its own 2 ms, and a line without drift can lag by as much again.
  expect_together(glances, 4ms)
}

test "a hiccup during congestion is made up, and the queue doesn't push the room past the others" {
  set_time_limit(120s)
  hiccup = each(Mishap.stall(20ms), Mishap.skip(20ms))
  queue = each(5ms, 80ms)
  (out, back) = each((queue, 0s), (0s, queue))
  var evening = chapel_and_lounge([(140s, hiccup)])
  evening.rooms[lounge].queue = Queue { from: 130s, until: 200s, out, back }
  glances = since(evening.watch_until(forever), 140s)
  evening.expect_all_was_heard()
  expect_no_overshoot(glances, hiccup, 1ms)
  expect_true_reports(since(glances, 160s))
  expect_together(since(glances, 270s), 1ms)
}

test "a queue that lasts for twenty minutes doesn't move a room" {
  set_time_limit(120s)
  delay = each(80ms, 200ms)
  (out, back) = each((0s, delay), (delay, 0s))
  var evening = chapel_and_lounge([], length: 130s + 23m)
  evening.rooms[lounge].queue = Queue { from: 130s, until: 130s + 20m, out, back }
  glances = since(evening.watch_until(forever), 60s)
  expect_together(glances, 2ms)
  expect_true_reports(glances)
  evening.expect_all_was_heard()
}

test "nor does a network that's slower both ways for good" {
  set_time_limit(120s)
  var evening = chapel_and_lounge([], length: 130s + 20m)
  evening.rooms[lounge].queue = Queue { from: 130s, until: forever, out: 20ms, back: 20ms }
  glances = since(evening.watch_until(forever), 60s)
  expect_together(glances, 2ms)
  expect_true_reports(glances)
  evening.expect_all_was_heard()
}

test "a speaker that stalls for 300 ms during a long queue is started again, once" {
  set_time_limit(120s)
  (out, back) = each((0s, 80ms), (80ms, 0s))
  var evening = chapel_and_lounge([(280s, :stall(300ms))], length: 130s + 24m)
  evening.rooms[lounge].queue = Queue { from: 130s, until: 130s + 20m, out, back }
  _ = evening.watch_until(280s)
  expect evening.house.take_notices() == [:music_started]
  _ = evening.watch_until(300s)
  expect evening.house.take_notices() == [:left("1", :out_of_step)]
  evening.rejoin_lounge()
  glances = evening.watch_until(forever)
  expect evening.house.take_notices() == [:joined("1")]
  expect_true_reports(glances)
  expect_together(since(glances, 130s + 23m), 1ms)
}

test "a speaker that joins during a queue is off by half of it, until it clears" {
  var evening = chapel_and_lounge([])
  evening.rooms[lounge].queue = Queue { from: 0s, until: 130s, back: 40ms }
  glances = evening.watch_until(forever)
  evening.expect_all_was_heard()
  expect_true_reports(glances)
  expect_together(glances, 21ms)
  expect_together(since(glances, 240s), 1ms)
}

test "on a bad network too, a queue that lasts doesn't move a room" {
  set_time_limit(300s)
  delay = each(12ms, 80ms)
  (out, back) = each((0s, delay), (delay, 0s))
  var evening = Evening.new(8000, 130s + 23m, [50, -80], bad_wifi)
  evening.rng = random.new(u64(each(0..3)))
  evening.rooms[lounge].queue = Queue { from: 130s, until: 130s + 20m, out, back }
  glances = since(evening.watch_until(forever), 60s)
  evening.expect_all_was_heard()
  expect_together(glances, 3ms)
  expect_true_reports(glances)
}

test "a room plays on when its reports take longer than a repair could wait" {
  var evening = chapel_and_lounge([])
  evening.rooms[lounge].queue = Queue { from: 130s, until: 300s, back: each(1.2s, 2.8s) }
  glances = since(evening.watch_until(forever), 60s)
  evening.expect_all_was_heard()
  expect_together(glances, 2ms)
  expect_true_reports(glances)
}

// The lounge rounds its count down to a whole buffer.
fn coarse_lounge(step: Int, rate: SampleRate = 48_000) -> Evening {
  var evening = Evening.new(rate, 5m, [50, -80], quiet_network)
  for edit room in evening.rooms { room.wander_ppm = 0.0 }
  evening.rooms[lounge].step = step
  evening
}

test "a count that moves in steps spoils neither the drift nor the report" {
  set_time_limit(120s)
  (step, tolerance, limit) = each((64, 23.0, 2.4ms), (256, 89.0, 6.4ms), (1024, 356.0, 22.4ms))
  var evening = coarse_lounge(step)
  glances = since(evening.watch_until(forever), 120s)
  expect_drift(glances, -80, tolerance)
  expect_together(glances, limit)
  expect_true_reports(glances)
  evening.expect_all_was_heard()
}

test "a stall is still a hiccup when the count moves in steps" {
  set_time_limit(120s)
  var evening = coarse_lounge(256)
  evening.rooms[lounge].mishaps = [(130s, :stall(30ms))]
  glances = evening.watch_until(forever)
  expect_true_reports(since(glances, 150s))
  expect_together(since(glances, 250s), 6.4ms)
  expect_drift(since(glances, 120s), -80, tolerance: 89.0)
  evening.expect_all_was_heard()
}

// At this rate, 80 and 200 samples fit the time between asks, and 171 doesn't.
test "two rooms whose counts both move in steps are within one step of each other" {
  set_time_limit(120s)
  var evening = Evening.new(8000, 10m, each([50, -80], [80, -89], [-190, 7]), quiet_network)
  step = each(80, 171, 200)
  for edit room in evening.rooms { room.step = step }
  glances = since(evening.watch_until(forever), 120s)
  expect_together(glances, 1s * step / 8000 + 1ms)
  expect_true_reports(glances)
  evening.expect_all_was_heard()
}

test "steps are still allowed for on a bad network, or if they're up to 85 ms" {
  set_time_limit(120s)
  (step, network) =
    each((43, bad_wifi), (200, bad_wifi), (341, quiet_network), (683, quiet_network))
  var evening = coarse_lounge(step, rate: 8000)
  evening.network = network
  glances = since(evening.watch_until(forever), 120s)
  expect_together(glances, 1s * step / 8000 + 1ms)
  expect_true_reports(glances)
  evening.expect_all_was_heard()
}

// The music starts as soon as the rooms are ready, with the lounge that far behind.
fn delayed_lounge(
  ms: DelayMs,
  rate: SampleRate,
  length: Duration,
  drifts: [Int] = [50, -80],
) -> Evening {
  var evening = Evening.new(rate, length, drifts, quiet_network, takes_commands: true)
  evening.delay_lounge(ms)
  evening.house.obey(:play, 0s)
  evening
}

fn Evening.delay_lounge(edit self, ms: DelayMs) { @house.obey(:delay(ms, "1"), @now) }

// Plays until the music has ended. No room may have missed any, or started again.
fn Evening.watch_service(edit self) -> List<Glance> {
  glances = @watch_until(1s * @program.length / @program.rate + 6s)
  expect @house.take_notices() == [:rooms_ready]
  for room in @rooms {
    expect room.silences == 0 and room.position == @program.length - 1
    expect room.heard == @program.length + room.inserted - room.dropped
  }

  glances
}

// Returns the glances with the lounge measured against its own delayed time.
fn less_delay(glances: [Glance], ms: Int) -> List<Glance> {
  glances.map(glance => Glance { ..glance, behind: glance.behind - 1ms * ms })
}

test "a delayed room stays that far behind for an hour on a bad network, and misses nothing" {
  set_time_limit(300s)
  var evening = delayed_lounge(200, 48_000, 1h)
  evening.rooms[lounge].network = Network { jitter: 5ms, loss: 0.05 }
  glances = less_delay(since(evening.watch_service(), 1m), 200)
  expect_together(glances, 3ms)
  expect_true_reports(glances)
  expect evening.resent > 30_000
}

// Room.listen_until checks that each correction is a single sample, and within the allowed rate.
test "a delay that's changed in the music slides there, and the report says how far it has to go" {
  set_time_limit(120s)
  (before, after) = each((0, 200), (200, 0), (10, 40))
  var evening = delayed_lounge(before, 8000, 15m, [50, each(-200, -80, 80, 200)])
  evening.rooms[lounge].network = each(quiet_network, bad_wifi)
  _ = evening.watch_until(1m)
  evening.delay_lounge(after)
  glances = less_delay(evening.watch_service(), after)
  expect_true_reports(since(glances, 62s))

  // A clock that drifts the wrong way takes its share of the 500 corrections in a million.
  against = max(evening.rooms[lounge].drift_ppm * (after - before).sign(), 0)
  expect_together(since(glances, 65s + 1050s * (after - before).abs() / (500 - against)), 3ms)
}

test "while a delay slides, a hiccup is made up, and a long stall still starts a new stream" {
  (mishap, is_made_up) =
    each((Mishap.stall(40ms), true), (Mishap.skip(40ms), true), (Mishap.stall(300ms), false))
  var evening = delayed_lounge(0, 8000, 11m)
  evening.rooms[lounge].mishaps = [(130s, mishap)]
  _ = evening.watch_until(1m)
  evening.delay_lounge(200)
  if is_made_up {
    expect_together(less_delay(since(evening.watch_service(), 10m), 200), 2ms)
  } else {
    _ = evening.watch_until(150s)
    expect evening.house.take_notices() == [:rooms_ready, :left("1", :out_of_step)]
    evening.rejoin_lounge()
    expect_together(less_delay(evening.watch_until(3m), 200), 2ms)
  }
}
