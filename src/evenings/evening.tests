// Simulates an evening: the real house, with drifting speakers on a network that can misbehave. The
// other files here use it to judge the rules by what a listener in each room would hear, and not by
// the server's own counts.
import random { Rng }
import /share/sound { Sample, SampleRate }
import /share/wire { Count, FromServer, Join, Packet, Report, RoomName, Welcome }
import /src/controls { Controls }
import /src/feed { tick_length }
import /src/house { House, Letter, Notice, Program }
import /src/panel { Panel }
import /src/recordings { number_of, numbered_samples }
import /src/speaker/player { Player }
import /src/stream { AllowedRate }
import ./link { Link }

// The first two rooms. A room's index is also its speaker's address and its session.
pub const chapel = 0
pub const lounge = 1

// `length` is that of all the files, in samples.
pub data Settings { rate: SampleRate, length: Size, allowed_rate: AllowedRate }

pub data Network {
  delay: Duration = 500us,  // at least, each way
  jitter: Duration = 0s,    // on average, each way
  loss: F64 = 0.0,
  copies: F64 = 0.0,
  wild_counts: F64 = 0.0,
}

pub const quiet_network = Network { delay: 50us, jitter: 50us }
pub const bad_wifi = Network { jitter: 5ms, loss: 0.05, copies: 0.01, wild_counts: 0.01 }

pub type Mishap = stall(Duration) | skip(Duration) | speed_up(ppm: Int)

// Extra delay on the way to one room and back, for a while.
pub data Queue { from: Duration, until: Duration, out: Duration = 0s, back: Duration = 0s }

// Which of a room's datagrams an outage loses.
pub type Lost = everything | all_to_speaker | audio

pub data Outage { from: Duration, until: Duration, lost: Lost = :everything }

fn Outage.loses(self, datagram: Datagram, sent: Duration) -> Bool {
  @from <= sent < @until and match @lost {
    :everything => true
    :all_to_speaker => datagram is :to_speaker(_)
    :audio => datagram is :to_speaker(:audio(_, _))
  }
}

pub data Room {
  name: RoomName,
  drift_ppm: Int,
  player: Player,
  wander_ppm: F64 = 10.0,  // A crystal wanders every hour or so, as its room warms and cools.
  mishaps: List<(Duration, Mishap)> = [],  // each with the time when it happens
  network: Network? = none,  // if it isn't the evening's
  queue: Queue? = none,
  outage: Outage? = none,
  step: Int = 1,  // It rounds its count down to a multiple of this.
  next_report_short_by: Duration = 0s,
  recent_packets: Map<Int, Packet> = Map(),
  awaited: Set<Size> = Set(),  // the `play_at` of each packet that hasn't arrived in time so far
  position: Int? = none,       // of the last sample that was heard
  heard: Int = 0,
  silences: Int = 0,
  inserted: Int = 0,
  dropped: Int = 0,

  // Faded music can't be judged by its numbers. So if there's a list here, what's heard goes in it.
  unjudged: List<Sample>? = none,
}

// Returns how much more the speaker has played, in seconds, than it would have without the mishap.
fn Mishap.gain_after(self, time: Duration) -> F64 {
  if time < 0s { return 0.0 }
  match self {
    :stall(length) => -min(time, length).float_seconds()
    :skip(length) => length.float_seconds()
    :speed_up(ppm) => time.float_seconds() * F64(ppm) / 1e6
  }
}

fn Room.count_at(self, time: Duration) -> Count {
  var seconds = time.float_seconds()
  for (at, mishap) in @mishaps { seconds += mishap.gain_after(time - at) }
  wander = @wander_ppm / 1e6 * 600.0 * (seconds / 600.0 + F64(@drift_ppm)).sin()
  count = (1.0 + seconds * (1.0 + F64(@drift_ppm) / 1e6) + wander) * F64(@player.welcome.rate)
  count.to_int(0, (1 << 48) - 1) else panic("out of range")
}

fn Room.listen_until(edit self, time: Duration, settings: Settings) {
  samples = @player.play_until(@count_at(time))
  if edit @unjudged is some(unjudged) { return unjudged.append(samples) }
  for sample in samples {
    position = number_of(sample) else {
      if @position is some(last) and last < settings.length - 1 { @silences += 1 }
      continue
    }

    if @position is some(last) and position != last + 1 and @silences == 0 {
      expect position == last or position == last + 2
      if position == last { @inserted += 1 } else { @dropped += 1 }

      // This allows for the rest of the block, which hasn't been heard yet.
      expect (@inserted + @dropped - 1) * 1_000_000 <= settings.allowed_rate * @heard
    }

    @position = position
    @heard += 1
  }
}

// Returns how many packets hadn't arrived when they were due, of those due since `time`.
pub fn Room.missed_since(self, time: Duration) -> Int {
  @awaited.count(play_at => @count_at(time) <= play_at < @player.played)
}

pub type Datagram = to_speaker(FromServer) | to_server(Report)
pub data InFlight { arrives: Duration, room: Size, datagram: Datagram }

fn is_sooner(a: InFlight, b: InFlight) -> Bool { a.arrives < b.arrives }

pub data Evening {
  settings: Settings,
  network: Network,
  house: House<Size>,
  controls: Controls? = none,
  panel: Panel = Panel.new(),
  rooms: List<Room>,
  link: Link? = none,  // Everything that's sent to a speaker goes through it.
  rng: Rng = random.new(1),
  in_flight: Heap<InFlight> = Heap(),
  now: Duration = 0s,
  resent: Int = 0,
}

// Every room's speaker joins at time 0.
pub fn Evening.new(
  rate: SampleRate,
  length: Duration,
  drifts: [Int],
  network: Network,
  allowed_rate: AllowedRate = 500,
  takes_commands: Bool = false,
) -> Evening {
  files: List<Size> = [length.seconds() * rate]
  var evening = Evening.unseated(rate, files, drifts, network, allowed_rate, takes_commands)
  for room in 0..drifts.size { evening.seat(room) }
  _ = evening.house.take_notices()
  evening
}

// There's a room for each drift, and no speaker has joined yet.
pub fn Evening.unseated(
  rate: SampleRate,
  file_lengths: [Size],
  drifts: [Int],
  network: Network,
  allowed_rate: AllowedRate = 500,
  takes_commands: Bool = false,
) -> Evening {
  rooms = List.filled_by(drifts.size, i => {
    Room { name: room_name(i), drift_ppm: drifts[i], player: new_player(i, rate) }
  })

  names = rooms.map(room => room.name)
  settings = Settings { rate, length: file_lengths.sum(), allowed_rate }
  length: Size? = if takes_commands { none } else { settings.length }
  controls: Controls? = if takes_commands { Controls.new(rate, file_lengths, names) } else { none }
  house = House.new<Size>(names, Program { rate, length, allowed_rate })
  Evening { settings, network, house, controls, rooms }
}

fn room_name(index: Size) -> RoomName {
  match index {
    0 => "chapel"
    1 => "lounge"
    else => RoomName.of("room {index}") else panic("a bad name")
  }
}

fn new_player(index: Size, rate: SampleRate) -> Player {
  Player.new(Welcome { session: u64(index), rate })
}

// The room's speaker joins, or starts again. It ignores whatever was on its way.
pub fn Evening.seat(edit self, index: Size) {
  edit room = @rooms[index]
  room.player = new_player(index, @settings.rate)
  room.recent_packets.clear()
  join = Join { session: u64(index), room: room.name }
  for _ in 0..2 { _ = @house.join(index, join, join.session, @now) }

  for flight in replace(edit @in_flight, Heap()).unordered() {
    if flight.room != index { @in_flight.push(flight, is_sooner) }
  }
}

// The lounge's speaker starts again, and is judged afresh from its first sample.
pub fn Evening.restart_lounge(edit self) {
  @seat(lounge)
  @rooms[lounge].position = none
}

// Returns the panel's reply, without its newline.
pub fn Evening.send(edit self, command: Str) -> Text {
  edit controls = @controls else panic("this evening takes no commands")
  @panel.answer(edit controls, @house, command, @now, _ => false).trim_suffix("\n")
}

pub fn Evening.report(self) -> List<Text> {
  (@controls?.status(@house, @now) else @house.status(@now)).lines()
}

pub fn Evening.cut_off_every_room(edit self, outage: Outage) {
  for edit room in @rooms { room.outage = outage }
}

fn Evening.post(edit self, sent: Duration, room: Size, datagram: Datagram) {
  network = @rooms[room].network else @network
  if @rooms[room].outage is some(outage) and outage.loses(datagram, sent) { return }
  var delay = network.delay
  if edit @link is some(link) and datagram is :to_speaker(message) {
    delay += link.carry(sent, message.encode().size) else return
  }

  if @rng.float() < network.loss { return }
  if @rooms[room].queue is some(queue) and queue.from <= sent < queue.until {
    delay += if datagram is :to_speaker(_) { queue.out } else { queue.back }
  }

  for _ in 0..(if @rng.float() < network.copies { 2 } else { 1 }) {
    jitter = -network.jitter.float_seconds() * (1.0 - @rng.float()).ln()
    arrives = sent + delay + (Duration.from_float_seconds(jitter) else panic("infinite"))
    @in_flight.push(InFlight { arrives, room, datagram }, is_sooner)
  }
}

fn Evening.deliver(edit self, flight: InFlight) {
  edit room = @rooms[flight.room]
  room.listen_until(flight.arrives, @settings)
  match flight.datagram {
    :to_server(report) => @house.hear(flight.room, report, flight.arrives)
    :to_speaker(:audio(_, packet)) => {
      if packet.play_at >= room.player.played { room.awaited.swap_remove(packet.play_at) }
      room.player.store(packet)
    }
    :to_speaker(:ask(ask)) => {
      var report = room.player.answer(ask)
      report.played -= report.played % room.step
      report.played -= replace(edit room.next_report_short_by, 0s).ms() * @settings.rate / 1000
      if @rng.float() < @network.wild_counts { report.played = @rng.below(1 << @rng.below(49)) }
      @post(flight.arrives, flight.room, :to_server(report))
    }
    :to_speaker(_) => {}
  }
}

fn read_music(start: Size, count: Size, length: Size) -> List<Sample> {
  numbered_samples(start, min(count, max(length - start, 0)))
}

fn Evening.tick(edit self) {
  length = @settings.length
  letters = if edit @controls is some(controls) {
    controls.play(edit @house, @now, (start, count) => read_music(start, count, length))
  } else {
    @house.play_as_is(@now, (start, count) => read_music(start, count, length))
  }

  for letter in letters + @house.ask(@now) {
    if letter.message is :audio(_, packet) {
      edit recent = @rooms[letter.to].recent_packets
      if recent.get(packet.number % 1024) is some(original) and original.number == packet.number {
        expect packet == original
        @resent += 1
      } else {
        @rooms[letter.to].awaited.add(packet.play_at)
      }

      recent[packet.number % 1024] = packet
    }

    @post(@now, letter.to, :to_speaker(letter.message))
  }

  @now += tick_length
  while @in_flight.peek() is some(next) and next.arrives <= @now {
    @deliver(@in_flight.pop(is_sooner) else panic("it was just there"))
  }

  for edit room in @rooms { room.listen_until(@now, @settings) }
}

// Plays until then, or until the music ends.
pub fn Evening.run_until(edit self, end: Duration) {
  @watch_until(end, _ => {})
}

// As `run_until`, but shows the evening to `watch` after each tick.
pub fn Evening.watch_until(edit self, end: Duration, watch: fn(edit Evening)) {
  while @now < end and not @house.is_over(@now) {
    @tick()
    watch(edit self)
  }
}

// Returns how far apart the rooms really are, or none unless all are in the middle of the music.
pub fn Evening.spread(self) -> Duration? {
  positions = @rooms.filter_map(room => room.position)
  if positions.size < @rooms.size or positions.has(@settings.length - 1) { return none }
  1s * ((try positions.max()) - (try positions.min())) / @settings.rate
}

pub fn Evening.expect_all_was_heard(edit self) {
  expect @house.take_notices() == [:music_started]
  for i, room in @rooms {
    expect room.silences == 0 and room.position == @settings.length - 1
    expect room.heard == @settings.length + room.inserted - room.dropped
    :playing(playing) = @house.status(@now).rooms[i].activity else panic("it isn't playing")
    expect (playing.stream.length, playing.stream.inserted, playing.stream.dropped)
      == (room.heard, room.inserted, room.dropped)
  }
}

// Both speakers join at time 0, and only the lounge misbehaves.
pub fn chapel_and_lounge(
  mishaps: [(Duration, Mishap)],
  allowed_rate: AllowedRate = 500,
  length: Duration = 6m,
  rate: SampleRate = 16_000,
) -> Evening {
  var evening = Evening.new(rate, length, [50, -80], quiet_network, allowed_rate)
  for edit room in evening.rooms { room.wander_ppm = 0.0 }
  evening.rooms[lounge].mishaps = mishaps
  evening
}
