// A UDP server that plays recordings through several speakers, and keeps them together.
import cli
import io
import net
import queue { Queue }
import serving
import tasks
import /share/sound { silence }
import /share/wire { FromSpeaker, RoomName }
import ./controls { Controls }
import ./feed { tick_length }
import ./house { House, Letter, Notice, Program }
import ./mixer { Mixer }
import ./panel { Panel }
import ./playlist { IfChanged, Playlist }
import ./printer { Reports }
import ./stream { AllowedRate }
import ./terminal_log { TerminalLog }
import ./volume

const goodbye_copies = 8

// No UDP datagram is larger, so even one that's too long for a command gets its error.
const largest_datagram = 65_535

// Any more wait for the next tick, so that a flood of them can't hold up the music.
const commands_per_tick = 200

// The house decides all that's sent, and to whom. A reply to a join goes back to its sender.
claim never uses Udp except [net.listen_udp, Udp.receive, Server.send, Operator.answer_panel]

claim before Server.send(_, letters) {
  House<net.Peer>.play returned letters
    or House<net.Peer>.ask returned letters
    or House<net.Peer>.close returned letters
    or last House<net.Peer>.join(_, sender, _, _, _) returned some(reply)
      and letters == [Letter { to: sender, message: reply }]
}

// The house is told who really sent each message, and each session that it offers is newly drawn.
claim before House<net.Peer>.hear(_, sender, _, _) {
  last Udp.receive returned :ok(_, from) and from == sender
}

claim before House<net.Peer>.join(_, sender, _, new_session, _) {
  (last Udp.receive returned :ok(_, from) and from == sender)
    and (last Random.bytes returned drawn and drawn.be64(0) == new_session)
}

// Each block that a feed reads is what the playlist or the mixer gave for that same part. Only a
// delay's silence can come before it.
claim before stream.Stream.extend(_, block, _) {
  last feed.read_block(start, count, _) returned part
    and block.size >= part.size
    and block == List.filled(block.size - part.size, silence) + part
    and ((last Playlist.read(_, from, size) returned part and (from, size) == (start, count))
      or (last Mixer.read(_, _, from, size, _) returned part and (from, size) == (start, count)))
}

// What the mixer scales is what the playlist gave for the part of the music that it asked for.
claim before volume.scaled(_, _, _) {
  last mixer.read_music(start, count, _) returned part
    and last Playlist.read(_, from, size) returned part
    and (from, size) == (start, count)
}

// Nothing that's sent to the speakers' socket is a command.
claim never uses Controls.obey except [Operator.answer_panel]
claim never uses Mixer.obey except [Operator.answer_panel]

// A print holds up every task until it's read. `write_stdout` holds up only its own.
claim never uses Console except [cli.read, cli.report, io.write_stdout]

// Plays recordings through one speaker in each room, and keeps the rooms together.
data Options {
  listen: net.Address,           // where speakers send their datagrams
  control: net.Address? = none,  // where a panel sends commands; the server then starts paused
  rooms: List<RoomName>,         // a room that has a speaker; give one for each
  max_ppm: AllowedRate = 500,    // the most samples in a million to insert or drop
  report_every: Duration = 10s,  // how often to print how far apart the rooms are
  files: List<cli.File>,         // WAV files, which are played in this order
}
  where not rooms.is_empty(), "give at least one --room",
    Set.of(rooms).size == rooms.size, "a room is named twice",
    report_every > 0s, "--report-every has to be more than 0",
    not files.is_empty(), "give at least one file"

Options is cli.Cli { rooms as "--room NAME", files as "FILE" }

// All that a server with --control has, and one without it hasn't.
type Operator { socket: net.Socket, controls: Controls, panel: Panel = Panel.new() }

type Server {
  socket: net.Socket,
  music: Playlist,
  house: House<net.Peer>,
  operator: Operator?,
  started: MonotonicTime,
}

type SocketFailed {}

SocketFailed is Shown {
  fn text(self) -> LogLine { "the socket failed" }
}

fn Server.now(self) -> Duration { Clock.monotonic() - @started }

// A datagram that can't be sent is as good as lost, and the protocol recovers from that.
fn Server.send(self, letters: [Letter<net.Peer>]) {
  claim never uses Udp except [Udp.reply]
  claim before Udp.reply(_, to, bytes) {
    any letter in letters { to == letter.to and bytes == letter.message.encode() }
  }

  for letter in letters { _ = Udp.reply(@socket, letter.to, letter.message.encode()) }
}

fn Server.handle_datagram(edit self, sender: net.Peer, bytes: [u8]) {
  message = FromSpeaker.decode(bytes) else return
  match message {
    :join(join) => {
      new_session = Random.bytes(8).be64(0) else panic("8 bytes hold a u64")
      reply = @house.join(sender, join, new_session, @now()) else return
      @send([Letter { to: sender, message: reply }])
    }
    :report(report) => @house.hear(sender, report, @now())
  }
}

fn Server.receive_until(edit self, deadline: Duration) {
  while @now() < deadline {
    var bytes = List<u8>()
    received = tasks.limit_waits(deadline - @now(), () => {
      Udp.receive(@socket, edit bytes, wire.max_datagram_size)
    })

    match received {
      :ok(_, sender) => @handle_datagram(sender, bytes)
      :refused => {}
      :timed_out | :canceled => return
      :closed | :malformed => fail SocketFailed {}
    }
  }
}

// Answers the commands that have arrived since the last tick.
fn Operator.answer_panel(edit self, house: House<net.Peer>, music: Playlist, now: Duration) {
  // It uses only the control socket, and all that it sends is an answer to whoever has just asked.
  claim never uses Udp except [Udp.receive_now, Udp.reply]
  claim before Udp.receive_now(socket, _, _) { identical(socket, old @socket) }
  claim before Udp.reply(socket, to, bytes) {
    identical(socket, old @socket)
      and (last Udp.receive_now returned :ok(_, from) and from == to)
      and (last Panel.answer<net.Peer> returned line and bytes == line.bytes)
  }

  for _ in 0..commands_per_tick {
    var bytes = List<u8>()
    match Udp.receive_now(@socket, edit bytes, largest_datagram) {
      :ok(_, sender) => {
        line = @panel.answer(edit @controls, house, bytes, now, file => music.is_spoiled(file))
        _ = Udp.reply(@socket, sender, line)
      }
      :refused => {}
      :empty => return
      :closed => fail SocketFailed {}
    }
  }
}

fn log_notice(notice: Notice) {
  match notice {
    :joined(room) => Log.line("{room} joined")
    :left(room, reason) => Log.line("{room} left: {reason}")
    :music_started => Log.line("the music is starting")
    :rooms_ready => Log.line("the rooms are ready")
  }
}

// Returns this tick's music and goodbyes.
fn Server.play(edit self, now: Duration) -> List<Letter<net.Peer>> {
  // Only a server that takes commands has its music mixed.
  claim if old @operator is none { Mixer.read never called }

  if edit @operator is some(operator) {
    operator.controls.play(edit @house, now, (start, count) => @music.read(start, count))
  } else {
    @house.play_as_is(now, (start, count) => @music.read(start, count))
  }
}

fn Server.take_commands(edit self, now: Duration) {
  if edit @operator is some(operator) { operator.answer_panel(@house, @music, now) }
}

fn Server.post_report(self) {
  status = @operator?.controls.status(@house, @now()) else @house.status(@now())
  printer.post(status.lines())
}

// Returns when the music is over, or the task is canceled.
fn Server.run(edit self, report_every: Duration) {
  // Whatever the speakers and the panel are waiting for, it isn't the reader of the reports.
  claim never uses Console

  var next_report = report_every
  while not @house.is_over(@now()) and not tasks.is_canceled() {
    @send(@play(@now()))
    @take_commands(@now())
    for notice in @house.take_notices() { log_notice(notice) }
    if @now() >= next_report {
      @post_report()
      next_report = @now().round_down(report_every) + report_every
    }

    @send(@house.ask(@now()))  // This comes last, so that the answers are read as they arrive.
    @receive_until(@now().round_down(tick_length) + tick_length)
  }
}

// Says it several times, since nobody will be here to notice that it was lost.
fn Server.say_goodbye(edit self) {
  letters = @house.close(if @house.is_over(@now()) { :finished } else { :shutting_down })
  for _ in 0..goodbye_copies {
    @send(letters)
    _ = tasks.sleep(tick_length)
  }
}

// It ends well when the music is over, or a signal comes.
type Outcome = ended_well | failed

// However it ends, there's a last report, and the speakers are told.
fn Server.serve(edit self, report_every: Duration) -> Outcome {
  outcome = tasks.cancel_when(
    () => {
      // A shutdown can interrupt a read, which isn't the file's fault.
      @run(report_every) catch e {
        if not tasks.is_canceled() {
          Log.line("{e}")
          return Outcome.failed
        }
      }

      Outcome.ended_well
    },
    () => { _ = Signal.wait_for_term() },
  )

  @post_report()
  @say_goodbye()
  outcome
}

table exit_status(outcome: Outcome, was_last_report_printed: Bool) -> u8 {
  :failed     | _     => 1
  :ended_well | false => 101
  :ended_well | true  => 0
}

// A bad option exits with 2, and a file or an address that can't be opened with 1. Once the server
// is listening, `exit_status` decides.
fn main() -> u8 {
  options = cli.read<Options>("nodrift") catch e { return cli.report(e) }

  // With --control, the music can be paused, so the server goes on until it's stopped.
  is_service = options.control is not none
  if_changed: IfChanged = if is_service { :give_silence } else { :refuse }
  music = playlist.open(options.files.map(file => file.path()), if_changed)
  length: Size? = if is_service { none } else { music.length() }
  program = Program { rate: music.rate, length, allowed_rate: options.max_ppm }
  house = House.new<net.Peer>(options.rooms, program)

  _serving = serving.begin()
  socket = net.listen_udp(options.listen.host, options.listen.port)
  operator = options.control.map(address => Operator {
    socket: net.listen_udp(address.host, address.port),
    controls: Controls.new(music.rate, music.file_lengths(), options.rooms),
  })

  var server = Server { socket, music, house, operator, started: Clock.monotonic() }
  with Log = TerminalLog.new(), Reports = Queue<Text>.new(1) {
    greeting = "listening on {options.listen}"
    (outcome, was_printed) =
      printer.print_during(greeting, () => server.serve(options.report_every))
    exit_status(outcome, was_printed)
  }
}
