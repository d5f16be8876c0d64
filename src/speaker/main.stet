// A stand-in for a real speaker, for trying the server and as an example of the protocol.
import cli
import io
import net
import settings
import tasks
import /share/sound
import /share/wire { Count, FromServer, FromSpeaker, Join, RoomName }
import ./player { Player }

const join_interval = 250ms
const longest_silence = 3s

type DriftPpm = Int where -100_000 <= it <= 100_000
type Percent = Int where 0 <= it <= 100

// Acts as one room's speaker, and writes what it plays to standard output as 16-bit stereo PCM.
data Options {
  server: settings.Peer,    // the server's address
  room: RoomName,           // the room to play in
  drift_ppm: DriftPpm = 0,  // how fast its clock is, in parts per million
  loss: Percent = 0,        // the percentage of arriving datagrams to lose
}

Options is cli.Cli

type Stop = finished | unknown_room | socket_failed

type Speaker { options: Options, socket: net.Socket }

// A datagram that can't be sent is as good as lost, and the protocol recovers from that.
fn Speaker.send(self, message: FromSpeaker) { _ = Udp.write(@socket, message.encode()) }

fn Speaker.send_join(self, session: u64) { @send(:join(Join { session, room: @options.room })) }

// Returns none if no message comes within the join interval.
fn Speaker.receive(self) -> FromServer? fails Stop {
  tasks.limit_waits(join_interval, () => {
    loop {
      var bytes = List<u8>()
      match Udp.receive(@socket, edit bytes, wire.max_datagram_size) {
        :ok(_, _) => if Random.below(100) >= @options.loss { return FromServer.decode(bytes) }
        :refused => {}  // The server isn't running yet.
        :timed_out => return none
        :closed | :canceled | :malformed => fail Stop.socket_failed
      }
    }
  })
}

fn Speaker.wait_for_welcome(self) -> wire.Welcome fails Stop {
  loop {
    @send_join(0)
    while @receive() is some(message) {
      if message is :welcome(welcome) { return welcome }
      if message is :refused(:unknown_room) { fail :unknown_room }
    }
  }
}

fn Speaker.count_after(self, time: Duration, rate: sound.SampleRate) -> Count {
  count = time.float_seconds() * F64(rate) * (1.0 + F64(@options.drift_ppm) / 1e6)
  Count.of(count.to_int() else panic("not a number")) else panic("it has played for decades")
}

// Returns when the session ends.
fn Speaker.play(self, welcome: wire.Welcome) fails Stop {
  @send_join(welcome.session)
  started = Clock.monotonic()
  var player = Player.new(welcome), last_heard = started, was_asked = false
  while Clock.monotonic() - last_heard <= longest_silence {
    message = @receive()
    if message is none and not was_asked { @send_join(welcome.session) }
    now = Clock.monotonic()
    heard = player.play_until(@count_after(now - started, welcome.rate))
    if message is some(:ask(ask)) and ask.session == welcome.session {
      @send(:report(player.answer(ask)))
      was_asked = true
      last_heard = now
    }

    Stdout.write(sound.to_pcm(heard))  // This comes after the answer, which mustn't be delayed.
    match message {
      some(:audio(session, packet)) if session == welcome.session => player.store(packet)
      some(:bye(session, :finished)) if session == welcome.session => fail :finished
      some(:bye(session, _)) if session == welcome.session => return
      else => {}
    }
  }
}

fn main() -> u8 {
  options = cli.read<Options>("speaker") catch e { return cli.report(e) }
  :ok(socket) = Udp.connect(options.server.host, options.server.port)
    else return io.report(1, "speaker: can't reach the server")
  speaker = Speaker { options, socket }
  loop {
    speaker.play(speaker.wait_for_welcome()) catch stop {
      return match stop {
        :finished => 0
        :unknown_room => io.report(1, "speaker: the server has no such room")
        :socket_failed => io.report(1, "speaker: the socket failed")
      }
    }
  }
}
