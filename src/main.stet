// A UDP server that plays recordings through several speakers, and keeps them together.
import cli
import io
import net
import serving
import tasks
import /share/wire { FromSpeaker, RoomName }
import ./house { House }
import ./playlist

// Plays recordings through one speaker in each room, and keeps the rooms together.
data Options {
  listen: net.Address,    // where speakers send their datagrams
  rooms: List<RoomName>,  // a room that has a speaker; give one for each
  files: List<cli.File>,  // WAV files, which are played in this order
}
  where not rooms.is_empty(), "give at least one --room",
    Set.of(rooms).size == rooms.size, "a room is named twice",
    not files.is_empty(), "give at least one file"

Options is cli.Cli { rooms as "--room NAME", files as "FILE" }

type Server { socket: net.Socket, house: House<net.Peer>, started: MonotonicTime }

fn Server.now(self) -> Duration { Clock.monotonic() - @started }

fn Server.handle_datagram(edit self, sender: net.Peer, bytes: [u8]) {
  message = FromSpeaker.decode(bytes) else return
  match message {
    :join(join) => {
      new_session = Random.bytes(8).be64(0) else panic("8 bytes hold a u64")
      reply = @house.join(sender, join, new_session, @now()) else return
      _ = Udp.reply(@socket, sender, reply.encode())
    }
    :report(_) => {}  // Nothing is asked yet.
  }
}

// Returns the exit code.
fn Server.run(edit self) -> u8 {
  loop {
    var bytes = List<u8>()
    match Udp.receive(@socket, edit bytes, wire.max_datagram_size) {
      :ok(_, sender) => @handle_datagram(sender, bytes)
      :refused | :timed_out => {}
      :canceled => return 0
      :closed | :malformed => return io.report(1, "the socket failed")
    }
  }
}

fn main() -> u8 {
  options = cli.read<Options>("nodrift") catch e { return cli.report(e) }
  music = playlist.open(options.files.map(file => file.path()))
  house = House.new<net.Peer>(options.rooms, music.rate)

  _serving = serving.begin()
  socket = net.listen_udp(options.listen.host, options.listen.port)
  Console.line("listening on {options.listen}")
  var server = Server { socket, house, started: Clock.monotonic() }
  tasks.cancel_when(() => server.run(), () => { _ = Signal.wait_for_term() })
}
