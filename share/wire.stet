// The messages between the server and its speakers, and their bytes. PROTOCOL.md describes them.
import cursor { Cursor }
import ./sound { Sample, SampleRate }

const magic = "HMD1"
const room_name_size = 32

// Every message fits in this, and so in one Ethernet frame.
pub const max_datagram_size = 1200

pub const packet_size = 256  // in samples
pub const max_missing = 128  // in one report

// A speaker's count of samples. This lasts 46 years at the highest rate.
pub type Count = Int where 0 <= it < 1 << 48

pub type RoomName = Text
  where 1 <= it.size <= room_name_size and not it.has(0), "a room's name has 1 to 32 bytes"

pub data Join { session: u64, room: RoomName }

// Answers the ask with the same number. `missing` has the numbers of packets.
pub data Report { session: u64, number: Size, played: Count, missing: List<Size> }
  where missing.size <= max_missing

pub data Welcome { session: u64, rate: SampleRate }
pub type Refusal = unknown_room | occupied

// Asks for the speaker's count, and for which of the packets in `first..end` it lacks.
pub data Ask { session: u64, number: Size, first: Size, end: Size }

// The first sample is to be played when the speaker's count is `play_at`.
pub data Packet { number: Size, play_at: Size, samples: List<Sample> }
  where 1 <= samples.size <= packet_size

pub type Ending = finished | shutting_down | silent | out_of_step

pub type FromSpeaker = join(Join) | report(Report)

pub type FromServer =
  | welcome(Welcome)
  | refused(Refusal)
  | ask(Ask)
  | audio(session: u64, packet: Packet)
  | bye(session: u64, reason: Ending)

table Kind | code: u8 {
  join     | 1
  report   | 2
  welcome  | 129
  refused  | 130
  ask      | 131
  audio    | 132
  bye      | 133
}

type Malformed {}

pub fn FromSpeaker.encode(self) -> List<u8> {
  match self {
    :join(join) => {
      var bytes = start_message(:join, [join.session])
      bytes.extend(join.room)
      bytes.grow_by(room_name_size - join.room.size, 0)
      bytes
    }
    :report(report) => {
      var bytes = start_message(:report, [report.session, u64(report.number), u64(report.played)])
      for number in report.missing { bytes.put_be64(u64(number)) }
      bytes
    }
  }
}

pub fn FromServer.encode(self) -> List<u8> {
  match self {
    :welcome(welcome) => start_message(:welcome, [welcome.session, u64(welcome.rate)])
    :refused(reason) => start_message(:refused, []) + [u8(Int(reason))]
    :ask(ask) => start_message(:ask, [ask.session, u64(ask.number), u64(ask.first), u64(ask.end)])
    :audio(session, packet) => {
      header = start_message(:audio, [session, u64(packet.number), u64(packet.play_at)])
      header + sound.to_pcm(packet.samples)
    }
    :bye(session, reason) => start_message(:bye, [session]) + [u8(Int(reason))]
  }
}

fn start_message(kind: Kind, numbers: [u64]) -> List<u8> {
  var bytes = copy magic.bytes
  bytes.push(kind.code)
  for number in numbers { bytes.put_be64(number) }
  bytes
}

// Returns none for anything that isn't exactly one message.
pub fn FromSpeaker.decode(bytes: [u8]) -> FromSpeaker? {
  var input = cursor.new(bytes)
  message = read_from_speaker(edit input) catch _ { return none }
  if input.is_at_end() { message } else { none }
}

// Returns none for anything that isn't exactly one message.
pub fn FromServer.decode(bytes: [u8]) -> FromServer? {
  var input = cursor.new(bytes)
  message = read_from_server(edit input) catch _ { return none }
  if input.is_at_end() { message } else { none }
}

fn read_from_speaker(edit input: Cursor) -> FromSpeaker {
  match read_kind(edit input) {
    :join => :join(Join { session: input.be64(), room: read_room_name(edit input) })
    :report => :report(read_report(edit input))
    :welcome | :refused | :ask | :audio | :bye => fail Malformed {}
  }
}

fn read_from_server(edit input: Cursor) -> FromServer {
  match read_kind(edit input) {
    :welcome => {
      session = input.be64()
      rate = SampleRate.of(read_size(edit input)) else fail Malformed {}
      :welcome(Welcome { session, rate })
    }
    :refused => :refused(Refusal.all.get(input.u8()) else fail Malformed {})
    :ask => :ask(Ask {
      session: input.be64(),
      number: read_size(edit input),
      first: read_size(edit input),
      end: read_size(edit input),
    })
    :audio => :audio(input.be64(), read_packet(edit input))
    :bye => :bye(input.be64(), Ending.all.get(input.u8()) else fail Malformed {})
    :join | :report => fail Malformed {}
  }
}

fn read_kind(edit input: Cursor) -> Kind {
  if input.bytes(magic.size) != magic.bytes { fail Malformed {} }
  code = input.u8()
  Kind.all.first_where(kind => kind.code == code) else fail Malformed {}
}

fn read_room_name(edit input: Cursor) -> RoomName {
  field = input.bytes(room_name_size)
  end = field.find_or_end(0)
  if field[end..].any(byte => byte != 0) { fail Malformed {} }
  name = field[..end].utf8() else fail Malformed {}
  RoomName.of(name) else fail Malformed {}
}

fn read_size(edit input: Cursor) -> Size { Size.of(input.be64()) else fail Malformed {} }

fn read_report(edit input: Cursor) -> Report {
  session = input.be64()
  number = read_size(edit input)
  played = Count.of(read_size(edit input)) else fail Malformed {}
  var missing = List<Size>()
  while not input.is_at_end() and missing.size < max_missing { missing.push(read_size(edit input)) }
  Report { session, number, played, missing }
}

fn read_packet(edit input: Cursor) -> Packet {
  number = read_size(edit input)
  play_at = read_size(edit input)
  count = input.remaining() / sound.bytes_per_sample
  if not (1 <= count <= packet_size) { fail Malformed {} }
  samples = sound.from_stereo_pcm(input.bytes(count * sound.bytes_per_sample))
  Packet { number, play_at, samples }
}
