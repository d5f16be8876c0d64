// The messages between the server and its speakers, and their bytes. PROTOCOL.md describes them.
import cursor { Cursor }

const magic = "HMD1"
const room_name_size = 32

// Every message fits in this, and so in one Ethernet frame.
pub const max_datagram_size = 1200

pub type RoomName = Text
  where 1 <= it.size <= room_name_size and not it.has(0), "a room's name has 1 to 32 bytes"

pub data Join { session: u64, room: RoomName }
pub data Welcome { session: u64 }
pub type Refusal = unknown_room | occupied

pub type FromSpeaker = join(Join)
pub type FromServer = welcome(Welcome) | refused(Refusal)

table Kind | code: u8 {
  join     | 1
  welcome  | 129
  refused  | 130
}

type Malformed {}

pub fn FromSpeaker.encode(self) -> List<u8> {
  match self {
    :join(join) => {
      var bytes = start_message(:join, [join.session])
      bytes.extend(join.room)
      bytes.grow_by(room_name_size - join.room.size, 0)
      bytes
    }
  }
}

pub fn FromServer.encode(self) -> List<u8> {
  match self {
    :welcome(welcome) => start_message(:welcome, [welcome.session])
    :refused(reason) => start_message(:refused, []) + [u8(Int(reason))]
  }
}

fn start_message(kind: Kind, numbers: [u64]) -> List<u8> {
  var bytes = copy magic.bytes
  bytes.push(kind.code)
  for number in numbers { bytes.put_be64(number) }
  bytes
}

// Returns none for anything that isn't exactly one message.
pub fn FromSpeaker.decode(bytes: [u8]) -> FromSpeaker? {
  var input = cursor.new(bytes)
  message = read_from_speaker(edit input) catch _ { return none }
  if input.is_at_end() { message } else { none }
}

// Returns none for anything that isn't exactly one message.
pub fn FromServer.decode(bytes: [u8]) -> FromServer? {
  var input = cursor.new(bytes)
  message = read_from_server(edit input) catch _ { return none }
  if input.is_at_end() { message } else { none }
}

fn read_from_speaker(edit input: Cursor) -> FromSpeaker {
  match read_kind(edit input) {
    :join => :join(Join { session: input.be64(), room: read_room_name(edit input) })
    :welcome | :refused => fail Malformed {}
  }
}

fn read_from_server(edit input: Cursor) -> FromServer {
  match read_kind(edit input) {
    :welcome => :welcome(Welcome { session: input.be64() })
    :refused => :refused(Refusal.all.get(input.u8()) else fail Malformed {})
    :join => fail Malformed {}
  }
}

fn read_kind(edit input: Cursor) -> Kind {
  if input.bytes(magic.size) != magic.bytes { fail Malformed {} }
  code = input.u8()
  Kind.all.first_where(kind => kind.code == code) else fail Malformed {}
}

fn read_room_name(edit input: Cursor) -> RoomName {
  field = input.bytes(room_name_size)
  end = field.find_or_end(0)
  if field[end..].any(byte => byte != 0) { fail Malformed {} }
  name = field[..end].utf8() else fail Malformed {}
  RoomName.of(name) else fail Malformed {}
}
