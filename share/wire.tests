import codec

fn hex(spaced: Str) -> List<u8> {
  codec.from_hex(spaced.replace(" ", "")) else panic("not hex")
}

test "messages have the bytes that PROTOCOL.md gives" {
  expect FromSpeaker.join(Join { session: 7, room: "hall" }).encode()
    == hex("484d4431 01 0000000000000007 68616c6c {"00".repeat(28)}")
  expect FromServer.welcome(Welcome { session: 7 }).encode() == hex("484d4431 81 0000000000000007")
  expect FromServer.refused(:occupied).encode() == hex("484d4431 82 01")
}

test "a speaker's message reads back, and fits in a datagram" (message: FromSpeaker) {
  expect FromSpeaker.decode(message.encode()) == message
  expect message.encode().size <= max_datagram_size
  expect FromServer.decode(message.encode()) is none
}

test "the server's message reads back, and fits in a datagram" (message: FromServer) {
  expect FromServer.decode(message.encode()) == message
  expect message.encode().size <= max_datagram_size
  expect FromSpeaker.decode(message.encode()) is none
}

test "a damaged message is ignored, or is exactly another" (
  message: FromSpeaker,
  at: u16,
  byte: u8,
) {
  var bytes = message.encode()
  bytes[Int(at) % bytes.size] = byte
  for damaged in [bytes[..], bytes[..Int(at) % bytes.size], (bytes + [byte])[..]] {
    if FromSpeaker.decode(damaged) is some(other) { expect other.encode() == damaged }
  }
}

test "a join is larger than either reply to it" (join: Join, welcome: Welcome, reason: Refusal) {
  size = FromSpeaker.join(join).encode().size
  expect FromServer.welcome(welcome).encode().size < size
  expect FromServer.refused(reason).encode().size < size
}
