import codec

fn hex(spaced: Str) -> List<u8> {
  codec.from_hex(spaced.replace(" ", "")) else panic("not hex")
}

fn words(numbers: [Int]) -> Text { numbers.map(number => number.hex(16)).join(" ") }

test "messages have the bytes that PROTOCOL.md gives" {
  expect FromSpeaker.join(Join { session: 7, room: "hall" }).encode()
    == hex("484d4431 01 0000000000000007 68616c6c {"00".repeat(28)}")
  expect FromSpeaker.report(Report { session: 7, number: 1, played: 2, missing: [3] }).encode()
    == hex("484d4431 02 {words([7, 1, 2, 3])}")
  expect FromServer.welcome(Welcome { session: 7, rate: 8000 }).encode()
    == hex("484d4431 81 {words([7, 8000])}")
  expect FromServer.refused(:occupied).encode() == hex("484d4431 82 01")
  expect FromServer.ask(Ask { session: 7, number: 1, first: 2, end: 3 }).encode()
    == hex("484d4431 83 {words([7, 1, 2, 3])}")
  packet = Packet { number: 1, play_at: 2, samples: [Sample { left: 3, right: -2 }] }
  expect FromServer.audio(7, packet).encode() == hex("484d4431 84 {words([7, 1, 2])} 0300 feff")
  expect FromServer.bye(7, :out_of_step).encode() == hex("484d4431 85 {words([7])} 03")
}

test "the largest messages fit in a datagram, and larger ones are ignored" {
  samples = List.filled(packet_size, Sample { left: 1, right: 2 })
  audio = FromServer.audio(7, Packet { number: 1, play_at: 2, samples })
  expect audio.encode().size <= max_datagram_size and FromServer.decode(audio.encode()) == audio
  expect FromServer.decode(audio.encode() + [0, 0, 0, 0]) is none

  missing = List.filled(max_missing, Size(1))
  report = FromSpeaker.report(Report { session: 7, number: 1, played: 2, missing })
  expect report.encode().size <= max_datagram_size and FromSpeaker.decode(report.encode()) == report
  expect FromSpeaker.decode(report.encode() + hex(words([1]))) is none
}

test "numbers that are out of range are ignored" {
  expect FromSpeaker.decode(hex("484d4431 02 {words([7, 1, 1 << 48])}")) is none
  expect FromSpeaker.decode(hex("484d4431 02 {words([7, 1, 2])} {"ff".repeat(8)}")) is none
  expect FromServer.decode(hex("484d4431 81 {words([7, 0])}")) is none
  expect FromServer.decode(hex("484d4431 84 {words([7, 1, 2])}")) is none
  expect FromServer.decode(hex("484d4431 85 {words([7])} 04")) is none
}

test "a speaker's message reads back, and fits in a datagram" (message: FromSpeaker) {
  expect FromSpeaker.decode(message.encode()) == message
  expect message.encode().size <= max_datagram_size
  expect FromServer.decode(message.encode()) is none
}

test "the server's message reads back, and fits in a datagram" (message: FromServer) {
  expect FromServer.decode(message.encode()) == message
  expect message.encode().size <= max_datagram_size
  expect FromSpeaker.decode(message.encode()) is none
}

test "a damaged message is ignored, or is exactly another" (
  message: FromSpeaker,
  at: u16,
  byte: u8,
) {
  var bytes = message.encode()
  bytes[Int(at) % bytes.size] = byte
  for damaged in [bytes[..], bytes[..Int(at) % bytes.size], (bytes + [byte])[..]] {
    if FromSpeaker.decode(damaged) is some(other) { expect other.encode() == damaged }
  }
}

test "a join is larger than either reply to it" (join: Join, welcome: Welcome, reason: Refusal) {
  size = FromSpeaker.join(join).encode().size
  expect FromServer.welcome(welcome).encode().size < size
  expect FromServer.refused(reason).encode().size < size
}
