# The protocol

Each datagram holds one message: the four bytes `HMD1`, one byte for its kind, and then its fields.
Numbers are unsigned and big-endian, and take 8 bytes unless a size is given. A datagram that isn't
exactly one of these messages is ignored.

| Kind | Name | Sent by | Fields |
|-|-|-|-|
| 1 | join | speaker | session; room (32 bytes of UTF-8, padded with zeros) |
| 2 | report | speaker | session; the ask's number; count; up to 128 numbers of missing packets |
| 129 | welcome | server | session; samples a second |
| 130 | refused | server | reason (1 byte): 0 for an unknown room, 1 for an occupied one |
| 131 | ask | server | session; number; first packet; end packet |
| 132 | audio | server | session; packet number; count to play at; 1 to 256 samples |
| 133 | bye | server | session; reason (1 byte): 0 finished, 1 shutting down, 2 silent, 3 out of step |

A sample is one instant of sound: a left and a right level, each 16-bit, signed and little-endian.

## Joining
A speaker sends `join` with a session of 0, and gets a `welcome` with a random session. It then sends
`join` again with that session, which shows that its address is real. Until then it gets only one
reply to each datagram, and a smaller one, so a forged sender can't aim the music at someone else.
