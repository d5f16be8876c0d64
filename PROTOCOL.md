# The protocol

This is what the server and its speakers say to each other. README.md has a wall panel's commands.

Each datagram holds one message: the four bytes `HMD1`, one byte for its kind, and then its fields.
Numbers are unsigned and big-endian, and take 8 bytes unless a size is given. A datagram that isn't
exactly one of these messages is ignored.

| Kind | Name | Sent by | Fields |
|-|-|-|-|
| 1 | join | speaker | session; room (32 bytes of UTF-8, padded with zeros) |
| 2 | report | speaker | session; the ask's number; count; up to 128 numbers of missing packets |
| 129 | welcome | server | session; samples a second |
| 130 | refused | server | reason (1 byte): 0 for an unknown room, 1 for an occupied one |
| 131 | ask | server | session; number; first packet; end packet |
| 132 | audio | server | session; packet number; count to play at; 1 to 256 samples |
| 133 | bye | server | session; reason (1 byte): 0 finished, 1 shutting down, 2 silent, 3 out of step |

A sample is one instant of sound: a left and a right level, each 16-bit, signed and little-endian.

## Joining
A speaker sends `join` with a session of 0, and gets a `welcome` with a random session. It then sends
`join` again with that session, which shows that its address is real. Until then it gets only one
reply to each datagram, and a smaller one, so a forged sender can't aim the music at someone else.

A speaker repeats its `join` until it gets an `ask`. From then on it ignores messages for any other
session, and so does the server, which also checks the sender's address.

## Playing
A speaker needs no clock but its own converter. Once it's welcomed it plays without a pause, and
its *count* is the number of samples that it has played, silence included. The count may start
anywhere, but has to stay below 2^48, and other numbers apart from the session below 2^56.

Ten times a second the server sends an `ask`. The speaker answers at once, with its count, and
with the lowest packet numbers that it lacks from the first packet up to, but not including, the end. That
range leaves out the packets that are due too soon to be repaired.

The count in a report is either exact, or rounded down so that it moves in equal steps of up to 25 ms,
such as a whole buffer. The server finds the step by itself. Packets are still played at their exact counts.

After three seconds of answers the server knows the speaker's clock, and can start sending `audio`.
An answer that takes over a second starts those three seconds again.

Packets are numbered from 0, and all but the last have 256 samples. Each is sent about a second before
it's due, and again when it's reported missing, while it could still arrive in time. If it has been
resent since that report's ask, it may wait for a later report. The speaker plays it when its count
reaches the one in the packet, and plays silence where it has no packet. Packets go on through a
pause, and already have any fade, volume or delay in them.

## Leaving
The server sends `bye` when the music is over, when it shuts down, when it has had no answer for
three seconds, or when the speaker is too far off to correct. A speaker that gets one, or that hears
nothing for three seconds, discards its packets. It may then join again, and gets a new stream that
starts where the music has got to.
