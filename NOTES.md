# Notes

## Open questions
- Should a room trust a network that stays slow? After 90 seconds it does, so a lasting delay in one
  direction pulls it off by half of that delay: 40 ms for a queue of 80 ms, which is an echo. It could go
  on at its last known drift for much longer instead. But a network that had just become slower both
  ways would then cost 0.6 ms a minute for each 10 ppm of error in that drift, where now it costs nothing.
- SPEC.md names no protocol, so PROTOCOL.md defines one. Speakers have to be taught it.
- It doesn't give the allowed rate. It's a setting, 500 corrections in a million samples by default.
- It doesn't say who may connect. The network is trusted: whoever can reach the server and knows
  the name of a vacant room can play in it, and nothing is encrypted.
- It doesn't say what to do when a speaker is too far off for single samples to help. Its stream is
  ended and a new one begins at the right place, since a short gap seems better than hours of echo.
- Should a jump be believed sooner? The wait keeps a run of wild reports from silencing a room. But a
  second jump that undoes the first can push a room more than 1 ms past the others (README.md), and
  if that jump is itself over 50 ms, the push can take the room over the limit. That breaks rule 8: a
  stall of 40 ms, and a skip of 84 ms twenty seconds later, make a speaker start again.
- Should a correction wait less for a lull? Each room may be 0.5 ms off, so in music with no lulls a
  fast room and a slow one can be just over 1 ms apart, with or without a hiccup.
- How close must the rooms be in the first minute? Music starts before the drift is known, so clocks
  300 ppm apart part by 2.6 ms, and by 4 ms or more now and then with heavy jitter. It's left so, since
  measuring the drift first would hold the music up for at least seven more seconds. That would also
  help very poor clocks: at +1000 and -1000 ppm they part by 11 ms, which is 4 ms beyond the
  report's margin.
- Should a speaker be measured for longer than three seconds before it plays? With 1% wild reports, two of
  them outvote the rest in about one evening in 1,000, and that room misses the first seconds of the music.
  Two more seconds would outvote two.
- Is it enough that heavy jitter hides a jump of about its own size? With 5 ms each way, a stall of 6 ms
  can put the drift 135 ppm out for a while. Using all of each second's reports, and not just the
  quickest, might narrow that, but would be a new design.

## Rules that must always hold
1. No music goes missing or appears from nowhere. Each speaker's stream is as long as the source
   samples used, plus those inserted, minus those dropped.
2. Corrections never exceed the allowed rate, however wild a report is.
3. A resent packet contains exactly the same samples as the original.
4. A correction is a single sample, at the quietest place nearby. All other samples are untouched.
5. The rooms stay together for hours, and neither jitter nor one wild report pulls them apart. A queue
   that lasts for minutes can (see the first question).
6. A lost packet is sent again while there's still time to play it.
7. Music goes only to a speaker that asked for it, and no other sender can disturb its room.
8. Once a room's drift is known, a hiccup that leaves it under 50 ms off never silences it, or passes
   for drift. README.md gives the limits on what can be told from jitter.
9. The report's margin covers whatever congestion could hide. README.md gives the margin's limits.

## Other rules
- A sample is one instant of sound. Both channels are inserted or dropped together, and mono plays
  in both.
- The server's clock sets the pace, and every room is steered toward it.
- A speaker is ready three seconds after it joins. The music starts a second after every room is
  ready, or eleven seconds after the first is. Once started it goes on, even with no speakers.
- A speaker that joins later comes in where the music has got to.
- A room has one speaker. Another is refused until the first has been silent for three seconds, or for
  one second if the first never finished joining.
- An error under 0.15 ms is left alone. One under 0.5 ms waits for a block that's quieter than usual.
- A speaker that's more than 50 ms off, beyond the margin, is told to start again, and is silent for
  about four seconds.
- A jump in a speaker's count takes 16 to 19 seconds to be believed, or less in its first half minute or
  just after another jump. README.md says when it takes longer.
- Once a speaker's drift is known, it stays known. If hiccups come too often to measure it again, the
  last figure stands.
- Two wild reports in a speaker's first five seconds or so can make it start again.
- A new stream starts its counts, and its allowance of corrections, from zero.
- A packet that's still missing when it's due is heard as silence, and the music keeps its place.
- The report gives each room's error in the block that it's playing. Its counts of samples are for the
  whole stream so far, which runs a second ahead.
- A file's header says where its sound ends. A file that goes on for more than 32 MB after that is
  refused, since the header is probably wrong. A size of 0xFFFFFFFF means the rest of the file.
- A file that can't be played stops the server from starting, and one that can't be read later stops
  it then. Both exit with 1, and a bad option with 2. SIGTERM says goodbye and exits with 0.
