# Notes

## Rules that must always hold
Rules 1, 2, 3 and 5 hold whatever the commands. Wherever a rule says how far off a room is, a delayed room is
measured against its own delayed time.

1. No music goes missing or appears from nowhere. Each speaker's stream is as long as the source
   samples used, plus those inserted, minus those dropped. A pause's silence counts as source samples.
2. Corrections never exceed the allowed rate, however wild a report is.
3. A resent packet contains exactly the same samples as the original.
4. A correction is a single sample, at the quietest place nearby. All other samples are untouched, except
   by a fade or a volume under 100.
5. The rooms stay together for hours, and a delayed room stays that far behind just as closely. Neither jitter nor
   one wild report pulls them apart. A network that gets slower doesn't pull apart rooms whose clocks are steady, or
   silence one, however long it lasts. LIMITS.md gives the limits.
6. A lost packet is sent again while there's still time for it to arrive, but resends never keep a link full:
   once it has room for the music again, the music comes back and stays. LIMITS.md gives the limits. So a resend
   may be held back while an earlier one is on its way, and one that would be late never holds up one that wouldn't.
7. Music goes only to a speaker that asked for it, and no other sender can disturb its room.
8. Once a room's drift is known, a hiccup never passes for drift, and never silences a room that's under
   50 ms off when the jump is believed. LIMITS.md gives the limits on what can be told from jitter or steps.
9. The report's margin covers whatever a slow network or a coarse count could hide. LIMITS.md gives the
   margin's limits.
10. On a quiet network, from two minutes after joining, a count that moves in equal steps of up to 25 ms has
    a drift that's known to a step a minute, and a room within a step and 1 ms of the others.
11. Every room obeys a command at the same sample of the music, and a pause neither loses nor repeats any.
12. Once paused, or at volume 0, a room hears only silence, whatever its speaker or network does.
13. Only a datagram sent to the control address is a command, and one that gets an error changes nothing.
14. A change of delay changes nothing that another room hears, loses and repeats no music except by corrections,
    and never makes a speaker start again. A pause makes as much of the change as it has room for, if the change is
    accepted before the `play`.
15. Unread reports never disturb a room or a command.
16. No room hears a file while it counts as changed. LIMITS.md says when that is.

## Other rules
- A sample is one instant of sound. Both channels are inserted or dropped together, and mono plays
  in both.
- The server's clock sets the pace, and every room is steered toward it.
- A speaker is ready three seconds after it joins, but a round trip of over a second starts those again.
  The music starts a second after every room is ready, or eleven seconds after the first is. Once started
  it goes on, even with no speakers. With `--control`, that's when the silence starts, and when any commands
  that were waiting take effect.
- A speaker that joins later comes in where the music has got to.
- A room has one speaker. Another is refused until the first has been silent for three seconds, or for
  one second if the first never finished joining.
- An error under 0.15 ms is left alone. One under 0.5 ms waits for a block that's quieter than usual.
- A speaker that's more than 50 ms off, beyond the margin, is told to start again, and is silent for
  about four seconds. If it's sliding to a new delay, that goes by the part of the delay that it has reached.
- A jump in a speaker's count takes 16 to 19 seconds to be believed, or less in its first half minute or
  just after another jump, or if it's no more than a step of a coarse count. LIMITS.md says when it takes
  longer.
- How quick a speaker's network has been, and the size of its steps, are forgotten when it starts again.
- Once a speaker's drift is known, it stays known. If hiccups come too often to measure it again, the
  last figure stands.
- A new stream starts its counts, and its allowance of corrections, from zero.
- A packet that's still missing when it's due is heard as silence, and the music keeps its place.
- The report gives each room's error in the block that it's playing. Its counts of samples are for the
  whole stream so far, which runs a second ahead.
- A file's header says where its sound ends. A size of 0xFFFFFFFF means the rest of the file.
- A file that can't be played stops the server from starting, and one that can't be read later stops
  it then. Both exit with 1, and a bad option with 2. SIGTERM says goodbye and exits with 0, unless the last
  report is lost.
- A changed file is named once, and again only if it has been played in between. It's noticed as it's read, about a
  second before it would be heard, and so not while there are no speakers.
- `play N` and `only N` also get an error if that file can't be read, and even in a double press.
- A command acts on the music as it will be when it takes effect. So a `play` in the last second of an
  `only` starts the next file.
- An `only` that's replaced before its file starts is forgotten. Once its file has started, it lasts until
  that file ends or another is started.
- A volume goes on sliding during a pause.
- A delay is rounded down to a whole sample. The silence that it adds to a pause, or before the first sample,
  counts as used and not as inserted.
- Only a pause lets a delay change at once. A fade, volume 0 and a silence in a recording all count as music.
  A slide waits from the time when a command would land in a pause, since that pause will make the change.
- A report's line gives a new delay as soon as it's accepted, though it's a second before it can be heard.
- A repeated command doesn't restart the two seconds, and nor does an error. `play 3` and `play 03` are
  the same command.
- A command's words are separated by single spaces. Its newline may be LF or CR LF, and a reply ends in LF.
- With `--control`, the time at the start of a report is how long the rooms have been running, pauses included.
