# Limits

This page says how far the promises in [README.md](README.md) and the rules in [NOTES.md](NOTES.md) go. A speaker's
*count* is the number of samples that it has played, and its *drift* is how fast its clock is, in parts per million
(ppm). A *correction* is one sample that's repeated or dropped. To *start again* is to leave the room and rejoin it.
A *wild* report has a count that's far from the truth, and README.md says what the tests' *bad network* is.

## How close the rooms are
- A correction waits for a lull until its room is 0.5 ms off. So in music with no lulls, a fast room and a
  slow one can be just over 1 ms apart.
- The music starts after three seconds of measuring, before the drift is known. In the first minute, clocks
  300 ppm apart part by about 2.6 ms, or by 4 ms or more now and then with heavy jitter. Clocks at +1000 and
  -1000 ppm part by 11 ms, with `--max-ppm 2000`.
- The allowed rate has to be more than a speaker's drift. Otherwise the room strays until it has to start again,
  which at 1000 ppm is every 96 seconds by default.
- Two wild reports in a speaker's first five seconds or so can outvote the rest. That room then starts again, and
  misses a few seconds of the music. With 1% wild reports, that's one or two evenings in 1,000.
- The figures for a bad network are odds, and not limits. By hand, the widest gap in 4,000 evenings was 4.4 ms in the
  first minute and 2.2 ms after it. Roughly one packet in 100 million is lost on every try, and is heard as silence.
  After a simulated pause of three days, two rooms came in within 2 ms.

## Congestion
The server remembers how quick each speaker's network has been. While it's slower than that, for however
long, the room goes on at its drift, and is moved only as far as the slow reports prove it wrong. They still
refine the drift while their round trips hold steady. About three seconds of quicker reports are trusted
at once. The limits are:
- **A change of speed during a long queue may go uncorrected,** within "give or take". So may any error in
  the drift, if the queue keeps changing. That matters most for a speaker that's new, or counts in steps.
- **A speaker that joins during a queue may be off by half of it,** until it clears. So may one that starts
  again during it. If that's over 50 ms, it starts again when the queue clears. A speaker that joins behind
  a queue of up to a second plays, and one behind a longer queue waits until that's shorter.
- **A short queue passes for jitter,** and can move a room by half its length. That's a queue of up to 1 ms
  on a quiet network, or 6 to 8 ms with 5 ms of jitter each way.
- A queue that moves gradually from one direction to the other, with no change in the round trip, looks
  just like a change of speed, and is followed.
- Music is sent only a second ahead. So the longer a round trip is, the fewer tries a lost packet gets, and
  a queue of a second on the way to a speaker silences it. If the network suddenly gets three seconds
  slower, the speaker counts as silent.

### A busy link
Each room needs 1.6 Mbit/s at 48,000 samples a second, and more or less in proportion at other rates. **Give the
link at least a quarter more than all the rooms need.** Whenever it can carry that again, after an outage or a slow
spell, every room is whole within five seconds, and stays so. Its queue may hold up to half a second, and needs room
for about 20 ms of the music, since packets go out in bursts.

A resend that would arrive too late is left out. One that may still be on its way isn't repeated, unless resends come
to under a sixth of the music. The limits are:
- A link that also loses packets at random needs room for those resends too.
- A speaker that has lost its room, by three seconds of silence, takes over four seconds to come back, and so can
  just miss the five. If it rejoined behind a queue of 0.1 to 1 second, it may also have to start again, up to 17
  seconds after that clears. By hand, that followed about one in 400 spells at under half the speed that's needed.

## Counts that move in steps
A speaker may round its count down to a whole buffer. The server finds the step from its reports, so there's
nothing to set. For steps of up to 25 ms on a quiet network, from two minutes after joining, the drift is
out by no more than a step a minute, and the room is within a step and 1 ms of the others. At 48,000 samples
a second, steps of 256 give 89 ppm and 6.4 ms. The limits are:
- The drift takes longer to be known: about two seconds for each millisecond of the step.
- A step that fits exactly into a tenth of a second, such as 10 ms, may not show until the clock has drifted
  by a whole step. Until then it's taken to be 25 ms, in "give or take" and in the limit for starting again.
  So is an exact count if neither its clock nor its network varies by a sample, as in a simulation.
- A queue that keeps changing can't refine the drift. In twenty minutes of one, a room usually strays by a
  step or two, and has strayed by eight. "Give or take" covers it.
- A jump of more than two steps is a hiccup. A smaller one may count as drift for two minutes. By hand, about
  one larger jump in 1,000 still put the drift out by up to one and a half steps a minute, and most of those
  were only just over two steps.
- **Larger steps** of up to 90 ms are found and allowed for in the same way, but the room can be far enough
  off to echo, and beyond about 60 ms its drift is never known. One that fits into a tenth of a second, such
  as 50 ms, can hide more than "give or take" says until it shows. Steps of over 90 ms aren't found, so the
  report can't be trusted, and the speaker may be told to start again and again.

## Hiccups
A speaker's count may jump, either way, and then go on at its old speed. The server believes a jump
within 20 seconds, if it's larger than the network's round trips and most reports get through. If it
leaves the room under 50 ms off, it's made up by single samples, at about half a millisecond a second by
default. Otherwise the speaker starts a new stream. That goes by how far off the room is when the jump is
believed.

Drift is measured between jumps, so a hiccup doesn't disturb it. The rule is that the count has jumped
if the quickest reports of two neighboring seconds disagree by more than 0.3 ms, and by more than their
jitter, which is how much longer their two round trips took than the quickest of all. There are four
limits:
- **Too small.** Any smaller step counts as drift, so jitter can hide a jump of about its own size. On
  a quiet network, a jump of 1 ms is noticed. One that isn't can put the drift out by tens of ppm at
  first, but by less than 10 once the speaker has been there for two minutes. With 5 ms of jitter each
  way, a jump of up to about 10 ms can be missed. By hand, those have put the drift out by 150 ppm even
  after two minutes, pushed the room 4 ms past its neighbor, and taken a minute to show in the report.
- **Too early.** In a speaker's first 20 seconds its drift may be more than 10 ppm out, and a jump then
  keeps it so for longer. With that jitter, it can be hundreds out then, and 30 after a minute.
- **During congestion.** A queue in one direction looks just like a jump of up to its own length. So that
  much of a jump may not be made up until the queue clears.
- **Too soon after another.** Until a jump is believed, the server goes on making up the one before.
  If they're in opposite directions, that can push the room about 10 ms further by default. So a stall of
  40 ms, and a skip of 84 ms twenty seconds later, can make a speaker start again.

## The reports
"Give or take" is what a network that's slower in one direction could hide. That's about half of a
room's round trip, or up to all of it during congestion. It's 2 ms more for each room whose drift isn't
known yet, which takes ten seconds, or up to twenty with heavy jitter, or longer if congestion begins
by then. Its jitter is then added, until there's about half a minute of reports to go on. A count that
moves in steps adds about a step and a quarter, or two steps at first.

The reported gap can be wrong by more than that:
- until a jump is believed (see "Hiccups");
- for a minute and a half after a sharp change of speed;
- in the first ten seconds of a clock that's more than about 400 ppm out;
- now and then, by a millisecond or two, with heavy jitter while a speaker is new;
- with some steps of over 25 ms (see "Counts that move in steps").

A room that gets no audio, but whose speaker still answers, is reported as in step. Only its count of resent packets
shows it.

The music and the commands never wait for a report to be read. **While nothing reads them, as with a full pipe or
after Ctrl-S, reports are dropped,** apart from the newest. That doesn't change the exit status. But if the last report,
at the end, can't be written within a second, the server gives up on it and exits with 101 in place of 0. If standard
error is a stopped terminal too, its lines are dropped meanwhile.

## Files
A WAV header only counts to 4 GB, so split a longer recording into several files, which play without a gap. A file
with over 32 MB after its sound is refused.

**A new recording needs a restart.** A file that's renamed over a listed one is ignored. One that's copied over it
counts as *changed* while its format, or the place or length of its sound, isn't what it was when the server started,
or it's too short to hold that sound. A changed file is never played:
- With `--control`, `play N` and `only N` for it get an error. If the music comes to it anyway, or it changes while
  playing, the rooms hear silence in its place, for its old length. The server names it once on standard error.
- Without `--control`, the server names it and exits with 1 when the music comes to it.

A copy with just the same format, place and length is played, but it counts as changed until the copying is done.

## Commands
- A fade is cut short if the music stops first, at the end of the last file or of an `only`. The next file isn't
  heard, and one that was chosen starts at once.
- Commands wait for the rooms only once, when the server starts. If the speakers are switched off overnight, a `play`
  in their first three seconds starts without them.
- A room that's out of step, after a hiccup or in a queue, hears a command as early or late as it hears the music.
- The server takes up to 20,000 commands a second. In a flood of more, some are lost, and get no reply.

### How long a command takes
A second of music is always on its way, and so is part of the next block. So a command takes effect after one
second and 1,000,000 / `--max-ppm` + 257 samples, and up to 10 ms more to be read. Until then, `status` gives
what's still being heard. It's always under 1.5 seconds at 44,100 samples a second or more, or if `--max-ppm` is
275 or more. A room's delay comes on top of that.

| Samples a second | `--max-ppm 500` | `--max-ppm 100` | `--max-ppm 50` |
|-|-|-|-|
| 48,000 | 1.05 s | 1.21 s | 1.42 s |
| 44,100 | 1.05 s | 1.23 s | 1.46 s |
| 16,000 | 1.14 s | 1.64 s | 2.27 s |
| 8,000 | 1.28 s | 2.28 s | 3.53 s |

## Delays
- Three milliseconds for each metre between two speakers suits people who sit by the delayed one or beyond it. For seats
  between the two, use how many metres further off the other is. If a speaker has a slow amplifier, delay the other
  rooms by as much as it lags.
- A delay works in one direction only. After `delay 30 lounge`, anyone in the chapel who can hear the lounge's speaker
  hears it 30 ms later still.
- A change during a pause makes that room's pause longer or shorter by as much, however short the pause is. If it's too
  short to be cut by that much, all of it is cut, and the room slides the rest.
- By default, a slide takes a minute for 30 ms, or seven for 200. It's slower with a lower `--max-ppm`, or if the
  speaker's drift uses up some of the corrections, and stops if that uses them all. The next pause makes up whatever is
  left, and a speaker that joins comes in with all of it.
- The report doesn't count a delay as a gap, but it does count the part that a room has yet to slide.
- Delays are forgotten when the server exits.

## The server's load
By hand, 64 stand-ins at 48,000 samples a second took a tenth of a core and 35 MB in the server. That's about
the same with `--control`, and a fifth of a core in a flood of commands.
