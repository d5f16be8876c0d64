# Reviews

## 2027-01-09, at cf83bb0
One small bug, which matters only with a short pause and a low `--max-ppm`.

### What was tried
- The built server, on real sockets: odd options, room names and commands; oversized datagrams; a stranger with a
  speaker's session; counts near 2^48; mono, stereo, extensible and one-sample files, with odd chunks, through a
  link and twice over, compared byte for byte; files replaced while in use; a server frozen for 2 and 8 seconds;
  and 16 sliding rooms at 192,000 samples a second, with `--max-ppm 5000` and 5% loss.
- In simulation: 1,500 speakers with wild counts and round trips, 500 delayed rooms with coarse counts on five
  kinds of network, and 300 runs of quickly changing delays, at allowed rates from 50 to 5000. Nothing panicked.
  The report kept to its margin, within 0.3 ms, except for an instant when a packet was lost for good at 10% loss.

### Bug: a short pause can fail to make a change of delay
**Input.** One file of 40 seconds at 48,000 samples a second, with `--control` and `--max-ppm 50`. The chapel and
the lounge have exact clocks and a quiet network, and the music is playing. Send `pause`, then `delay 200 lounge`
2.02 seconds later, and then `play` 2.3 seconds after the `pause`. That makes a pause of about 0.3 seconds.

**The right answer.** The lounge's pause is 9,600 samples longer than the chapel's, and it goes on 200 ms behind.
The ticket says that "a change during a pause makes that room's pause longer or shorter by as much". README.md
says that a delay set "before `play` or during a pause" is in place when the music goes on, and that "the next
pause makes up whatever is left". Neither asks for a pause of any length.

**What it did.** It depends on just when the `pause` is sent, so try it at several moments, 0.1 seconds apart. In
two runs of four, every command was accepted, but both rooms had 15,418 (or 15,370) silent samples and went on
together. The report then had them 200 ms apart, and at that allowed rate the slide takes over an hour. Also seen:

| Samples a second | `--max-ppm` | Change | Pause | Runs that went wrong |
|-|-|-|-|-|
| 48,000 | 50 | 200 to 0 | 0.3 s | 3 of 4, which went on 200, 85 and 84 ms behind |
| 8,000 | 50 | 0 to 200 | 2 s | 1 of 5, which made none of the change |
| 48,000 | 500 | 200 to 0 | 0.22 s | 3 of 4, which went on 13, 9 and 2 ms behind |

With the default options, a pause of a quarter of a second was enough in the runs that were made.

### For the owner to decide
Each of these was seen, and is written down somewhere or comes from the server library, but could hurt a service.
- **A panel that tries again can start a hymn twice,** though README.md says that it "can safely send one again".
  `play 1`, `delay 30 lounge` and `play 1`, half a second apart, started the file twice in the chapel. So did
  `play 1` three times, 1.02 seconds apart, as a panel would send it if two replies were lost.
- **A header that understates its sound by up to 32 MB loses the rest without a word.** That's three minutes of
  CD sound. A file of 30 seconds whose header said 2 played for 2, and the server exited with 0.
- **Copying over a listed file while the server runs isn't noticed.** A recording at 44,100 samples a second was
  then sent as 48,000, and so too fast and sharp. A shorter one ended the server, for every room, when it was
  played. After a `mv` over it, the old recording played.
- **If nothing reads the reports, the music drops out.** Once the pipe on standard output was full, the server
  stood still for five seconds, and speakers have only one in hand. The library allows that wait every minute.
- **Anyone who can reach the speakers' address can take a vacant room** by its name, and the real speaker is then
  refused. README.md asks for a network that you trust.

### What's called proved
Two sentences in README.md said more than their claims, and are corrected. In a scratch copy, each of these slips
left all 158 claims proved:
- The mixer never tells a room of a pause. README.md had "a pause that's long enough makes the whole change".
- With `--control`, the lounge is fed straight from the files, and so ignores `pause` and `volume`. README.md had
  "each block of a room's source is what the mixer gave".

## 2027-01-09, a second look, at 39dfeab
Three bugs. The first can silence every room for good, on a network that has room for the music.

### What was tried
- The built server, on real sockets, with networks that the tests don't have: links of limited speed with a queue,
  outages during a queue, and Wi-Fi that holds packets for a beacon every 102 or 307 ms. The beacons put a room up
  to 14 ms off at first, always within the margin.
- A server that's killed and restarted, or frozen while commands arrive; 40 speakers joining around the music's end;
  a one-second file under `only`; outages in one direction; IPv6, a second local address and a port in use; 3,000
  files, folders and pipes as files; and a full or closed standard output. Nothing panicked.
- In simulation: a whole day with clocks that wander by 40 ppm (within 1.9 ms), outages with coarse counts, and
  small stalls that keep coming. All kept to README.md's limits.

### Bug 1: after a short outage on a busy link, the music never comes back
**Input.** Two rooms, one long file at 48,000 samples a second, the default options and the stand-in speakers.
Between them and the server is a relay that acts as one link. Toward the speakers it carries 6 Mbit/s of datagrams,
in order, and drops any that don't fit in a queue of 200,000 bytes. The music needs 3.2 Mbit/s. Thirty seconds in,
the link drops everything in both directions for one second, and is then just as it was.

**The right answer.** At most a moment of silence, and then the music. Without the outage, this link played five
minutes with nothing resent. SPEC.md has the server repair losses before they're due, and rule 5 in NOTES.md says
that a slower network doesn't silence a room, however long it lasts. The queue is at most 0.27 seconds, and
README.md's limit is a second.

**What it did.** Both rooms were over 90% silent from then until the run was stopped, five minutes later. All that
time the server sent 9.9 Mbit/s, two thirds of it resent packets. No speaker left or started again, and the last
report began `the rooms are 0.07 ms apart, give or take 531.89 ms`. It happened in four runs of four, one with 2 ms
of jitter. In one, the relay later emptied the reports' lists of missing packets for three seconds, and the music
came back and stayed.

| Rooms | Link, Mbit/s | Queue, bytes | Outage | Afterward |
|-|-|-|-|-|
| 1 | 2 | 100,000 | 0.5 s | over 90% silent, for good |
| 1 | 2 | 32,000 or 64,000 | 1 s | about 90% to 100% silent, for good |
| 2 | 5 | 250,000 | 1 s | over 90% silent, for good |
| 6 | 15 | 750,000 | 1 s | over 85% silent, for good, in the two rooms that were measured |
| 2 | 5 | 250,000 | 0.3 s | recovered |
| 2 | 6 | 64,000 or 300,000 | 1 s | recovered |
| 2 | 8 | 250,000 | 1 s | recovered |

### Bug 2: behind a queue, most of a burst of lost packets is resent too late
**Input.** At 48,000 samples a second, the way to the lounge becomes 250 ms slower, with no limit on its speed. Ten
seconds later, everything that's sent to the lounge for half a second is lost.

**The right answer.** Nearly all of those 94 packets are played. Reports of them start to arrive 0.75 seconds after
the outage begins, and they're due from 1 to 1.5 seconds after it begins, so there's time for a try. Rule 6 says
that "a lost packet is sent again while there's still time to play it".

**What it did.** In four runs, 60 to 83 of them were heard as silence. The server resent about 250 packets, and nine
in ten of those went too late to arrive. One that was due at 1.32 seconds was first resent at 1.23. With a queue of
200 ms, 15 were missed, or 183 at 192,000 samples a second. With 80 ms, none was.

### Bug 3: README.md's figure for very poor clocks is wrong with the default options
**Input.** Clocks at +1000 and -1000 ppm, on a quiet network, with the default options.

**The right answer.** README.md says that in the first minute they "part by 11 ms", and names no option.

**What it did.** They were 63 ms apart after a minute, and 93 ms after a minute and a half. Then both speakers were
told to start again, and so on every 96 seconds. With `--max-ppm 2000` the widest gap was 10 ms. The server is right
to keep to its allowed rate, but README.md never says that the rate has to be more than a speaker's drift.

### For the owner to decide
- **A room that hears nothing is reported as playing, and in step.** With every audio packet to the lounge dropped,
  but its asks let through, the report said `0.32 ms apart, give or take 0.23 ms`. The only sign was `78573 resent`.
- **A speaker that joins during a queue can echo.** One whose packets were held for over 90 ms was 46 ms late for a
  minute and a half, while the report gave a gap under 0.5 ms. The margin covered it, and README.md gives this limit.
- **A restart forgets the delays,** as README.md says. After a crash the speakers rejoined by themselves, but the
  lounge was no longer held back.
