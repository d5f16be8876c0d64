# Reviews

## 2027-01-09, at cf83bb0
One small bug, which matters only with a short pause and a low `--max-ppm`.

### What was tried
- The built server, on real sockets: odd options, room names and commands; oversized datagrams; a stranger with a
  speaker's session; counts near 2^48; mono, stereo, extensible and one-sample files, with odd chunks, through a
  link and twice over, compared byte for byte; files replaced while in use; a server frozen for 2 and 8 seconds;
  and 16 sliding rooms at 192,000 samples a second, with `--max-ppm 5000` and 5% loss.
- In simulation: 1,500 speakers with wild counts and round trips, 500 delayed rooms with coarse counts on five
  kinds of network, and 300 runs of quickly changing delays, at allowed rates from 50 to 5000. Nothing panicked.
  The report kept to its margin, within 0.3 ms, except for an instant when a packet was lost for good at 10% loss.

### Bug: a short pause can fail to make a change of delay
**Input.** One file of 40 seconds at 48,000 samples a second, with `--control` and `--max-ppm 50`. The chapel and
the lounge have exact clocks and a quiet network, and the music is playing. Send `pause`, then `delay 200 lounge`
2.02 seconds later, and then `play` 2.3 seconds after the `pause`. That makes a pause of about 0.3 seconds.

**The right answer.** The lounge's pause is 9,600 samples longer than the chapel's, and it goes on 200 ms behind.
The ticket says that "a change during a pause makes that room's pause longer or shorter by as much". README.md
says that a delay set "before `play` or during a pause" is in place when the music goes on, and that "the next
pause makes up whatever is left". Neither asks for a pause of any length.

**What it did.** It depends on just when the `pause` is sent, so try it at several moments, 0.1 seconds apart. In
two runs of four, every command was accepted, but both rooms had 15,418 (or 15,370) silent samples and went on
together. The report then had them 200 ms apart, and at that allowed rate the slide takes over an hour. Also seen:

| Samples a second | `--max-ppm` | Change | Pause | Runs that went wrong |
|-|-|-|-|-|
| 48,000 | 50 | 200 to 0 | 0.3 s | 3 of 4, which went on 200, 85 and 84 ms behind |
| 8,000 | 50 | 0 to 200 | 2 s | 1 of 5, which made none of the change |
| 48,000 | 500 | 200 to 0 | 0.22 s | 3 of 4, which went on 13, 9 and 2 ms behind |

With the default options, a pause of a quarter of a second was enough in the runs that were made.

### For the owner to decide
Each of these was seen, and is written down somewhere or comes from the server library, but could hurt a service.
- **A panel that tries again can start a hymn twice,** though README.md says that it "can safely send one again".
  `play 1`, `delay 30 lounge` and `play 1`, half a second apart, started the file twice in the chapel. So did
  `play 1` three times, 1.02 seconds apart, as a panel would send it if two replies were lost.
- **A header that understates its sound by up to 32 MB loses the rest without a word.** That's three minutes of
  CD sound. A file of 30 seconds whose header said 2 played for 2, and the server exited with 0.
- **Copying over a listed file while the server runs isn't noticed.** A recording at 44,100 samples a second was
  then sent as 48,000, and so too fast and sharp. A shorter one ended the server, for every room, when it was
  played. After a `mv` over it, the old recording played.
- **If nothing reads the reports, the music drops out.** Once the pipe on standard output was full, the server
  stood still for five seconds, and speakers have only one in hand. The library allows that wait every minute.
- **Anyone who can reach the speakers' address can take a vacant room** by its name, and the real speaker is then
  refused. README.md asks for a network that you trust.

### What's called proved
Two sentences in README.md said more than their claims, and are corrected. In a scratch copy, each of these slips
left all 158 claims proved:
- The mixer never tells a room of a pause. README.md had "a pause that's long enough makes the whole change".
- With `--control`, the lounge is fed straight from the files, and so ignores `pause` and `volume`. README.md had
  "each block of a room's source is what the mixer gave".
