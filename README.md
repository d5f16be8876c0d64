# Hours of Music Without Drift

This server plays long recordings through one speaker in each of several rooms, and keeps the rooms together. It was
written for a funeral home, whose inexpensive speakers drift apart over the hours, because their clocks run at slightly
different speeds. Once it has measured them, it keeps the rooms within a millisecond or two of each other, as long as
the speakers count their samples exactly.

Ten times a second, it asks each speaker over UDP how many samples it has played. From the quickest answers it works out
the speaker's steady drift, and it makes up for that by repeating or dropping single samples where the music is
quietest. It sends numbered packets a second before they're due, and sends lost ones again while there's time.

## Trying it
You need Stet, bash and Python 3, but no speakers and no recordings. From the top of the project, build the server and
a stand-in for a speaker:

    stet build && stet build src/speaker

Then write three tones to use as music:

```bash
python3 -c '
import array, math, wave
for name, pitch, seconds in ("prelude", 262, 20), ("hymn", 330, 3), ("postlude", 392, 20):
    with wave.open(f"tmp/{name}.wav", "wb") as file:
        file.setparams((1, 2, 48000, 0, "NONE", ""))
        angles = (math.tau * pitch * i / 48000 for i in range(seconds * 48000))
        file.writeframes(array.array("h", (int(10000 * math.sin(angle)) for angle in angles)))
'
```

Now play two of them in two rooms, which takes about half a minute. The chapel's clock is fast by 80 parts in a million
(ppm), and it loses 5% of its packets. The lounge's clock is slow by 120. Each stand-in writes what it plays to a file,
as raw 16-bit stereo.

```bash
tmp/speaker --server 127.0.0.1:7400 --room chapel --drift-ppm 80 --loss 5 > tmp/chapel.pcm &
tmp/speaker --server 127.0.0.1:7400 --room lounge --drift-ppm -120 > tmp/lounge.pcm &
tmp/main --listen 127.0.0.1:7400 --room chapel --room lounge tmp/prelude.wav tmp/hymn.wav
```

All three programs exit when the music ends. The server prints a report every ten seconds, and the last looks like this:

    0:00:23 the rooms are 0.86 ms apart, give or take 0.10 ms
      chapel: 0.37 ms early, drift +79.9 ppm, 1104079 samples = 1104000 used + 79 inserted - 0 dropped, 267 resent
      lounge: 0.49 ms late, drift -120.3 ppm, 1103874 samples = 1104000 used + 0 inserted - 126 dropped, 0 resent

The first line says how far apart the rooms are, and "give or take" is how much more the network or a speaker could be
hiding. Each room's line gives its drift, and accounts for every sample that it was sent. **The report measures a
speaker's clock and not its sound, so a room that gets no audio is still reported as in step.** The only sign is that
its count of resent packets keeps climbing.

## Playing your own music
Give the server an address that the speakers can reach, such as `--listen 0.0.0.0:7400`, a `--room` for each speaker,
and the files in order. [PROTOCOL.md](PROTOCOL.md) says what a real speaker has to do.

The files are 16-bit PCM WAV, in mono or stereo, all at one rate from 8,000 to 192,000. They're read as they play, so
they can be hours long, and they follow each other without a gap. The server exits when the last one ends, unless it has
`--control`. Use a network that you trust, since there are no passwords, and nothing is encrypted.

**A new recording needs a restart.** If you copy one of another length or format over a listed file, the server won't
play it. [LIMITS.md](LIMITS.md#files) says what happens instead.

| Option | Default | Meaning |
|-|-|-|
| `--control HOST:PORT` | none | A second UDP address, for a wall panel (see "Running a service") |
| `--max-ppm N` | 500 | The allowed rate: the most corrections in a million samples, from 50 to 5000 |
| `--report-every TIME` | 10s | How often to print how far apart the rooms are |

## Running a service
With `--control`, a wall panel can pause the music, choose a file and set each room's volume. The server then starts
paused at the start of file 1, and returns there after the last file.
**Anyone who can reach the control address has control,** so choose one that only the panel can reach.
Nothing sent to the speakers' address is a command. If the address can't be opened, the server exits with 1.

Each datagram is one command, perhaps ending in a newline. It gets one line back: `ok`, a status, or
`error: ` and the reason. An error changes nothing.

| Command | Meaning |
|-|-|
| `pause` | Fade out, and wait at the next sample of the music. |
| `play` | Go on from there, fading in. |
| `play N` | Fade out any music, start file N, and go on through the list. Files count from 1. |
| `only N` | As `play N`, but pause exactly at that file's end, even if it's paused and played on the way. |
| `volume V ROOM` | Play that room at V percent, from 0 to 100. It starts at 100, and outlasts the room's speaker. |
| `delay MS ROOM` | Play that room MS milliseconds late, from 0 to 200, in place of its last delay. It starts at 0, and outlasts the room's speaker. |
| `status` | Say what's heard now in a room with no delay, such as `paused 2 0:01:07`. A fade counts as playing. Each report ends with this. |

This short service plays the three tones from above. Each comment begins with the reply.

```bash
tmp/main --listen 127.0.0.1:7400 --control 127.0.0.1:7401 --room chapel --room "family room" \
  tmp/prelude.wav tmp/hymn.wav tmp/postlude.wav > tmp/reports.txt & server=$!
tmp/speaker --server 127.0.0.1:7400 --room chapel > tmp/chapel.pcm & chapel=$!
tmp/speaker --server 127.0.0.1:7400 --room "family room" > tmp/family.pcm & family=$!
panel() { (exec 3<>/dev/udp/127.0.0.1/7401; echo "$*" >&3; head -n 1 <&3); }

sleep 6
panel volume 40 family room  # ok
panel delay 30 family room   # ok
sleep 2; panel play          # ok, and the prelude starts
sleep 4.5; panel pause       # ok, and it fades for the eulogy
sleep 5; panel only 2        # ok, and the hymn starts
sleep 6; panel status        # paused 3 0:00:00
panel play                   # ok, and the postlude starts
sleep 3; kill $server $chapel $family
```

- By default, a command is heard just over a second after it's sent, since that much music is already on its way.
- A fade takes two seconds from full level to silence or back, and a volume slides at the same slope. Music that
  starts at a file's first sample has no fade-in.
- A `pause`, `play` or `only` replaces one whose fade hasn't ended, and goes on from the level that was reached.
- A command that repeats the last accepted one within two seconds gets `ok`, and does nothing. So if a reply is lost,
  **a panel can safely send the command again only within two seconds of the first press, and only if no other command
  was accepted in between.** Otherwise it's a new command, and a `play N` starts its file again.
- A command that's given before the rooms are first ready waits for them, and isn't heard to fade. So a volume is
  in place from the first sample, and `play` and then `pause` make no sound.
- Speakers play silence through a pause, and stay in step.

### Holding a room back
With the doors open, people may hear their own speaker first and the next room's as an echo. Delay the room that
they're in. Sound takes about 3 ms to travel a metre, so **multiply the metres between the two speakers by 3.**
If the lounge's speaker is 10 metres from the chapel's, that's `delay 30 lounge`.

Set a delay before `play` or during a pause, and it's in place when the music goes on. **During the music, the room
slides to its new delay** by single samples, which takes about two seconds for each millisecond by default. A delayed
room hears fades, volumes and stops at the same samples of the music, and so that much later. The report measures it
against its own delayed time, and its line ends with `, delay 30 ms`.

## Limits
[LIMITS.md](LIMITS.md) says how close the rooms stay, and where that ends: in a speaker's first minute, on a slow or
busy network, and when a speaker's count jumps or moves in steps. It also has the limits on files, reports and commands.

## What's proved
Each line says where its proof stops, and what's beyond that is only tested. The proofs limit what may be
sent. That music, repairs and replies really do go out is only tested.

A *stream* is all that one speaker is sent. Its *source* is the sound that it's made from, before any corrections.
A *correction* is one sample that's repeated or dropped.
Each line holds with or without `--control`, unless it says otherwise.

**The music**
- The samples stored for a speaker's packets are as many as the source samples used, plus those
  inserted, minus those dropped.
- Without `--control`, the source is the music, in order, from the place where the speaker came in. Nothing is
  skipped or read twice, and a stream isn't finished before the music is. Reading the right samples from the
  files, and working out that place from the time, aren't proved.
- Whatever size a file's header gives for its sound, at most 32 MB at the file's end is left unplayed, or
  else the file is refused. Finding that size in the header isn't proved.
- A stream is made in blocks, of up to 2,001 samples by default. Each is the source as it was, or with one sample
  repeated or left out. That sample is the middle of the quietest 33 in a row in the block.
- A stream's corrections never exceed its allowed rate, whatever its speaker reports. That holds in each block,
  so none can be saved up. That this rate is the one given by `--max-ppm` isn't proved.
- A correction is never against the error that was measured, and a whole block always gets one if
  that error is over half a millisecond. The measuring isn't proved. While a delay slides, the error is from
  the part of it that's been reached.

**A service**

With `--control`, a *mixer* makes each room's sound from the music and the commands, and that sound is the room's
source. The lines here and under "A delay" are proved of the parts one by one. It's only tested that they're joined
up: that an accepted command reaches the mixer, and that each room is fed from it, with its own volume and delay.
- Each of the mixer's samples is silence in a pause, or else the music at the place that's been reached, times
  the fade and the volume. That a fade or a change of volume is a straight line isn't proved.
- A command never changes a sample that the mixer has given to any room, so it takes effect at the same sample in
  all of them. How soon that is, isn't proved.
- From two seconds after `pause` takes effect, until the next command, the mixer gives only silence. So it does
  for a room at `volume 0`. Nothing that a speaker sends can change that. What a speaker does with it isn't proved.
- `pause`, `play` and `volume` don't move the music, and a pause waits at the sample after the last one that was
  played, unless the music stopped first. Where `play N`, `only N` and the end of the music lead isn't proved.
- A command that gets an error changes nothing. Commands come only from the control socket, and each reply goes
  only to its sender. Reading a command's words, and telling a double press, aren't proved.

**A delay**
- `delay` replaces that room's delay, and changes no other room's, and none of the mixer's sound. No other
  command changes a delay. That another room's packets stay just the same is only tested.
- However a delay changes, a room's source loses and repeats none of the mixer's sound. Only silence is added,
  and only a pause is cut short. That silence is added only in a pause, or before the first sample, is only tested.
- A room with a change to make stops its block at the next pause that it's been told of. There it makes the whole
  change, or else cuts the whole pause. That it's told of every pause, and takes these steps for every block, is only
  tested.
- During the music, a delay slides by at most a sample at a time, and never away from the one that was asked for.
  It waits whenever the room's corrections are over half a millisecond behind. That it gets there, and that the
  room is then really that far behind, are only tested.
- A new delay leaves what's already in a stream on time, so it can't make the speaker start again before its next block.
  That it doesn't later is only tested.

**The packets**
- Within a session, every packet under one number has the same samples and the same count to play at,
  the first time and any later time. Turning it into bytes isn't proved.
- Of the packets that are waiting to be resent, none that's still in time is passed over when a tick's
  packets are chosen, and none that's too late is chosen. One waits only behind a full share of others that are
  due no later. Handing on a report's list of missing packets, and working out which would arrive in time, aren't
  proved.
- A packet that a report lists as missing is put among those, unless it's been resent since that report's ask. Then
  it's repeated only out of a credit, which gains one for each new packet and loses six for each resend. That this
  lets a busy link recover is only tested.

**The rooms**
- A caller gets a room only by echoing a random session that was offered to its own address, and told to
  no other. A vacant room is always offered, and the right echo is always accepted.
- Music goes only to a speaker that has a room, and is from that speaker's own stream. Apart from replies
  to joins and commands, the server sends no datagram to anyone else.
- No join changes a room that has a speaker, and nor does a report that lacks its address or its session.
  On a tick, it loses its room only if it's been silent for three seconds, or is measured as more
  than 50 ms off.
- These don't cover someone who can read the traffic and forge an address, or who floods the network.
  Speakers in other rooms do have a say in when the music starts.

**The reports**
- The loop that feeds the rooms and answers the panel never writes to standard output. That the task which does
  can't hold it up is only tested, with a full pipe and a stopped terminal. slow/unread.sh does that for minutes.

## What's only tested
Most of these tests simulate the speakers and the network. Their *bad network* has 5 ms of jitter each way, loses 5% of
its datagrams, and gives a wild count in 1% of the reports.

- **The rooms stay together.** In 200 short evenings on the bad network, with clocks 300 ppm apart, no sample is missed
  and the reported gap is within its margin. In the first minute the rooms are within 3 ms in nine evenings of ten, and
  4.5 ms in all. After that they're within 2 ms, as they are in one evening of three hours. One evening is left out,
  because wild reports made a speaker start again.
- **A jump in a speaker's count is made up.** After a jump of 1 to 49 ms on a quiet network, from 20 seconds after
  joining, no sample is missed, the room doesn't go more than 1 ms past its neighbor, and its drift stays within 10 ppm.
  Jumps of 12, 20 and 48 ms are tried 130 seconds into the bad network, where the figures are 2 ms and 25 ppm. A real
  change of speed is still followed.
- **A slower network doesn't move a room.** Through twenty minutes of a queue of up to 200 ms, rooms with steady clocks
  are within 2 ms and miss nothing. On the bad network it's 3 ms, for queues of 12 and 80 ms.
- **The report's margin is honest.** In 500 spells of congestion on an otherwise quiet network, a speaker is where the
  server thinks, to within its margin and a quarter of a millisecond, from 20 seconds after any jump.
- **Counts that move in steps are allowed for,** as LIMITS.md says. Steps of up to 25 ms are tested in 700 speakers, and
  in two rooms together. Of larger steps, only 43 and 85 ms are tested.
- **Packets go out on time, and lost ones are repaired,** at sample rates from 8,000 to 192,000. After 100 bursts of
  loss, a room misses only what's due before one resend could get through. On 300 busy links, the music comes back
  after an outage or a slow spell, as LIMITS.md says.
- **Commands do what "Running a service" says.** Sixty runs of random commands are checked against a plain model, a
  sample at a time. In eight services, every sample that two drifting speakers play is checked too.
- **Delays do what "Holding a room back" says.** Every sample is checked in five more services, and a room stays within
  3 ms of its delay for an hour of jitter and loss. Slides arrive in time, the other room's packets don't change, and
  each of 400 pauses makes as much of a change as it has room for.
- **A changed file is never played,** in a thousand pairs of small files and in the whole server.
- Tests also cover reading WAV files, the messages' bytes, the options, the printed reports and the exit status. They
  check that a reply to a join is smaller than the join, and that an offer which isn't taken up soon lapses. The two
  examples above are run as they're written, on other ports.

The server isn't proved never to panic. Arithmetic and indexes that the compiler can't show to be safe
are checked at run time, and a failed check ends it.

## Changing it
[AGENTS.md](AGENTS.md) says where things are in the code, and [NOTES.md](NOTES.md) has the rules that must always hold.
To check a change, run `stet prove --thorough` and then `stet test --thorough --scripts`.
