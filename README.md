# Hours of Music Without Drift

A UDP server that plays long recordings through several speakers whose clocks run at slightly
different speeds, and keeps the rooms within a millisecond or two of each other once it has measured
them, if their speakers count exactly.

Ten times a second it asks each speaker how many samples it has played. From the quickest round trips
it works out the speaker's steady drift, and makes up for it by repeating or dropping single samples
where the music is quietest. It sends numbered packets a second before they're due, and sends lost
ones again while there's time. [PROTOCOL.md](PROTOCOL.md) says what a speaker has to do.

## Running it

    stet build && stet build src/speaker
    tmp/main --listen 0.0.0.0:7400 --room chapel --room lounge prelude.wav hymns.wav

The files are 16-bit PCM WAV, in mono or stereo, all at one rate from 8,000 to 192,000. They're read as they play, so
they can be hours long, and they follow each other without a gap. The server exits when the last one ends, unless it has
`--control`. Use a network that you trust, since there are no passwords, and nothing is encrypted.

**A new recording needs a restart.** If you copy one of another length or format over a listed file, the server won't
play it. [LIMITS.md](LIMITS.md#files) says what happens instead.

| Option | Default | Meaning |
|-|-|-|
| `--control HOST:PORT` | none | A second UDP address, for a wall panel (see "Running a service") |
| `--max-ppm N` | 500 | The allowed rate: the most corrections in a million samples, from 50 to 5000 |
| `--report-every TIME` | 10s | How often to print how far apart the rooms are |

To try it without real speakers, run a stand-in for each room. It imitates a poor clock and a lossy
network, and writes what it plays as raw 16-bit stereo:

    tmp/speaker --server 127.0.0.1:7400 --room chapel --drift-ppm 80 --loss 5 > tmp/chapel.pcm &
    tmp/speaker --server 127.0.0.1:7400 --room lounge --drift-ppm -120 > tmp/lounge.pcm

The server's reports look like this:

    0:00:35 the rooms are 0.29 ms apart, give or take 0.07 ms
      chapel: 0.14 ms early, drift +80.3 ppm, 1606937 samples = 1606803 used + 134 inserted - 0 dropped, 299 resent
      lounge: 0.15 ms late, drift -120.0 ppm, 1606602 samples = 1606803 used + 0 inserted - 201 dropped, 0 resent

"Give or take" is how much a slow network or a coarse count could hide. **The report measures a speaker's clock, and
not its sound, so a room that gets no audio is still reported as in step.** The only sign is that its count of resent
packets keeps climbing.

## Running a service
With `--control`, the server starts paused at the start of file 1, and returns there after the last file.
**Anyone who can reach the control address has control,** so choose one that only the panel can reach.
Nothing sent to the speakers' address is a command. If the address can't be opened, the server exits with 1.

Each datagram is one command, perhaps ending in a newline. It gets one line back: `ok`, a status, or
`error: ` and the reason. An error changes nothing.

| Command | Meaning |
|-|-|
| `pause` | Fade out, and wait at the next sample of the music. |
| `play` | Go on from there, fading in. |
| `play N` | Fade out any music, start file N, and go on through the list. Files count from 1. |
| `only N` | As `play N`, but pause exactly at that file's end, even if it's paused and played on the way. |
| `volume V ROOM` | Play that room at V percent, from 0 to 100. It starts at 100, and outlasts the room's speaker. |
| `delay MS ROOM` | Play that room MS milliseconds late, from 0 to 200, in place of its last delay. It starts at 0, and outlasts the room's speaker. |
| `status` | Say what's heard now in a room with no delay, such as `paused 2 0:01:07`. A fade counts as playing. Each report ends with this. |

This short service runs in bash, after the build above. Three tones stand in for the music, and each comment
begins with the reply.

```bash
python3 -c '
import array, math, wave
for name, pitch, seconds in ("prelude", 262, 20), ("hymn", 330, 3), ("postlude", 392, 20):
    with wave.open(f"tmp/{name}.wav", "wb") as file:
        file.setparams((1, 2, 48000, 0, "NONE", ""))
        angles = (math.tau * pitch * i / 48000 for i in range(seconds * 48000))
        file.writeframes(array.array("h", (int(10000 * math.sin(angle)) for angle in angles)))
'
tmp/main --listen 127.0.0.1:7400 --control 127.0.0.1:7401 --room chapel --room "family room" \
  tmp/prelude.wav tmp/hymn.wav tmp/postlude.wav > tmp/reports.txt & server=$!
tmp/speaker --server 127.0.0.1:7400 --room chapel > tmp/chapel.pcm & chapel=$!
tmp/speaker --server 127.0.0.1:7400 --room "family room" > tmp/family.pcm & family=$!
panel() { (exec 3<>/dev/udp/127.0.0.1/7401; echo "$*" >&3; head -n 1 <&3); }

sleep 6
panel volume 40 family room  # ok
panel delay 30 family room   # ok
sleep 2; panel play          # ok, and the prelude starts
sleep 4.5; panel pause       # ok, and it fades for the eulogy
sleep 5; panel only 2        # ok, and the hymn starts
sleep 6; panel status        # paused 3 0:00:00
panel play                   # ok, and the postlude starts
sleep 3; kill $server $chapel $family
```

- By default, a command is heard just over a second after it's sent, since that much music is already on its way.
- A fade takes two seconds from full level to silence or back, and a volume slides at the same slope. Music that
  starts at a file's first sample has no fade-in.
- A `pause`, `play` or `only` replaces one whose fade hasn't ended, and goes on from the level that was reached.
- A command that repeats the last accepted one within two seconds gets `ok`, and does nothing. So if a reply is lost,
  **a panel can safely send the command again only within two seconds of the first press, and only if no other command
  was accepted in between.** Otherwise it's a new command, and a `play N` starts its file again.
- A command that's given before the rooms are first ready waits for them, and isn't heard to fade. So a volume is
  in place from the first sample, and `play` and then `pause` make no sound.
- Speakers play silence through a pause, and stay in step.

### Holding a room back
With the doors open, people may hear their own speaker first and the next room's as an echo. Delay the room that
they're in. Sound takes about 3 ms to travel a metre, so **multiply the metres between the two speakers by 3.**
If the lounge's speaker is 10 metres from the chapel's, that's `delay 30 lounge`.

Set a delay before `play` or during a pause, and it's in place when the music goes on. **During the music, the room
slides to its new delay** by single samples, which takes about two seconds for each millisecond by default. A delayed
room hears fades, volumes and stops at the same samples of the music, and so that much later. The report measures it
against its own delayed time, and its line ends with `, delay 30 ms`.

## Limits
[LIMITS.md](LIMITS.md) says how close the rooms stay, and where that ends: in a speaker's first minute, on a slow or
busy network, and when a speaker's count jumps or moves in steps. It also has the limits on files, reports and commands.

## What's proved
Each line says where its proof stops, and what's beyond that is only tested. The proofs limit what may be
sent. That music, repairs and replies really do go out is only tested.

A *stream* is all that one speaker is sent. Its *source* is the sound that it's made from, before any corrections.
Each line holds with or without `--control`, unless it says otherwise.

**The music**
- The samples stored for a speaker's packets are as many as the source samples used, plus those
  inserted, minus those dropped.
- Without `--control`, the source is the music, in order, from the place where the speaker came in. Nothing is
  skipped or read twice, and a stream isn't finished before the music is. Reading the right samples from the
  files, and working out that place from the time, aren't proved.
- Whatever size a file's header gives for its sound, at most 32 MB at the file's end is left unplayed, or
  else the file is refused. Finding that size in the header isn't proved.
- A stream is made in blocks, of up to 2,001 samples by default. Each is the source as it was, or with one sample
  repeated or left out. That sample is the middle of the quietest 33 in a row in the block.
- A stream's corrections never exceed its allowed rate, whatever its speaker reports. That holds in each block,
  so none can be saved up. That this rate is the one given by `--max-ppm` isn't proved.
- A correction is never against the error that was measured, and a whole block always gets one if
  that error is over half a millisecond. The measuring isn't proved. While a delay slides, the error is from
  the part of it that's been reached.

**A service**

With `--control`, a *mixer* makes each room's sound from the music and the commands, and that sound is the room's
source. The lines here and under "A delay" are proved of the parts one by one. It's only tested that they're joined
up: that an accepted command reaches the mixer, and that each room is fed from it, with its own volume and delay.
- Each of the mixer's samples is silence in a pause, or else the music at the place that's been reached, times
  the fade and the volume. That a fade or a change of volume is a straight line isn't proved.
- A command never changes a sample that the mixer has given to any room, so it takes effect at the same sample in
  all of them. How soon that is, isn't proved.
- From two seconds after `pause` takes effect, until the next command, the mixer gives only silence. So it does
  for a room at `volume 0`. Nothing that a speaker sends can change that. What a speaker does with it isn't proved.
- `pause`, `play` and `volume` don't move the music, and a pause waits at the sample after the last one that was
  played, unless the music stopped first. Where `play N`, `only N` and the end of the music lead isn't proved.
- A command that gets an error changes nothing. Commands come only from the control socket, and each reply goes
  only to its sender. Reading a command's words, and telling a double press, aren't proved.

**A delay**
- `delay` replaces that room's delay, and changes no other room's, and none of the mixer's sound. No other
  command changes a delay. That another room's packets stay just the same is only tested.
- However a delay changes, a room's source loses and repeats none of the mixer's sound. Only silence is added,
  and only a pause is cut short. That silence is added only in a pause, or before the first sample, is only tested.
- A room with a change to make stops its block at the next pause that it's been told of. There it makes the whole
  change, or else cuts the whole pause. That it's told of every pause, and takes these steps for every block, is only
  tested.
- During the music, a delay slides by at most a sample at a time, and never away from the one that was asked for.
  It waits whenever the room's corrections are over half a millisecond behind. That it gets there, and that the
  room is then really that far behind, are only tested.
- A new delay doesn't make a speaker start again at the moment when it's given. That it doesn't later is only
  tested.

**The packets**
- Within a session, every packet under one number has the same samples and the same count to play at,
  the first time and any later time. Turning it into bytes isn't proved.
- Of the packets that are waiting to be resent, none that's still in time is passed over when a tick's
  packets are chosen, and none that's too late is chosen. One waits only behind a full share of others that are
  due no later. Handing on a report's list of missing packets, and working out which would arrive in time, aren't
  proved.
- A packet that a report lists as missing is put among those, unless it's been resent since that report's ask. Then
  it's repeated only out of a credit, which gains one for each new packet and loses six for each resend. That this
  lets a busy link recover is only tested.

**The rooms**
- A caller gets a room only by echoing a random session that was offered to its own address, and told to
  no other. A vacant room is always offered, and the right echo is always accepted.
- Music goes only to a speaker that has a room, and is from that speaker's own stream. Apart from replies
  to joins and commands, the server sends no datagram to anyone else.
- No join changes a room that has a speaker, and nor does a report that lacks its address or its session.
  On a tick, it loses its room only if it's been silent for three seconds, or is measured as more
  than 50 ms off.
- These don't cover someone who can read the traffic and forge an address, or who floods the network.
  Speakers in other rooms do have a say in when the music starts.

**The reports**
- The loop that feeds the rooms and answers the panel never writes to standard output. That the task which does
  can't hold it up is only tested, with a full pipe and a stopped terminal. slow/unread.sh does that for minutes.

## What's only tested
- That the rooms stay together on a bad network, which has 5 ms of jitter each way, 5% loss and 1% wild
  reports. With clocks 300 in a million apart, in 200 short evenings:
  - In the first minute they're within 3 ms in nine evenings of ten, and 4.5 ms in all. Most of that
    builds up before the drift is known. After it they're within 2 ms, as they are in one evening of
    three hours.
  - No sample is missed, and the reported gap is within its margin.
  - One evening is left out, because wild reports outvoted a speaker's first few and it had to start again.
- That hiccups are made up. On a quiet network, after a jump of 1 to 49 ms from 20 seconds after joining,
  no sample is missed, the room doesn't go more than 1 ms past its neighbor, and its drift stays within
  10 ppm. From 20 seconds after the jump, the reported gap is within its margin and half a millisecond.
  A change of speed is still followed, and one wild report changes nothing.
- The same on the bad network, for jumps of 12, 20 and 48 ms, 130 seconds after joining. There the room
  doesn't go more than 2 ms past its neighbor, and its drift stays within 25 ppm. With its jitter but no
  loss, a jump of 25 to 500 ms is believed in time even if four seconds in ten are congested, and one that's
  undone after ten seconds is ignored.
- That the margin is honest during congestion on an otherwise quiet network, with queues of up to 255 ms
  each way that last up to 200 seconds, and clocks within 250 ppm. From 20 seconds after any jump, a
  speaker is where the server thinks, to within its margin and a quarter of a millisecond.
- That a slower network doesn't move a room. Through twenty minutes of a queue of 80 or 200 ms in either
  direction, or 20 ms in both, rooms with steady clocks are within 2 ms and miss nothing. On the bad network
  it's 3 ms, for queues of 12 and 80 ms. In 200 slowdowns that are steady, grow or keep changing, a speaker is
  within 1.5 ms of where the server thinks. A room plays on when its reports are 2.8 seconds late.
- What LIMITS.md says of steps of up to 25 ms, for 700 speakers with clocks within 255 ppm, and for two such
  rooms together. Of larger steps, only 43 and 85 ms are tested, and the rest was tried by hand.
- That commands do what "Running a service" says. Sixty runs of random commands are checked against a plain
  model, a sample at a time. In eight services, every sample that two drifting speakers play is checked
  too. After a pause of twenty minutes they're within 1 ms, and through five minutes of
  commands on the bad network they're within 3 ms. The service above is run as it's written, on other ports.
- That delays do what "Holding a room back" says. Every sample is checked in five more services. A room with
  5 ms of jitter and 5% loss stays within 3 ms of a delay of 200 ms for an hour. Slides of 30 and 200 ms arrive
  in time with clocks within 200 ppm, on a quiet network or the bad one. In forty runs of random commands, a
  room whose delay keeps changing hears the same music, and the other room's packets are as they'd have been. In 400
  pauses of 1 ms to 3 seconds, with all sorts of options, each makes as much of a change as it has room for.
- That packets go out on time, and that lost ones are repaired before they're due, at sample rates
  from 8,000 to 192,000. After 100 bursts of loss behind queues of up to 250 ms each way, a room misses only what's
  due before a report and one resend could get through.
- That the music comes back as "A busy link" in LIMITS.md says. There are 300 simulated links, with one to six rooms, queues of 20
  to 500 ms, and up to eight seconds of an outage, or of 40% to 120% of the speed that the music needs.
- That a reply to a join is smaller than the join, and that an offer which isn't taken up soon lapses.
- That a changed file is never played, in a thousand pairs of small files and in the whole server.
- Reading WAV files, the messages' bytes, the options and the printed reports.

The server isn't proved never to panic. Arithmetic and indexes that the compiler can't show to be safe
are checked at run time, and a failed check ends it.
