// Plays the music through one speaker: it corrects the stream a block at a time, and sends each
// packet a little before it's due.
import /share/sound { Sample, silence }
import /share/wire { Count, Packet, packet_size }
import ./delay { DelayPlan, are_silent_in }
import ./estimate { Estimate }
import ./pacer { Pacer }
import ./playhead { Playhead }
import ./stream { AllowedRate, Stream }
import ./tape { Tape }
import ./timeline { Timeline }

pub const tick_length = 10ms

// How long before it's due a packet is sent, which is all the time there is to repair it.
pub const lead = 1s

// No feed reads further than this many samples beyond the lead, since it stops at the first block
// that completes a packet there.
pub fn overrun(allowed_rate: AllowedRate) -> Size {
  packet_size + Stream.new(allowed_rate).block_size()
}

// The speaker should reach `count` at `position` on the timeline. If its delay had finished
// sliding, that would be at `goal`.
data Mark { position: Size, goal: Size, count: Size }

pub type Feed {
  timeline: Timeline,
  pub readonly first_position: Size,  // where in the music this stream began
  pub readonly playhead: Playhead,
  pub readonly stream: Stream,
  pub readonly tape: Tape,
  block_ends: Deque<Mark> = Deque(),  // those that aren't yet due
  pacer: Pacer,
  pub readonly resent: Size = 0,
}
  // What the packets really hold is the source samples used, plus inserted, minus dropped.
  claim @tape.history.size == @stream.used + @stream.inserted - @stream.dropped

  // The tape holds the stream, and nothing else.
  claim @tape.history == @stream.output()

  // Only making a block takes more of the music, or ends it.
  claim every method except [make_blocks, add_block] {
    @stream.source() == (old @stream).source() and @tape.is_finished == old @tape.is_finished
  }

  claim every method {
    @first_position == old @first_position and @tape.first_count == old @tape.first_count
  }

  // No later tick or report changes the allowed rate, or a packet that may have been sent.
  claim every method {
    @stream.allowed_rate == old @stream.allowed_rate and every number: Size {
      if (old @tape).is_complete(number) {
        @tape.is_complete(number) and @tape.original(number) == (old @tape).original(number)
      }
    }
  }

// That much of the music from `start`, or all that's left.
spec fn excerpt(music: [Sample], start: Int, count: Int) -> [Sample] {
  music[start.clamp(0, music.size)..(start + max(count, 0)).clamp(0, music.size)]
}

// Whether the stream has no delay, and was made from this music, from where the feed began, with
// nothing skipped or read twice, and is finished only if it has reached the end.
pub spec fn Feed.follows(self, music: [Sample]) -> Bool {
  @playhead.reached_delay == 0
    and @playhead.position == @first_position + @stream.used
    and @stream.source() == excerpt(music, @first_position, @stream.used)
    and (not @tape.is_finished or @first_position + @stream.used >= music.size)
}

spec fn audible(samples: [Sample]) -> [Sample] { samples.filter(sample => sample != silence) }

// Whether the stream was made from this music, up to the playhead, with only silence added or left
// out.
pub spec fn Feed.keeps(self, music: [Sample]) -> Bool {
  @first_position <= @playhead.position
    and audible(@stream.source())
      == audible(excerpt(music, @first_position, @playhead.position - @first_position))
}

proof fn padding_is_not_heard(
  source: [Sample],
  padding: Size,
  music: [Sample],
  first: Size,
  position: Size,
  count: Size,
) {
  require first <= position, audible(source) == audible(excerpt(music, first, position - first))

  spec part = excerpt(music, position, count)
  claim audible(source + (List.filled(padding, silence) + part))
    == audible(excerpt(music, first, position + part.size - first))

  prove excerpt(music, first, position + part.size - first)
    == excerpt(music, first, position - first) + part
  prove audible(List.filled(padding, silence)) == []
}

// Whether the packet has the samples that the tape fixed for its number, and their place in time.
pub spec fn Feed.gave(self, packet: Packet) -> Bool {
  @tape.is_complete(packet.number)
    and packet.samples == @tape.original(packet.number)
    and packet.play_at == @tape.first_count + packet.number * packet_size
}

// Whether each read so far gave the part of this music that it was asked for.
pub spec fn reads_are_of(music: [Sample]) -> Bool {
  every read_block(start, count, _) returned block { block == excerpt(music, start, count) }
}

// A claim can't name a callback's calls, so they all go through here.
fn read_block<E>(
  start: Size,
  count: Size,
  read: fn(Size, Size) -> List<Sample> fails E,
) -> List<Sample> fails E {
  read(start, count)
}

// Begins at the first sample that can still be sent in good time. Returns none if the speaker's
// count would be impossible by then, which takes several wild reports. `delay` is in samples.
pub fn start(
  timeline: Timeline,
  allowed_rate: AllowedRate,
  estimate: Estimate,
  now: Duration,
  delay: Size = 0,
) -> Feed? {
  claim if result is some(feed) {
    feed.first_position == max(timeline.position_at(now + lead) - delay, 0)
      and feed.playhead.reached_delay == delay
      and feed.stream.allowed_rate == allowed_rate
      and every music: List<Sample> { feed.keeps(music) and (delay > 0 or feed.follows(music)) }
  }

  head = Playhead.new(max(timeline.position_at(now + lead), 0), delay)
  first_count = try estimate.played_at(timeline.time_of(head.due())).round().to_int()
  samples_per_tick = timeline.rate * tick_length.ms() / 1000
  Feed {
    timeline,
    first_position: head.position,
    playhead: head,
    stream: Stream.new(allowed_rate),
    tape: Tape.new(try Count.of(first_count)),
    pacer: Pacer.new(samples_per_tick.ceil_div(packet_size)),
  }
}

// Returns the speaker's count at the end of the stream so far.
fn Feed.end_count(self) -> Size { @tape.first_count + @stream.length }

// Returns how far behind the music the room will be when it reaches the end of the stream so far.
// It allows for as much of a delay as has been reached, so a new one doesn't put it out of step.
pub fn Feed.lateness(self, estimate: Estimate) -> Duration {
  estimate.time_until(@end_count(), @timeline.time_of(@playhead.due()))
}

// Returns how far behind its delayed time it is in the block that's playing, without the
// corrections to come.
pub fn Feed.audible_lateness(self, estimate: Estimate) -> Duration {
  mark = @block_ends.first() else return @lateness(estimate)
  estimate.time_until(mark.count, @timeline.time_of(mark.goal))
}

// Returns the first packet that isn't due before `time`. This goes by the timeline and not by the
// speaker's reports, so that no report can cause a flood or a pause.
fn Feed.first_packet_at(self, time: Duration) -> Size {
  in_stream = @timeline.position_at(time) - @playhead.due() + @stream.length
  max(max(in_stream, 0).ceil_div(packet_size), @tape.first_kept)
}

// Whether a packet that's due within the lead has still to be made.
pub fn Feed.needs_block(self, now: Duration) -> Bool {
  not @tape.is_finished and @tape.packet_count() < @first_packet_at(now + lead)
}

// Makes the stream as far as the lead. `read` takes a position and a count, and returns that much
// music, or all that's left.
pub fn Feed.make_blocks<E>(
  edit self,
  now: Duration,
  estimate: Estimate,
  plan: DelayPlan,
  read: fn(Size, Size) -> List<Sample> fails E,
) fails E {
  // The tape goes on with the music from just where it had got to, whatever the estimate is.
  claim every music: List<Sample> {
    if (old self).follows(music) and plan.wanted_delay == 0 and reads_are_of(music) {
      @follows(music)
    }
  }

  // A delay only ever adds silence to it, or cuts a pause short.
  claim every music: List<Sample> {
    if (old self).keeps(music) and are_silent_in(plan.pauses, music) and reads_are_of(music) {
      @keeps(music)
    }
  }

  // A new delay leaves the stream so far on time. Only the blocks that come after it move toward
  // it.
  claim if not (old self).needs_block(now) {
    @playhead.due() == (old @playhead).due() and @stream.length == old @stream.length
  }

  // No repair that's waiting is forgotten.
  claim identical(@pacer, old @pacer)

  @playhead.drop_spare_padding(plan)
  while @needs_block(now) {
    invariant not @playhead.has_spare_padding(plan)

    @move_toward_delay(estimate, plan)
    @add_block(estimate, plan, read)
  }
}

fn Feed.move_toward_delay(edit self, estimate: Estimate, plan: DelayPlan) {
  proved require not @playhead.has_spare_padding(plan)
  claim not @playhead.has_spare_padding(plan)
  claim identical(self, Feed { ..old self, playhead: @playhead })
  claim every music: List<Sample> {
    if (old self).follows(music) and plan.wanted_delay == 0 { @follows(music) }
  }

  claim every music: List<Sample> {
    if (old self).keeps(music) and are_silent_in(plan.pauses, music) { @keeps(music) }
  }

  @playhead.move_toward(plan, @lateness(estimate))
}

fn Feed.add_block<E>(
  edit self,
  estimate: Estimate,
  plan: DelayPlan,
  read: fn(Size, Size) -> List<Sample> fails E,
) fails E {
  require not @tape.is_finished
  claim @playhead.reached_delay == old @playhead.reached_delay
  claim @playhead.padding <= old @playhead.padding and identical(@pacer, old @pacer)
  claim every music: List<Sample> {
    if (old self).follows(music) and reads_are_of(music) { @follows(music) }
  }

  claim every music: List<Sample> {
    if (old self).keeps(music) and reads_are_of(music) { @keeps(music) }
  }

  padding = min(@playhead.padding, @stream.block_size())
  count = @playhead.readable(plan, @stream.block_size() - padding)
  part = read_block(@playhead.position, count, read)
  block = List.filled(padding, silence) + part
  prove every music: List<Sample> {
    if @keeps(music) and reads_are_of(music) {
      audible(@stream.source() + block) == audible(
        excerpt(music, @first_position, @playhead.position + part.size - @first_position)
      )
    }
  } by {
    padding_is_not_heard(
      @stream.source(),
      padding,
      music,
      @first_position,
      @playhead.position,
      count,
    )
  }

  @tape.add(@stream.extend(block, @lateness(estimate)))
  @playhead.advance(padding, part.size)
  due = @playhead.due()
  goal = due + plan.wanted_delay - @playhead.reached_delay
  @block_ends.push_back(Mark { position: due, goal, count: @end_count() })
  if part.size < count { @tape.finish() }
}

// Returns the first packet that would arrive in time if it were sent then. Here and below,
// `way_out` is how long a packet takes to reach the speaker.
fn Feed.first_repair_at(self, time: Duration, way_out: Duration) -> Size {
  max(@first_packet_at(time), @first_packet_at(time + way_out))
}

// Returns the packets that have been sent and could still be repaired then, as a first and an end.
pub fn Feed.repairable_at(self, time: Duration, way_out: Duration) -> (Size, Size) {
  (@first_repair_at(time, way_out), @pacer.next)
}

pub fn Feed.note_missing(edit self, missing: [Size], asked_at: Duration) {
  @pacer.note_missing(missing, asked_at)
}

// Returns the packets to send now, of those that have been made, and forgets what's past.
pub fn Feed.release_packets(edit self, now: Duration, way_out: Duration) -> List<Packet> {
  // Each packet, new or resent, has the samples that the tape fixed for its number.
  claim every packet in result { @gave(packet) }

  // A repair that's still in time is among them, unless it's left waiting for the next tick.
  claim every number in old @pacer.repairs {
    if number >= @first_repair_at(now, way_out) {
      result.any(packet => packet.number == number) or @pacer.repairs.has(number)
    }
  }

  // They include a full share of repairs if any is left waiting, and none of those is due later.
  claim every waiting in @pacer.repairs {
    result.size >= 2 * @pacer.packets_per_tick
      and every i in 0..2 * @pacer.packets_per_tick { result[i].number <= waiting }
  }

  // Sending changes nothing that's to be heard.
  claim identical(@playhead, old @playhead) and identical(@stream, old @stream)

  position = @timeline.position_at(now)
  @block_ends.retain(mark => mark.position > position)
  @tape.forget_before(@first_packet_at(now))
  sent_before = @pacer.next
  first = @first_packet_at(now)
  end = min(@first_packet_at(now + lead), @tape.packet_count())
  numbers = @pacer.release(now, first, @first_repair_at(now, way_out), end)
  @resent += numbers.count(number => number < sent_before)
  numbers.map(number => @tape.packet(number))
}
