// Plays the music through one speaker: it corrects the stream a block at a time, and sends each
// packet a little before it's due.
import /share/sound { Sample }
import /share/wire { Count, Packet, packet_size }
import ./drift { Estimate }
import ./pacer { Pacer }
import ./stream { AllowedRate, Stream }
import ./tape { Tape }
import ./timeline { Timeline }

pub const tick_length = 10ms

// How long before it's due a packet is sent, which is all the time there is to repair it.
pub const lead = 1s

// No feed reads further than this many samples beyond the lead, since it stops at the first block
// that completes a packet there.
pub fn overrun(allowed_rate: AllowedRate) -> Size {
  packet_size + Stream.new(allowed_rate).block_size()
}

// The speaker plays the music's sample at `position` when it reaches `count`.
data Mark { position: Size, count: Size }

pub type Feed {
  timeline: Timeline,
  pub readonly first_position: Size,  // where in the music this stream began
  pub readonly stream: Stream,
  pub readonly tape: Tape,
  block_ends: Deque<Mark> = Deque(),  // those that aren't yet due
  pacer: Pacer,
  pub readonly resent: Size = 0,
}
  // What the packets really hold is the source samples used, plus inserted, minus dropped.
  claim @tape.history.size == @stream.used + @stream.inserted - @stream.dropped

  // The tape holds the stream, and nothing else.
  claim @tape.history == @stream.output()

  // Only a tick takes more of the music, or ends it.
  claim every method except [tick] {
    @stream.source() == (old @stream).source() and @tape.is_finished == old @tape.is_finished
  }

  claim every method {
    @first_position == old @first_position and @tape.first_count == old @tape.first_count
  }

  // No later tick or report changes the allowed rate, or a packet that may have been sent.
  claim every method {
    @stream.allowed_rate == old @stream.allowed_rate and every number: Size {
      if (old @tape).is_complete(number) {
        @tape.is_complete(number) and @tape.original(number) == (old @tape).original(number)
      }
    }
  }

// That much of the music from `start`, or all that's left.
spec fn excerpt(music: [Sample], start: Int, count: Int) -> [Sample] {
  music[start.clamp(0, music.size)..(start + max(count, 0)).clamp(0, music.size)]
}

// Whether the stream was made from this music, from where the feed began, with nothing skipped or
// read twice, and is finished only if it has reached the end.
pub spec fn Feed.follows(self, music: [Sample]) -> Bool {
  @stream.source() == excerpt(music, @first_position, @stream.used)
    and (not @tape.is_finished or @first_position + @stream.used >= music.size)
}

// Whether the packet has the samples that the tape fixed for its number, and their place in time.
pub spec fn Feed.gave(self, packet: Packet) -> Bool {
  @tape.is_complete(packet.number)
    and packet.samples == @tape.original(packet.number)
    and packet.play_at == @tape.first_count + packet.number * packet_size
}

// Whether each read so far gave the part of this music that it was asked for.
pub spec fn reads_are_of(music: [Sample]) -> Bool {
  every read_block(start, count, _) returned block { block == excerpt(music, start, count) }
}

// A claim can't name a callback's calls, so they all go through here.
fn read_block<E>(
  start: Size,
  count: Size,
  read: fn(Size, Size) -> List<Sample> fails E,
) -> List<Sample> fails E {
  read(start, count)
}

// Begins at the first sample that can still be sent in good time. Returns none if the speaker's
// count would be impossible by then, which takes several wild reports.
pub fn start(
  timeline: Timeline,
  allowed_rate: AllowedRate,
  estimate: Estimate,
  now: Duration,
) -> Feed? {
  claim if result is some(feed) {
    feed.first_position == max(timeline.position_at(now + lead), 0)
      and feed.stream.allowed_rate == allowed_rate
      and every music: List<Sample> { feed.follows(music) }
  }

  first_position = max(timeline.position_at(now + lead), 0)
  first_count = try estimate.played_at(timeline.time_of(first_position)).round().to_int()
  samples_per_tick = timeline.rate * tick_length.ms() / 1000
  Feed {
    timeline,
    first_position,
    stream: Stream.new(allowed_rate),
    tape: Tape.new(try Count.of(first_count)),
    pacer: Pacer.new(samples_per_tick.ceil_div(packet_size)),
  }
}

// The next sample of the music that the stream will use.
fn Feed.position(self) -> Size { @first_position + @stream.used }

fn Feed.end(self) -> Mark {
  Mark { position: @position(), count: @tape.first_count + @stream.length }
}

fn Feed.lateness_at(self, mark: Mark, estimate: Estimate) -> Duration {
  estimate.time_until(mark.count, @timeline.time_of(mark.position))
}

// Returns how far behind the music the room will be when it reaches the end of the stream so far.
pub fn Feed.lateness(self, estimate: Estimate) -> Duration { @lateness_at(@end(), estimate) }

// Returns how far behind it is in the block that's playing, without the corrections to come.
pub fn Feed.audible_lateness(self, estimate: Estimate) -> Duration {
  @lateness_at(@block_ends.first() else @end(), estimate)
}

// Returns the first packet that isn't due before `time`. This goes by the timeline and not by the
// speaker's reports, so that no report can cause a flood or a pause.
fn Feed.first_packet_at(self, time: Duration) -> Size {
  in_stream = @timeline.position_at(time) - @first_position + @stream.inserted - @stream.dropped
  max(max(in_stream, 0).ceil_div(packet_size), @tape.first_kept)
}

// Returns the packets that have been sent and aren't yet due, as a first and an end.
pub fn Feed.in_flight(self, now: Duration) -> (Size, Size) { (@first_packet_at(now), @pacer.next) }

pub fn Feed.note_missing(edit self, missing: [Size]) { @pacer.note_missing(missing) }

// Returns the packets to send. `read` takes a position and a count, and returns that much music, or
// all that's left.
pub fn Feed.tick<E>(
  edit self,
  now: Duration,
  estimate: Estimate,
  read: fn(Size, Size) -> List<Sample> fails E,
) -> List<Packet> fails E {
  // Each packet, new or resent, has the samples that the tape fixed for its number.
  claim if succeeds {
    every packet in result { @gave(packet) }
  }

  // A repair that's still in time is among them, unless it's left waiting for the next tick.
  claim if succeeds {
    every number in old @pacer.repairs {
      if number >= @first_packet_at(now) {
        result.any(packet => packet.number == number) or @pacer.repairs.has(number)
      }
    }
  }

  // They include a full share of repairs if any is left waiting, and none of those is due later.
  claim if succeeds {
    every waiting in @pacer.repairs {
      result.size >= 2 * @pacer.packets_per_tick
        and every i in 0..2 * @pacer.packets_per_tick { result[i].number <= waiting }
    }
  }

  // The tape goes on with the music from just where it had got to, whatever the estimate is.
  claim every music: List<Sample> {
    if (old self).follows(music) and reads_are_of(music) { @follows(music) }
  }

  while not @tape.is_finished and @tape.packet_count() < @first_packet_at(now + lead) {
    invariant every music: List<Sample> {
      if (old self).follows(music) and reads_are_of(music) { @follows(music) }
    }

    block = read_block(@position(), @stream.block_size(), read)
    @tape.add(@stream.extend(block, @lateness(estimate)))
    @block_ends.push_back(@end())
    if block.size < @stream.block_size() { @tape.finish() }
  }

  position = @timeline.position_at(now)
  @block_ends.retain(mark => mark.position > position)
  @tape.forget_before(@first_packet_at(now))
  sent_before = @pacer.next
  first = @first_packet_at(now)
  end = min(@first_packet_at(now + lead), @tape.packet_count())
  numbers = @pacer.release(first, end)
  @resent += numbers.count(number => number < sent_before)
  numbers.map(number => @tape.packet(number))
}
