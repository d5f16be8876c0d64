// One speaker's stay in its room: asking for its reports, and feeding it once its clock is known.
import /share/sound { Sample, SampleRate }
import /share/wire { Ask, Ending, Packet, Report }
import ./delay { DelayPlan }
import ./drift { DriftMeter, Reading }
import ./feed { Feed }
import ./status { Activity, Playing }
import ./stream { AllowedRate }
import ./timeline { Timeline }

const ask_interval = 100ms
const longest_silence = 3s

// An answer that's too late to repair anything still shows that the speaker is there.
const max_open_asks = longest_silence / ask_interval

// Further off than this, a room is heard as an echo, and single samples would take minutes to help.
const max_lateness = 50ms

data OpenAsk { number: Size, at: Duration }

pub type Session {
  pub readonly id: u64,
  meter: DriftMeter,
  feed: Feed? = none,
  last_heard: Duration,
  next_ask: OpenAsk,
  open_asks: List<OpenAsk> = [],
  round_trip: Duration = 0s,  // of the last ask that was answered
  way_out: Duration = 0s,     // how much of that it took to reach the speaker, once it's playing

  // An ask covers only the packets sent before the previous one, since it might overtake the rest.
  sent_by_last_ask: Size = 0,
}
  claim every method { @continues(old self) }

  // Its stream is never swapped for another, which would have a fresh allowance of corrections.
  claim every method {
    if old @feed is some(was) {
      @feed is some(playing)
        and playing.first_position == was.first_position
        and playing.stream.allowed_rate == was.stream.allowed_rate
        and playing.stream.used >= was.stream.used
    }
  }

  claim every method except [play] {
    every music: List<Sample> { @follows(music) == (old self).follows(music) }
  }

pub spec fn Session.gave(self, packet: Packet) -> Bool {
  @feed is some(playing) and playing.gave(packet)
}

// Whether this is the same session, with the same packet under each number that `earlier` had.
pub spec fn Session.continues(self, earlier: Session) -> Bool {
  @id == earlier.id and every packet: Packet {
    if earlier.gave(packet) { @gave(packet) }
  }
}

pub spec fn Session.follows(self, music: [Sample]) -> Bool {
  if @feed is some(playing) { playing.follows(music) } else { true }
}

// A number never stands for two different packets, however much later it's sent again.
pub proof fn resent_packet_is_the_same(
  earlier: Session,
  later: Session,
  original: Packet,
  resent: Packet,
) {
  require later.continues(earlier), earlier.gave(original), later.gave(resent)
  claim if resent.number == original.number { resent == original }
}

pub fn Session.new(id: u64, rate: SampleRate, now: Duration) -> Session {
  Session {
    id,
    meter: DriftMeter.new(rate),
    last_heard: now,
    next_ask: OpenAsk { number: 0, at: now },
  }
}

// Returns an ask if one is due. It has to be sent at once, since its round trip is timed.
pub fn Session.ask(edit self, now: Duration) -> Ask? {
  if now < @next_ask.at { return none }
  number = @next_ask.number
  @next_ask = OpenAsk { number: number + 1, at: now.round_down(feed.tick_length) + ask_interval }
  @open_asks.push(OpenAsk { number, at: now })
  if @open_asks.size > max_open_asks { _ = @open_asks.remove(0) }

  // A report lists only so many packets, so it isn't asked about any that it would come too late
  // to save.
  (first, sent) = @feed?.repairable_at(now + @round_trip, @way_out) else (0, 0)
  end = max(first, replace(edit @sent_by_last_ask, sent))
  Ask { session: @id, number, first, end }
}

// Ignores a report that wasn't asked for, or is a copy, or is older than one already heard.
pub fn Session.hear(edit self, report: Report, now: Duration) {
  index = @open_asks.find_where(ask => ask.number == report.number) else return
  asked_at = @open_asks[index].at
  @open_asks.remove_range(0, index + 1)
  @last_heard = now
  @round_trip = now - asked_at

  // A clock that's first measured through such a queue would be far off, and its speaker would have
  // to start again just when the network had recovered.
  if not @is_ready() and @round_trip > feed.lead { return @meter.start_again() }
  @meter.add(Reading { asked_at, answered_at: now, played: report.played })
  if edit @feed is some(playing) and @meter.estimate is some(estimate) {
    // The count says when the ask arrived. A wild one can't put that outside the round trip.
    @way_out = estimate.time_until(report.played, asked_at).clamp(0s, @round_trip)
    playing.note_missing(report.missing, asked_at)
  }
}

pub fn Session.is_ready(self) -> Bool { @meter.estimate is not none }

// Returns how far behind the music the room will be at the end of its stream so far, if it has one.
fn Session.lateness(self) -> Duration? { (try @feed).lateness(try @meter.estimate) }

pub fn Session.activity(self) -> Activity {
  estimate = @meter.estimate else return :measuring
  playing = @feed else return :ready
  lateness = playing.audible_lateness(estimate)
  :playing(Playing { lateness, estimate, stream: playing.stream, resent: playing.resent })
}

// Returns why the session has to end, if it does.
pub fn Session.ending(self, now: Duration) -> Ending? {
  // The house's claims lean on this answer, so they'd hold even if every session ended at once.
  claim match result {
    some(:silent) => now - @last_heard > 3s
    some(:out_of_step) => @lateness() is some(lateness) and lateness.abs() > 50ms
    some(_) => false
    none => now - @last_heard <= 3s
  }

  if now - @last_heard > longest_silence { return :silent }
  tolerance = max_lateness + (try @meter.estimate).uncertainty
  if (try @lateness()).abs() > tolerance { :out_of_step } else { none }
}

// Returns the packets to send on this tick.
pub fn Session.play<E>(
  edit self,
  timeline: Timeline,
  allowed_rate: AllowedRate,
  now: Duration,
  plan: DelayPlan,
  read: fn(Size, Size) -> List<Sample> fails E,
) -> List<Packet> fails E {
  claim if succeeds {
    every packet in result { @gave(packet) }
  }

  claim every music: List<Sample> {
    if (old self).follows(music) and plan.wanted_delay == 0 and feed.reads_are_of(music) {
      @follows(music)
    }
  }

  // A new delay doesn't make the speaker start again. Only a new block can change how far off it
  // is.
  claim if old @feed is some(was) and not was.needs_block(now) {
    every time: Duration {
      if (old self).ending(time) returns before {
        if @ending(time) returns after { after == before }
      }
    }
  }

  claim if old @feed is none and @feed is some(playing) {
    playing.stream.allowed_rate == allowed_rate
      and playing.first_position
        == max(timeline.position_at(now + feed.lead) - plan.wanted_delay, 0)
  }

  estimate = @meter.estimate else return []
  if @feed is none {
    @feed = feed.start(timeline, allowed_rate, estimate, now, plan.wanted_delay)
  }

  edit playing = @feed else return []
  playing.make_blocks(now, estimate, plan, read)
  playing.release_packets(now, @way_out)
}
