// Where one stream has got to in the timeline's sound, and how far it's held back. All lengths are
// in samples.
//
// A delay can't jump during the music, which would lose some or leave a gap. So it changes at once
// only in a pause, and otherwise slides as fast as the stream's corrections can follow.
import /share/sound { Sample, silence }
import ./delay { DelayPlan, Pause, are_silent_in }
import ./stream { urgent }

pub type Playhead {
  pub readonly position: Size,       // the next sample to read
  pub readonly padding: Size,        // the silence that's to be played before it
  pub readonly reached_delay: Size,  // how late that sample will be played
}
  claim @padding <= @reached_delay

// Whether it's still to play silence that the wanted delay doesn't need.
pub spec fn Playhead.has_spare_padding(self, plan: DelayPlan) -> Bool {
  @padding > 0 and @reached_delay > plan.wanted_delay
}

// The stream's first sample is to be played at position `due`.
pub fn Playhead.new(due: Size, delay: Size) -> Playhead {
  claim result.due() == due and result.reached_delay == delay

  Playhead { position: max(due - delay, 0), padding: max(delay - due, 0), reached_delay: delay }
}

// Returns the position at which the stream's next sample is to be played, even if it's padding.
pub fn Playhead.due(self) -> Size { @position + @reached_delay - @padding }

// Returns the pause that it's in, or else the next one.
fn Playhead.next_pause(self, plan: DelayPlan) -> Pause? {
  plan.pauses.first_where(pause => pause.end > @position)
}

// A delay that's been shortened first takes back any silence that hasn't gone into the stream yet.
pub fn Playhead.drop_spare_padding(edit self, plan: DelayPlan) {
  // What the stream has already is still on time, so the room isn't put out of step.
  claim @due() == (old self).due() and @position == old @position and @padding <= old @padding
  claim min(old @reached_delay, plan.wanted_delay) <= @reached_delay <= old @reached_delay
  claim not @has_spare_padding(plan)

  spare = (@reached_delay - plan.wanted_delay).clamp(0, @padding)
  self = Playhead { ..self, padding: @padding - spare, reached_delay: @reached_delay - spare }
}

// Makes as much of a change of delay as one block allows. `lateness` is how far the room is behind
// the delay that it has reached.
pub fn Playhead.move_toward(edit self, plan: DelayPlan, lateness: Duration) {
  proved require not @has_spare_padding(plan)
  claim not @has_spare_padding(plan)

  @use_pause(plan)
  @slide(plan, lateness)
}

// In a pause, it makes as much of the change as there's room for.
fn Playhead.use_pause(edit self, plan: DelayPlan) {
  proved require not @has_spare_padding(plan)
  spec wanted = plan.wanted_delay
  claim @due() == (old self).due()
  claim min(old @reached_delay, wanted) <= @reached_delay <= max(old @reached_delay, wanted)

  // The whole change is made, or else the whole pause is cut. Music makes none of it.
  claim if (old self).next_pause(plan) is some(pause) and pause.start <= old @position {
    @reached_delay == wanted or @position == pause.end
  } else {
    identical(self, old self)
  }

  // Only silence is skipped.
  claim @position >= old @position
  claim every music: List<Sample> {
    if are_silent_in(plan.pauses, music) and @position > old @position {
      @position <= music.size
        and every sample in music[old @position..@position] { sample == silence }
    }
  }

  pause = @next_pause(plan) else return
  if @position < pause.start { return }
  if plan.wanted_delay > @reached_delay {
    @padding += plan.wanted_delay - @reached_delay
    @reached_delay = plan.wanted_delay
  } else {
    skipped = min(@reached_delay - plan.wanted_delay, pause.end - @position)
    @position += skipped
    @reached_delay -= skipped
  }
}

// Moves the delay by a sample, unless the room is still behind with the earlier moves, or a pause
// is about to make the change exactly.
fn Playhead.slide(edit self, plan: DelayPlan, lateness: Duration) {
  proved require not @has_spare_padding(plan)
  spec wanted = plan.wanted_delay
  claim identical(self, Playhead { ..old self, reached_delay: @reached_delay })
    and (@reached_delay - old @reached_delay).abs() <= 1
  claim (wanted - @reached_delay).abs() <= (wanted - old @reached_delay).abs()

  // It never adds to an error that's over half a millisecond, and never waits for a smaller one.
  claim if lateness < -500us { @reached_delay <= old @reached_delay }
  claim if lateness > 500us { @reached_delay >= old @reached_delay }
  claim if lateness.abs() <= 500us and old @reached_delay != wanted and @next_pause(plan) is none {
    @reached_delay != old @reached_delay
  }

  if @next_pause(plan) is not none { return }
  if plan.wanted_delay > @reached_delay and lateness >= -urgent {
    @reached_delay += 1
  } else if plan.wanted_delay < @reached_delay and lateness <= urgent {
    @reached_delay -= 1
  }
}

// Returns how much of that many samples to read, so that a change can't miss the start of a pause.
pub fn Playhead.readable(self, plan: DelayPlan, count: Size) -> Size {
  claim result <= count
  claim if @reached_delay != plan.wanted_delay
      and @next_pause(plan) is some(pause)
      and pause.start > @position {
    @position + result == min(@position + count, pause.start)
  } else {
    result == count
  }

  pause = @next_pause(plan) else return count
  if @reached_delay == plan.wanted_delay or pause.start <= @position {
    count
  } else {
    min(count, pause.start - @position)
  }
}

// Moves past that much of the padding, and then that much of the timeline's sound.
pub fn Playhead.advance(edit self, padding: Size, sound: Size) {
  require padding <= @padding

  @padding -= padding
  @position += sound
}
