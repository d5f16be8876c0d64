// Where one stream has got to in the timeline's sound, and how far it's held back. All lengths are
// in samples.
//
// A delay can't jump during the music, which would lose some or leave a gap. So it changes at once
// only in a pause, and otherwise slides as fast as the stream's corrections can follow.
import /share/sound { Sample, silence }
import ./stream { urgent }

// The positions from `start` up to `end`.
pub data Pause { start: Size, end: Size }

pub type Playhead {
  pub readonly position: Size,            // the next sample to read
  pub readonly padding: Size,             // the silence that's to be played before it
  pub readonly delay: Size,               // how late that sample will be played
  pub readonly wanted: Size,              // the delay that was asked for
  pub readonly pauses: List<Pause> = [],  // those that are known of, in order
}
  claim @padding == 0 or @padding <= @delay <= @wanted

pub spec fn are_silent_in(pauses: [Pause], music: [Sample]) -> Bool {
  every pause in pauses {
    pause.end <= music.size and every at in pause.start..pause.end { music[at] == silence }
  }
}

// The stream's first sample is to be played at position `due`.
pub fn Playhead.new(due: Size, delay: Size) -> Playhead {
  claim result.due() == due and result.delay == delay and result.wanted == delay
  claim result.pauses.is_empty()

  Playhead { position: max(due - delay, 0), padding: max(delay - due, 0), delay, wanted: delay }
}

// Returns the position at which the stream's next sample is to be played, even if it's padding.
pub fn Playhead.due(self) -> Size { @position + @delay - @padding }

// Returns the pause that it's in, or else the next one.
fn Playhead.next_pause(self) -> Pause? { @pauses.first_where(pause => pause.end > @position) }

// `pauses` has to reach as far as the stream may be read before the next call, and no two may
// touch.
pub fn Playhead.hold_back(edit self, wanted: Size, pauses: [Pause]) {
  // What the stream has already is still on time, so the room isn't put out of step.
  claim @due() == (old self).due() and @position == old @position and @padding <= old @padding
  claim @wanted == wanted and min(old @delay, wanted) <= @delay <= old @delay
  claim @pauses == pauses

  unplayed = (@delay - wanted).clamp(0, @padding)
  self = Playhead { ..self, padding: @padding - unplayed, delay: @delay - unplayed, wanted, pauses }
}

// Call this before each block. In a pause, it makes as much of the change as there's room for.
pub fn Playhead.use_pause(edit self) {
  claim @due() == (old self).due() and @wanted == old @wanted and @pauses == old @pauses
  claim min(old @delay, @wanted) <= @delay <= max(old @delay, @wanted)

  // The whole change is made, or else the whole pause is cut. Music makes none of it.
  claim if (old self).next_pause() is some(pause) and pause.start <= old @position {
    @delay == @wanted or @position == pause.end
  } else {
    identical(self, old self)
  }

  // Only silence is skipped.
  claim @position >= old @position
  claim every music: List<Sample> {
    if are_silent_in(@pauses, music) and @position > old @position {
      @position <= music.size
        and every sample in music[old @position..@position] { sample == silence }
    }
  }

  pause = @next_pause() else return
  if @position < pause.start { return }
  if @wanted > @delay {
    @padding += @wanted - @delay
    @delay = @wanted
  } else {
    skipped = min(@delay - @wanted, pause.end - @position)
    @position += skipped
    @delay -= skipped
  }
}

// Returns how much of that many samples to read, so that a change can't miss the start of a pause.
pub fn Playhead.readable(self, count: Size) -> Size {
  claim result <= count
  claim if @delay != @wanted and @next_pause() is some(pause) and pause.start > @position {
    @position + result == min(@position + count, pause.start)
  } else {
    result == count
  }

  pause = @next_pause() else return count
  if @delay == @wanted or pause.start <= @position {
    count
  } else {
    min(count, pause.start - @position)
  }
}

// Call this before each block, after `use_pause`. It moves the delay by a sample, unless the room
// is still behind with the earlier moves, or a pause is about to make the change exactly.
pub fn Playhead.slide(edit self, lateness: Duration) {
  claim identical(self, Playhead { ..old self, delay: @delay }) and (@delay - old @delay).abs() <= 1
  claim (@wanted - @delay).abs() <= (@wanted - old @delay).abs()

  // It never adds to an error that's over half a millisecond, and never waits for a smaller one.
  claim if lateness < -500us { @delay <= old @delay }
  claim if lateness > 500us { @delay >= old @delay }
  claim if lateness.abs() <= 500us and old @delay != @wanted and @next_pause() is none {
    @delay != old @delay
  }

  if @next_pause() is not none { return }
  if @wanted > @delay and lateness >= -urgent {
    @delay += 1
  } else if @wanted < @delay and lateness <= urgent {
    @delay -= 1
  }
}

// Moves past that much of the padding, and then that much of the timeline's sound.
pub fn Playhead.advance(edit self, padding: Size, sound: Size) {
  require padding <= @padding

  @padding -= padding
  @position += sound
}
