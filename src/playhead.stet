// Where one stream has got to in the timeline's sound, and how far it's held back. All lengths are
// in samples.
//
// A delay can't jump during the music, which would lose some or leave a gap. So it changes at once
// only in a pause, and otherwise slides as fast as the stream's corrections can follow.
import /share/sound { Sample, silence }
import ./stream { urgent }

pub type Playhead {
  pub readonly position: Size,  // the next sample to read
  pub readonly padding: Size,   // the silence that's to be played before it
  pub readonly delay: Size,     // how late that sample will be played
  pub readonly wanted: Size,    // the delay that was asked for
}
  claim @padding == 0 or @padding <= @delay <= @wanted

// A claim can't name a callback's calls, so they all go through here.
fn measure_pause(start: Size, count: Size, pause_length: fn(Size, Size) -> Size) -> Size {
  pause_length(start, count)
}

// Whether each pause so far was a silent part of this music.
pub spec fn pauses_are_of(music: [Sample]) -> Bool {
  every measure_pause(start, _, _) returned length {
    start + length <= music.size
      and every sample in music[start..start + length] { sample == silence }
  }
}

// The stream's first sample is to be played at position `due`.
pub fn Playhead.new(due: Size, delay: Size) -> Playhead {
  claim result.due() == due and result.delay == delay and result.wanted == delay

  Playhead { position: max(due - delay, 0), padding: max(delay - due, 0), delay, wanted: delay }
}

// Returns the position at which the stream's next sample is to be played, even if it's padding.
pub fn Playhead.due(self) -> Size { @position + @delay - @padding }

// `pause_length` takes a position and a count, and returns how much of that is a pause, from its
// start.
pub fn Playhead.hold_back(edit self, wanted: Size, pause_length: fn(Size, Size) -> Size) {
  // What the stream has already is still on time, so the room isn't put out of step.
  claim @due() == (old self).due()
  claim @wanted == wanted and min(old @delay, wanted) <= @delay <= max(old @delay, wanted)

  // A pause that's long enough makes the whole change, and music makes none of it.
  claim if every measure_pause(_, count, _) returned length { length == count } { @delay == wanted }
  claim if every measure_pause(_, _, _) returned length { length == 0 } {
    @position == old @position and @padding <= old @padding
  }

  // Only silence is skipped.
  claim @position >= old @position
  claim every music: List<Sample> {
    if pauses_are_of(music) and @position > old @position {
      @position <= music.size
        and every sample in music[old @position..@position] { sample == silence }
    }
  }

  @wanted = wanted
  if wanted > @delay and measure_pause(@position, 1, pause_length) > 0 {
    @padding += wanted - @delay
    @delay = wanted
  } else if wanted < @delay {
    unplayed = min(@padding, @delay - wanted)
    @padding -= unplayed
    @delay -= unplayed

    skipped = measure_pause(@position, @delay - wanted, pause_length)
    @position += skipped
    @delay -= skipped
  }
}

// Call this before each block. It moves the delay by a sample, unless the room is still behind with
// the earlier moves.
pub fn Playhead.slide(edit self, lateness: Duration) {
  claim identical(self, Playhead { ..old self, delay: @delay }) and (@delay - old @delay).abs() <= 1
  claim (@wanted - @delay).abs() <= (@wanted - old @delay).abs()

  // It never adds to an error that's over half a millisecond, and never waits for a smaller one.
  claim if lateness < -500us { @delay <= old @delay }
  claim if lateness > 500us { @delay >= old @delay }
  claim if lateness.abs() <= 500us and old @delay != @wanted { @delay != old @delay }

  if @wanted > @delay and lateness >= -urgent {
    @delay += 1
  } else if @wanted < @delay and lateness <= urgent {
    @delay -= 1
  }
}

// Moves past that much of the padding, and then that much of the timeline's sound.
pub fn Playhead.advance(edit self, padding: Size, sound: Size) {
  require padding <= @padding

  @padding -= padding
  @position += sound
}
