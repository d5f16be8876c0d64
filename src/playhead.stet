// Where one stream has got to in the timeline's sound, and how far it's held back. All lengths are
// in samples.
//
// A delay can't jump during the music, which would lose some or leave a gap. So it changes at once
// only in a pause, and otherwise slides as fast as the stream's corrections can follow.
import ./stream { urgent }

pub type Playhead {
  pub readonly position: Size,  // the next sample to read
  pub readonly padding: Size,   // the silence that's to be played before it
  pub readonly delay: Size,     // how late that sample will be played
  pub readonly wanted: Size,    // the delay that was asked for
}
  claim @padding == 0 or @padding <= @delay <= @wanted

// The stream's first sample is to be played at position `due`.
pub fn Playhead.new(due: Size, delay: Size) -> Playhead {
  Playhead { position: max(due - delay, 0), padding: max(delay - due, 0), delay, wanted: delay }
}

// Returns the position at which the stream's next sample is to be played, even if it's padding.
pub fn Playhead.due(self) -> Size { @position + @delay - @padding }

// `pause_length` takes a position and a count, and returns how much of that is a pause, from its
// start.
pub fn Playhead.hold_back(edit self, wanted: Size, pause_length: fn(Size, Size) -> Size) {
  @wanted = wanted
  if wanted > @delay and pause_length(@position, 1) > 0 {
    @padding += wanted - @delay
    @delay = wanted
  } else if wanted < @delay {
    unplayed = min(@padding, @delay - wanted)
    @padding -= unplayed
    @delay -= unplayed

    skipped = pause_length(@position, @delay - wanted)
    @position += skipped
    @delay -= skipped
  }
}

// Call this before each block. It moves the delay by a sample, unless the room is still behind with
// the earlier moves.
pub fn Playhead.slide(edit self, lateness: Duration) {
  if @wanted > @delay and lateness >= -urgent {
    @delay += 1
  } else if @wanted < @delay and lateness <= urgent {
    @delay -= 1
  }
}

// Moves past that much of the padding, and then that much of the timeline's sound.
pub fn Playhead.advance(edit self, padding: Size, sound: Size) {
  require padding <= @padding

  @padding -= padding
  @position += sound
}
