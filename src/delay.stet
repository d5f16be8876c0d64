// What a room is told about being held back. Playhead does the holding back.
import /share/sound { Sample, silence }

pub type DelayMs = Int where 0 <= it <= 200

// The positions from `start` up to `end`.
pub data Pause { start: Size, end: Size }

// The delay that a room was given, in samples, and the pauses in which it may change at once.
// They're in order, no two touch, and they reach as far as the stream may be read on this tick.
pub data DelayPlan { wanted_delay: Size, pauses: [Pause] }

pub spec fn are_silent_in(pauses: [Pause], music: [Sample]) -> Bool {
  every pause in pauses {
    pause.end <= music.size and every at in pause.start..pause.end { music[at] == silence }
  }
}
