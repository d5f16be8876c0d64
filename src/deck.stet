// Where the music has got to, and how far it has faded. All lengths are in samples.

// A part of the music, such as one file.
pub data Passage { start: Size, end: Size } where start < end

pub type Motion =
  | paused
  | starting  // It's about to begin, with no fade.
  | playing   // It's fading in, or at full level.
  | fading_out(next: Passage?)

pub type Deck {
  music: Passage,
  pub readonly full: Size,   // the level outside a fade, and so also a fade's length
  pub readonly place: Size,  // the next sample of the music
  pub readonly stop: Size,   // It pauses by itself when it gets here.
  pub readonly level: Size = 0,
  pub readonly motion: Motion = :paused,
}
  claim @place < @stop and @level <= @full
  claim if @motion is :paused | :starting { @level == 0 }
  claim if @motion is :fading_out(_) { @level > 0 }

pub fn Deck.new(music: Passage, fade_length: Size) -> Deck {
  claim result.is_paused() and result.place == music.start

  Deck { music, full: fade_length, place: music.start, stop: music.end }
}

pub fn Deck.is_paused(self) -> Bool { @motion is :paused }

pub fn Deck.pause(edit self) {
  claim identical(self, Deck { ..old self, motion: @motion })

  @motion = if @level == 0 { :paused } else { :fading_out(none) }
}

pub fn Deck.play(edit self, is_at_file_start: Bool) {
  claim identical(self, Deck { ..old self, motion: @motion }) and not @is_paused()

  @motion = if @level == 0 and is_at_file_start { :starting } else { :playing }
}

// Fades out any music, and then plays the passage.
pub fn Deck.choose(edit self, passage: Passage) {
  if @level == 0 { @start(passage) } else { @motion = :fading_out(passage) }
}

fn Deck.start(edit self, passage: Passage) {
  self = Deck { ..self, place: passage.start, stop: passage.end, level: 0, motion: :starting }
}

// Returns how much music it will play in one run, before it pauses or starts another passage.
pub fn Deck.run_length(self) -> Size {
  match @motion {
    :paused => 0
    :starting | :playing => @stop - @place
    :fading_out(_) => min(@stop - @place, @level)
  }
}

// Returns the level that far into the run.
pub fn Deck.level_after(self, count: Size) -> Size {
  require count <= @run_length()

  match @motion {
    :paused => 0
    :starting => @full
    :playing => min(@level + count, @full)
    :fading_out(_) => @level - count
  }
}

// Returns the deck as it will be that much later, if it's left alone.
pub fn Deck.after(self, count: Size) -> Deck {
  claim result.full == @full
  claim if count == 0 or @is_paused() { result == self }

  // A run is the music in order, at the levels that were promised.
  claim if count < @run_length() {
    not result.is_paused()
      and result.place == @place + count
      and result.level_after(0) == @level_after(count)
  }

  // A pause waits at the sample after the last one that was played, unless the music stopped first.
  claim if @motion is :fading_out(none) and count >= @level {
    result.is_paused()
      and if @place + @level < @stop { result.place == @place + @level and result.stop == @stop }
  }

  first = min(count, @run_length())
  deck = @after_playing(first)

  // Only a fade-out can lead into another run, so there are never more than two.
  deck.after_playing(min(count - first, deck.run_length()))
}

// Returns how long it will play, if it's left alone.
pub fn Deck.length_before_pause(self) -> Size {
  claim every count: Size { @after(count).is_paused() == (count >= result) }

  @run_length() + @after_playing(@run_length()).run_length()
}

fn Deck.after_playing(self, count: Size) -> Deck {
  require count <= @run_length()

  if count == 0 { return self }
  place = @place + count
  if count < @run_length() {
    motion: Motion = if @motion is :starting { :playing } else { @motion }
    return Deck { ..self, place, level: @level_after(count), motion }
  }

  var deck = Deck.new(@music, @full)
  if @motion is :fading_out(some(passage)) {
    deck.start(passage)
  } else if place < @stop {
    deck = Deck { ..deck, place, stop: @stop }
  } else if place < @music.end {
    deck.place = place
  }

  deck
}

// It makes no difference where the time is cut, and so where a room's blocks begin.
pub proof fn waits_add_up(deck: Deck, first: Size, second: Size, total: Size) {
  require total == first + second
  claim deck.after(first).after(second) == deck.after(total)
}
