const fade = 10
const hymn = Passage { start: 100, end: 130 }

fn new_deck() -> Deck { Deck.new(Passage { start: 0, end: 200 }, fade) }

// It has played 50 samples.
fn playing() -> Deck {
  var deck = new_deck()
  deck.play(is_at_file_start: true)
  deck.after(50)
}

// Returns the place and the level of the sample that's heard that much later, or none for a pause.
fn Deck.sound(self, count: Size) -> (Int, Int)? {
  deck = @after(count)
  if deck.is_paused() { none } else { (deck.place, deck.level_after(0)) }
}

test "it starts paused, plays the music once, and waits at the start again" {
  expect new_deck().after(1000) == new_deck() and new_deck().is_paused()
  expect playing().sound(0) == (50, fade) and playing().sound(149) == (199, fade)
  expect playing().after(each(150, 1000)) == new_deck()
}

test "a pause fades out, and playing fades in from the next sample" {
  var deck = playing()
  deck.pause()
  expect [deck.sound(0), deck.sound(9), deck.sound(10)] == [(50, 10), (59, 1), none]
  deck = deck.after(1000)
  deck.play(is_at_file_start: false)
  expect [deck.sound(0), deck.sound(9), deck.sound(11)] == [(60, 0), (69, 9), (71, 10)]
}

test "a chosen passage follows the fade at full level, and stops without one" {
  var deck = playing()
  deck.choose(hymn)
  expect [deck.sound(9), deck.sound(10), deck.sound(39)] == [(59, 1), (100, 10), (129, 10)]
  deck = deck.after(40)
  expect deck.is_paused() and deck.place == 130 and deck.stop == 200
}

test "a fade that's replaced goes on from its level, and its passage is forgotten" {
  var deck = playing()
  deck.choose(hymn)
  deck = deck.after(4)
  deck.play(is_at_file_start: each(false, true))
  expect [deck.sound(0), deck.sound(3), deck.sound(100)] == [(54, 6), (57, 9), (154, 10)]
}

test "a fade is cut short where the music stops" {
  var deck = new_deck()
  deck.choose(hymn)
  deck = deck.after(27)
  var other = copy deck
  deck.pause()
  expect deck.sound(2) == (129, 8) and deck.sound(3) is none and deck.after(3).place == 130
  other.choose(Passage { start: 0, end: 200 })
  expect [other.sound(2), other.sound(3)] == [(129, 8), (0, 10)]
}

test "music that hasn't sounded yet has nothing to fade" {
  var deck = new_deck()
  deck.choose(hymn)
  deck.pause()
  expect deck.is_paused() and (deck.place, deck.stop) == (100, 130)
}
