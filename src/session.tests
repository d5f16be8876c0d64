import ./recordings { numbered_samples }

const music = Timeline { start: 5s, rate: 8000, length: 1_000_000 }

fn report(number: Size, played: wire.Count, missing: List<Size> = []) -> Report {
  Report { session: 7, number, played, missing }
}

// Runs until `end`, with a speaker that answers at once. Returns when the session had to end.
fn Session.run(edit self, from: Duration, end: Duration, offset_ms: Size = 0) -> Duration? {
  for tick in from / feed.tick_length..end / feed.tick_length {
    now = feed.tick_length * tick
    if @ending(now) is not none { return now }
    _ = @play(music, 500, now, DelayPlan { wanted_delay: 0, pauses: [] }, numbered_samples)
    if @ask(now) is some(ask) { @hear(report(ask.number, (now.ms() + offset_ms) * 8), now) }
  }

  none
}

test "a speaker is asked ten times a second, and plays once its clock is known" {
  var session = Session.new(7, 8000, 0s)
  expect session.run(0s, 3s) is none and not session.is_ready() and session.lateness() is none
  expect session.next_ask.number == 30
  expect session.run(3s, 6s) is none and session.is_ready()
  expect session.lateness() is some(lateness) and lateness.abs() < 10us
}

test "an ask covers the packets that should have arrived and aren't yet due" {
  var session = Session.new(7, 8000, 0s)
  _ = session.run(0s, 6s)
  expect session.ask(6s) == Ask { session: 7, number: 60, first: 32, end: 60 }
}

test "only the first answer to a recent ask counts" {
  var session = Session.new(7, 8000, 0s)
  for i in 0..12 { _ = session.ask(100ms * i) }
  session.hear(report(5, 0), 1.2s)
  session.hear(report(each(1, 4, 5, 12), 0), 2s)
  expect session.ending(4.2s) is none and session.ending(4.21s) == :silent
}

test "a speaker whose count jumps is corrected, or started again if it jumps too far" {
  var session = Session.new(7, 8000, 0s)
  _ = session.run(0s, 130s)
  if each(true, false) {
    expect session.run(130s, 170s, offset_ms: 200) is some(time) and time < 148s
    expect session.ending(148s) == :out_of_step
  } else {
    expect session.run(130s, 330s, offset_ms: 20) is none
    expect session.lateness() is some(lateness) and lateness.abs() < 1ms
  }
}

// Any longer, and the wait for the first late answer would be a silence of over three seconds.
type AnswerDelayMs = Int where 0 <= it <= 2900

test "a speaker that's heard from every three seconds isn't silent, however late its answers" (
  delay_ms: AnswerDelayMs,
) {
  var session = Session.new(7, 8000, 0s)
  _ = session.run(0s, 6s)
  for number in 60..200 {
    now = 100ms * number
    expect session.ending(now) is none
    _ = session.ask(now)
    answered = (now - 1ms * delay_ms) / 100ms
    if answered >= 60 { session.hear(report(answered, 800 * answered), now) }
  }
}
