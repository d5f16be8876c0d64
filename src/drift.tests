import random { Rng }
import ./estimate { level_line_error }

const rate = 48_000

// A speaker that had played 7 seconds when the server started.
fn true_count(drift_ppm: Int, time: Duration) -> F64 {
  (7.0 + time.float_seconds() * (1.0 + F64(drift_ppm) / 1e6)) * F64(rate)
}

fn reading(drift_ppm: Int, asked_at: Duration, out: Duration, back: Duration) -> Reading {
  played = true_count(drift_ppm, asked_at + out).to_int(0, 1 << 48) else panic("out of range")
  Reading { asked_at, answered_at: asked_at + out + back, played }
}

// Takes 1 ms, plus 5 ms of jitter on average, with a long tail.
fn delay(edit rng: Rng) -> Duration {
  1ms + (Duration.from_float_seconds(-0.005 * (1.0 - rng.float()).ln()) else panic("infinite"))
}

fn error_in_ms(meter: DriftMeter, drift_ppm: Int, time: Duration) -> F64 {
  estimate = meter.estimate else panic("no estimate")
  (estimate.played_at(time) - true_count(drift_ppm, time)).abs() * 1000.0 / F64(rate)
}

test "steady drift is found through jitter" {
  drift_ppm = each(-300, 0, 42)
  var meter = DriftMeter.new(rate), rng = random.new(each(1, 2, 3))
  for i in 0..6000 {
    meter.add(reading(drift_ppm, 100ms * i, delay(edit rng), delay(edit rng)))
    if i < 1200 { continue }
    expect meter.estimate?.drift is some(drift) and (drift * 1e6 - F64(drift_ppm)).abs() < 10.0
    expect error_in_ms(meter, drift_ppm, 100ms * i) < 0.7
  }
}

test "there's no estimate for the first three seconds" {
  var meter = DriftMeter.new(rate)
  for i in 0..=30 {
    expect meter.estimate is none
    meter.add(reading(0, 100ms * i, 1ms, 1ms))
  }

  expect meter.estimate?.uncertainty == 1ms + level_line_error
  expect error_in_ms(meter, 0, 4s) < 0.03
}

test "one wild count changes nothing, even if it came quickest" (wild_at: u8, played: Size) {
  var meter = DriftMeter.new(rate)
  for i in 0..400 {
    honest = reading(0, 100ms * i, 1ms, 1ms)
    meter.add(
      if i == wild_at { Reading { ..reading(0, 100ms * i, 0s, 0s), played } } else { honest }
    )
    if meter.estimate is not none { expect error_in_ms(meter, 0, 100ms * i) < 0.1 }
  }
}

// Returns the line's worst error in a speaker's first minute, on a jittery network.
fn worst_error_in_ms(wild_at: u8, played: Size, seed: u64) -> F64 {
  var meter = DriftMeter.new(rate), rng = random.new(seed), worst = 0.0
  for i in 0..600 {
    honest = reading(100, 100ms * i, delay(edit rng), delay(edit rng))
    meter.add(
      if i == wild_at { Reading { ..reading(100, 100ms * i, 1ms, 1ms), played } } else { honest }
    )
    if meter.estimate is not none { worst = max(worst, error_in_ms(meter, 100, 100ms * i)) }
  }

  worst
}

test "through jitter too, one wild count never takes the line far from the speaker" (
  wild_at: u8,
  played: Size,
  seed: u64,
) {
  expect worst_error_in_ms(wild_at, played, seed) < 6.0
}

test "drift isn't taken from the scraps that jitter and a wild count leave of ten points" {
  expect worst_error_in_ms(107, 0, 13_394_541_201_877_538_875) < 3.0
}

test "a minute of congestion in one direction isn't taken for drift" {
  var meter = DriftMeter.new(rate), rng = random.new(4)
  for i in 0..3000 {
    queue = if 1500 <= i < 2100 { 80ms } else { 0s }
    meter.add(reading(100, 100ms * i, delay(edit rng), delay(edit rng) + queue))
    if i >= 1200 { expect error_in_ms(meter, 100, 100ms * i) < 1.0 }
  }
}

test "the gap that congestion leaves isn't usually taken for a jump, which would cost accuracy" {
  var total_ppm = 0.0
  for seed in 0..100 {
    var meter = DriftMeter.new(rate), rng = random.new(u64(seed)), worst_ppm = 0.0
    for i in 0..3000 {
      queue = if 1500 <= i < 2100 { 80ms } else { 0s }
      meter.add(reading(0, 100ms * i, delay(edit rng), delay(edit rng) + queue))
      if i < 1200 { continue }
      worst_ppm = max(worst_ppm, (meter.estimate?.drift else panic("no drift")).abs() * 1e6)
    }

    total_ppm += worst_ppm
  }

  expect total_ppm / 100.0 < 14.5
}

test "any readings, in any order, give a finite line" (readings: List<(u8, u8, Size)>) {
  var meter = DriftMeter.new(rate), time = 0s
  for (pause, round_trip, played) in readings {
    time += 100ms * Int(pause)
    meter.add(Reading { asked_at: time - 100ms * Int(round_trip), answered_at: time, played })
    if meter.estimate is some(estimate) { expect estimate.played_at(time).abs() < F64.infinity() }
  }
}

test "on a fast network, drift is known after ten seconds, however uneven the round trips" {
  var meter = DriftMeter.new(rate)
  for i in 0..=100 {
    each_way = if i < 30 { 20us } else { 150us }
    meter.add(reading(100, 100ms * i + 1ms * (i / 10), each_way, each_way))
  }

  expect meter.estimate?.drift is some(drift) and (drift * 1e6 - 100.0).abs() < 10.0
}

type DriftPpm = Int where -400 <= it <= 400
type Tenths = Int where 0 <= it <= 600

// The count jumps by `ms`, this many tenths of a second after the hiccup before.
data Hiccup { after: Tenths, ms: i8 }
type Hiccups = List<Hiccup> where it.size <= 6

// Extra delay each way, in so many seconds of every ten, from one second until another.
data Congestion { from: Int, until: Int, seconds_in_ten: Int, out: Duration, back: Duration = 0s }

fn Congestion.is_on(self, second: Int) -> Bool {
  @from <= second < @until and second % 10 < @seconds_in_ten
}

// A speaker on a network that's quiet unless it's congested, and the meter that hears its reports.
type Trial {
  rng: Rng,
  drift_ppm: Int,
  congestion: Congestion? = none,
  step: Int = 1,  // It rounds its count down to a multiple of this.
  meter: DriftMeter = DriftMeter.new(rate),
  now: Duration = 0s,
  gained: F64 = 0.0,  // in seconds, by everything but a drift of `drift_ppm` since the start
}

fn Trial.count_at(self, time: Duration) -> F64 {
  true_count(@drift_ppm, time) + @gained * F64(rate)
}

fn Trial.run(edit self, tenths: Int) {
  for _ in 0..tenths {
    var out = 1us * (50 + @rng.below(200)), back = 1us * (50 + @rng.below(200))
    if @congestion is some(queue) and queue.is_on(@now.seconds()) {
      out += queue.out
      back += queue.back
    }

    count = @count_at(@now + out).to_int(0, 1 << 48) else panic("out of range")
    played = count - count % @step
    @meter.add(Reading { asked_at: @now, answered_at: @now + out + back, played })
    @now += 100ms
  }
}

fn Trial.change_speed(edit self, ppm: Int) {
  @drift_ppm += ppm
  @gained -= @now.float_seconds() * F64(ppm) / 1e6
}

fn Trial.drift_error_in_ppm(self) -> F64 {
  ((@meter.estimate?.drift else panic("no drift")) * 1e6 - F64(@drift_ppm)).abs()
}

fn Trial.error_in_ms(self) -> F64 {
  estimate = @meter.estimate else panic("no estimate")
  (estimate.played_at(@now) - @count_at(@now)).abs() * 1000.0 / F64(rate)
}

// Call this just after a jump. The drift has to be right throughout, and the line after 20 seconds.
fn Trial.expect_recovery(edit self, tenths: Int) {
  for tenth in 1..=tenths {
    @run(1)
    expect @drift_error_in_ppm() <= 10.0
    if tenth >= 200 { expect @error_in_ms() < 0.25 }
  }
}

test "hiccups move the line to where the speaker is, and never tilt it" (
  hiccups: Hiccups,
  drift_ppm: DriftPpm,
  seed: u64,
) {
  var trial = Trial { rng: random.new(seed), drift_ppm }
  trial.run(200)
  for hiccup in hiccups {
    trial.expect_recovery(hiccup.after)
    trial.gained += F64(hiccup.ms) / 1000.0
  }

  trial.expect_recovery(1500)
}

test "drift stays known when hiccups come too often to measure it again" {
  var trial = Trial { rng: random.new(1), drift_ppm: 100 }
  trial.run(300)
  for _ in 0..80 {
    trial.gained -= 0.002
    trial.run(25)
    expect trial.drift_error_in_ppm() <= 10.0
  }
}

type SmallJumpMicros = Int where -1000 <= it <= 1000

test "after two minutes, not even a jump that's too small to notice passes for drift" (
  micros: SmallJumpMicros,
  drift_ppm: DriftPpm,
  seed: u64,
) {
  var trial = Trial { rng: random.new(seed), drift_ppm }
  trial.run(1200)
  trial.gained += F64(micros) / 1e6
  trial.expect_recovery(1500)
}

test "a small jump between two rather slow round trips is noticed" {
  var trial = Trial { rng: random.new(6), drift_ppm: 0 }
  trial.run(1200)
  trial.gained -= 644e-6
  trial.expect_recovery(1500)
}

test "a change of speed is followed, however sharp, and even if it comes with a jump" (
  change_ppm: i16,
  jump_ms: i8,
  seed: u64,
) {
  var trial = Trial { rng: random.new(seed), drift_ppm: 0 }
  trial.run(1300)
  trial.change_speed(change_ppm)
  trial.gained += F64(jump_ms) / 1000.0
  trial.run(1500)
  expect trial.drift_error_in_ppm() <= 5.0 and trial.error_in_ms() < 0.25
}

type LargeJumpMs = Int where 25 <= it <= 500

// Returns how many ms the line has moved, at each report after the count jumps on a jittery
// network. The jump is undone after `lasts`, and in `slow_seconds` of every ten the answers wait in
// a queue.
fn shifts_after_jump(ms: Int, lasts: Duration, slow_seconds: Int, seed: u64) -> List<F64> {
  var meter = DriftMeter.new(rate), rng = random.new(seed), shifts = List<F64>()
  for i in 0..1900 {
    now = 100ms * i
    queue = if now.seconds() % 10 < slow_seconds { 8ms } else { 0s }
    var heard = reading(100, now, delay(edit rng), delay(edit rng) + queue)
    if 130s <= now < 130s + lasts { heard.played += ms * rate / 1000 }
    meter.add(heard)
    if now < 130s { continue }
    line = (meter.estimate else panic("no estimate")).played_at(now)
    shifts.push((line - true_count(100, now)) * 1000.0 / F64(rate))
  }

  shifts
}

type SlowSeconds = Int where 0 <= it <= 4

test "a jump is believed within 20 seconds, even if many of those seconds are congested" (
  size: LargeJumpMs,
  is_stall: Bool,
  slow_seconds: SlowSeconds,
  seed: u64,
) {
  ms = if is_stall { -size } else { size }
  for shift in shifts_after_jump(ms, lasts: 1h, slow_seconds, seed)[200..] {
    expect (shift - F64(ms)).abs() < 7.0
  }
}

test "ten seconds of wild reports that agree with each other aren't believed" (
  size: LargeJumpMs,
  is_stall: Bool,
  seed: u64,
) {
  ms = if is_stall { -size } else { size }
  for shift in shifts_after_jump(ms, lasts: 10s, slow_seconds: 0, seed) { expect shift.abs() < 3.0 }
}

test "neither the start of a queue that lasts for minutes nor its end passes for drift" {
  congestion = Congestion { from: each(30, 49, 130), until: 300, seconds_in_ten: 10, out: 13ms }
  var trial = Trial { rng: random.new(1), drift_ppm: 100, congestion }
  trial.run(300)
  for _ in 0..420 {
    trial.run(10)
    expect trial.drift_error_in_ppm() <= 10.0
  }
}

// Returns a number below `2^bits`, with small ones about as likely as large ones.
fn any_size(edit rng: Rng, bits: Int) -> Int { rng.below(2 << rng.below(bits)) }

fn any_congestion(edit rng: Rng) -> Congestion {
  from = any_size(edit rng, 8)
  Congestion {
    from,
    until: from + rng.below(200),
    seconds_in_ten: min(1 + rng.below(20), 10),
    out: 1ms * any_size(edit rng, 8) * rng.below(2),
    back: 1ms * any_size(edit rng, 8) * rng.below(2),
  }
}

test "whatever the congestion, the line is as close as it says, from 20 seconds after any jump" {
  set_time_limit(120s)
  var rng = random.new(u64(each(0..500)))
  congestion = any_congestion(edit rng)
  jump_at = congestion.from + rng.below(100) - 20
  jump_ms = any_size(edit rng, 9) * (rng.below(3) - 1)
  drift_ppm = rng.below(501) - 250  // as much as `level_line_error` allows for
  var trial = Trial { rng, drift_ppm, congestion }
  for second in 0..congestion.until + 130 {
    if second == jump_at { trial.gained += F64(jump_ms) / 1000.0 }
    trial.run(10)
    if jump_ms != 0 and jump_at <= second < jump_at + 19 { continue }
    estimate = trial.meter.estimate else continue
    expect trial.error_in_ms() <= estimate.uncertainty.float_seconds() * 1000.0 + 0.25
  }
}

// How a queue's length varies, up to its longest.
type Shape = steady | growing | in_stages | filling_and_emptying | at_random

fn Shape.share(self, second: Int, seconds: Int, edit rng: Rng) -> F64 {
  match self {
    :steady => 1.0
    :growing => F64(second) / F64(seconds)
    :in_stages => F64(1 + second / 100 % 4) / 4.0
    :filling_and_emptying => F64(1 + second % 47) / 47.0
    :at_random => 0.2 + 0.8 * rng.float()
  }
}

fn Trial.run_slowed(edit self, tenths: Int, out: Duration, back: Duration) {
  @congestion = Congestion { from: 0, until: 1_000_000, seconds_in_ten: 10, out, back }
  @run(tenths)
}

fn Trial.margin_in_ms(self) -> F64 {
  (@meter.estimate else panic("no estimate")).uncertainty.float_seconds() * 1000.0
}

fn scaled(time: Duration, share: F64) -> Duration {
  Duration.from_float_seconds(time.float_seconds() * share) else panic("out of range")
}

test "however a network slows, and for however long, the line stays with a steady clock" {
  set_time_limit(120s)
  shape = each(Shape.all)
  var rng = random.new(u64(each(0..40)))
  usual = 1ms * any_size(edit rng, 5) * rng.below(2)
  (some_delay, other_delay) = (2ms + 1ms * any_size(edit rng, 8), 1ms * any_size(edit rng, 8))
  (out, back) = [(some_delay, 0s), (0s, some_delay), (some_delay, other_delay)][rng.below(3)]
  seconds = 60 + rng.below(1200)
  var trial = Trial { rng: random.new(u64(rng.below(1 << 30))), drift_ppm: rng.below(501) - 250 }
  trial.run_slowed(1200 + rng.below(1200), usual, usual)
  for second in 0..seconds + 150 {
    share = if second < seconds { shape.share(second, seconds, edit rng) } else { 0.0 }
    trial.run_slowed(10, usual + scaled(out, share), usual + scaled(back, share))
    expect trial.error_in_ms() <= 1.5
    expect trial.error_in_ms() <= trial.margin_in_ms() + 0.25
  }
}

test "a steady queue doesn't move the line either if it begins before the drift is well known" {
  set_time_limit(120s)
  second = each(4, 7, 9, 12, 20, 40)
  (out, back) = each((80ms, 0s), (0s, 80ms), (20ms, 20ms), (0s, 3ms))
  var trial = Trial { rng: random.new(u64(second)), drift_ppm: each(-250, 80) }
  trial.run(10 * second)

  // The line is level until there are enough reports for a drift.
  trial.run_slowed(300, out, back)
  for _ in 0..1200 {
    trial.run(10)
    expect trial.error_in_ms() <= 1.0
  }
}

test "what slow reports have proved isn't forgotten when they get slower still" {
  var trial = Trial { rng: random.new(1), drift_ppm: 100 }
  trial.run(1300)
  trial.gained -= 0.03
  trial.run_slowed(10 * each(35, 200), 0s, 10ms)
  for second in 0..260 {
    expect trial.error_in_ms() <= 0.5
    trial.run_slowed(10, 0s, if second < 20 or 25 <= second < 200 { 200ms } else { 0s })
  }
}

test "a few seconds of quicker reports are trusted, and remembered when the queue comes back" {
  var trial = Trial { rng: random.new(1), drift_ppm: 100 }
  trial.run_slowed(1300, 0s, 40ms)
  expect trial.error_in_ms() > 19.0
  trial.run_slowed(60, 0s, 0s)
  for _ in 0..400 {
    expect trial.error_in_ms() <= 0.5
    trial.run_slowed(10, 0s, 40ms)
  }
}

// Half of these fit the time between two asks exactly, so the count can keep step with the asks for
// minutes, just as a perfect clock's would.
fn any_coarse_trial(seed: Int) -> Trial {
  var rng = random.new(u64(seed))
  fitting = [32, 64, 96, 240, 480, 800, 960, 1200]
  step = if rng.below(2) == 0 { fitting[rng.below(fitting.size)] } else { 2 + rng.below(1199) }
  drift_ppm = any_size(edit rng, 8) * (2 * rng.below(2) - 1)
  gained = rng.float()
  Trial { rng, drift_ppm, step, gained }
}

fn Trial.step_in_ms(self) -> F64 { F64(@step) * 1000.0 / F64(rate) }

// A room has to be within a step and 1 ms of the others. They, and the wait for a lull, may take up
// that millisecond.
fn Trial.expect_within_a_step(self) {
  expect @error_in_ms() <= min(@step_in_ms(), @margin_in_ms()) + 0.25
}

fn Trial.expect_drift_within_a_step_a_minute(self) {
  expect @drift_error_in_ppm() <= max(@step_in_ms() * 1000.0 / 60.0, 2.0)
}

test "whatever its steps, a count gives the drift to a step a minute, and the line to a step" {
  set_time_limit(120s)
  var trial = any_coarse_trial(each(0..300))
  trial.run(1200)
  for _ in 0..400 {
    trial.expect_drift_within_a_step_a_minute()
    trial.expect_within_a_step()
    trial.run(10)
  }
}

test "whatever its steps and the congestion, the margin covers what they hide from the start" {
  set_time_limit(120s)
  var trial = any_coarse_trial(each(300..500))
  congestion = any_congestion(edit trial.rng)
  trial.congestion = congestion
  trial.run(40)
  for _ in 0..congestion.until + 130 {
    expect trial.error_in_ms() <= trial.margin_in_ms() + 0.25
    trial.run(10)
  }
}

test "a jump of more than two steps is believed within 20 seconds, and isn't taken for drift" {
  set_time_limit(120s)
  var trial = any_coarse_trial(each(500..700))
  trial.run(1200 + trial.rng.below(1200))
  jump_ms = max(trial.step_in_ms(), 0.5) * (2.01 + F64(any_size(edit trial.rng, 8)) / 16.0)
  trial.gained += jump_ms / 1000.0 * F64(2 * trial.rng.below(2) - 1)
  for second in 1..150 {
    trial.run(10)
    trial.expect_drift_within_a_step_a_minute()
    if second >= 20 { trial.expect_within_a_step() }
  }
}

test "a steady queue doesn't take the line far from a coarse count either" {
  set_time_limit(120s)
  step = each(64, 256, 480, 1024)
  (out, back) = each((80ms, 0s), (0s, 80ms), (20ms, 20ms))
  var trial = Trial { rng: random.new(1), drift_ppm: -80, step }
  trial.run(1300)
  for _ in 0..1200 {
    trial.run_slowed(10, out, back)
    expect trial.error_in_ms() <= min(2.0 * trial.step_in_ms(), trial.margin_in_ms())
  }
}

test "an exact count isn't taken for a coarse one, even if its clock is perfect" (seed: u64) {
  var trial = Trial { rng: random.new(seed), drift_ppm: 0 }
  trial.run(40)
  expect trial.margin_in_ms() < 2.3
  trial.run(700)
  expect trial.margin_in_ms() < 0.3 and trial.error_in_ms() < 0.1
}

test "a count that keeps perfect time for a minute may be coarse, however even the network is" {
  var meter = DriftMeter.new(rate)
  for i in 0..650 {
    meter.add(Reading { asked_at: 100ms * i, answered_at: 100ms * i + 1ms, played: 4800 * i })
  }

  expect meter.estimate is some(estimate) and estimate.uncertainty >= 25ms
}

test "ten seconds of wild reports aren't believed from a coarse count either" {
  var trial = any_coarse_trial(each(700..740))
  trial.run(1300)
  trial.gained -= 0.5
  trial.run(100)
  trial.gained += 0.5
  for _ in 0..40 {
    trial.expect_within_a_step()
    trial.run(10)
  }
}
