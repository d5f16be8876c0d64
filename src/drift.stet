// Works out a speaker's clock from its reports, separating steady drift from network jitter.
//
// The speaker read its counter at some time between the question and the answer, so a quick round
// trip pins the time down, and a slow one only sets bounds on it. The line is drawn through the
// quickest, and they're chosen without looking at the count, so a wild count has no better chance
// than an honest one. Medians then place the line and find the wild counts, so one can't drag it.
//
// A speaker can also hiccup: its count jumps, and then goes on at its old speed. So drift is
// measured between jumps and never across one, and a jump moves the line without tilting it.
//
// And a network can get slower, perhaps in one direction only. So the meter remembers how quick it
// has been. While it's slower than that, the line goes on at its drift, and moves only as far as
// the slow reports prove it wrong.
//
// A count may also move in steps. A slip of one step isn't a jump, and the margin allows for it.
import sorted
import /share/sound { SampleRate }
import ./steps { StepFinder }

// The quickest reading in each period is kept, for about two minutes. That's long enough to measure
// drift to a few parts in a million, and short enough to follow a crystal as it warms up.
const period = 1s
const max_points = 120

const points_for_estimate = 3  // the fewest whose median survives a wild one
const points_for_drift = 10    // with fewer, a slope would be mostly jitter
const points_for_offset = 31   // more would be steadier, but slower to notice a jump

// While the drift is unknown, the line is level, so older points would leave it further behind.
const points_for_level_offset = 5

// Jitter can pass for jumps, and cut a few points into stretches that are too short for a slope.
// So between them, the stretches have to be as good as one of this length.
const shortest_stretch = 7s

// How far a poor crystal, off by 250 in a million, can stray while its drift is still unknown.
const unmeasured_drift = 2ms

// A slope that could be out by more than this is no better than taking the crystal to be right.
const useless_doubt = 500e-6

// A round trip this short isn't congested, however much shorter the others were.
const quick_round_trip = 1ms

// This many reports, or about three seconds of them, show what a typical round trip is.
const reports_for_round_trip = 30

// Rounding a count to a whole sample can't make a step this large, even at the lowest rate.
const smallest_jump = 300us

// How much a count can hide while it keeps time with the asks, and so doesn't show its step.
const unseen_step = 25ms

// No crystal keeps perfect time for this many points, even if the network does.
const points_for_any_slip = 60

pub data Reading { asked_at: Duration, answered_at: Duration, played: Size }

// All in seconds. `offset` is the sound that had been played, less the server's time.
data Point { time: F64, offset: F64, round_trip: F64 }

// A straight line from the server's time to the speaker's count.
pub type Estimate {
  rate: SampleRate,
  offset_at_zero: F64,
  step: F64,                 // how much shorter a count can be than an exact one, in seconds
  placed_at: F64,            // the time of the points that last said where the line is
  pub readonly drift: F64?,  // 0.0001 if the speaker is fast by 100 in a million, once it's known

  // If the network is slower one way than the other, no report shows it. This is how far off that
  // and the count's steps could put the line, and it's more while the line is new.
  pub readonly uncertainty: Duration,
} where uncertainty >= 0s

// Returns how many samples the speaker will have played by `time`.
pub fn Estimate.played_at(self, time: Duration) -> F64 {
  (@offset_at_zero + time.float_seconds() * (1.0 + (@drift else 0.0))) * F64(@rate)
}

// Returns how long after `time` the speaker's count will reach `count`. Wild reports can make that
// any size, so it stops at some years either way.
pub fn Estimate.time_until(self, count: Size, time: Duration) -> Duration {
  micros = (F64(count) - @played_at(time)) * 1e6 / F64(@rate)
  1us * micros.to_int_clamped(-(1 << 48), 1 << 48)
}

pub type DriftMeter {
  rate: SampleRate,
  steps: StepFinder,
  points: List<Point> = [],
  period_start: Duration = 0s,
  quickest: Point? = none,            // in the current period
  round_trips: List<F64> = [],        // of all the latest reports, and not just the quickest
  slow_beyond: F64 = F64.infinity(),  // a round trip, which only ever falls
  least_doubt: F64 = F64.infinity(),  // of any slope so far
  pub readonly estimate: Estimate? = none,
}

pub fn DriftMeter.new(rate: SampleRate) -> DriftMeter {
  DriftMeter { rate, steps: StepFinder.new(rate) }
}

pub fn DriftMeter.start_again(edit self) { self = DriftMeter.new(@rate) }

pub fn DriftMeter.add(edit self, reading: Reading) {
  require reading.asked_at <= reading.answered_at

  round_trip = reading.answered_at - reading.asked_at
  time = reading.asked_at + round_trip / 2
  if time < @period_start { return }  // Points have to stay in order.
  point = Point {
    time: time.float_seconds(),
    offset: F64(reading.played) / F64(@rate) - time.float_seconds(),
    round_trip: round_trip.float_seconds(),
  }

  @steps.add(reading.played)
  @round_trips.push(point.round_trip)
  if @round_trips.size > reports_for_round_trip { _ = @round_trips.remove(0) }

  if @quickest is some(quickest) {
    if time < @period_start + period {
      if point.round_trip < quickest.round_trip { @quickest = point }
      return
    }

    @keep(quickest)
  }

  @period_start = time
  @quickest = point
}

fn DriftMeter.keep(edit self, point: Point) {
  @points.push(point)
  if @points.size > max_points { _ = @points.remove(0) }
  if @points.size < points_for_estimate { return }
  @slow_beyond = min(@slow_beyond, @typical_round_trip() + quick_round_trip.float_seconds())
  step = @largest_step()
  line = @current_line(@measure_drift(step), step)

  // A coarse count can hide a whole step. It can also tilt the line by one across all its points.
  tilt = step * min(F64(points_for_offset) / F64(@points.size), 1.0)
  uncertainty = max(line.uncertainty, to_duration(step)) + to_duration(tilt)
  @estimate = Estimate { ..line, uncertainty }
}

// Returns how much shorter the count may be than an exact one.
fn DriftMeter.largest_step(self) -> F64 {
  sample = 1.0 / F64(@rate)
  if @steps.step() is some(step) { return F64(step - 1) * sample }

  // The count has kept perfect time, which an exact one can't do through jitter, or for long.
  has_jitter = @round_trips.any(other => (other - @round_trips[0]).abs() > sample)
  if has_jitter or @points.size >= points_for_any_slip { unseen_step.float_seconds() } else { 0.0 }
}

// The quickest report of a period is hardly ever slower than this, unless the network is.
fn DriftMeter.typical_round_trip(self) -> F64 {
  typical = median(@round_trips)
  if @points.size < points_for_drift { return typical }

  // A queue that comes in bursts can hold up most reports, and yet spare one in each period.
  min(typical, congested_beyond(median(@points.map(point => point.round_trip))))
}

fn DriftMeter.is_slow(self, point: Point) -> Bool { point.round_trip > @slow_beyond }

fn DriftMeter.measure_drift(edit self, step: F64) -> F64? {
  known = @estimate?.drift

  // The start of a queue isn't drift, so once there are enough slow points, they're used alone.
  slow_from = (@points.find_last_where(point => not @is_slow(point)) else -1) + 1
  is_slow_now = @points.size - slow_from >= points_for_drift
  points = alike(uncongested(@points[if is_slow_now { slow_from } else { 0 }..]))

  // Until the step is sure, a slip is taken for a jump, so that a jump is never taken for drift.
  sure_step = if @steps.is_sure() { step } else { 0.0 }
  Slope { drift, doubt } =
    steady_slope(points, sure_step, step + 1.0 / F64(@rate)) else return known
  if (is_slow_now or is_coarse(step)) and doubt > useless_doubt { return known }

  // Only the best slope so far is taken as it is. Another changes the drift as far as it proves it
  // wrong, allowing for a queue that's growing or shrinking, and for its doubt if that's far worse.
  var leeway = 0.0
  if doubt > @least_doubt {
    leeway = overall_slope(points, sure_step, point => point.round_trip).abs()
  }

  if doubt > 2.0 * @least_doubt { leeway += doubt }
  @least_doubt = min(@least_doubt, doubt)
  (known else drift).clamp(drift - leeway, drift + leeway)
}

fn DriftMeter.current_line(self, drift: F64?, step: F64) -> Estimate {
  count = if drift is none { points_for_level_offset } else { points_for_offset }
  var latest = @points.last_items(count)
  previous =
    @estimate else return fit_line(latest, drift, step, @rate).bounded_by(latest, is_fresh: true)

  // Older points stand in for congested ones, unless the line has had to leave them behind.
  trusted = @points.filter(point => {
    not @is_slow(point) and (point.time >= latest[0].time or not previous.is_ruled_out_by(point))
  })

  quick = uncongested(trusted)
  is_fresh = latest.count(point => not @is_slow(point)) >= points_for_estimate
  var line = if is_fresh {
    fit_line(quick.last_items(count), drift, step, @rate)
  } else {
    previous.continued(drift, step, measured_at: middle_time(@points))
  }

  // A median moves when most of its points have, and those are only the quick ones, which could
  // take any time to come. But even a slow point shows that a line is wrong, if it's further from
  // it than its round trip can explain. Once most of the latest are, only their newer half counts.
  if drift is not none and 2 * latest.count(point => line.is_ruled_out_by(point)) > latest.size {
    latest = latest[latest.size / 2..]
    newer = quick.filter(point => point.time >= latest[0].time)
    if newer.size >= points_for_estimate { line = fit_line(newer, drift, step, @rate) }
  }

  line.bounded_by(latest, is_fresh)
}

// Returns this line, going on at a newer drift. It turns no earlier than that was measured, or
// after hours of slow reports, the least change of drift would swing it by milliseconds.
fn Estimate.continued(self, drift: F64?, step: F64, measured_at: F64) -> Estimate {
  turn = (drift else 0.0) - (@drift else 0.0)
  offset_at_zero = @offset_at_zero - turn * max(@placed_at, measured_at)
  Estimate { ..self, offset_at_zero, step, drift, uncertainty: 0s }
}

fn Estimate.miss(self, point: Point) -> F64 {
  point.offset + @step / 2.0 - @offset_at_zero - (@drift else 0.0) * point.time
}

// How far from the point the speaker could really have been, either way.
fn Estimate.reach(self, point: Point) -> F64 { (point.round_trip + @step) / 2.0 }

// A line through coarse counts can itself be out by a step.
fn Estimate.is_ruled_out_by(self, point: Point) -> Bool {
  @miss(point).abs() > @reach(point) + @step + smallest_jump.float_seconds()
}

// The quick points may all be old. The latest ones, however slow, put the speaker within a band as
// wide as their round trips. So this moves the line into that band, and no further, since a queue
// could explain the rest. It may then be off by as much as it is from the band's far side.
fn Estimate.bounded_by(self, latest: [Point], is_fresh: Bool) -> Estimate {
  low = median(latest.map(point => @miss(point) - @reach(point)))
  high = median(latest.map(point => @miss(point) + @reach(point)))

  // Just after a coarse count slips, a line from fresh points is rightly a step from the band.
  slack = if is_fresh { @step } else { 0.0 }
  shift = max(low - slack, min(0.0, high + slack))
  lag = if @drift is none { unmeasured_drift } else { 0s }
  Estimate {
    ..self,
    offset_at_zero: @offset_at_zero + shift,
    placed_at: if shift == 0.0 { @placed_at } else { middle_time(latest) },
    uncertainty: max(@uncertainty, to_duration(max(shift - low, high - shift)) + lag),
  }
}

// Leaves out the periods in which even the quickest round trip was slow. A queue usually builds up
// in one direction only, which would look like a change in the speaker's clock.
fn uncongested(points: [Point]) -> List<Point> {
  if points.size < points_for_estimate { return points }
  good_round_trip = sorted_round_trips(points)[max(points.size / 4, points_for_estimate - 1)]
  points.filter(point => point.round_trip <= congested_beyond(good_round_trip))
}

// A queue that lasts becomes the usual thing, and its points are no longer left out. Then this
// leaves out the few that escaped it, since the step between the two kinds isn't drift. It takes a
// clear gap between their round trips, or the best points of a jittery network would go too.
fn alike(points: [Point]) -> List<Point> {
  round_trips = sorted_round_trips(points)
  var least = 0.0
  for i in 0..points.size / 2 {
    if round_trips[i + 1] > congested_beyond(round_trips[i]) { least = round_trips[i + 1] }
  }

  points.filter(point => point.round_trip >= least)
}

fn sorted_round_trips(points: [Point]) -> List<F64> {
  points.map(point => point.round_trip).sorted_by(seconds => seconds)
}

fn congested_beyond(round_trip: F64) -> F64 {
  max(2.0 * round_trip, quick_round_trip.float_seconds())
}

fn fit_line(recent: [Point], drift: F64?, step: F64, rate: SampleRate) -> Estimate {
  round_trips = recent.map(point => point.round_trip)
  round_trip = median(round_trips)

  // A line through only a few points is also tilted and moved by their jitter.
  jitter = round_trip - (round_trips.min() else panic("there are points"))
  roughness = if drift is none {
    unmeasured_drift
  } else if recent.size < points_for_offset {
    to_duration(jitter)
  } else {
    0s
  }

  offsets = recent.map(point => point.offset - (drift else 0.0) * point.time)
  Estimate {
    rate,
    offset_at_zero: if is_coarse(step) { coarse_offset(offsets, step) } else { median(offsets) },
    step,
    placed_at: middle_time(recent),
    drift,
    uncertainty: to_duration(round_trip) / 2 + roughness,
  }
}

// Counts are short by half a step on average. But one that keeps time with the asks can be short by
// nothing for minutes. So the line stays among the newest counts, and then no room is ever behind
// where it's thought to be, or over a step ahead. Those that have jumped wait for the median.
fn coarse_offset(offsets: [F64], step: F64) -> F64 {
  middle = offsets.sorted_by(offset => offset)[offsets.size / 2]
  near = offsets.filter(offset => (offset - middle).abs() <= 1.25 * step)
  newest = near.last_items(points_for_level_offset).sorted_by(offset => offset)
  (middle + step / 2.0).clamp(newest[0], newest[newest.size - 1])
}

fn middle_time(points: [Point]) -> F64 { points[points.size / 2].time }

fn to_duration(seconds: F64) -> Duration {
  Duration.from_float_seconds(seconds) else panic("each round trip was a Duration")
}

// `doubt` is how far out the drift could be, because of uneven round trips and rounded counts.
data Slope { drift: F64, doubt: F64 }

// Returns none if these points don't show it. A count that slips by `step` hasn't jumped, and any
// count may be short by `rounding`.
fn steady_slope(points: [Point], step: F64, rounding: F64) -> Slope? {
  if points.size < points_for_drift { return none }
  var usual = UsualChange {
    drift: median(slopes(points, 1, point => point.offset)),
    round_trip: points.map(point => point.round_trip).min() else panic("there are points"),
    step: 2.0 * step,  // A drift between neighbors can itself be out by a step each time.
  }

  // That drift is too rough to bridge a long gap between points, and a wild point cuts its stretch
  // in two. So the points are split again, with a better drift and without the wild ones.
  stretches = usual.split_at_jumps(points)
  usual.drift = average_slope(stretches, step) else usual.drift
  usual.step = step
  steady = usual.split_at_jumps(stretches.join([]))
  drift = try average_slope(steady, step)

  // A slope is taken between two points, which are at least half a stretch apart.
  jitter = points.sum(point => point.round_trip - usual.round_trip) / F64(points.size)
  Slope { drift, doubt: (4.0 * jitter + rounding) / steady.sum(weight).cbrt() }
}

fn is_coarse(step: F64) -> Bool { step > smallest_jump.float_seconds() }

// A slope's variance falls with the cube of the time that it's measured over.
fn weight(stretch: List<Point>) -> F64 {
  (stretch[stretch.size - 1].time - stretch[0].time).powi(3)
}

fn average_slope(stretches: [List<Point>], step: F64) -> F64? {
  total_weight = stretches.sum(weight)
  if total_weight < shortest_stretch.float_seconds().powi(3) { return none }
  sum = stretches.sum(
    stretch => weight(stretch) * overall_slope(stretch, step, point => point.offset)
  )
  sum / total_weight
}

// What to expect from one point to the next: the drift, a round trip with no jitter in it, and how
// much the rounding of their counts may differ.
data UsualChange { drift: F64, round_trip: F64, step: F64 }

// Only neighbors are compared, since a change of speed also takes points far from the line in time.
fn UsualChange.is_jump(self, from: Point, to: Point) -> Bool {
  unexplained = to.offset - from.offset - @drift * (to.time - from.time)
  jitter = (from.round_trip - @round_trip) + (to.round_trip - @round_trip)
  unexplained.abs() > max(smallest_jump.float_seconds(), jitter + 1.05 * @step)
}

// Leaves out any point that would be alone in its stretch.
fn UsualChange.split_at_jumps(self, points: [Point]) -> List<List<Point>> {
  var stretches = List<List<Point>>(), start = 0
  for end in 1..=points.size {
    if end < points.size and not @is_jump(points[end - 1], points[end]) { continue }
    if end - start > 1 { stretches.push(points[start..end]) }
    start = end
  }

  stretches
}

// Theil's method: each point in the older half is paired with one in the newer half. But a coarse
// count puts every pair out by part of a step, so those are further apart, and are averaged, since
// their median would always be a whole number of steps.
fn overall_slope(points: [Point], step: F64, height: fn(Point) -> F64) -> F64 {
  if not is_coarse(step) {
    return median(slopes(points, points.size.ceil_div(2), height))
  }

  pairs = points.size.ceil_div(6)
  slopes(points, points.size - pairs, height).sum() / F64(pairs)
}

// Returns the slope from each point to the one that's `gap` points later.
fn slopes(points: [Point], gap: Size, height: fn(Point) -> F64) -> List<F64> {
  List.filled_by(points.size - gap, i => {
    (height(points[i + gap]) - height(points[i])) / (points[i + gap].time - points[i].time)
  })
}

fn median(values: [F64]) -> F64 {
  middle = sorted.quantiles(values, [0.5]) else panic("there are values, and none is NaN")
  middle[0]
}
