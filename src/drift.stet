// Works out a speaker's clock from its reports, separating steady drift from network jitter.
//
// The speaker read its counter at some time between the question and the answer, so a quick round
// trip pins the time down, and a slow one only sets bounds on it. The line is drawn through the
// quickest, and they're chosen without looking at the count, so a wild count has no better chance
// than an honest one. Every figure then comes from medians, which one wild count can't drag.
//
// A speaker can also hiccup: its count jumps, and then goes on at its old speed. So drift is
// measured between jumps and never across one, and a jump moves the line without tilting it.
import sorted
import /share/sound { SampleRate }

// The quickest reading in each period is kept, for about two minutes. That's long enough to measure
// drift to a few parts in a million, and short enough to follow a crystal as it warms up.
const period = 1s
const max_points = 120

const points_for_estimate = 3  // the fewest whose median survives a wild one
const points_for_drift = 10    // with fewer, a slope would be mostly jitter
const points_for_offset = 31   // more would be steadier, but slower to notice a jump

// While the drift is unknown, the line is level, so older points would leave it further behind.
const points_for_level_offset = 5

// Jitter can pass for jumps, and cut a few points into stretches that are too short for a slope.
// So between them, the stretches have to be as good as one of this length.
const shortest_stretch = 7s

// How far a poor crystal, off by 250 in a million, can stray while its drift is still unknown.
const unmeasured_drift = 2ms

// A round trip this short isn't congested, however much shorter the others were.
const quick_round_trip = 1ms

// Rounding a count to a whole sample can't make a step this large, even at the lowest rate.
const smallest_jump = 300us

pub data Reading { asked_at: Duration, answered_at: Duration, played: Size }

// All in seconds. `offset` is the sound that had been played, less the server's time.
data Point { time: F64, offset: F64, round_trip: F64 }

// A straight line from the server's time to the speaker's count.
pub type Estimate {
  rate: SampleRate,
  offset_at_zero: F64,
  pub readonly drift: F64?,  // 0.0001 if the speaker is fast by 100 in a million, once it's known

  // If the network is slower one way than the other, no report shows it. This is how far off that
  // could put the line, and it's more while the line is new.
  pub readonly uncertainty: Duration,
} where uncertainty >= 0s

// Returns how many samples the speaker will have played by `time`.
pub fn Estimate.played_at(self, time: Duration) -> F64 {
  (@offset_at_zero + time.float_seconds() * (1.0 + (@drift else 0.0))) * F64(@rate)
}

// Returns how long after `time` the speaker's count will reach `count`. Wild reports can make that
// any size, so it stops at some years either way.
pub fn Estimate.time_until(self, count: Size, time: Duration) -> Duration {
  micros = (F64(count) - @played_at(time)) * 1e6 / F64(@rate)
  1us * micros.to_int_clamped(-(1 << 48), 1 << 48)
}

pub type DriftMeter {
  rate: SampleRate,
  points: List<Point> = [],
  period_start: Duration = 0s,
  quickest: Point? = none,  // in the current period
  pub readonly estimate: Estimate? = none,
}

pub fn DriftMeter.new(rate: SampleRate) -> DriftMeter { DriftMeter { rate } }

pub fn DriftMeter.add(edit self, reading: Reading) {
  require reading.asked_at <= reading.answered_at

  round_trip = reading.answered_at - reading.asked_at
  time = reading.asked_at + round_trip / 2
  if time < @period_start { return }  // Points have to stay in order.
  point = Point {
    time: time.float_seconds(),
    offset: F64(reading.played) / F64(@rate) - time.float_seconds(),
    round_trip: round_trip.float_seconds(),
  }

  if @quickest is some(quickest) {
    if time < @period_start + period {
      if point.round_trip < quickest.round_trip { @quickest = point }
      return
    }

    @keep(quickest)
  }

  @period_start = time
  @quickest = point
}

fn DriftMeter.keep(edit self, point: Point) {
  @points.push(point)
  if @points.size > max_points { _ = @points.remove(0) }
  if @points.size < points_for_estimate { return }
  quick = uncongested(@points)
  drift = steady_drift(alike(quick)) else @estimate?.drift
  @estimate = current_line(@points, quick, drift, @rate)
}

fn current_line(points: [Point], quick: [Point], drift: F64?, rate: SampleRate) -> Estimate {
  count = if drift is none { points_for_level_offset } else { points_for_offset }
  var latest = points.last_items(count)
  var line = fit_line(quick.last_items(count), drift, rate)

  // A median moves when most of its points have, and those are only the quick ones, which could
  // take any time to come. But even a slow point shows that a line is wrong, if it's further from
  // it than its round trip can explain. Once most of the latest are, only their newer half counts.
  if drift is not none and 2 * latest.count(point => line.is_ruled_out_by(point)) > latest.size {
    latest = latest[latest.size / 2..]
    newer = quick.filter(point => point.time >= latest[0].time)
    if newer.size >= points_for_estimate { line = fit_line(newer, drift, rate) }
  }

  line.bounded_by(latest)
}

fn Estimate.miss(self, point: Point) -> F64 {
  point.offset - @offset_at_zero - (@drift else 0.0) * point.time
}

fn Estimate.is_ruled_out_by(self, point: Point) -> Bool {
  @miss(point).abs() > point.round_trip / 2.0 + smallest_jump.float_seconds()
}

// The quick points may all be old. The latest ones, however slow, put the speaker within a band as
// wide as their round trips. So this moves the line into that band, and no further, since a queue
// could explain the rest. It may then be off by as much as it is from the band's far side.
fn Estimate.bounded_by(self, latest: [Point]) -> Estimate {
  low = median(latest.map(point => @miss(point) - point.round_trip / 2.0))
  high = median(latest.map(point => @miss(point) + point.round_trip / 2.0))
  shift = max(low, min(0.0, high))
  lag = if @drift is none { unmeasured_drift } else { 0s }
  Estimate {
    ..self,
    offset_at_zero: @offset_at_zero + shift,
    uncertainty: max(@uncertainty, to_duration(max(shift - low, high - shift)) + lag),
  }
}

// Leaves out the periods in which even the quickest round trip was slow. A queue usually builds up
// in one direction only, which would look like a change in the speaker's clock.
fn uncongested(points: [Point]) -> List<Point> {
  good_round_trip = sorted_round_trips(points)[max(points.size / 4, points_for_estimate - 1)]
  points.filter(point => point.round_trip <= congested_beyond(good_round_trip))
}

// A queue that lasts becomes the usual thing, and its points are no longer left out. Then this
// leaves out the few that escaped it, since the step between the two kinds isn't drift. It takes a
// clear gap between their round trips, or the best points of a jittery network would go too.
fn alike(points: [Point]) -> List<Point> {
  round_trips = sorted_round_trips(points)
  var least = 0.0
  for i in 0..points.size / 2 {
    if round_trips[i + 1] > congested_beyond(round_trips[i]) { least = round_trips[i + 1] }
  }

  points.filter(point => point.round_trip >= least)
}

fn sorted_round_trips(points: [Point]) -> List<F64> {
  points.map(point => point.round_trip).sorted_by(seconds => seconds)
}

fn congested_beyond(round_trip: F64) -> F64 {
  max(2.0 * round_trip, quick_round_trip.float_seconds())
}

fn fit_line(recent: [Point], drift: F64?, rate: SampleRate) -> Estimate {
  round_trips = recent.map(point => point.round_trip)
  round_trip = median(round_trips)

  // A line through only a few points is also tilted and moved by their jitter.
  jitter = round_trip - (round_trips.min() else panic("there are points"))
  roughness = if drift is none {
    unmeasured_drift
  } else if recent.size < points_for_offset {
    to_duration(jitter)
  } else {
    0s
  }

  Estimate {
    rate,
    offset_at_zero: median(recent.map(point => point.offset - (drift else 0.0) * point.time)),
    drift,
    uncertainty: to_duration(round_trip) / 2 + roughness,
  }
}

fn to_duration(seconds: F64) -> Duration {
  Duration.from_float_seconds(seconds) else panic("each round trip was a Duration")
}

// Returns none if these points don't show it.
fn steady_drift(points: [Point]) -> F64? {
  if points.size < points_for_drift { return none }
  var usual = UsualStep {
    drift: median(List.filled_by(points.size - 1, i => slope(points[i], points[i + 1]))),
    round_trip: points.map(point => point.round_trip).min() else panic("there are points"),
  }

  // That drift is too rough to bridge a long gap between points, and a wild point cuts its stretch
  // in two. So the points are split again, with a better drift and without the wild ones.
  stretches = usual.split_at_jumps(points)
  usual.drift = average_slope(stretches) else usual.drift
  average_slope(usual.split_at_jumps(stretches.join([])))
}

fn average_slope(stretches: [List<Point>]) -> F64? {
  var sum = 0.0, total_weight = 0.0
  for stretch in stretches {
    // A slope's variance falls with the cube of the time that it's measured over.
    weight = (stretch[stretch.size - 1].time - stretch[0].time).powi(3)
    sum += weight * median_slope(stretch)
    total_weight += weight
  }

  if total_weight < shortest_stretch.float_seconds().powi(3) { none } else { sum / total_weight }
}

// What to expect from one point to the next: the drift, and a round trip with no jitter in it.
data UsualStep { drift: F64, round_trip: F64 }

// Only neighbors are compared, since a change of speed also takes points far from the line in time.
fn UsualStep.is_jump(self, from: Point, to: Point) -> Bool {
  unexplained = to.offset - from.offset - @drift * (to.time - from.time)
  jitter = (from.round_trip - @round_trip) + (to.round_trip - @round_trip)
  unexplained.abs() > max(smallest_jump.float_seconds(), jitter)
}

// Leaves out any point that would be alone in its stretch.
fn UsualStep.split_at_jumps(self, points: [Point]) -> List<List<Point>> {
  var stretches = List<List<Point>>(), start = 0
  for end in 1..=points.size {
    if end < points.size and not @is_jump(points[end - 1], points[end]) { continue }
    if end - start > 1 { stretches.push(points[start..end]) }
    start = end
  }

  stretches
}

// Theil's method: each point in the older half is paired with one in the newer half.
fn median_slope(points: [Point]) -> F64 {
  gap = points.size.ceil_div(2)
  median(List.filled_by(points.size - gap, i => slope(points[i], points[i + gap])))
}

fn slope(from: Point, to: Point) -> F64 { (to.offset - from.offset) / (to.time - from.time) }

fn median(values: [F64]) -> F64 {
  middle = sorted.quantiles(values, [0.5]) else panic("there are values, and none is NaN")
  middle[0]
}
