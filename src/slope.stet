// Measures a speaker's drift as the slope of its points. A hiccup makes the count jump, so slopes
// are taken between jumps and never across one.
import ./points { Point, is_coarse, median, points_for_drift, smallest_jump }

// Jitter can pass for jumps, and cut a few points into stretches that are too short for a slope.
// So between them, the stretches have to be as good as one of this length.
const shortest_stretch = 7s

// A slip is a whole step, which is a sample more than the shortfall, and the drift that it's judged
// by isn't exact. So it gets a margin of a twentieth, which is too little to hide a second step.
const slip_margin = 1.05

// A slope is taken between two points. Either may be out by its jitter, which doubles the error,
// and they may be only half a stretch apart, which doubles it again.
const doubt_per_jitter = 4.0

// A coarse count's slope pairs the first sixth of its points with the last. Over two minutes,
// that's 20 pairs to average, each 100 seconds apart, so even a whole step is under a step a
// minute.
const points_per_coarse_pair = 6

// `doubt` is how far out the drift could be, because of uneven round trips and rounded counts.
pub data Slope { drift: F64, doubt: F64 }

// Returns none if these points don't show it. A count that slips by `shortfall` hasn't jumped, and
// any count may be short by `rounding`.
pub fn steady_slope(points: [Point], shortfall: F64, rounding: F64) -> Slope? {
  if points.size < points_for_drift { return none }
  round_trip = points.map(point => point.round_trip).min() else panic("there are points")

  // A drift between neighbors can itself be out by a step each time, so this allows for two.
  rough_drift = median(slopes(points, 1, point => point.offset))
  rough = UsualChange { drift: rough_drift, round_trip, largest_slip: 2.0 * shortfall }
  stretches = rough.split_at_jumps(points)

  // That drift is too rough to bridge a long gap between points, and a wild point cuts its stretch
  // in two. So the points are split again, with a better drift and without the wild ones.
  better_drift = average_slope(stretches, shortfall) else rough_drift
  better = UsualChange { drift: better_drift, round_trip, largest_slip: shortfall }
  steady = better.split_at_jumps(stretches.join([]))
  drift = try average_slope(steady, shortfall)

  jitter = points.sum(point => point.round_trip - round_trip) / F64(points.size)
  Slope { drift, doubt: (doubt_per_jitter * jitter + rounding) / steady.sum(weight).cbrt() }
}

// A slope's variance falls with the cube of the time that it's measured over.
fn weight(stretch: List<Point>) -> F64 {
  (stretch[stretch.size - 1].time - stretch[0].time).powi(3)
}

fn average_slope(stretches: [List<Point>], shortfall: F64) -> F64? {
  total_weight = stretches.sum(weight)
  if total_weight < shortest_stretch.float_seconds().powi(3) { return none }
  sum = stretches.sum(
    stretch => weight(stretch) * overall_slope(stretch, shortfall, point => point.offset)
  )
  sum / total_weight
}

// What to expect from one point to the next: the drift, a round trip with no jitter in it, and by
// how many seconds the count may slip without having jumped.
data UsualChange { drift: F64, round_trip: F64, largest_slip: F64 }

// Only neighbors are compared, since a change of speed also takes points far from the line in time.
fn UsualChange.is_jump(self, from: Point, to: Point) -> Bool {
  unexplained = to.offset - from.offset - @drift * (to.time - from.time)
  jitter = (from.round_trip - @round_trip) + (to.round_trip - @round_trip)
  unexplained.abs() > max(smallest_jump.float_seconds(), jitter + slip_margin * @largest_slip)
}

// Leaves out any point that would be alone in its stretch.
fn UsualChange.split_at_jumps(self, points: [Point]) -> List<List<Point>> {
  var stretches = List<List<Point>>(), start = 0
  for end in 1..=points.size {
    if end < points.size and not @is_jump(points[end - 1], points[end]) { continue }
    if end - start > 1 { stretches.push(points[start..end]) }
    start = end
  }

  stretches
}

// Theil's method: each point in the older half is paired with one in the newer half. But a coarse
// count puts every pair out by part of a step, so those are further apart, and are averaged, since
// their median would always be a whole number of steps.
pub fn overall_slope(points: [Point], shortfall: F64, height: fn(Point) -> F64) -> F64 {
  if not is_coarse(shortfall) {
    return median(slopes(points, points.size.ceil_div(2), height))
  }

  pairs = points.size.ceil_div(points_per_coarse_pair)
  slopes(points, points.size - pairs, height).sum() / F64(pairs)
}

// Returns the slope from each point to the one that's `gap` points later.
fn slopes(points: [Point], gap: Size, height: fn(Point) -> F64) -> List<F64> {
  List.filled_by(points.size - gap, i => {
    (height(points[i + gap]) - height(points[i])) / (points[i + gap].time - points[i].time)
  })
}
