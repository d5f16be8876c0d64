// The points that a speaker's clock is measured from, and which of them are fit to use.
import sorted

pub const points_for_estimate = 3  // the fewest whose median survives a wild one
pub const points_for_drift = 10    // with fewer, a slope would be mostly jitter
pub const points_for_offset = 31   // more would be steadier, but slower to notice a jump

// While the drift is unknown, the line is level, so older points would leave it further behind.
pub const points_for_level_offset = 5

// A round trip this short isn't congested, however much shorter the others were.
pub const quick_round_trip = 1ms

// Rounding a count to a whole sample can't make a step this large, even at the lowest rate.
pub const smallest_jump = 300us

// All in seconds. `offset` is the sound that had been played, less the server's time.
pub data Point { time: F64, offset: F64, round_trip: F64 }

// Whether a count's steps are large enough to pass for jumps. `shortfall` is in seconds.
pub fn is_coarse(shortfall: F64) -> Bool { shortfall > smallest_jump.float_seconds() }

// Leaves out the points that are much slower than the quickest quarter of these. A queue usually
// builds up in one direction only, which would look like a change in the speaker's clock.
pub fn without_unusually_slow(points: [Point]) -> List<Point> {
  if points.size < points_for_estimate { return points }
  good_round_trip = sorted_round_trips(points)[max(points.size / 4, points_for_estimate - 1)]
  points.filter(point => point.round_trip <= congested_beyond(good_round_trip))
}

// A queue that lasts becomes the usual thing, and its points are no longer left out. Then this
// leaves out the few that escaped it, since the shift between the two kinds isn't drift. It takes a
// clear gap between their round trips, or the best points of a jittery network would go too.
pub fn without_unusually_quick(points: [Point]) -> List<Point> {
  round_trips = sorted_round_trips(points)
  var least = 0.0
  for i in 0..points.size / 2 {
    if round_trips[i + 1] > congested_beyond(round_trips[i]) { least = round_trips[i + 1] }
  }

  points.filter(point => point.round_trip >= least)
}

fn sorted_round_trips(points: [Point]) -> List<F64> {
  points.map(point => point.round_trip).sorted_by(seconds => seconds)
}

pub fn congested_beyond(round_trip: F64) -> F64 {
  max(2.0 * round_trip, quick_round_trip.float_seconds())
}

pub fn middle_time(points: [Point]) -> F64 { points[points.size / 2].time }

pub fn median(values: [F64]) -> F64 {
  middle = sorted.quantiles(values, [0.5]) else panic("there are values, and none is NaN")
  middle[0]
}
