// Works out a speaker's clock from its reports, separating steady drift from network jitter.
//
// The speaker read its counter at some time between the question and the answer, so a quick round
// trip pins the time down, and a slow one only sets bounds on it. The line is drawn through the
// quickest, and they're chosen without looking at the count, so a wild count has no better chance
// than an honest one. Medians then place the line and find the wild counts, so one can't drag it.
//
// A speaker can also hiccup: its count jumps, and then goes on at its old speed. So drift is
// measured between jumps and never across one, and a jump moves the line without tilting it.
//
// And a network can get slower, perhaps in one direction only. So the meter remembers how quick it
// has been. While it's slower than that, the line goes on at its drift, and moves only as far as
// the slow reports prove it wrong.
//
// A count may also move in steps. A slip of one step isn't a jump, and the margin allows for it. A
// *step* is in samples. The *shortfall* is how much a step can take off a count, in seconds.
//
// This is the meter, which keeps the points and decides which to use. The line is in estimate.stet,
// and the drift's statistics are in slope.stet.
import /share/sound { SampleRate }
import ./estimate { Estimate, fit_line }
import ./points {
  Point, congested_beyond, is_coarse, median, middle_time, points_for_drift, points_for_estimate,
  points_for_level_offset, points_for_offset, quick_round_trip, without_unusually_quick,
  without_unusually_slow,
}
import ./slope { Slope, overall_slope, steady_slope }
import ./steps { StepFinder }

// The quickest reading in each period is kept, for about two minutes. That's long enough to measure
// drift to a few parts in a million, and short enough to follow a crystal as it warms up.
const period = 1s
const max_points = 120

// A slope that could be out by more than this is no better than taking the crystal to be right.
const useless_doubt = 500e-6

// This many reports, or about three seconds of them, show what a typical round trip is.
const reports_for_round_trip = 30

// How much a count can hide while it keeps time with the asks, and so doesn't show its step.
const unseen_step = 25ms

// No crystal keeps perfect time for this many points, even if the network does.
const points_for_any_slip = 60

pub data Reading { asked_at: Duration, answered_at: Duration, played: Size }

pub type DriftMeter {
  rate: SampleRate,
  steps: StepFinder,
  points: List<Point> = [],
  period_start: Duration = 0s,
  quickest: Point? = none,            // in the current period
  round_trips: List<F64> = [],        // of all the latest reports, and not just the quickest
  slow_beyond: F64 = F64.infinity(),  // a round trip, which only ever falls
  least_doubt: F64 = F64.infinity(),  // of any slope so far
  pub readonly estimate: Estimate? = none,
}

pub fn DriftMeter.new(rate: SampleRate) -> DriftMeter {
  DriftMeter { rate, steps: StepFinder.new(rate) }
}

pub fn DriftMeter.start_again(edit self) { self = DriftMeter.new(@rate) }

pub fn DriftMeter.add(edit self, reading: Reading) {
  require reading.asked_at <= reading.answered_at

  round_trip = reading.answered_at - reading.asked_at
  time = reading.asked_at + round_trip / 2
  if time < @period_start { return }  // Points have to stay in order.
  point = Point {
    time: time.float_seconds(),
    offset: F64(reading.played) / F64(@rate) - time.float_seconds(),
    round_trip: round_trip.float_seconds(),
  }

  @steps.add(reading.played)
  @round_trips.push(point.round_trip)
  if @round_trips.size > reports_for_round_trip { _ = @round_trips.remove(0) }

  if @quickest is some(quickest) {
    if time < @period_start + period {
      if point.round_trip < quickest.round_trip { @quickest = point }
      return
    }

    @keep(quickest)
  }

  @period_start = time
  @quickest = point
}

fn DriftMeter.keep(edit self, point: Point) {
  @points.push(point)
  if @points.size > max_points { _ = @points.remove(0) }
  if @points.size < points_for_estimate { return }
  @slow_beyond = min(@slow_beyond, @typical_round_trip() + quick_round_trip.float_seconds())
  shortfall = @largest_shortfall()
  @estimate = @current_line(@measure_drift(shortfall), shortfall).allowing_for_steps(@points.size)
}

// Returns how many seconds shorter the count may be than an exact one.
fn DriftMeter.largest_shortfall(self) -> F64 {
  sample = 1.0 / F64(@rate)
  if @steps.step() is some(step) { return F64(step - 1) * sample }

  // The count has kept perfect time, which an exact one can't do through jitter, or for long.
  has_jitter = @round_trips.any(other => (other - @round_trips[0]).abs() > sample)
  if has_jitter or @points.size >= points_for_any_slip { unseen_step.float_seconds() } else { 0.0 }
}

// The quickest report of a period is hardly ever slower than this, unless the network is.
fn DriftMeter.typical_round_trip(self) -> F64 {
  typical = median(@round_trips)
  if @points.size < points_for_drift { return typical }

  // A queue that comes in bursts can hold up most reports, and yet spare one in each period.
  min(typical, congested_beyond(median(@points.map(point => point.round_trip))))
}

// This goes by how quick the network has ever been, so every point can be slow. The two filters in
// points.stet only compare the points with each other.
fn DriftMeter.is_slower_than_remembered(self, point: Point) -> Bool {
  point.round_trip > @slow_beyond
}

fn DriftMeter.measure_drift(edit self, shortfall: F64) -> F64? {
  known = @estimate?.drift

  // The start of a queue isn't drift, so once there are enough slow points, they're used alone.
  slow_from = (@points.find_last_where(point => not @is_slower_than_remembered(point)) else -1) + 1
  is_slow_now = @points.size - slow_from >= points_for_drift
  start = if is_slow_now { slow_from } else { 0 }
  points = without_unusually_quick(without_unusually_slow(@points[start..]))

  // Until the step is sure, a slip is taken for a jump, so that a jump is never taken for drift.
  sure_shortfall = if @steps.is_sure() { shortfall } else { 0.0 }
  Slope { drift, doubt } =
    steady_slope(points, sure_shortfall, shortfall + 1.0 / F64(@rate)) else return known
  if (is_slow_now or is_coarse(shortfall)) and doubt > useless_doubt { return known }

  // Only the best slope so far is taken as it is. Another changes the drift as far as it proves it
  // wrong, allowing for a queue that's growing or shrinking, and for its doubt if that's far worse.
  var leeway = 0.0
  if doubt > @least_doubt {
    leeway = overall_slope(points, sure_shortfall, point => point.round_trip).abs()
  }

  if doubt > 2.0 * @least_doubt { leeway += doubt }
  @least_doubt = min(@least_doubt, doubt)
  (known else drift).clamp(drift - leeway, drift + leeway)
}

fn DriftMeter.current_line(self, drift: F64?, shortfall: F64) -> Estimate {
  count = if drift is none { points_for_level_offset } else { points_for_offset }
  var latest = @points.last_items(count)
  previous = @estimate
    else return fit_line(latest, drift, shortfall, @rate).bounded_by(latest, is_fresh: true)

  // Older points stand in for congested ones, unless the line has had to leave them behind.
  trusted = @points.filter(point => {
    not @is_slower_than_remembered(point)
      and (point.time >= latest[0].time or not previous.is_ruled_out_by(point))
  })

  quick = without_unusually_slow(trusted)
  is_fresh = latest.count(point => not @is_slower_than_remembered(point)) >= points_for_estimate
  var line = if is_fresh {
    fit_line(quick.last_items(count), drift, shortfall, @rate)
  } else {
    previous.continued(drift, shortfall, measured_at: middle_time(@points))
  }

  // A median moves when most of its points have, and those are only the quick ones, which could
  // take any time to come. But even a slow point shows that a line is wrong, if it's further from
  // it than its round trip can explain. Once most of the latest are, only their newer half counts.
  if drift is not none and 2 * latest.count(point => line.is_ruled_out_by(point)) > latest.size {
    latest = latest[latest.size / 2..]
    newer = quick.filter(point => point.time >= latest[0].time)
    if newer.size >= points_for_estimate { line = fit_line(newer, drift, shortfall, @rate) }
  }

  line.bounded_by(latest, is_fresh)
}
