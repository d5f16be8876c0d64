// The line that says where a speaker is: how it's fitted to the points, and how far off it may be.
import /share/sound { SampleRate }
import ./points { Point, is_coarse, median, middle_time, points_for_offset, smallest_jump }

// The line is level while the drift is unknown. This is how far a poor crystal, off by 250 in a
// million, can stray from it meanwhile.
pub const level_line_error = 2ms

// A coarse count's line is kept among this many of its newest points. That's enough for one of them
// to be typical, and few enough that it follows a slip within seconds.
const newest_coarse_points = 5

// Coarse counts that haven't jumped are within a step of their median. The extra quarter of a step
// is a margin for jitter and for error in the drift, and is well short of a jump's two steps.
const coarse_spread = 1.25

// A straight line from the server's time to the speaker's count.
pub type Estimate {
  rate: SampleRate,
  offset_at_zero: F64,
  shortfall: F64,            // how much shorter a count can be than an exact one, in seconds
  placed_at: F64,            // the time of the points that last said where the line is
  pub readonly drift: F64?,  // 0.0001 if the speaker is fast by 100 in a million, once it's known

  // If the network is slower one way than the other, no report shows it. This is how far off that
  // and the count's steps could put the line, and it's more while the line is new.
  pub readonly uncertainty: Duration,
} where uncertainty >= 0s

// Returns how many samples the speaker will have played by `time`.
pub fn Estimate.played_at(self, time: Duration) -> F64 {
  (@offset_at_zero + time.float_seconds() * (1.0 + (@drift else 0.0))) * F64(@rate)
}

// Returns how long after `time` the speaker's count will reach `count`. Wild reports can make that
// any size, so it stops at some years either way.
pub fn Estimate.time_until(self, count: Size, time: Duration) -> Duration {
  micros = (F64(count) - @played_at(time)) * 1e6 / F64(@rate)
  1us * micros.to_int_clamped(-(1 << 48), 1 << 48)
}

pub fn fit_line(recent: [Point], drift: F64?, shortfall: F64, rate: SampleRate) -> Estimate {
  round_trips = recent.map(point => point.round_trip)
  round_trip = median(round_trips)

  // A line through only a few points is also tilted and moved by their jitter.
  jitter = round_trip - (round_trips.min() else panic("there are points"))
  roughness = if drift is none {
    level_line_error
  } else if recent.size < points_for_offset {
    to_duration(jitter)
  } else {
    0s
  }

  offsets = recent.map(point => point.offset - (drift else 0.0) * point.time)
  Estimate {
    rate,
    offset_at_zero: if is_coarse(shortfall) {
      coarse_offset(offsets, shortfall)
    } else {
      median(offsets)
    },
    shortfall,
    placed_at: middle_time(recent),
    drift,
    uncertainty: to_duration(round_trip) / 2 + roughness,
  }
}

// Counts are short by half a step on average. But one that keeps time with the asks can be short by
// nothing for minutes. So the line stays among the newest counts, and then no room is ever behind
// where it's thought to be, or over a step ahead. Those that have jumped wait for the median.
fn coarse_offset(offsets: [F64], shortfall: F64) -> F64 {
  middle = offsets.sorted_by(offset => offset)[offsets.size / 2]
  near = offsets.filter(offset => (offset - middle).abs() <= coarse_spread * shortfall)
  newest = near.last_items(newest_coarse_points).sorted_by(offset => offset)
  (middle + shortfall / 2.0).clamp(newest[0], newest[newest.size - 1])
}

// Returns this line, going on at a newer drift. It turns no earlier than that was measured, or
// after hours of slow reports, the least change of drift would swing it by milliseconds.
pub fn Estimate.continued(self, drift: F64?, shortfall: F64, measured_at: F64) -> Estimate {
  turn = (drift else 0.0) - (@drift else 0.0)
  offset_at_zero = @offset_at_zero - turn * max(@placed_at, measured_at)
  Estimate { ..self, offset_at_zero, shortfall, drift, uncertainty: 0s }
}

fn Estimate.miss(self, point: Point) -> F64 {
  point.offset + @shortfall / 2.0 - @offset_at_zero - (@drift else 0.0) * point.time
}

// How far from the point the speaker could really have been, either way.
fn Estimate.reach(self, point: Point) -> F64 { (point.round_trip + @shortfall) / 2.0 }

// A line through coarse counts can itself be out by a step.
pub fn Estimate.is_ruled_out_by(self, point: Point) -> Bool {
  @miss(point).abs() > @reach(point) + @shortfall + smallest_jump.float_seconds()
}

// The quick points may all be old. The latest ones, however slow, put the speaker within a band as
// wide as their round trips. So this moves the line into that band, and no further, since a queue
// could explain the rest. It may then be off by as much as it is from the band's far side.
pub fn Estimate.bounded_by(self, latest: [Point], is_fresh: Bool) -> Estimate {
  low = median(latest.map(point => @miss(point) - @reach(point)))
  high = median(latest.map(point => @miss(point) + @reach(point)))

  // Just after a coarse count slips, a line from fresh points is rightly a step from the band.
  slack = if is_fresh { @shortfall } else { 0.0 }
  shift = max(low - slack, min(0.0, high + slack))
  lag = if @drift is none { level_line_error } else { 0s }
  Estimate {
    ..self,
    offset_at_zero: @offset_at_zero + shift,
    placed_at: if shift == 0.0 { @placed_at } else { middle_time(latest) },
    uncertainty: max(@uncertainty, to_duration(max(shift - low, high - shift)) + lag),
  }
}

// A coarse count can hide a whole step. It can also tilt the line by one across all its points.
pub fn Estimate.allowing_for_steps(self, point_count: Size) -> Estimate {
  tilt = @shortfall * min(F64(points_for_offset) / F64(point_count), 1.0)
  Estimate { ..self, uncertainty: max(@uncertainty, to_duration(@shortfall)) + to_duration(tilt) }
}

fn to_duration(seconds: F64) -> Duration {
  Duration.from_float_seconds(seconds) else panic("each round trip was a Duration")
}
