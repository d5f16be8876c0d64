// Watches the chapel and the lounge through an evening, and judges what was seen.
import ./evening { Evening, Mishap, chapel, lounge }

// How far the lounge really is behind the chapel, and what the server reports at that time.
pub data Glance {
  time: Duration,
  behind: Duration,
  gap: Duration,
  margin: Duration,
  drift_ppm: F64?,
}

fn glance_at(evening: Evening) -> Glance? {
  if evening.spread() is none { return none }
  samples_behind = (try evening.rooms[chapel].position) - (try evening.rooms[lounge].position)
  status = evening.house.status(evening.now)
  :playing(playing) = status.rooms[lounge].activity else return none
  Glance {
    time: evening.now,
    behind: 1s * samples_behind / evening.settings.rate,
    gap: try status.spread(),
    margin: status.uncertainty(),
    drift_ppm: playing.estimate.drift.map(drift => drift * 1e6),
  }
}

// Plays until then, or until the music ends, and glances at the rooms ten times a second.
pub fn glances_until(edit evening: Evening, end: Duration) -> List<Glance> {
  var glances = List<Glance>()
  evening.watch_until(end, seen => {
    if seen.now.ms() % 100 == 0 and glance_at(seen) is some(glance) { glances.push(glance) }
  })

  glances
}

pub fn since(glances: [Glance], time: Duration) -> List<Glance> {
  later = glances.filter(glance => glance.time >= time)
  expect not later.is_empty()
  later
}

pub fn expect_together(glances: [Glance], limit: Duration) {
  for glance in glances { expect glance.behind.abs() <= limit }
}

pub fn expect_drift(glances: [Glance], ppm: Int, tolerance: F64) {
  for glance in glances {
    expect glance.drift_ppm is some(reported) and (reported - F64(ppm)).abs() <= tolerance
  }
}

pub fn expect_true_reports(glances: [Glance]) {
  for glance in glances {
    expect (glance.gap - glance.behind.abs()).abs() <= glance.margin + 500us
  }
}

pub fn expect_no_overshoot(glances: [Glance], hiccup: Mishap, limit: Duration) {
  for glance in glances {
    overshoot = if hiccup is :stall(_) { -glance.behind } else { glance.behind }
    expect overshoot <= limit
  }
}
