// Follows one gauge through the cycles of a load test. A cycle is an unbroken run of loaded rounds,
// which are those that are neither the baseline nor recovery rounds.
import ./strain { Microstrain }

pub data Cycle {
  start: Microstrain,  // the change in the round just before the cycle
  peak: Microstrain,   // the movement from there of greatest size, the earliest in a tie
}

pub type Tracker {
  // None before the first cycle, or if a change was missing in the latest one or just before it.
  pub readonly latest: Cycle?,
  last_change: Microstrain?,
  was_loaded: Bool,
}

pub fn Tracker.new() -> Tracker {
  Tracker { latest: none, last_change: none, was_loaded: false }
}

// The latest cycle, once a loaded round has given this change.
fn Tracker.cycle_with(self, change: Microstrain?) -> Cycle? {
  cycle = if @was_loaded { try @latest } else { Cycle { start: try @last_change, peak: 0 } }
  movement = (try change) - cycle.start
  if movement.abs() > cycle.peak.abs() { Cycle { ..cycle, peak: movement } } else { cycle }
}

pub fn Tracker.add_round(edit self, change: Microstrain?, is_loaded: Bool) {
  latest = if is_loaded { @cycle_with(change) } else { @latest }
  self = Tracker { latest, last_change: change, was_loaded: is_loaded }
}
