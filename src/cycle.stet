// Follows one gauge through the cycles of a load test. A cycle is the unbroken run of rounds that a
// recovery round judges, whether or not they have a load. load_test.stet says which rounds those
// are.
import ./strain { Microstrain }

pub data Cycle {
  start: Microstrain,  // the change in the round just before the cycle
  peak: Microstrain,   // the movement from there of greatest size, the earliest in a tie
}

// Every round so far. The latest cycle is the rounds `first..end`, and `peak_at` is its peak's.
pub spec data History {
  changes: List<Microstrain?> = [],
  are_in_cycle: List<Bool> = [],
  first: Int = 0,
  end: Int = 0,
  peak_at: Int = 0,
}

spec fn History.marks_latest_cycle(self) -> Bool {
  0 <= @first <= @end <= @changes.size
    and @are_in_cycle.size == @changes.size
    and (@first == 0 or (@first < @end and not @are_in_cycle[@first - 1]))
    and every at in @first..@changes.size { @are_in_cycle[at] == (at < @end) }
}

// Whether there was a change just before the latest cycle, and in each of its rounds.
pub spec fn History.is_complete(self) -> Bool {
  0 < @first <= @end <= @changes.size and every at in @first - 1..@end { @changes[at] is not none }
}

spec fn size_of(tenths: Int) -> Int { max(tenths, -tenths) }

spec fn History.gives(self, cycle: Cycle) -> Bool {
  0 < @first <= @peak_at < @end <= @changes.size
    and @changes[@first - 1] == cycle.start
    and every at in @first..@end {
      @changes[at] is some(change)
        and if at < @peak_at {
          size_of(change.units - cycle.start.units) < size_of(cycle.peak.units)
        } else if at == @peak_at {
          change.units - cycle.start.units == cycle.peak.units
        } else {
          size_of(change.units - cycle.start.units) <= size_of(cycle.peak.units)
        }
    }
}

pub type Tracker {
  // None before the first cycle, or if a change was missing in the latest one or just before it.
  pub readonly latest: Cycle?,
  last_change: Microstrain?,
  was_in_cycle: Bool,
  pub readonly history: ProofOnly<History> = proof_only(History {}),
}
  claim @history.marks_latest_cycle()
  claim (@latest is not none) == @history.is_complete()
  claim if @latest is some(cycle) { @history.gives(cycle) }
  claim @was_in_cycle == (@history.are_in_cycle.last() else false)
  claim if @history.changes.last() is some(change) {
    @last_change == change
  } else {
    @last_change is none
  }

pub fn Tracker.new() -> Tracker {
  Tracker { latest: none, last_change: none, was_in_cycle: false }
}

// The latest cycle, once a round in it has given this change.
fn Tracker.cycle_with(self, change: Microstrain?) -> Cycle? {
  cycle = if @was_in_cycle { try @latest } else { Cycle { start: try @last_change, peak: 0 } }
  movement = (try change) - cycle.start
  if movement.abs() > cycle.peak.abs() { Cycle { ..cycle, peak: movement } } else { cycle }
}

pub fn Tracker.add_round(edit self, change: Microstrain?, is_in_cycle: Bool) {
  claim @history.changes == old @history.changes + [change]
  claim @history.are_in_cycle == old @history.are_in_cycle + [is_in_cycle]

  latest = if is_in_cycle { @cycle_with(change) } else { @latest }
  spec at = @history.changes.size
  spec is_first = is_in_cycle and not @was_in_cycle
  spec history = History {
    changes: @history.changes + [change],
    are_in_cycle: @history.are_in_cycle + [is_in_cycle],
    first: if is_first { at } else { @history.first },
    end: if is_in_cycle { at + 1 } else { @history.end },
    peak_at: if is_first or latest != @latest { at } else { @history.peak_at },
  }

  self = Tracker {
    latest,
    last_change: change,
    was_in_cycle: is_in_cycle,
    history: proof_only(history),
  }
}
