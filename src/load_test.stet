// Gives each round of a load test its verdicts, and counts them.
import ./cycle { Tracker }
import ./gauge { Measurement }
import ./site { Round, Site }
import ./verdict { Check }

pub data Tally { passed: Int = 0, failed: Int = 0, unchecked: Int = 0 }

spec fn passes(check: Check?) -> Bool { check?.verdict is some(:agrees | :recovered) }

spec fn has_failed(check: Check?) -> Bool {
  check is some(given) and given.verdict != :unchecked and not passes(check)
}

pub fn Tally.add(edit self, checks: [Check?]) {
  claim @passed == old @passed + checks.count(check => passes(check))
  claim @unchecked == old @unchecked + checks.count(check => check?.verdict == :unchecked)
  claim @failed == old @failed + checks.count(check => has_failed(check))

  for check in checks {
    match check?.verdict else continue {
      :agrees | :recovered => @passed += 1
      :high | :reversed | :low | :not_recovered => @failed += 1
      :unchecked => @unchecked += 1
    }
  }
}

// README.md's rule for which rounds are in a gauge's cycles.
spec fn belongs_to_cycle(site: Site, at: Int, number: Int, is_baseline: Bool) -> Bool {
  0 < at < site.rounds.size
    and 0 <= number < site.gauges.size
    and not site.rounds[at].recovery
    and not (is_baseline and site.leaves_unloaded_before(at, site.gauges[number].name))
}

// Round 1 and recovery rounds are in no cycle. Nor is the round of a gauge's baseline, if nothing
// had loaded that gauge, so that its cycle then begins just after it.
fn is_in_cycle(site: Site, at: Size, number: Size, is_baseline: Bool) -> Bool {
  if at == 0 or site.rounds[at].recovery { return false }
  not (is_baseline and site.leaves_unloaded_before(at, site.gauges[number].name))
}

pub type LoadTest {
  site: read Site,
  trackers: List<Tracker>,
  rounds_done: Int = 0,
  measured: ProofOnly<List<List<Measurement>>> = proof_only([]),  // by round, and then by gauge
}
  // Each gauge has been followed through every round so far.
  claim @trackers.size == @site.gauges.size and 0 <= @rounds_done <= @site.rounds.size
  claim @measured.size == @rounds_done and every round in @measured { round.size == @trackers.size }
  claim every number, tracker in @trackers {
    tracker.history.are_in_cycle.size == @rounds_done
      and every at, was_in_cycle in tracker.history.are_in_cycle {
        was_in_cycle == belongs_to_cycle(@site, at, number, @measured[at][number].is_baseline)
      }
  }

pub fn LoadTest.new(site: Site) -> LoadTest {
  LoadTest { site, trackers: List.filled(site.gauges.size, Tracker.new()) }
}

// Judges the site's next round. The measurements and the result are in the order of its gauges, and
// a gauge that gets no verdict has none.
pub fn LoadTest.check_round(edit self, measurements: [Measurement]) -> List<Check?> uses nothing {
  require measurements.size == @site.gauges.size
  claim identical(@site, old @site) and @rounds_done == old @rounds_done + 1
  claim @measured == old @measured + [measurements]
  claim every number, tracker in @trackers {
    tracker.history.changes
      == (old @trackers)[number].history.changes + [measurements[number].change]
  }

  // Each gauge is judged on its own changes and its own calculation, by the site's limits. Its
  // baseline counts as no change.
  claim result.size == measurements.size
  claim every number, check in result {
    judged = @site.rounds[old @rounds_done]
    change = if measurements[number].is_baseline { none } else { measurements[number].change }
    if judged.recovery {
      check == @site.limits.check_recovery(change, @trackers[number].latest)
    } else if judged.calculated_for(@site.gauges[number].name) is some(calculated) {
      check == @site.limits.check_change(change, calculated)
    } else {
      check is none
    }
  }

  // No check passes unless every reading that it rests on gave a change.
  claim every number, check in result {
    if passes(check) {
      measurements[number].change is not none
        and (not @site.rounds[old @rounds_done].recovery or @trackers[number].history.is_complete())
    }
  }

  // No check of any kind compares a baseline with itself.
  claim every number, check in result {
    if measurements[number].is_baseline and check is some(given) {
      given.verdict == :unchecked and given.measured is none
    }
  }

  round = @site.rounds[@rounds_done]
  @advance_cycles(measurements)
  List.filled_by(measurements.size, number => @check_gauge(round, number, measurements[number]))
}

// Takes every gauge through the site's next round.
fn LoadTest.advance_cycles(edit self, measurements: [Measurement]) {
  require measurements.size == @site.gauges.size, @rounds_done < @site.rounds.size

  for number, edit tracker in @trackers {
    Measurement { change, is_baseline, .. } = measurements[number]
    tracker.add_round(change, is_in_cycle(@site, @rounds_done, number, is_baseline))
  }

  @rounds_done += 1
  @measured = proof_only(@measured + [measurements])
}

fn LoadTest.check_gauge(self, round: Round, number: Size, measurement: Measurement) -> Check? {
  // A baseline's change is 0 whatever was read, so there's nothing in it to judge.
  change = if measurement.is_baseline { none } else { measurement.change }
  if round.recovery {
    return @site.limits.check_recovery(change, @trackers[number].latest)
  }

  @site.limits.check_change(change, try round.calculated_for(@site.gauges[number].name))
}
