// Gives each round of a load test its verdicts, and counts them.
import ./cycle { History, Tracker }
import ./site { Site }
import ./strain { Microstrain }
import ./verdict { Check }

pub data Tally { passed: Int = 0, failed: Int = 0, unchecked: Int = 0 }

spec fn passes(check: Check?) -> Bool { check?.verdict is some(:agrees | :recovered) }

spec fn has_failed(check: Check?) -> Bool {
  check is some(given) and given.verdict != :unchecked and not passes(check)
}

pub fn Tally.add(edit self, checks: [Check?]) {
  claim @passed == old @passed + checks.count(check => passes(check))
  claim @unchecked == old @unchecked + checks.count(check => check?.verdict == :unchecked)
  claim @failed == old @failed + checks.count(check => has_failed(check))

  for check in checks {
    match check?.verdict else continue {
      :agrees | :recovered => @passed += 1
      :high | :reversed | :low | :not_recovered => @failed += 1
      :unchecked => @unchecked += 1
    }
  }
}

// Whether a round is part of a cycle, for a gauge with this history. Its late baseline isn't, if
// nothing had loaded it, so its cycle then begins just after that.
spec fn belongs_to_cycle(site: Site, number: Int, history: History, at: Int) -> Bool {
  0 < at < site.rounds.size
    and 0 <= number < site.gauges.size
    and not site.rounds[at].recovery
    and not (history.is_baseline(at) and site.leaves_unloaded_before(at, site.gauges[number].name))
}

pub type LoadTest { site: read Site, trackers: List<Tracker>, rounds_done: Int = 0 }
  // Each gauge has been followed through every round so far.
  claim @trackers.size == @site.gauges.size and 0 <= @rounds_done <= @site.rounds.size
  claim every number, tracker in @trackers {
    tracker.history.are_in_cycle.size == @rounds_done
      and every at, is_in_cycle in tracker.history.are_in_cycle {
        is_in_cycle == belongs_to_cycle(@site, number, tracker.history, at)
      }
  }

pub fn LoadTest.new(site: Site) -> LoadTest {
  LoadTest { site, trackers: List.filled(site.gauges.size, Tracker.new()) }
}

// Judges the site's next round. The changes and the result are in the order of its gauges, and a
// gauge that gets no verdict has none.
pub fn LoadTest.check_round(edit self, changes: [Microstrain?]) -> List<Check?> uses nothing {
  require changes.size == @site.gauges.size
  claim identical(@site, old @site) and @rounds_done == old @rounds_done + 1
  claim every number, tracker in @trackers {
    tracker.history.changes == (old @trackers)[number].history.changes + [changes[number]]
  }

  // Each gauge is judged on its own changes and its own calculation, by the site's limits. Its
  // baseline counts as no change.
  claim result.size == changes.size
  claim every number, check in result {
    judged = @site.rounds[old @rounds_done]
    is_baseline = @trackers[number].history.is_baseline(old @rounds_done)
    change = if is_baseline { none } else { changes[number] }
    if judged.recovery {
      check == @site.limits.check_recovery(change, @trackers[number].latest)
    } else if judged.calculated_for(@site.gauges[number].name) is some(calculated) {
      check == @site.limits.check_change(change, calculated)
    } else {
      check is none
    }
  }

  // No check passes unless every reading that it rests on gave a change.
  claim every number, check in result {
    if passes(check) {
      changes[number] is not none
        and (not @site.rounds[old @rounds_done].recovery or @trackers[number].history.is_complete())
    }
  }

  // No check of any kind compares a baseline with itself.
  claim every number, check in result {
    if @trackers[number].history.is_baseline(old @rounds_done) and check is some(given) {
      given.verdict == :unchecked and given.measured is none
    }
  }

  round = @site.rounds[@rounds_done]
  are_baselines = List.filled_by(changes.size, number => {
    not @trackers[number].has_baseline and changes[number] is not none
  })

  for number, edit tracker in @trackers {
    // Round 1 is in no cycle, and nor is a late baseline if nothing had loaded its gauge.
    name = @site.gauges[number].name
    is_start = @rounds_done == 0
      or (are_baselines[number] and @site.leaves_unloaded_before(@rounds_done, name))
    tracker.add_round(changes[number], not is_start and not round.recovery)
  }

  @rounds_done += 1

  limits = @site.limits
  List.filled_by(changes.size, number => {
    // A baseline's change is 0 whatever was read, so there's nothing in it to judge.
    change = if are_baselines[number] { none } else { changes[number] }
    if round.recovery {
      return some(limits.check_recovery(change, @trackers[number].latest))
    }

    some(limits.check_change(change, try round.calculated_for(@site.gauges[number].name)))
  })
}
