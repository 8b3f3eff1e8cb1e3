// Gives each round of a load test its verdicts, and counts them.
import ./cycle { Tracker }
import ./site { Site }
import ./strain { Microstrain }
import ./verdict { Check }

pub data Tally { passed: Int = 0, failed: Int = 0, unchecked: Int = 0 }

pub fn Tally.add(edit self, checks: [Check?]) {
  for check in checks {
    match check?.verdict else continue {
      :agrees | :recovered => @passed += 1
      :high | :reversed | :low | :not_recovered => @failed += 1
      :unchecked => @unchecked += 1
    }
  }
}

pub type LoadTest { site: read Site, trackers: List<Tracker>, rounds_done: Int = 0 }

pub fn LoadTest.new(site: Site) -> LoadTest {
  LoadTest { site, trackers: List.filled(site.gauges.size, Tracker.new()) }
}

// Judges the site's next round. The changes and the result are in the order of its gauges, and a
// gauge that gets no verdict has none.
pub fn LoadTest.check_round(edit self, changes: [Microstrain?]) -> List<Check?> {
  require changes.size == @site.gauges.size

  round = @site.rounds[@rounds_done]
  is_loaded = @rounds_done > 0 and not round.recovery
  for number, edit tracker in @trackers { tracker.add_round(changes[number], is_loaded) }
  @rounds_done += 1

  limits = @site.limits
  List.filled_by(changes.size, number => {
    if round.recovery {
      return some(limits.check_recovery(changes[number], @trackers[number].latest))
    }

    some(limits.check_change(changes[number], try round.calculated_for(@site.gauges[number].name)))
  })
}
