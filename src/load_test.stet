// Gives each round of a load test its verdicts, and counts them.
import ./site { Site }
import ./strain { Microstrain }
import ./verdict { Check }

pub data Tally { passed: Int = 0, failed: Int = 0, unchecked: Int = 0 }

pub fn Tally.add(edit self, checks: [Check?]) {
  for check in checks {
    match check?.verdict else continue {
      :agrees => @passed += 1
      :high | :reversed | :low => @failed += 1
      :unchecked => @unchecked += 1
    }
  }
}

pub type LoadTest { site: read Site, rounds_done: Int = 0 }

pub fn LoadTest.new(site: Site) -> LoadTest { LoadTest { site } }

// Judges the site's next round. The changes and the result are in the order of its gauges, and a
// gauge that gets no verdict has none.
pub fn LoadTest.check_round(edit self, changes: [Microstrain?]) -> List<Check?> {
  require changes.size == @site.gauges.size

  round = @site.rounds[@rounds_done]
  @rounds_done += 1
  var checks = List<Check?>()
  for number, gauge in @site.gauges {
    calculated = round.calculated_for(gauge.name)
    checks.push(calculated.map(expected => @site.limits.check_change(changes[number], expected)))
  }

  checks
}
