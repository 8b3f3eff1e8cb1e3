// Takes a site through its rounds on the simulated board.
import ./board { Board }
import ./gauge { Gauge, Measurement }
import ./reader { Channel }
import ./simulation/rig { Rig }
import ./site { Installation, Site }
import ./timer { ticks_per_ms }

// The measurements are in the order of the site's gauges. `ms` is the board's time.
pub data RoundResult { number: Int, name: Text, measurements: List<Measurement>, ms: Int }

spec fn is_set_up_for(gauge: Gauge, installation: Installation) -> Bool {
  gauge.channel.range.low == installation.low_hz * 1000
    and gauge.channel.range.high == installation.high_hz * 1000
    and gauge.calibration.gauge_factor == installation.gauge_factor
    and gauge.calibration.thermal_factor == installation.thermal_factor
}

fn set_up(installations: [Installation]) -> List<Gauge> {
  // Each gauge gets its own channel, range and factors, and has no baseline yet.
  claim result.size == installations.size
  claim every number, gauge in result {
    gauge.channel.number == number
      and is_set_up_for(gauge, installations[number])
      and gauge.baseline is none
  }

  var gauges = List<Gauge>()
  for number, installation in installations {
    gauges.push(Gauge.new(Channel.new(number, installation.range()), installation.calibration()))
  }

  gauges
}

spec fn all_follow(gauges: [Gauge], earlier: [Gauge]) -> Bool {
  gauges.size == earlier.size and every number, gauge in gauges { gauge.follows(earlier[number]) }
}

spec fn have_same_baselines(gauges: [Gauge], earlier: [Gauge]) -> Bool {
  gauges.size == earlier.size
    and every number, gauge in gauges { gauge.baseline == earlier[number].baseline }
}

// Measures one round. `may_take_baseline` and the result are in the order of the gauges.
fn measure_all(edit gauges: List<Gauge>, may_take_baseline: [Bool]) -> List<Measurement> {
  require may_take_baseline.size == gauges.size
  claim all_follow(gauges, old gauges) and result.size == gauges.size

  // A gauge takes a baseline only from its own strain, and just when it's allowed to.
  claim every number, measurement in result {
    earlier = (old gauges)[number].baseline
    measurement.leads_to(gauges[number].baseline, earlier, may_take_baseline[number])
  }

  // The gauges are read in order, and each one's change is from its own baseline.
  claim every number, measurement in result { measurement.is_from(gauges[number].baseline) }
  claim Board.select.calls.map(call => call.args.channel)
    == gauges.map(gauge => gauge.channel.number)

  // The measurements are the ones that were just taken, whole and in order.
  claim Gauge.measure.calls.size == result.size
  claim every number, call in Gauge.measure.calls { call.result == some(result[number]) }

  var measurements = List<Measurement>()
  for number, edit gauge in gauges { measurements.push(gauge.measure(may_take_baseline[number])) }
  measurements
}

// Whether the gauges have the baselines that the latest round left them with, or those that they
// were set up with.
spec fn are_as_left(gauges: [Gauge]) -> Bool {
  if measure_all called {
    last measure_all(left, _) returned _ and have_same_baselines(gauges, left)
  } else {
    last set_up returned initial and have_same_baselines(gauges, initial)
  }
}

// Whether the gauges have the baselines that every round so far left them with.
spec fn have_first_baselines(gauges: [Gauge]) -> Bool {
  every measure_all(left, _) returned _ { have_same_baselines(gauges, left) }
}

// Passes each round's result to `handle` as soon as it's known.
pub fn run<E>(site: Site, seed: Int, allows_late_baseline: Bool, handle: fn(RoundResult) fails E) {
  // The gauges are set up before the first round, and those same gauges are measured in each.
  claim before set_up(installations) {
    installations == site.gauges and Rig.connect never called
  } except [handle]

  claim before measure_all(gauges, _) {
    Rig.connect.calls.size == measure_all.calls.size + 1
      and last set_up returned initial
      and all_follow(gauges, initial)
  } except [handle]

  // The rounds are simulated in the file's order, so the first is the one that can't have a load.
  claim before measure_all(_, _) {
    measure_all.calls.size < site.rounds.size
      and last Site.sensors(_, round) returned _
      and identical(round, site.rounds[measure_all.calls.size])
  } except [handle]

  // Without the option, each gauge's baseline is always that of the first round.
  claim before measure_all(gauges, _) {
    allows_late_baseline or have_first_baselines(gauges)
  } except [handle]

  // Any baseline lasts for the rest of the run.
  claim before measure_all(gauges, _) {
    every measure_all(earlier, _) returned _ { all_follow(gauges, earlier) }
  } except [handle]

  // No gauge gains a baseline between rounds.
  claim before measure_all(gauges, _) { are_as_left(gauges) } except [handle]

  // Every gauge may take its baseline in the first round. After that, the option lets in one for
  // just the gauges that the simulated round doesn't load.
  claim before measure_all(_, may_take_baseline) {
    last Site.sensors(_, round) returned _
      and may_take_baseline.size == site.gauges.size
      and every number, gauge in site.gauges {
        may_take_baseline[number]
          == (measure_all.calls.size == 0 or (allows_late_baseline and not round.loads(gauge.name)))
      }
  } except [handle]

  var rig = Rig.new(F64(site.mains_hz), seed), gauges = set_up(site.gauges)
  for index, round in site.rounds {
    invariant Rig.connect.calls.size == index and measure_all.calls.size == index
    invariant last set_up returned initial and all_follow(gauges, initial)
    invariant allows_late_baseline or have_first_baselines(gauges)
    invariant are_as_left(gauges)

    // `site.parse` has refused any load in the first round.
    may_take_baseline = site.gauges.map(gauge => {
      index == 0 or (allows_late_baseline and round.leaves_unloaded(gauge.name))
    })

    rig.connect(site.sensors(round))
    start = rig.now
    measurements = with Board = edit rig { measure_all(edit gauges, may_take_baseline) }
    ms = (rig.now - start) / ticks_per_ms
    handle(RoundResult { number: index + 1, name: round.name, measurements, ms })
  }
}
