// Takes a site through its rounds on the simulated board.
import ./board { Board }
import ./gauge { Gauge, Measurement }
import ./reader { Channel }
import ./simulation/rig { Rig }
import ./site { Installation, Site }
import ./timer { ticks_per_ms }

// The measurements are in the order of the site's gauges. `ms` is the board's time.
pub data RoundResult { number: Int, name: Text, measurements: List<Measurement>, ms: Int }

spec fn is_set_up_for(gauge: Gauge, installation: Installation) -> Bool {
  gauge.channel.range.low == installation.low_hz * 1000
    and gauge.channel.range.high == installation.high_hz * 1000
    and gauge.calibration.gauge_factor == installation.gauge_factor
    and gauge.calibration.thermal_factor == installation.thermal_factor
}

fn zero_all(installations: [Installation]) -> (List<Gauge>, List<Measurement>) {
  // Each gauge gets its own channel, range and factors, and its own first strain as its baseline.
  claim result.0.size == installations.size and result.1.size == installations.size
  claim every number, gauge in result.0 {
    gauge.channel.number == number
      and is_set_up_for(gauge, installations[number])
      and gauge.baseline == result.1[number].strain
  }

  // The measurements are the ones that were just taken, whole and in order.
  claim Gauge.zero.calls.size == result.1.size
  claim every number, call in Gauge.zero.calls {
    call.result is some(zeroed) and zeroed.1 == result.1[number]
  }

  var gauges = List<Gauge>(), measurements = List<Measurement>()
  for number, installation in installations {
    channel = Channel.new(number, installation.range())
    (gauge, measurement) = Gauge.zero(channel, installation.calibration())
    gauges.push(gauge)
    measurements.push(measurement)
  }

  (gauges, measurements)
}

spec fn all_follow(gauges: [Gauge], earlier: [Gauge]) -> Bool {
  gauges.size == earlier.size and every number, gauge in gauges { gauge.follows(earlier[number]) }
}

spec fn have_same_baselines(gauges: [Gauge], earlier: [Gauge]) -> Bool {
  gauges.size == earlier.size
    and every number, gauge in gauges { gauge.baseline == earlier[number].baseline }
}

// `may_zero` says which gauges may take a baseline now, if they have none.
fn measure_all(edit gauges: List<Gauge>, may_zero: [Bool]) -> List<Measurement> {
  require may_zero.size == gauges.size
  claim all_follow(gauges, old gauges) and result.size == gauges.size

  // A gauge takes a late baseline only from its own strain, and just when it's allowed to.
  claim every number, measurement in result {
    measurement.leads_to(gauges[number].baseline, (old gauges)[number].baseline, may_zero[number])
  }

  // The gauges are read in order, and each one's change is from its own baseline.
  claim every number, measurement in result { measurement.is_from(gauges[number].baseline) }
  claim Board.select.calls.map(call => call.args.channel)
    == gauges.map(gauge => gauge.channel.number)

  // The measurements are the ones that were just taken, whole and in order.
  claim Gauge.measure.calls.size == result.size
  claim every number, call in Gauge.measure.calls { call.result == some(result[number]) }

  var measurements = List<Measurement>()
  for number, edit gauge in gauges { measurements.push(gauge.measure(may_zero[number])) }
  measurements
}

// Whether the gauges have the baselines that the latest round left them with.
spec fn are_as_left(gauges: [Gauge]) -> Bool {
  if measure_all called {
    last measure_all(left, _) returned _ and have_same_baselines(gauges, left)
  } else {
    last zero_all returned zeroed and have_same_baselines(gauges, zeroed.0)
  }
}

// Passes each round's result to `handle` as soon as it's known.
pub fn run<E>(site: Site, seed: Int, allows_late_baseline: Bool, handle: fn(RoundResult) fails E) {
  // The gauges are set up only in the first round, and those same gauges are measured in the rest.
  claim before zero_all(installations) {
    installations == site.gauges and Rig.connect.calls.size == 1
  } except [handle]

  claim before measure_all(gauges, _) {
    last zero_all returned zeroed and all_follow(gauges, zeroed.0)
  } except [handle]

  // Without the option, each gauge's baseline is always that of the first round.
  claim before measure_all(gauges, _) {
    allows_late_baseline
      or (last zero_all returned zeroed and have_same_baselines(gauges, zeroed.0))
  } except [handle]

  // A late baseline lasts for the rest of the run too.
  claim before measure_all(gauges, _) {
    every measure_all(earlier, _) returned _ { all_follow(gauges, earlier) }
  } except [handle]

  // No gauge gains a baseline between rounds.
  claim before measure_all(gauges, _) { are_as_left(gauges) } except [handle]

  // The option lets in a late baseline for just the gauges that the simulated round doesn't load.
  claim before measure_all(_, may_zero) {
    last Site.sensors(_, round) returned _
      and may_zero.size == site.gauges.size
      and every number, gauge in site.gauges {
        may_zero[number] == (allows_late_baseline and not round.loads(gauge.name))
      }
  } except [handle]

  var rig = Rig.new(F64(site.mains_hz), seed), gauges = List<Gauge>()
  for index, round in site.rounds {
    invariant index == 0 or (last zero_all returned zeroed and all_follow(gauges, zeroed.0))
    invariant index == 0
      or allows_late_baseline
      or (last zero_all returned zeroed and have_same_baselines(gauges, zeroed.0))
    invariant index == 0 or are_as_left(gauges)
    invariant index > 0 or measure_all never called
    invariant every measure_all(earlier, _) returned _ { all_follow(gauges, earlier) }

    rig.connect(site.sensors(round))
    start = rig.now
    var measurements = List<Measurement>()
    with Board = edit rig {
      if index == 0 {
        (gauges, measurements) = zero_all(site.gauges)
      } else {
        may_zero =
          site.gauges.map(gauge => allows_late_baseline and round.leaves_unloaded(gauge.name))
        measurements = measure_all(edit gauges, may_zero)
      }
    }

    ms = (rig.now - start) / ticks_per_ms
    handle(RoundResult { number: index + 1, name: round.name, measurements, ms })
  }
}
