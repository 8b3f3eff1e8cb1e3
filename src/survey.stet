// Takes a site through its rounds on the simulated board.
import ./board { Board }
import ./gauge { Gauge, Measurement }
import ./reader { Channel }
import ./simulation/rig { Rig }
import ./site { Site }
import ./timer { ticks_per_ms }

// The measurements are in the order of the site's gauges. `ms` is the board's time.
pub data RoundResult { number: Int, name: Text, measurements: List<Measurement>, ms: Int }

// Passes each round's result to `handle` as soon as it's known.
pub fn run<E>(site: Site, seed: Int, handle: fn(RoundResult) fails E) {
  var rig = Rig.new(F64(site.mains_hz), seed), gauges = List<Gauge>()
  for index, round in site.rounds {
    rig.connect(site.sensors(round))
    start = rig.now
    var measurements = List<Measurement>()
    with Board = edit rig {
      if index == 0 {
        for number, installation in site.gauges {
          channel = Channel.new(number, installation.range())
          (zeroed, measurement) = Gauge.zero(channel, installation.calibration())
          gauges.push(zeroed)
          measurements.push(measurement)
        }
      } else {
        for edit zeroed in gauges { measurements.push(zeroed.measure()) }
      }
    }

    ms = (rig.now - start) / ticks_per_ms
    handle(RoundResult { number: index + 1, name: round.name, measurements, ms })
  }
}
