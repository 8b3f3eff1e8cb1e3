import ./simulation/rig { Rig, Sensor }
import ./simulation/wire { Voice }
import ./sweep { Band }

// With these factors, 1000 Hz at 20 degrees is 4000 microstrain.
const calibration = Calibration { gauge_factor: 4, thermal_factor: 2 }

// Measures a gauge in each of these states in turn. It may always take its baseline in the first.
fn history(states: [Sensor], allows_late_baseline: Bool = false) -> List<Measurement> {
  var rig = Rig.new(50.0, 1), measurements = List<Measurement>()
  var gauge = Gauge.new(Channel.new(0, Band { low: 450_000, high: 1_200_000 }), calibration)
  for index, state in states {
    rig.connect([state])
    measurements.push(with Board = edit rig { gauge.measure(index == 0 or allows_late_baseline) })
  }

  measurements
}

fn ringing(pitch_hz: F64, celsius: F64? = 20.0) -> Sensor {
  voice = Voice { signal_mv: 1000.0, second_overtone: 0.0, third_overtone: 0.0 }
  Sensor { pitch_hz, celsius, voice }
}

test "each change is from the baseline, and not from the round before" {
  rounds = history([ringing(1000.0), ringing(1010.0), ringing(900.0), ringing(1000.0)])
  expect rounds.filter_map(round => round.strain) == [4000.0, 4080.4, 3240.0, 4000.0]
  expect rounds.filter_map(round => round.change) == [0.0, 80.4, -760.0, 0.0]
}

test "a pitch that falls only with warmth is no change" {
  rounds = history([ringing(1000.0), ringing(994.987, 40.0)])
  expect rounds[1].change == 0.0
}

test "a gauge that missed its baseline never shows a change" {
  rounds = history([each(ringing(0.0), ringing(1000.0, none)), ringing(1010.0), ringing(1000.0)])
  expect rounds.map(round => round.strain) == [none, 4080.4, 4000.0]
  expect rounds.all(round => round.change is none)
}

test "a failed round gives no strain, and keeps the baseline" {
  noisy = Sensor { pitch_hz: 1000.0, voice: Voice { noise_mv: 6.0 } }
  fault = each(ringing(0.0), ringing(1000.0, none), noisy)
  rounds = history([ringing(1000.0), fault, ringing(1010.0)])
  expect rounds[1].strain is none and rounds[1].change is none
  expect rounds[2].change == 80.4
}

test "a late baseline is the first strain, and outlasts a failed round" {
  fault = each(ringing(0.0), ringing(1000.0, none))
  states = [fault, fault, ringing(1000.0), ringing(1010.0), fault, ringing(900.0)]
  rounds = history(states, allows_late_baseline: true)
  expect rounds.map(round => round.change) == [none, none, 0.0, 80.4, none, -760.0]
  expect rounds.map(round => round.is_baseline) == [false, false, true, false, false, false]
}

test "a gauge that has its first baseline takes no late one" {
  states = [ringing(1000.0), ringing(1010.0), ringing(0.0), ringing(900.0)]
  expect history(states, allows_late_baseline: true) == history(states)
  expect history(states).map(round => round.is_baseline) == [true, false, false, false]
}
