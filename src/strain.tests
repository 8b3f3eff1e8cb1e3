const usual = Calibration { gauge_factor: 3.304, thermal_factor: 2.2 }

test "strain goes with the square of the pitch" {
  expect usual.strain(500_000, 20) == 826.0
  expect usual.strain(1_000_000, 20) == 3304.0
}

test "warmth is added back, and cold is taken off" {
  expect usual.strain(1_000_000, 30) == 3326.0
  expect usual.strain(1_000_000, -5.5) == 3247.9
}

test "the extremes don't overflow" {
  expect Calibration { gauge_factor: 10, thermal_factor: 100 }.strain(6_000_000, 85) == 366_500.0
  expect Calibration { gauge_factor: 0.0001, thermal_factor: 100 }.strain(400_000, -40) == -6000.0
}

test "strain is the textbook formula, to the nearest tenth" (
  calibration: Calibration,
  pitch: Pitch,
  celsius: Celsius,
) {
  hz = F64(pitch) / 1000.0
  warming = F64(celsius.units) / 100.0 - 20.0
  expected = F64(calibration.gauge_factor.units) / 10_000.0 * hz * hz / 1000.0
    + F64(calibration.thermal_factor.units) / 100.0 * warming
  expect (F64(calibration.strain(pitch, celsius).units) / 10.0 - expected).abs() < 0.050_001
}
