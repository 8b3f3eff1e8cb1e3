const pure = Voice { second_overtone: 0.0, third_overtone: 0.0 }
const samples_per_ms = samples_per_second / 1000

fn plucked(pitch_hz: F64, voice: Voice, drive_hz: F64) -> Wire {
  var wire = Wire.at_rest(pitch_hz, voice), coil = Oscillator.steady(drive_hz, 1.0)
  for _ in 0..10 * samples_per_ms { _ = wire.step(coil.step()) }
  wire
}

fn Wire.peak(edit self, ms: Int) -> F64 {
  var peak = 0.0
  for _ in 0..ms * samples_per_ms { peak = max(peak, @step(0.0)) }
  peak
}

test "a wire rings when it's driven at its pitch, and hardly at all otherwise" {
  var in_tune = plucked(800.0, pure, 800.0), out_of_tune = plucked(800.0, pure, 1250.0)
  expect 29.0 < in_tune.peak(2) < 30.0
  expect out_of_tune.peak(2) < 3.0
}

test "a note fades by a factor of e in its decay time" {
  var wire = plucked(800.0, pure, 800.0)
  first = wire.peak(500)
  expect 2.71 < first / wire.peak(2) < 2.73
}

test "a wire rings at its own pitch, and not at the coil's" {
  var wire = plucked(800.0, pure, 830.0), cycles = 0, was_positive = wire.step(0.0) > 0.0
  for _ in 0..samples_per_second {
    is_positive = wire.step(0.0) > 0.0
    if is_positive and not was_positive { cycles += 1 }
    was_positive = is_positive
  }

  expect cycles == 800
}

test "an overtone can be plucked by itself, and fades sooner" {
  var wire = plucked(400.0, Voice { ..pure, third_overtone: 1.0 }, 1200.0)
  expect wire.peak(500) > 28.0
  expect wire.peak(5) < 2.0
}

test "a slack wire and one that's too high for the pickup are silent" {
  var wire = plucked(each(0.0, 25_000.0), Voice {}, 800.0)
  expect wire.peak(5) == 0.0
}
