const range = Band { low: 450_000, high: 1_200_000 }

test "a narrow sweep reaches 3% to each side, within the gauge's range" {
  expect narrow(range, 800_000).band == Band { low: 776_000, high: 824_000 }
  expect narrow(range, 450_000).band == Band { low: 450_000, high: 463_500 }
  expect narrow(range, 1_190_000).band == Band { low: 1_154_300, high: 1_200_000 }
}

test "a narrow sweep has far fewer tones than a full one" {
  expect narrow(range, 800_000).tones().size == 47
  expect full(range).tones().size == 169
}

test "a sweep only goes down" (plan: Sweep) {
  tones = plan.tones()
  for i in 1..tones.size { expect tones[i] < tones[i - 1] }
}

test "a sweep passes every pitch in its band, and a half and a third of it" (
  plan: Sweep,
  percent: u8,
) {
  width = plan.band.high - plan.band.low
  pitch = plan.band.low + width * (percent % 101) / 100
  for fundamental in [pitch, pitch / 2, pitch / 3] {
    expect plan.tones().any(tone => (tone - fundamental).abs() <= width / plan.kind.steps + 1)
  }
}

test "the undertones pass a half and a third of a pitch, more slowly than either sweep" (
  gauge_range: Band,
  percent: u8,
) {
  pitch = gauge_range.low + (gauge_range.high - gauge_range.low) * (percent % 101) / 100
  tones = undertones(gauge_range, pitch)
  expect tones.all(tone => tone < pitch * 52 / 100)

  sweep_step = min(narrow(gauge_range, pitch).step(), full(gauge_range).step())
  for fundamental in [pitch / 2, pitch / 3] {
    expect tones.any(tone => 0 <= tone - fundamental < sweep_step.ceil_div(2))
  }
}
