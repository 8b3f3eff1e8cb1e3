fn by_default(change: Microstrain?, calculated: Microstrain) -> Verdict {
  Limits {}.check_change(change, calculated).verdict
}

test by_default {
  none, 100  => :unchecked
  none, 0    => :unchecked
  112.1, 100 => :high
  112, 100   => :agrees
  58, 100    => :agrees
  57.9, 100  => :low
  -2, 100    => :low
  -2.1, 100  => :reversed

  // The bounds are 26.44 and 54.14, and then 26.5 and 54.25. They aren't rounded.
  26.4, 47.4 => :low
  26.5, 47.4 => :agrees
  54.2, 47.5 => :agrees
  54.3, 47.5 => :high

  // The margin reaches past zero.
  -1.4, 1    => :agrees
  -1.5, 1    => :low
  -2.1, 1    => :reversed

  2.1, 0     => :high
  2, 0       => :agrees
  -2, 0      => :agrees
  -2.1, 0    => :high
}

test "compression is judged as stretching is" (limits: Limits, change: i16, calculated: i16) {
  (measured, expected) = (Microstrain.units(change), Microstrain.units(calculated))
  expect limits.check_change(-measured, -expected).verdict
    == limits.check_change(measured, expected).verdict
}

fn ratio(change: Microstrain?, calculated: Microstrain) -> Int? {
  Limits {}.check_change(change, calculated).percent()
}

test ratio {
  92.4, 100    => 92
  92.5, 100    => 93
  -92.5, 100   => -93
  92.5, -100   => -93
  -92.5, -100  => 93
  1.2, -300    => 0
  360_000, 0.1 => 360_000_000
  5, 0         => none
  none, 100    => none
}

fn recovery_from_ten(change: Microstrain?, peak: Microstrain?) -> Verdict {
  Limits {}.check_recovery(change, peak.map(size => Cycle { start: 10, peak: size })).verdict
}

test recovery_from_ten {
  none, 100   => :unchecked
  10, none    => :unchecked
  32, 100     => :recovered
  32.1, 100   => :not_recovered
  32, -100    => :recovered
  -12, 100    => :recovered
  -12.1, -100 => :not_recovered
  32.1, 100.4 => :not_recovered  // The bound of 22.08 isn't rounded.
  12, 0       => :recovered
  7.9, 0      => :not_recovered
}
