import ./note { Note }
import ./reader { Reading }
import ./site { Installation }
import ./strain { Microstrain }

// A round of one gauge. A loaded one has a load of 100, even if it's a recovery round.
data Step { is_recovery: Bool, is_loaded: Bool, is_read: Bool }

// Every run of six rounds that a file can give, numbered by three bits for each round.
fn numbered_steps(code: Int) -> List<Step>? {
  steps = List.filled_by(6, at => {
    bits = code >> (3 * at)
    Step { is_recovery: bits & 1 != 0, is_loaded: bits & 2 != 0, is_read: bits & 4 != 0 }
  })

  if steps[0].is_loaded or steps[0].is_recovery or steps[1].is_recovery { return none }
  steps
}

// The checks look at only these two fields.
fn measurement_of(change: Microstrain?, is_baseline: Bool) -> Measurement {
  Measurement {
    reading: Reading { sweeps: :full_only, outcome: :heard(Note { pitch: 900_000, quality: 100 }) },
    celsius: none,
    strain: none,
    change,
    is_baseline,
  }
}

// The gauge reads true, and takes its baseline in this round.
fn last_check(steps: [Step], baseline_at: Int) -> Check? {
  rounds = steps.map(step => {
    load = Map.of_pairs<Text, site.Load>([("a", if step.is_loaded { 100.0 } else { 0.0 })])
    Round { name: "r", load, recovery: step.is_recovery }
  })

  bridge = Site { gauges: [Installation { name: "a", gauge_factor: 4, pitch_hz: 900.0 }], rounds }
  var checker = LoadTest.new(bridge), check: Check? = none
  for at, step in steps {
    change: Microstrain = if step.is_loaded { 100 } else { 0 }
    has_change = step.is_read and at >= baseline_at
    measurement = measurement_of(if has_change { change } else { none }, at == baseline_at)
    check = checker.check_round([measurement])[0]
  }

  check
}

test "a recovery is judged if the gauge saw all of its load, and never if it missed some" {
  for code in 0..1 << 18 {
    steps = numbered_steps(code) else continue
    if not steps[5].is_recovery { continue }
    baseline_at = steps.find_where(step => step.is_read and not step.is_loaded) else continue
    is_judged = last_check(steps, baseline_at)?.verdict != :unchecked

    (earlier, later) = (steps[..baseline_at], steps[baseline_at + 1..])
    saw_all = earlier.all(step => not step.is_loaded) and later.all(step => step.is_read)
    has_cycle = later.any(step => not step.is_recovery)
    if saw_all and has_cycle { expect is_judged }
    if not has_cycle { expect not is_judged }

    // With one cycle, every load is part of it.
    if steps[..5].all(step => not step.is_recovery) and not saw_all { expect not is_judged }
  }
}
