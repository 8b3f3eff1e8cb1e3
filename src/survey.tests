type Step = Int where -1500 <= it <= 1500
type Warmth = Int where -40 <= it <= 85
type Steps = List<(Step, Step, Warmth)> where it.size <= 4

// The two gauges have different factors and ranges, so mixing them up would show.
fn two_gauge_site(steps: Steps) -> Site {
  var rounds = `{"name": "zero", "celsius": 11}`
  for (first, second, celsius) in steps {
    rounds.add(`, {"name": "r", "celsius": ` + "{celsius}, ")
    rounds.add(`"load": {"a": ` + "{first}" + `, "b": ` + "{second}}}")
  }

  gauges = """
    \{"name": "a", "gauge_factor": 3.304, "pitch_hz": 880},
    \{"name": "b", "gauge_factor": 0.391, "thermal_factor": -1.5, "pitch_hz": 2700,
     "low_hz": 1400, "high_hz": 3500}
    """
  site.parse(`{"gauges": [` + gauges + `], "rounds": [` + rounds + "]}")
}

test "the change is the load that was applied, at any temperature" (steps: Steps, seed: u16) {
  var results = List<RoundResult>()
  run(two_gauge_site(steps), seed, allows_late_baseline: false, round => results.push(round))
  expect results.size == steps.size + 1
  for index, (first, second, _) in steps {
    loads = [first, second]
    for number, measurement in results[index + 1].measurements {
      expect measurement.change is some(change) and (F64(change) - F64(loads[number])).abs() <= 2.0
    }
  }
}
