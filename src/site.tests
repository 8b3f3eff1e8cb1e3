const one_gauge = `{"name": "a", "gauge_factor": 4, "thermal_factor": 2, "pitch_hz": 1000}`
const unloaded = `{"name": "zero"}`

fn site_text(gauges: Str, rounds: Str) -> Text {
  `{"gauges": [` + gauges + `], "rounds": [` + rounds + "]}"
}

fn sensor_in(round: Str) -> Sensor {
  site = parse(site_text(one_gauge, "{unloaded}, {round}"))
  site.sensors(site.rounds[1])[0]
}

fn problem(gauges: Str, rounds: Str) -> Text {
  _ = parse(site_text(gauges, rounds)) catch e { return "{e}" }
  "none"
}

test "stretching raises a wire's pitch, and warmth lowers it" {
  expect sensor_in(`{"name": "r"}`) == Sensor { pitch_hz: 1000.0, celsius: 20.0 }
  expect sensor_in(`{"name": "r", "load": {"a": 840}}`).pitch_hz == 1100.0
  expect sensor_in(`{"name": "r", "celsius": 59.8}`).pitch_hz == 990.0
}

test "a crushed or broken wire has no pitch, and a broken thermistor has no temperature" {
  expect sensor_in(`{"name": "r", "load": {"a": -5000}}`).pitch_hz == 0.0
  expect sensor_in(`{"name": "r", "broken_wires": ["a"]}`).pitch_hz == 0.0
  expect sensor_in(`{"name": "r", "broken_thermistors": ["a"]}`).celsius is none
}

test "a gauge's name has to mean exactly one gauge" {
  expect problem("{one_gauge}, {one_gauge}", unloaded) == "two gauges are named a"
  round = each(
    `{"name": "r", "load": {"b": 1}}`,
    `{"name": "r", "broken_wires": ["b"]}`,
    `{"name": "r", "broken_thermistors": ["b"]}`,
  )
  expect problem(one_gauge, "{unloaded}, {round}") == "round r names b, which isn't a gauge"
}

test "the baseline has to be unloaded" {
  expect parse(
    site_text(one_gauge, `{"name": "r", "load": {"a": 1}}`)
  ) fails Mistake.loaded_baseline
  expect problem(one_gauge, `{"name": "r", "load": {"a": 0}}`) == "none"
}

test "a field that's out of range or misspelled is named" {
  (field, word) = each(
    (`"low_hz": 1200`, "low_hz must be below high_hz"),
    (`"high_hz": 6001`, "high_hz"),
    (`"signal": {"decay_ms": 0}`, "decay_ms"),
    (`"signal": {"hum": 1}`, "hum"),
  )
  gauge = one_gauge.replace("}", ", {field}}")
  expect problem(gauge, unloaded).contains(word)
}

test "a site needs a gauge and a round" {
  expect problem("", unloaded).contains("can't be empty")
  expect problem(one_gauge, "").contains("can't be empty")
}
