const one_gauge = `{"name": "a", "gauge_factor": 4, "thermal_factor": 2, "pitch_hz": 1000}`
const unloaded = `{"name": "zero"}`

fn site_text(gauges: Str, rounds: Str) -> Text {
  `{"gauges": [` + gauges + `], "rounds": [` + rounds + "]}"
}

fn sensor_in(round: Str) -> Sensor {
  site = parse(site_text(one_gauge, "{unloaded}, {round}"))
  site.sensors(site.rounds[1])[0]
}

fn problem(gauges: Str, rounds: Str) -> Text {
  _ = parse(site_text(gauges, rounds)) catch e { return "{e}" }
  "none"
}

test "stretching raises a wire's pitch, and warmth lowers it" {
  expect sensor_in(`{"name": "r"}`) == Sensor { pitch_hz: 1000.0, celsius: 20.0 }
  expect sensor_in(`{"name": "r", "load": {"a": 840}}`).pitch_hz == 1100.0
  expect sensor_in(`{"name": "r", "celsius": 59.8}`).pitch_hz == 990.0
}

test "a crushed or broken wire has no pitch, and a broken thermistor has no temperature" {
  expect sensor_in(`{"name": "r", "load": {"a": -5000}}`).pitch_hz == 0.0
  expect sensor_in(`{"name": "r", "broken_wires": ["a"]}`).pitch_hz == 0.0
  expect sensor_in(`{"name": "r", "broken_thermistors": ["a"]}`).celsius is none
}

test "a gauge's name has to mean exactly one gauge" {
  expect problem("{one_gauge}, {one_gauge}", unloaded) == "two gauges are named a"
  round = each(
    `{"name": "r", "load": {"b": 1}}`,
    `{"name": "r", "broken_wires": ["b"]}`,
    `{"name": "r", "broken_thermistors": ["b"]}`,
    `{"name": "r", "calculated": {"b": 1}}`,
  )
  expect problem(one_gauge, "{unloaded}, {round}") == "round r names b, which isn't a gauge"
}

test "the baseline has to be unloaded" {
  expect parse(
    site_text(one_gauge, `{"name": "r", "load": {"a": 1}}`)
  ) fails Mistake.loaded_baseline
  expect problem(one_gauge, `{"name": "r", "load": {"a": 0}}`) == "none"
}

test "a field that's out of range or misspelled is named" {
  (field, word) = each(
    (`"low_hz": 1200`, "low_hz must be below high_hz"),
    (`"high_hz": 6001`, "high_hz"),
    (`"signal": {"decay_ms": 0}`, "decay_ms"),
    (`"signal": {"hum": 1}`, "hum"),
  )
  gauge = one_gauge.replace("}", ", {field}}")
  expect problem(gauge, unloaded).contains(word)
}

// The limits' own fields are tested below.
test "each number can have the decimals that README.md gives, and no more" {
  text = """
    \{"mains_hz": 50,
     "gauges": [\{"name": "a", "gauge_factor": 0.3911, "thermal_factor": 2.12, "low_hz": 450,
                 "high_hz": 1200, "pitch_hz": 905.123456789, "signal": \{"hum_mv": 0.123456789}}],
     "rounds": [\{"name": "r", "celsius": 21.11}, \{"name": "r", "load": \{"a": 1.123456789}}]}
    """
  (name, allowed, refused) = each(
    ("gauge_factor", "0.3911", "0.39102"),
    ("thermal_factor", "2.12", "2.125"),
    ("celsius", "21.11", "21.111"),
    ("low_hz", "450", "450.0"),
    ("low_hz", "450", "45e1"),
    ("high_hz", "1200", "1200.0"),
    ("mains_hz", "50", "50.0"),
  )

  field = "\"{name}\": "
  expect parse(text) succeeds
  if allowed.has('.') {
    expect parse(text.replace(field + allowed, "{field}{allowed}00")) succeeds
  }

  message = "{parse(text.replace(field + allowed, field + refused)).mains_hz}" catch e { "{e}" }
  expect message.contains(name)
}

test "a site needs a gauge and a round" {
  expect problem("", unloaded).contains("can't be empty")
  expect problem(one_gauge, "").contains("can't be empty")
}

const recovery = `{"name": "off", "recovery": true}`

fn calculating(change: Str) -> Text { `{"name": "r", "calculated": {"a": ` + change + "}}" }

fn calculated_from(change: Str) -> Microstrain? {
  parse(site_text(one_gauge, "{unloaded}, {calculating(change)}")).rounds[1].calculated_for("a")
}

test calculated_from {
  "100.04999"           => 100.0
  "-47.25"              => -47.3
  "0.15"                => 0.2  // The nearest float is below the half.
  "1.45"                => 1.5
  "-0.04"               => 0.0
  "-0.05"               => -0.1
  "0.30000000000000004" => 0.3
  "1e-300"              => 0.0
  "999999.95"           => 1_000_000.0
  "-1e6"                => -1_000_000.0
}

test "a calculated change has to be in range before it's rounded" {
  round = calculating(each("1000000.04", "-1000000.04", "1e999", `"NaN"`, "null"))
  expect problem(one_gauge, "{unloaded}, {round}").contains("calculated")
}

test "neither the baseline nor a recovery round can have a calculated change" {
  round = calculating(each("5", "0"))
  expect parse(site_text(one_gauge, round)) fails Mistake.calculated_baseline
  both = round.replace(`"r"`, `"r", "recovery": true`)
  expect problem(one_gauge, "{unloaded}, {round}, {both}")
    == "round r is a recovery round, so it can't have a calculated change"
}

test "any round can have an empty calculation" {
  first = `{"name": "r", "calculated": {}, "recovery": false}`
  expect problem(one_gauge, "{first}, {first}, {first.replace("false", "true")}") == "none"
}

test "a recovery round can't be first or second" {
  rounds = each("{recovery}", "{recovery}, {unloaded}, {unloaded}", "{unloaded}, {recovery}")
  expect parse(site_text(one_gauge, rounds)) fails Mistake.early_recovery("off")
  expect problem(one_gauge, "{unloaded}, {unloaded}, {recovery}, {recovery}") == "none"
}

fn limits_from(fields: Str) -> Limits {
  parse(`{"limits": {` + fields + "}, " + site_text(one_gauge, unloaded)[1..]).limits
}

test "a limit that's left out has its default" {
  defaults = Limits { low_percent: 60, high_percent: 110, residual_percent: 20, margin: 2 }
  expect parse(site_text(one_gauge, unloaded)).limits == defaults
  expect limits_from(`"margin": 0.5`) == Limits { ..defaults, margin: 0.5 }
}

test "a limit can be at either end of its range, but not beyond it or between its steps" {
  (name, allowed, refused) = each(
    ("low_percent", ["0", "100"], ["-1", "101", "60.5"]),
    ("high_percent", ["100", "1000"], ["99", "1001", "110.5"]),
    ("residual_percent", ["0", "100"], ["-1", "101", "20.5"]),
    ("margin", ["0", "100"], ["-0.1", "100.1", "0.25"]),
  )

  for value in allowed { expect limits_from("\"{name}\": {value}") succeeds }
  for value in refused {
    message = "{limits_from("\"{name}\": {value}")}" catch e { "{e}" }
    expect message.contains("limits.{name}")
  }
}
