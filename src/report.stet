// Lays out a round and its checks as tables.
import printf
import unicode { Align }
import ./gauge { Measurement }
import ./load_test { Tally }
import ./note { describe }
import ./site { Installation }
import ./strain { Microstrain }
import ./survey { RoundResult }
import ./thermistor { Celsius }
import ./verdict { Check }

type Hertz = Decimal(3)
type Tenths = Decimal(1)

const headings: List<Text> = [
  "gauge", "pitch Hz", "temp °C", "strain µε", "change µε", "quality", "sweep", "status",
]

const alignments: List<Align> = [:left, :right, :right, :right, :right, :right, :left, :left]

const change_headings: List<Text> = ["gauge", "change µε", "calculated µε", "ratio", "verdict"]
const recovery_headings: List<Text> = ["gauge", "residual µε", "peak µε", "ratio", "verdict"]
const check_alignments: List<Align> = [:left, :right, :right, :right, :left]

const missing = "-"

fn signed(change: Microstrain) -> Text {
  if change > 0 { "+{change}" } else { "{change}" }
}

fn in_tenths(celsius: Celsius) -> Text {
  (Tenths.from_decimal(celsius, :half_even) else panic("a temperature is small")).text()
}

test in_tenths {
  19.46 => "19.5"
  -0.01 => "0.0"
  -40   => "-40.0"
}

fn status(measurement: Measurement, round_number: Int) -> Text {
  // A complete measurement is a late baseline just if it became the baseline after round 1.
  claim if measurement.reading.outcome is :heard(_)
      and measurement.celsius is not none
      and measurement.change is not none {
    (result == "late baseline") == (measurement.is_baseline and round_number != 1)
  }

  if measurement.reading.outcome is :rejected(reason) { return "dead: {describe(reason)}" }
  if measurement.celsius is none { return "no temperature" }
  if measurement.change is none { return "no baseline" }
  if measurement.is_baseline and round_number != 1 { return "late baseline" }
  "ok"
}

fn row(name: Str, measurement: Measurement, round_number: Int) -> List<Text> {
  note = if measurement.reading.outcome is :heard(heard) { some(heard) } else { none }
  [
    name,
    note.map(heard => Hertz.units(heard.pitch).text()) else missing,
    measurement.celsius.map(in_tenths) else missing,
    measurement.strain.map(strain => strain.text()) else missing,
    measurement.change.map(signed) else missing,
    note.map(heard => "{heard.quality}%") else missing,
    measurement.reading.sweeps.description,
    status(measurement, round_number),
  ]
}

// A round after the first begins with a blank line.
pub fn round_text(gauges: [Installation], round: RoundResult) -> Text {
  require gauges.size == round.measurements.size

  var rows: List<List<Text>> = [headings]
  for index, gauge in gauges {
    rows.push(row(gauge.name, round.measurements[index], round.number))
  }

  label = if round.number == 1 { "Round 1, baseline" } else { "\nRound {round.number}" }
  name = printf.replace_control_chars(round.name)
  "{label}: {name} ({round.ms} ms)\n{unicode.format_table(rows, alignments)}"
}

fn check_row(name: Str, check: Check) -> List<Text> {
  [
    name,
    check.measured.map(signed) else missing,
    check.reference.map(signed) else missing,
    check.percent().map(percent => "{percent}%") else missing,
    check.verdict.description,
  ]
}

// A blank line and a table, or nothing if the round has no verdicts.
pub fn checks_text(gauges: [Installation], checks: [Check?], is_recovery: Bool) -> Text {
  require gauges.size == checks.size

  if checks.all(check => check is none) { return "" }
  var rows: List<List<Text>> = [if is_recovery { recovery_headings } else { change_headings }]
  for index, gauge in gauges {
    if checks[index] is some(check) { rows.push(check_row(gauge.name, check)) }
  }

  "\n{unicode.format_table(rows, check_alignments)}"
}

pub fn tally_text(tally: Tally) -> Text {
  "\nChecks: {tally.passed} passed, {tally.failed} failed, {tally.unchecked} unchecked\n"
}
