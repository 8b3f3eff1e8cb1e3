// Compares the command with models of --check and --late-baseline, on generated load tests.
import json
import unicode
import server/scenarios { CommandResult, run_command, write_file }
import ../main { with_site }
import ../verdict { Limits }
import ./printed { Row, rows_of, tenths_in }

// A generated load test of two gauges. Its strains are in tenths.
type Tenths = Int where -1500 <= it <= 1500
type Die = Int where 1 <= it <= 6
data GaugePlan { load: Tenths, calculated: Tenths?, die: Die }  // A 4 breaks the wire.
data RoundPlan { is_off: Bool, gauges: [GaugePlan; 2] }
type Plan = List<RoundPlan> where 3 <= it.size <= 8

// The last round is always one, so that there's something to check.
fn is_recovery(plan: Plan, at: Int) -> Bool { at >= 2 and (plan[at].is_off or at == plan.size - 1) }

// With no limits, the file has none of the fields that --check uses.
fn planned_site(plan: Plan, limits: Limits?) -> Text {
  var rounds = List<Text>()
  for at, round in plan {
    var load = Map<Text, F64>(), calculated = Map<Text, F64>(), broken = List<Text>()
    for number, gauge in round.gauges {
      if gauge.die == 4 { broken.push("g{number}") }
      if at == 0 { continue }
      load["g{number}"] = F64(gauge.load) / 10.0
      if gauge.calculated is some(tenths) and not is_recovery(plan, at) {
        calculated["g{number}"] = F64(tenths) / 10.0
      }
    }

    plain = json.object().put("name", "r").put("load", load).put("broken_wires", broken)
    rounds.push(
      if limits is none {
        plain.finish()
      } else {
        plain.put("calculated", calculated).put("recovery", is_recovery(plan, at)).finish()
      }
    )
  }

  """
    \{{limits.map(given => `"limits": ` + json.encode(given) + ",") else ""}
     "gauges": [\{"name": "g0", "gauge_factor": 3.304, "pitch_hz": 905},
                \{"name": "g1", "gauge_factor": 4.062, "pitch_hz": 810}],
     "rounds": [{rounds.join(", ")}]}
    """
}

// The model follows README.md's words, and shares no code with the checks.
data ModelRow { second: Int?, third: Int?, verdict: Text }

fn model_change(limits: Limits, change: Int?, calculated: Int) -> ModelRow {
  tenths = change else return ModelRow { second: none, third: calculated, verdict: "unchecked" }
  flip = if calculated < 0 { -1 } else { 1 }
  (thousandths, margin) = (flip * tenths * 100, limits.margin.units * 100)
  lowest = flip * calculated * limits.low_percent - margin
  highest = flip * calculated * limits.high_percent + margin
  verdict = if lowest <= thousandths <= highest {
    "agrees"
  } else if thousandths > highest or calculated == 0 {
    "high"
  } else if thousandths < -margin {
    "reversed"
  } else {
    "low"
  }

  ModelRow { second: change, third: calculated, verdict }
}

fn model_recovery(limits: Limits, plan: Plan, rows: [Row], number: Int, at: Int) -> ModelRow {
  changes = rows.map(row => tenths_in(row.change))
  var end = at
  while is_recovery(plan, end) { end -= 1 }
  var before = end
  while before > 0 and not is_recovery(plan, before) { before -= 1 }
  unchecked = ModelRow { second: none, third: none, verdict: "unchecked" }
  if rows.find_where(row => row.status == "late baseline") is some(late) and before < late <= end {
    was_loaded = plan[1..late].any(round => round.gauges[number].load != 0)
    if was_loaded or late == end { return unchecked }
    before = late
  }

  start = changes[before] else return unchecked
  residual = (changes[at] else return unchecked) - start
  var peak = 0
  for round in before + 1..=end {
    movement = (changes[round] else return unchecked) - start
    if movement.abs() > peak.abs() { peak = movement }
  }

  allowed = peak.abs() * limits.residual_percent / 100 + limits.margin.units
  verdict = if residual.abs() <= allowed { "recovered" } else { "not recovered" }
  ModelRow { second: residual, third: peak, verdict }
}

fn model_strain(strain: Int?) -> Text {
  tenths = strain else return "-"
  "{["-", "", "+"][tenths.sign() + 1]}{tenths.abs() / 10}.{tenths.abs() % 10}"
}

fn ModelRow.cells(self, number: Int) -> List<Text> {
  ratio = if @second is some(second) and @third is some(third) and third != 0 {
    "{(second * third).sign() * ((200 * second.abs() + third.abs()) / (2 * third.abs()))}%"
  } else {
    "-"
  }

  ["g{number}", model_strain(@second), model_strain(@third), ratio, @verdict]
}

// What --check should give, going by the report of a run without it.
fn model_check(plan: Plan, limits: Limits, plain: CommandResult) -> CommandResult {
  var stdout = "", given = List<Text>()
  for at, readings in plain.stdout.trim().split_text("\n\n").list() {
    (second, third) = if is_recovery(plan, at) {
      ("residual", "peak")
    } else {
      ("change", "calculated")
    }

    var rows: List<List<Text>> = [["gauge", "{second} µε", "{third} µε", "ratio", "verdict"]]
    for number, gauge in plan[at].gauges {
      if at == 0 { continue }
      plain_rows = rows_of("g{number}", plain)
      row = if is_recovery(plan, at) {
        model_recovery(limits, plan, plain_rows, number, at)
      } else {
        is_late = plain_rows[at].status == "late baseline"
        model_change(
          limits,
          if is_late { none } else { tenths_in(plain_rows[at].change) },
          gauge.calculated else continue,
        )
      }

      rows.push(row.cells(number))
      given.push(row.verdict)
    }

    stdout.add("{readings}\n\n")
    if rows.size > 1 {
      stdout.add("{unicode.format_table(rows, [:left, :right, :right, :right])}\n")
    }
  }

  passed = given.count(verdict => verdict == "agrees" or verdict == "recovered")
  unchecked = given.count(verdict => verdict == "unchecked")
  failed = given.size - passed - unchecked
  stdout.add("Checks: {passed} passed, {failed} failed, {unchecked} unchecked\n")
  CommandResult { exit_code: if failed > 0 { 4 } else { plain.exit_code }, stdout }
}

test "checking adds a model's verdicts to a report, and alters nothing in it" (
  plan: Plan,
  limits: Limits,
) with scenarios {
  with_site(planned_site(plan, limits), () => {
    write_file("plain.json", planned_site(plan, none))
    expect run_command("site.json --check") == model_check(plan, limits, run_command("plain.json"))
  })
}

// The same plan with more for --late-baseline to do. Most gauges miss round 1, and half of the
// loads are taken off.
fn with_late_gauges(plan: Plan) -> Plan {
  var rounds: List<RoundPlan> = copy plan
  for at, edit round in rounds {
    for edit gauge in round.gauges {
      if gauge.load % 2 == 0 { gauge.load = 0 }
      if at == 0 and gauge.die < 4 { gauge.die = 4 }
    }
  }

  rounds
}

// What --late-baseline should make of a gauge's rows in a run without it, going by README.md.
fn model_late_rows(plan: Plan, number: Int, plain: [Row]) -> List<Row> {
  strains = plain.map(row => tenths_in(row.strain))
  if strains[0] is not none { return copy plain }
  var baseline: Int? = none, rows = copy plain
  for at, edit row in rows {
    strain = strains[at] else continue
    if baseline is none and plan[at].gauges[number].load != 0 { continue }
    row.status = if baseline is none { "late baseline" } else { "ok" }
    unloaded_strain = baseline else strain
    baseline = unloaded_strain
    row.change = model_strain(strain - unloaded_strain)
  }

  rows
}

fn headings_in(stdout: Str) -> List<Str> {
  stdout.lines().filter(line => line.starts_with("Round"))
}

test "--late-baseline fills in a model's changes, and --check judges those" (
  drawn: Plan,
  limits: Limits,
) with scenarios {
  plan = with_late_gauges(drawn)
  with_site(planned_site(plan, limits), () => {
    write_file("plain.json", planned_site(plan, none))
    plain = run_command("plain.json")
    late = run_command("plain.json --late-baseline")
    expect late.exit_code == plain.exit_code
    expect headings_in(late.stdout) == headings_in(plain.stdout)
    for number in 0..2 {
      expect rows_of("g{number}", late)
        == model_late_rows(plan, number, rows_of("g{number}", plain))
    }

    expect run_command("site.json --late-baseline --check") == model_check(plan, limits, late)
  })
}
