// Compares --check with a model, which follows README.md's words and shares no code with the
// checks.
import unicode
import server/scenarios { CommandResult, run_command, write_file }
import ../main { with_site }
import ../verdict { Limits }
import ./plans { Plan, is_recovery, planned_site }
import ./printed { Row, rows_of, tenths_in }

// A row of verdicts, in tenths: a change and its calculated value, or a residual and its peak.
data ModelRow { measured: Int?, reference: Int?, verdict: Text }

fn model_change(limits: Limits, change: Int?, calculated: Int) -> ModelRow {
  tenths = change
    else return ModelRow { measured: none, reference: calculated, verdict: "unchecked" }
  flip = if calculated < 0 { -1 } else { 1 }
  (thousandths, margin) = (flip * tenths * 100, limits.margin.units * 100)
  lowest = flip * calculated * limits.low_percent - margin
  highest = flip * calculated * limits.high_percent + margin
  verdict = if lowest <= thousandths <= highest {
    "agrees"
  } else if thousandths > highest or calculated == 0 {
    "high"
  } else if thousandths < -margin {
    "reversed"
  } else {
    "low"
  }

  ModelRow { measured: change, reference: calculated, verdict }
}

fn model_recovery(limits: Limits, plan: Plan, rows: [Row], number: Int, at: Int) -> ModelRow {
  changes = rows.map(row => tenths_in(row.change))
  var end = at
  while is_recovery(plan, end) { end -= 1 }
  var before = end
  while before > 0 and not is_recovery(plan, before) { before -= 1 }
  unchecked = ModelRow { measured: none, reference: none, verdict: "unchecked" }
  if rows.find_where(row => row.status == "late baseline") is some(late) and before < late <= end {
    was_loaded = plan[1..late].any(round => round.gauges[number].load != 0)
    if was_loaded or late == end { return unchecked }
    before = late
  }

  start = changes[before] else return unchecked
  residual = (changes[at] else return unchecked) - start
  var peak = 0
  for round in before + 1..=end {
    movement = (changes[round] else return unchecked) - start
    if movement.abs() > peak.abs() { peak = movement }
  }

  allowed = peak.abs() * limits.residual_percent / 100 + limits.margin.units
  verdict = if residual.abs() <= allowed { "recovered" } else { "not recovered" }
  ModelRow { measured: residual, reference: peak, verdict }
}

pub fn model_strain(strain: Int?) -> Text {
  tenths = strain else return "-"
  "{["-", "", "+"][tenths.sign() + 1]}{tenths.abs() / 10}.{tenths.abs() % 10}"
}

fn ModelRow.cells(self, number: Int) -> List<Text> {
  ratio = if @measured is some(measured) and @reference is some(reference) and reference != 0 {
    percent = (200 * measured.abs() + reference.abs()) / (2 * reference.abs())
    "{(measured * reference).sign() * percent}%"
  } else {
    "-"
  }

  ["g{number}", model_strain(@measured), model_strain(@reference), ratio, @verdict]
}

// What --check should give, going by the report of a run without it.
pub fn model_check(plan: Plan, limits: Limits, plain: CommandResult) -> CommandResult {
  var stdout = "", given = List<Text>()
  for at, readings in plain.stdout.trim().split_text("\n\n").list() {
    (measured, reference) = if is_recovery(plan, at) {
      ("residual", "peak")
    } else {
      ("change", "calculated")
    }

    var rows: List<List<Text>> = [["gauge", "{measured} µε", "{reference} µε", "ratio", "verdict"]]
    for number, gauge in plan[at].gauges {
      if at == 0 { continue }
      plain_rows = rows_of("g{number}", plain)
      row = if is_recovery(plan, at) {
        model_recovery(limits, plan, plain_rows, number, at)
      } else {
        is_late = plain_rows[at].status == "late baseline"
        model_change(
          limits,
          if is_late { none } else { tenths_in(plain_rows[at].change) },
          gauge.calculated else continue,
        )
      }

      rows.push(row.cells(number))
      given.push(row.verdict)
    }

    stdout.add("{readings}\n\n")
    if rows.size > 1 {
      stdout.add("{unicode.format_table(rows, [:left, :right, :right, :right])}\n")
    }
  }

  passed = given.count(verdict => verdict == "agrees" or verdict == "recovered")
  unchecked = given.count(verdict => verdict == "unchecked")
  failed = given.size - passed - unchecked
  stdout.add("Checks: {passed} passed, {failed} failed, {unchecked} unchecked\n")
  CommandResult { exit_code: if failed > 0 { 4 } else { plain.exit_code }, stdout }
}

test "checking adds a model's verdicts to a report, and alters nothing in it" (
  plan: Plan,
  limits: Limits,
) with scenarios {
  with_site(planned_site(plan, limits), () => {
    write_file("plain.json", planned_site(plan, none))
    expect run_command("site.json --check") == model_check(plan, limits, run_command("plain.json"))
  })
}
