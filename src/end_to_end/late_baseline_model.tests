// Compares --late-baseline with a model, which shares no code with the program.
import server/scenarios { run_command, write_file }
import ../main { with_site }
import ../verdict { Limits }
import ./check_model { model_check, model_strain }
import ./plans { Plan, planned_site, with_late_gauges }
import ./printed { Row, rows_of, tenths_in }

// What --late-baseline should make of a gauge's rows in a run without it, going by README.md.
fn model_late_rows(plan: Plan, number: Int, plain: [Row]) -> List<Row> {
  strains = plain.map(row => tenths_in(row.strain))
  if strains[0] is not none { return copy plain }
  var baseline: Int? = none, rows = copy plain
  for at, edit row in rows {
    strain = strains[at] else continue
    if baseline is none and plan[at].gauges[number].load != 0 { continue }
    row.status = if baseline is none { "late baseline" } else { "ok" }
    unloaded_strain = baseline else strain
    baseline = unloaded_strain
    row.change = model_strain(strain - unloaded_strain)
  }

  rows
}

fn headings_in(stdout: Str) -> List<Str> {
  stdout.lines().filter(line => line.starts_with("Round"))
}

test "--late-baseline fills in a model's changes, and --check judges those" (
  drawn: Plan,
  limits: Limits,
) with scenarios {
  plan = with_late_gauges(drawn)
  with_site(planned_site(plan, limits), () => {
    write_file("plain.json", planned_site(plan, none))
    plain = run_command("plain.json")
    late = run_command("plain.json --late-baseline")
    expect late.exit_code == plain.exit_code
    expect headings_in(late.stdout) == headings_in(plain.stdout)
    for number in 0..2 {
      expect rows_of("g{number}", late)
        == model_late_rows(plan, number, rows_of("g{number}", plain))
    }

    expect run_command("site.json --late-baseline --check") == model_check(plan, limits, late)
  })
}
