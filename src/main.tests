// These tests run the real main on a simulated machine.
import json
import unicode
import server/scenarios { CommandResult, run_command, start_command, write_file }
import ./end_to_end/printed { Row, rows_of, tenths_in }
import ./end_to_end/samples { example, golden }
import ./verdict { Limits }

fn with_site(contents: [u8], scene: fn()) {
  scenarios.run(main, autostart: false, () => {
    write_file("site.json", contents)
    scene()
  })
}

test "a healthy bridge is reported, with exit code 0" with scenarios {
  with_site(example("footbridge.json"), () => {
    expect run_command("site.json") == CommandResult { stdout: golden("footbridge.txt") }
  })
}

test "a bridge with faults is reported in full, with exit code 1" with scenarios {
  with_site(example("viaduct.json"), () => {
    expect run_command("site.json") == CommandResult { exit_code: 1, stdout: golden("viaduct.txt") }
  })
}

test "the seed changes the noise" with scenarios {
  with_site(example("footbridge.json"), () => {
    result = run_command("site.json --seed 2")
    expect result.exit_code == 0 and result.stdout != golden("footbridge.txt")
  })
}

test "a gauge that missed its baseline says so, and names can't garble the terminal"
    with scenarios {
  text = """
    \{"gauges": [\{"name": "a\\u001b", "gauge_factor": 4, "pitch_hz": 1000}],
     "rounds": [\{"name": "zero", "broken_wires": ["a\\u001b"]}, \{"name": "next\\u001b"}]}
    """
  with_site(text, () => {
    result = run_command("site.json")
    expect result.exit_code == 1
    expect result.stdout.ends_with("full   no baseline\n")
    expect not result.stdout.has(27)
  })
}

test "a missing or mistaken file is refused, with exit code 2" with scenarios {
  with_site(example("footbridge.json").replace(`"deck": -60`, `"dock": -60`), () => {
    expect run_command("site.json") == CommandResult {
      exit_code: 2,
      stderr: "vwire: round crowd names dock, which isn't a gauge\n",
    }

    expect run_command("x")
      == CommandResult { exit_code: 2, stderr: "vwire: \"x\": no such file or folder\n" }
    expect run_command("").exit_code == 2
  })
}

test "a number with too many decimals is refused, with exit code 2" with scenarios {
  with_site(example("footbridge.json").replace("3.304", "0.39102"), () => {
    expect run_command("site.json") == CommandResult {
      exit_code: 2,
      stderr: "vwire: \"gauges[0].gauge_factor\": must have at most 4 digits after the point\n",
    }
  })
}

test "lost output is exit code 3" with scenarios {
  with_site(example("footbridge.json"), () => {
    process = start_command("site.json")
    process.close_output()
    expect process.wait_for_exit(1m) == 3
  })
}

const unloaded = `{"name": "empty"}, {"name": "still empty"}`

fn deck_site(pitch_hz: Int, signal: Str, rounds: Str = unloaded) -> Text {
  """
    \{"gauges": [\{"name": "deck", "gauge_factor": 3.304, "pitch_hz": {pitch_hz},
                 "signal": {signal}}],
     "rounds": [{rounds}]}
    """
}

// The 40 ms note is at the limit for uneven periods, and is past it in round 2.
test "a fading note that reads low gives no baseline" with scenarios {
  (pitch_hz, signal, second_reason) = each(
    (1115, `{"decay_ms": 80, "hum_mv": 0, "noise_mv": 0}`, "note too short"),
    (
      905,
      `{"decay_ms": 40, "signal_mv": 500, "hum_mv": 0, "noise_mv": 0.01}`,
      "inconsistent periods",
    ),
  )

  with_site(deck_site(pitch_hz, signal), () => {
    result = run_command("site.json")
    dead = "- 20.0 - - - full dead"
    expect rows_of("deck", result).map(row => row.joined())
      == ["{dead}: note too short", "{dead}: {second_reason}"]
    expect result.exit_code == 1
  })
}

// In round 2, the first full sweep hears uneven periods, and the other four hear a note that sags.
test "a note that reads low under load is refused, and isn't the last good pitch" with scenarios {
  rounds = `{"name": "empty"}, {"name": "loaded", "load": {"deck": 2600}}, {"name": "empty again"}`
  with_site(deck_site(500, `{"decay_ms": 70, "hum_mv": 0, "noise_mv": 0}`, rounds), () => {
    result = run_command("site.json")
    rows = rows_of("deck", result)
    expect rows[0].joined() == "499.668 20.0 824.9 0.0 88% full ok"
    expect rows[1].joined() == "- 20.0 - - - narrow+full dead: inconsistent periods"
    expect rows[2].sweep == "narrow" and rows[2].status == "ok"
    expect rows[2].change.to_float() is some(change) and change.abs() <= 2.0
    expect result.exit_code == 1
  })
}

// README.md gives these figures. If they change, so must it.
test "the worst error that's been seen is as README.md says" with scenarios {
  text = """
    \{"gauges": [\{"name": "deck", "gauge_factor": 3.304, "pitch_hz": 1196.6,
                 "signal": \{"signal_mv": 74, "decay_ms": 73, "hum_mv": 0, "noise_mv": 0.01,
                            "second_overtone": 0, "third_overtone": 4}}],
     "rounds": [{unloaded}]}
    """
  with_site(text, () => {
    expect rows_of("deck", run_command("site.json --seed 268")).map(row => row.joined())
      == ["1193.696 20.0 4707.9 0.0 9% full ok", "1196.566 20.0 4730.6 +22.7 95% narrow ok"]
  })
}

test "a short note that's loud enough is read" with scenarios {
  signal = `{"decay_ms": 100, "signal_mv": 500, "hum_mv": 0, "noise_mv": 0.01}`
  stdout = """
    Round 1, baseline: empty (438 ms)
    gauge  pitch Hz  temp °C  strain µε  change µε  quality  sweep  status
    deck    904.985     20.0     2706.0        0.0      99%  full   ok

    Round 2: still empty (155 ms)
    gauge  pitch Hz  temp °C  strain µε  change µε  quality  sweep   status
    deck    904.996     20.0     2706.0        0.0      99%  narrow  ok

    """
  with_site(deck_site(905, signal), () => {
    expect run_command("site.json") == CommandResult { stdout }
  })
}

test "a sound note whose quality is low through hum is read" with scenarios {
  stdout = """
    Round 1, baseline: empty (438 ms)
    gauge  pitch Hz  temp °C  strain µε  change µε  quality  sweep  status
    deck    904.985     20.0     2706.0        0.0      76%  full   ok

    Round 2: still empty (155 ms)
    gauge  pitch Hz  temp °C  strain µε  change µε  quality  sweep   status
    deck    905.003     20.0     2706.1       +0.1      93%  narrow  ok

    """
  with_site(deck_site(905, `{"hum_mv": 11}`), () => {
    expect run_command("site.json") == CommandResult { stdout }
  })
}

test "a note that turns uneven during its overtone check is rejected" with scenarios {
  with_site(deck_site(905, `{"decay_ms": 120}`), () => {
    result = run_command("site.json")
    dead = "- 20.0 - - - full dead: inconsistent periods"
    expect rows_of("deck", result).map(row => row.joined()) == [dead, dead]
    expect result.exit_code == 1
  })
}

// The load slackens the wire to 244.0 Hz. Noise hides its fundamental from the narrow sweep.
test "a faint wire's second overtone doesn't pass a check" with scenarios {
  text = """
    \{"gauges": [\{"name": "deck", "gauge_factor": 3.304, "pitch_hz": 474,
                 "low_hz": 473, "high_hz": 500,
                 "signal": \{"signal_mv": 0.4, "decay_ms": 60000, "hum_mv": 0, "noise_mv": 0.4,
                            "second_overtone": 4, "third_overtone": 4}}],
     "rounds": [\{"name": "e"},
                \{"name": "l", "load": \{"deck": -545.6}, "calculated": \{"deck": 45}}]}
    """
  with_site(text, () => {
    result = run_command("site.json --check --seed {each(185, 705, 3568)}")
    rows = rows_of("deck", result)
    expect rows[0].sweep == "full" and rows[0].status == "ok"
    expect rows[1].joined().starts_with("- 20.0 - - - narrow+full dead")
    expect result.stdout.lines().has("deck           -          +45.0      -  unchecked")
    expect result.exit_code == 1
  })
}

// The load slackens the wire to 146.1 Hz. Each sweep adds to its overtone and not to its
// fundamental, until the note is nearly even.
test "a third overtone isn't accepted because sweeps built it up" with scenarios {
  text = """
    \{"gauges": [\{"name": "deck", "gauge_factor": 3.304, "pitch_hz": 439.2,
                 "low_hz": 406, "high_hz": 613,
                 "signal": \{"decay_ms": 60000, "hum_mv": 0,
                            "second_overtone": 0, "third_overtone": 4}}],
     "rounds": [\{"name": "e"}, \{"name": "l", "load": \{"deck": -566.8}}]}
    """
  with_site(text, () => {
    result = run_command("site.json --seed {each(21, 39, 63, 72)}")
    rows = rows_of("deck", result)
    expect rows[0].sweep == "full" and rows[0].status == "ok"
    expect rows[1].joined().starts_with("- 20.0 - - - narrow+full dead")
    expect result.exit_code == 1
  })
}

test "a change that's high, low or reversed fails its check, with exit code 4" with scenarios {
  with_site(golden("verdicts.json"), () => {
    expect run_command("site.json --check")
      == CommandResult { exit_code: 4, stdout: golden("verdicts.txt") }
  })
}

test "a bridge that strains as calculated and recovers passes, with exit code 0" with scenarios {
  with_site(example("load-test.json"), () => {
    expect run_command("site.json --check") == CommandResult { stdout: golden("load-test.txt") }
  })
}

test "a missing change leaves its cycle unchecked, with exit code 1" with scenarios {
  with_site(golden("cycles.json"), () => {
    expect run_command("site.json --check")
      == CommandResult { exit_code: 1, stdout: golden("cycles.txt") }
  })
}

test "the file's limits apply, and a failed check outranks a missing change" with scenarios {
  with_site(golden("limits.json"), () => {
    expect run_command("site.json --check")
      == CommandResult { exit_code: 4, stdout: golden("limits.txt") }
  })
}

// A checked report, less its verdicts and their count.
fn readings_in(checked: Str) -> Text {
  checked.split_text("\n\n").filter(part => part.starts_with("Round")).join("\n\n") + "\n"
}

test "without --check, the same readings are printed and nothing is judged" with scenarios {
  (file, checked, exit_code) = each(
    (golden("verdicts.json"), golden("verdicts.txt"), 0),
    (example("load-test.json"), golden("load-test.txt"), 0),
    (golden("cycles.json"), golden("cycles.txt"), 1),
    (golden("limits.json"), golden("limits.txt"), 1),
  )

  with_site(file, () => {
    expect run_command("site.json") == CommandResult { exit_code, stdout: readings_in(checked) }
  })
}

test "a mistaken load test is refused, with or without --check" with scenarios {
  loaded = `{"name": "loaded", "load": {"deck": 50}, "calculated": {"deck": 50}}`
  (rounds, problem) = each(
    (
      loaded.replace(`"deck": 50}}`, `"dekc": 50}}`),
      "round loaded names dekc, which isn't a gauge",
    ),
    (
      `{"name": "off", "recovery": true}, ` + loaded,
      "round off can't be a recovery round, since the baseline and a load have to come first",
    ),
  )

  command = each("site.json", "site.json --check")
  with_site(deck_site(905, `{}`, `{"name": "empty"}, ` + rounds), () => {
    expect run_command(command) == CommandResult { exit_code: 2, stderr: "vwire: {problem}\n" }
  })
}

test "--check needs something to check" with scenarios {
  rounds = `{"name": "empty"}, {"name": "loaded", "load": {"deck": 50}, "calculated": {}}`
  with_site(deck_site(905, `{}`, each(rounds, unloaded)), () => {
    expect run_command("site.json --check") == CommandResult {
      exit_code: 2,
      stderr: "vwire: nothing to check, since there's no calculated change or recovery round\n",
    }

    expect run_command("site.json").exit_code == 0
  })
}

test "lost output is exit code 3 even if a check fails" with scenarios {
  with_site(golden("verdicts.json"), () => {
    process = start_command("site.json --check")
    process.close_output()
    expect process.wait_for_exit(1m) == 3
  })
}

test "a gauge that missed round 1 gets a baseline only with --late-baseline" with scenarios {
  with_site(example("loose-lead.json"), () => {
    expect run_command("site.json --late-baseline")
      == CommandResult { exit_code: 1, stdout: golden("loose-lead-late.txt") }
    expect run_command("site.json")
      == CommandResult { exit_code: 1, stdout: golden("loose-lead.txt") }
  })
}

test "a poor pluck in round 1 gets a late baseline" with scenarios {
  rounds = `{"name": "first"}, {"name": "second"}, {"name": "truck", "load": {"deck": 40}}`
  stdout = """
    Round 1, baseline: first (740 ms)
    gauge  pitch Hz  temp °C  strain µε  change µε  quality  sweep  status
    deck          -     20.0          -          -        -  full   dead: inconsistent periods

    Round 2: second (438 ms)
    gauge  pitch Hz  temp °C  strain µε  change µε  quality  sweep  status
    deck    844.906     20.0     2358.6        0.0      90%  full   late baseline

    Round 3: truck (155 ms)
    gauge  pitch Hz  temp °C  strain µε  change µε  quality  sweep   status
    deck    852.125     20.0     2399.1      +40.5      94%  narrow  ok

    """
  with_site(deck_site(845, `{"decay_ms": 150}`, rounds), () => {
    expect run_command("site.json --late-baseline") == CommandResult { exit_code: 1, stdout }
  })
}

test "each gauge gets its late baseline in its own round, and keeps it" with scenarios {
  name = each("late-apart", "late-kept")
  with_site(golden("{name}.json"), () => {
    expect run_command("site.json --late-baseline")
      == CommandResult { exit_code: 1, stdout: golden("{name}.txt") }
  })
}

test "a late gauge's recovery is judged from just after its baseline" with scenarios {
  name = each("late-strained", "late-check")
  with_site(golden("{name}.json"), () => {
    expect run_command("site.json --late-baseline --check")
      == CommandResult { exit_code: 4, stdout: golden("{name}.txt") }
  })
}

// The soffit is loaded before its baseline, the pier's is in the cycle's last round, and the web
// misses a change after its own.
test "a late gauge's recovery is unchecked unless its whole movement was seen" with scenarios {
  with_site(golden("late-cycle.json"), () => {
    expect run_command("site.json --late-baseline --check")
      == CommandResult { exit_code: 1, stdout: golden("late-cycle.txt") }
  })
}

test "a late baseline isn't checked against its own round's calculation" with scenarios {
  with_site(golden("late-calculated.json"), () => {
    expect run_command("site.json --late-baseline --check")
      == CommandResult { exit_code: 1, stdout: golden("late-calculated.txt") }
  })
}

test "--late-baseline alters nothing if every gauge gave a strain in round 1" with scenarios {
  text = """
    \{"gauges": [\{"name": "deck", "gauge_factor": 3.304, "pitch_hz": 905},
                \{"name": "soffit", "gauge_factor": 3.304, "pitch_hz": 810}],
     "rounds": [\{"name": "first"}, \{"name": "second"},
                \{"name": "crowd", "load": \{"deck": -60, "soffit": 110}}]}
    """
  stdout = """
    Round 1, baseline: first (878 ms)
    gauge   pitch Hz  temp °C  strain µε  change µε  quality  sweep  status
    deck     904.981     20.0     2705.9        0.0      94%  full   ok
    soffit   809.991     20.0     2167.7        0.0      92%  full   ok

    Round 2: second (311 ms)
    gauge   pitch Hz  temp °C  strain µε  change µε  quality  sweep   status
    deck     905.004     20.0     2706.1       +0.2      97%  narrow  ok
    soffit   809.999     20.0     2167.7        0.0      96%  narrow  ok

    Round 3: crowd (310 ms)
    gauge   pitch Hz  temp °C  strain µε  change µε  quality  sweep   status
    deck     894.902     20.0     2646.0      -59.9      97%  narrow  ok
    soffit   830.292     20.0     2277.7     +110.0      96%  narrow  ok

    """
  with_site(text, () => {
    expect run_command(each("site.json", "site.json --late-baseline")) == CommandResult { stdout }
  })
}

const missed = `{"name": "missed", "broken_wires": ["deck"]}`

test "a late baseline waits until the load is off" with scenarios {
  loaded = each(
    `{"name": "truck", "load": {"deck": 110}}`,
    `{"name": "slight", "load": {"deck": -0.01}}`,
    `{"name": "left strained", "load": {"deck": 11}, "recovery": true}`,
  )

  empty = each(`{"name": "empty"}`, `{"name": "empty", "load": {"deck": 0}}`)
  truck = `{"name": "truck", "load": {"deck": 110}}`
  with_site(deck_site(905, `{}`, "{missed}, {truck}, {loaded}, {empty}, {truck}"), () => {
    result = run_command("site.json --late-baseline")
    rows = rows_of("deck", result)
    expect rows[..3] == rows_of("deck", run_command("site.json"))[..3]
    expect rows[1].status == "no baseline" and rows[2].status == "no baseline"
    expect rows[3].status == "late baseline" and rows[4].status == "ok"
    expect rows[4].change.to_float() is some(change) and (change - 110.0).abs() <= 2.0
    expect result.exit_code == 1
  })
}

test "a load on one gauge doesn't hold up another's late baseline" with scenarios {
  with_site(example("loose-lead.json").replace(`"celsius": 13`, `"load": {"deck": -60}`), () => {
    expect rows_of("soffit", run_command("site.json --late-baseline"))[1].status == "late baseline"
  })
}

// A generated load test of two gauges. Its strains are in tenths.
type Tenths = Int where -1500 <= it <= 1500
type Die = Int where 1 <= it <= 6
data GaugePlan { load: Tenths, calculated: Tenths?, die: Die }  // A 4 breaks the wire.
data RoundPlan { is_off: Bool, gauges: [GaugePlan; 2] }
type Plan = List<RoundPlan> where 3 <= it.size <= 8

// The last round is always one, so that there's something to check.
fn is_recovery(plan: Plan, at: Int) -> Bool { at >= 2 and (plan[at].is_off or at == plan.size - 1) }

// With no limits, the file has none of the fields that --check uses.
fn planned_site(plan: Plan, limits: Limits?) -> Text {
  var rounds = List<Text>()
  for at, round in plan {
    var load = Map<Text, F64>(), calculated = Map<Text, F64>(), broken = List<Text>()
    for number, gauge in round.gauges {
      if gauge.die == 4 { broken.push("g{number}") }
      if at == 0 { continue }
      load["g{number}"] = F64(gauge.load) / 10.0
      if gauge.calculated is some(tenths) and not is_recovery(plan, at) {
        calculated["g{number}"] = F64(tenths) / 10.0
      }
    }

    plain = json.object().put("name", "r").put("load", load).put("broken_wires", broken)
    rounds.push(
      if limits is none {
        plain.finish()
      } else {
        plain.put("calculated", calculated).put("recovery", is_recovery(plan, at)).finish()
      }
    )
  }

  """
    \{{limits.map(given => `"limits": ` + json.encode(given) + ",") else ""}
     "gauges": [\{"name": "g0", "gauge_factor": 3.304, "pitch_hz": 905},
                \{"name": "g1", "gauge_factor": 4.062, "pitch_hz": 810}],
     "rounds": [{rounds.join(", ")}]}
    """
}

// The model follows README.md's words, and shares no code with the checks.
data ModelRow { second: Int?, third: Int?, verdict: Text }

fn model_change(limits: Limits, change: Int?, calculated: Int) -> ModelRow {
  tenths = change else return ModelRow { second: none, third: calculated, verdict: "unchecked" }
  flip = if calculated < 0 { -1 } else { 1 }
  (thousandths, margin) = (flip * tenths * 100, limits.margin.units * 100)
  lowest = flip * calculated * limits.low_percent - margin
  highest = flip * calculated * limits.high_percent + margin
  verdict = if lowest <= thousandths <= highest {
    "agrees"
  } else if thousandths > highest or calculated == 0 {
    "high"
  } else if thousandths < -margin {
    "reversed"
  } else {
    "low"
  }

  ModelRow { second: change, third: calculated, verdict }
}

fn model_recovery(limits: Limits, plan: Plan, rows: [Row], number: Int, at: Int) -> ModelRow {
  changes = rows.map(row => tenths_in(row.change))
  var end = at
  while is_recovery(plan, end) { end -= 1 }
  var before = end
  while before > 0 and not is_recovery(plan, before) { before -= 1 }
  unchecked = ModelRow { second: none, third: none, verdict: "unchecked" }
  if rows.find_where(row => row.status == "late baseline") is some(late) and before < late <= end {
    was_loaded = plan[1..late].any(round => round.gauges[number].load != 0)
    if was_loaded or late == end { return unchecked }
    before = late
  }

  start = changes[before] else return unchecked
  residual = (changes[at] else return unchecked) - start
  var peak = 0
  for round in before + 1..=end {
    movement = (changes[round] else return unchecked) - start
    if movement.abs() > peak.abs() { peak = movement }
  }

  allowed = peak.abs() * limits.residual_percent / 100 + limits.margin.units
  verdict = if residual.abs() <= allowed { "recovered" } else { "not recovered" }
  ModelRow { second: residual, third: peak, verdict }
}

fn model_strain(strain: Int?) -> Text {
  tenths = strain else return "-"
  "{["-", "", "+"][tenths.sign() + 1]}{tenths.abs() / 10}.{tenths.abs() % 10}"
}

fn ModelRow.cells(self, number: Int) -> List<Text> {
  ratio = if @second is some(second) and @third is some(third) and third != 0 {
    "{(second * third).sign() * ((200 * second.abs() + third.abs()) / (2 * third.abs()))}%"
  } else {
    "-"
  }

  ["g{number}", model_strain(@second), model_strain(@third), ratio, @verdict]
}

// What --check should give, going by the report of a run without it.
fn model_check(plan: Plan, limits: Limits, plain: CommandResult) -> CommandResult {
  var stdout = "", given = List<Text>()
  for at, readings in plain.stdout.trim().split_text("\n\n").list() {
    (second, third) = if is_recovery(plan, at) {
      ("residual", "peak")
    } else {
      ("change", "calculated")
    }

    var rows: List<List<Text>> = [["gauge", "{second} µε", "{third} µε", "ratio", "verdict"]]
    for number, gauge in plan[at].gauges {
      if at == 0 { continue }
      plain_rows = rows_of("g{number}", plain)
      row = if is_recovery(plan, at) {
        model_recovery(limits, plan, plain_rows, number, at)
      } else {
        is_late = plain_rows[at].status == "late baseline"
        model_change(
          limits,
          if is_late { none } else { tenths_in(plain_rows[at].change) },
          gauge.calculated else continue,
        )
      }

      rows.push(row.cells(number))
      given.push(row.verdict)
    }

    stdout.add("{readings}\n\n")
    if rows.size > 1 {
      stdout.add("{unicode.format_table(rows, [:left, :right, :right, :right])}\n")
    }
  }

  passed = given.count(verdict => verdict == "agrees" or verdict == "recovered")
  unchecked = given.count(verdict => verdict == "unchecked")
  failed = given.size - passed - unchecked
  stdout.add("Checks: {passed} passed, {failed} failed, {unchecked} unchecked\n")
  CommandResult { exit_code: if failed > 0 { 4 } else { plain.exit_code }, stdout }
}

test "checking adds a model's verdicts to a report, and alters nothing in it" (
  plan: Plan,
  limits: Limits,
) with scenarios {
  with_site(planned_site(plan, limits), () => {
    write_file("plain.json", planned_site(plan, none))
    expect run_command("site.json --check") == model_check(plan, limits, run_command("plain.json"))
  })
}

// The same plan with more for --late-baseline to do. Most gauges miss round 1, and half of the
// loads are taken off.
fn with_late_gauges(plan: Plan) -> Plan {
  var rounds: List<RoundPlan> = copy plan
  for at, edit round in rounds {
    for edit gauge in round.gauges {
      if gauge.load % 2 == 0 { gauge.load = 0 }
      if at == 0 and gauge.die < 4 { gauge.die = 4 }
    }
  }

  rounds
}

// What --late-baseline should make of a gauge's rows in a run without it, going by README.md.
fn model_late_rows(plan: Plan, number: Int, plain: [Row]) -> List<Row> {
  strains = plain.map(row => tenths_in(row.strain))
  if strains[0] is not none { return copy plain }
  var baseline: Int? = none, rows = copy plain
  for at, edit row in rows {
    strain = strains[at] else continue
    if baseline is none and plan[at].gauges[number].load != 0 { continue }
    row.status = if baseline is none { "late baseline" } else { "ok" }
    unloaded_strain = baseline else strain
    baseline = unloaded_strain
    row.change = model_strain(strain - unloaded_strain)
  }

  rows
}

fn headings_in(stdout: Str) -> List<Str> {
  stdout.lines().filter(line => line.starts_with("Round"))
}

test "--late-baseline fills in a model's changes, and --check judges those" (
  drawn: Plan,
  limits: Limits,
) with scenarios {
  plan = with_late_gauges(drawn)
  with_site(planned_site(plan, limits), () => {
    write_file("plain.json", planned_site(plan, none))
    plain = run_command("plain.json")
    late = run_command("plain.json --late-baseline")
    expect late.exit_code == plain.exit_code
    expect headings_in(late.stdout) == headings_in(plain.stdout)
    for number in 0..2 {
      expect rows_of("g{number}", late)
        == model_late_rows(plan, number, rows_of("g{number}", plain))
    }

    expect run_command("site.json --late-baseline --check") == model_check(plan, limits, late)
  })
}
