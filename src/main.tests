// These tests run the real main on a simulated machine.
import server/scenarios { CommandResult, run_command, start_command, write_file }

const footbridge: [u8] = embed "../examples/footbridge.json"
const footbridge_report: [u8] = embed "../test/golden/footbridge.txt"
const viaduct: [u8] = embed "../examples/viaduct.json"
const viaduct_report: [u8] = embed "../test/golden/viaduct.txt"
const verdicts: [u8] = embed "../test/golden/verdicts.json"
const verdicts_report: [u8] = embed "../test/golden/verdicts.txt"
const trucks: [u8] = embed "../examples/load-test.json"
const trucks_report: [u8] = embed "../test/golden/load-test.txt"
const cycles: [u8] = embed "../test/golden/cycles.json"
const cycles_report: [u8] = embed "../test/golden/cycles.txt"
const limits: [u8] = embed "../test/golden/limits.json"
const limits_report: [u8] = embed "../test/golden/limits.txt"

fn with_site(contents: [u8], scene: fn()) {
  scenarios.run(main, autostart: false, () => {
    write_file("site.json", contents)
    scene()
  })
}

test "a healthy bridge is reported, with exit code 0" with scenarios {
  with_site(footbridge, () => {
    expect run_command("site.json") == CommandResult { stdout: footbridge_report.utf8_lossy() }
  })
}

test "a bridge with faults is reported in full, with exit code 1" with scenarios {
  with_site(viaduct, () => {
    expect run_command("site.json")
      == CommandResult { exit_code: 1, stdout: viaduct_report.utf8_lossy() }
  })
}

test "the seed changes the noise" with scenarios {
  with_site(footbridge, () => {
    result = run_command("site.json --seed 2")
    expect result.exit_code == 0 and result.stdout != footbridge_report.utf8_lossy()
  })
}

test "a gauge that missed its baseline says so, and names can't garble the terminal"
    with scenarios {
  text = """
    \{"gauges": [\{"name": "a\\u001b", "gauge_factor": 4, "pitch_hz": 1000}],
     "rounds": [\{"name": "zero", "broken_wires": ["a\\u001b"]}, \{"name": "next\\u001b"}]}
    """
  with_site(text, () => {
    result = run_command("site.json")
    expect result.exit_code == 1
    expect result.stdout.ends_with("full   no baseline\n")
    expect not result.stdout.has(27)
  })
}

test "a missing or mistaken file is refused, with exit code 2" with scenarios {
  with_site(footbridge.replace(`"deck": -60`, `"dock": -60`), () => {
    expect run_command("site.json") == CommandResult {
      exit_code: 2,
      stderr: "vwire: round crowd names dock, which isn't a gauge\n",
    }

    expect run_command("x")
      == CommandResult { exit_code: 2, stderr: "vwire: \"x\": no such file or folder\n" }
    expect run_command("").exit_code == 2
  })
}

test "lost output is exit code 3" with scenarios {
  with_site(footbridge, () => {
    process = start_command("site.json")
    process.close_output()
    expect process.wait_for_exit(1m) == 3
  })
}

const unloaded = `{"name": "empty"}, {"name": "still empty"}`

fn deck_site(pitch_hz: Int, signal: Str, rounds: Str = unloaded) -> Text {
  """
    \{"gauges": [\{"name": "deck", "gauge_factor": 3.304, "pitch_hz": {pitch_hz},
                 "signal": {signal}}],
     "rounds": [{rounds}]}
    """
}

// The deck's row in each round, with one space between its cells.
fn deck_rows(result: CommandResult) -> List<Text> {
  result.stdout.lines().filter_map(line => (try line.strip_prefix("deck")).words().list().join(" "))
}

// The 40 ms note is at the limit for uneven periods, and is past it in round 2.
test "a fading note that reads low gives no baseline" with scenarios {
  (pitch_hz, signal, second_reason) = each(
    (1115, `{"decay_ms": 80, "hum_mv": 0, "noise_mv": 0}`, "note too short"),
    (
      905,
      `{"decay_ms": 40, "signal_mv": 500, "hum_mv": 0, "noise_mv": 0.01}`,
      "inconsistent periods",
    ),
  )

  with_site(deck_site(pitch_hz, signal), () => {
    result = run_command("site.json")
    dead = "- 20.0 - - - full dead"
    expect deck_rows(result) == ["{dead}: note too short", "{dead}: {second_reason}"]
    expect result.exit_code == 1
  })
}

// In round 2, the first full sweep hears uneven periods, and the other four hear a note that sags.
test "a note that reads low under load is refused, and isn't the last good pitch" with scenarios {
  rounds = `{"name": "empty"}, {"name": "loaded", "load": {"deck": 2600}}, {"name": "empty again"}`
  with_site(deck_site(500, `{"decay_ms": 70, "hum_mv": 0, "noise_mv": 0}`, rounds), () => {
    result = run_command("site.json")
    rows = deck_rows(result)
    expect rows[0] == "499.668 20.0 824.9 0.0 88% full ok"
    expect rows[1] == "- 20.0 - - - narrow+full dead: inconsistent periods"
    expect rows[2].ends_with("narrow ok")
    expect rows[2].words().get(3)?.to_float() is some(change) and change.abs() <= 2.0
    expect result.exit_code == 1
  })
}

test "a short note that's loud enough is read" with scenarios {
  signal = `{"decay_ms": 100, "signal_mv": 500, "hum_mv": 0, "noise_mv": 0.01}`
  stdout = """
    Round 1, baseline: empty (438 ms)
    gauge  pitch Hz  temp °C  strain µε  change µε  quality  sweep  status
    deck    904.985     20.0     2706.0        0.0      99%  full   ok

    Round 2: still empty (155 ms)
    gauge  pitch Hz  temp °C  strain µε  change µε  quality  sweep   status
    deck    904.996     20.0     2706.0        0.0      99%  narrow  ok

    """
  with_site(deck_site(905, signal), () => {
    expect run_command("site.json") == CommandResult { stdout }
  })
}

test "a sound note whose quality is low through hum is read" with scenarios {
  stdout = """
    Round 1, baseline: empty (438 ms)
    gauge  pitch Hz  temp °C  strain µε  change µε  quality  sweep  status
    deck    904.985     20.0     2706.0        0.0      76%  full   ok

    Round 2: still empty (155 ms)
    gauge  pitch Hz  temp °C  strain µε  change µε  quality  sweep   status
    deck    905.003     20.0     2706.1       +0.1      93%  narrow  ok

    """
  with_site(deck_site(905, `{"hum_mv": 11}`), () => {
    expect run_command("site.json") == CommandResult { stdout }
  })
}

test "a note that turns uneven during its overtone check is rejected" with scenarios {
  with_site(deck_site(905, `{"decay_ms": 120}`), () => {
    result = run_command("site.json")
    dead = "- 20.0 - - - full dead: inconsistent periods"
    expect deck_rows(result) == [dead, dead]
    expect result.exit_code == 1
  })
}

test "a change that's high, low or reversed fails its check, with exit code 4" with scenarios {
  with_site(verdicts, () => {
    expect run_command("site.json --check")
      == CommandResult { exit_code: 4, stdout: verdicts_report.utf8_lossy() }
  })
}

test "a bridge that strains as calculated and recovers passes, with exit code 0" with scenarios {
  with_site(trucks, () => {
    expect run_command("site.json --check") == CommandResult { stdout: trucks_report.utf8_lossy() }
  })
}

test "a missing change leaves its cycle unchecked, with exit code 1" with scenarios {
  with_site(cycles, () => {
    expect run_command("site.json --check")
      == CommandResult { exit_code: 1, stdout: cycles_report.utf8_lossy() }
  })
}

test "the file's limits apply, and a failed check outranks a missing change" with scenarios {
  with_site(limits, () => {
    expect run_command("site.json --check")
      == CommandResult { exit_code: 4, stdout: limits_report.utf8_lossy() }
  })
}

// A checked report, less its verdicts and their count.
fn readings_in(checked: Str) -> Text {
  checked.split_text("\n\n").filter(part => part.starts_with("Round")).join("\n\n") + "\n"
}

test "without --check, the same readings are printed and nothing is judged" with scenarios {
  (file, checked, exit_code) = each(
    (verdicts, verdicts_report, 0),
    (trucks, trucks_report, 0),
    (cycles, cycles_report, 1),
    (limits, limits_report, 1),
  )

  with_site(file, () => {
    expect run_command("site.json")
      == CommandResult { exit_code, stdout: readings_in(checked.utf8_lossy()) }
  })
}

test "a mistaken load test is refused, with or without --check" with scenarios {
  loaded = `{"name": "loaded", "load": {"deck": 50}, "calculated": {"deck": 50}}`
  (rounds, problem) = each(
    (
      loaded.replace(`"deck": 50}}`, `"dekc": 50}}`),
      "round loaded names dekc, which isn't a gauge",
    ),
    (
      `{"name": "off", "recovery": true}, ` + loaded,
      "round off can't be a recovery round, since the baseline and a load have to come first",
    ),
  )

  command = each("site.json", "site.json --check")
  with_site(deck_site(905, `{}`, `{"name": "empty"}, ` + rounds), () => {
    expect run_command(command) == CommandResult { exit_code: 2, stderr: "vwire: {problem}\n" }
  })
}

test "--check needs something to check" with scenarios {
  rounds = `{"name": "empty"}, {"name": "loaded", "load": {"deck": 50}, "calculated": {}}`
  with_site(deck_site(905, `{}`, each(rounds, unloaded)), () => {
    expect run_command("site.json --check") == CommandResult {
      exit_code: 2,
      stderr: "vwire: nothing to check, since there's no calculated change or recovery round\n",
    }

    expect run_command("site.json").exit_code == 0
  })
}

test "lost output is exit code 3 even if a check fails" with scenarios {
  with_site(verdicts, () => {
    process = start_command("site.json --check")
    process.close_output()
    expect process.wait_for_exit(1m) == 3
  })
}
