// Runs the command with --check.
import server/scenarios { CommandResult, run_command, start_command, write_file }
import ../main { with_site }
import ./samples { deck_site, example, golden, unloaded }

test "a change that's high, low or reversed fails its check, with exit code 4" with scenarios {
  with_site(golden("verdicts.json"), () => {
    expect run_command("site.json --check")
      == CommandResult { exit_code: 4, stdout: golden("verdicts.txt") }
  })
}

test "a bridge that strains as calculated and recovers passes, with exit code 0" with scenarios {
  with_site(example("load-test.json"), () => {
    expect run_command("site.json --check") == CommandResult { stdout: golden("load-test.txt") }
  })
}

test "a missing change leaves its cycle unchecked, with exit code 1" with scenarios {
  with_site(golden("cycles.json"), () => {
    expect run_command("site.json --check")
      == CommandResult { exit_code: 1, stdout: golden("cycles.txt") }
  })
}

test "the file's limits apply, and a failed check outranks a missing change" with scenarios {
  with_site(golden("limits.json"), () => {
    expect run_command("site.json --check")
      == CommandResult { exit_code: 4, stdout: golden("limits.txt") }
  })
}

// README.md warns of this. The gauge is never loaded, and each reading is within 0.1 Hz.
test "a gauge with a high pitch and a large factor needs a wider margin" with scenarios {
  (file, failed) = (golden("high-pitch.json"), golden("high-pitch.txt"))
  passed =
    failed.replace("not recovered", "recovered").replace("0 passed, 1 failed", "1 passed, 0 failed")
  with_site(file, () => {
    expect run_command("site.json --check --seed 9")
      == CommandResult { exit_code: 4, stdout: failed }

    write_file("wider.json", file.replace(`"gauges"`, `"limits": {"margin": 5}, "gauges"`))
    expect run_command("wider.json --check --seed 9") == CommandResult { stdout: passed }
  })
}

// A checked report, less its verdicts and their count.
fn readings_in(checked: Str) -> Text {
  checked.split_text("\n\n").filter(part => part.starts_with("Round")).join("\n\n") + "\n"
}

test "without --check, the same readings are printed and nothing is judged" with scenarios {
  (file, checked, exit_code) = each(
    (golden("verdicts.json"), golden("verdicts.txt"), 0),
    (example("load-test.json"), golden("load-test.txt"), 0),
    (golden("cycles.json"), golden("cycles.txt"), 1),
    (golden("limits.json"), golden("limits.txt"), 1),
  )

  with_site(file, () => {
    expect run_command("site.json") == CommandResult { exit_code, stdout: readings_in(checked) }
  })
}

test "a mistaken load test is refused, with or without --check" with scenarios {
  loaded = `{"name": "loaded", "load": {"deck": 50}, "calculated": {"deck": 50}}`
  (rounds, problem) = each(
    (
      loaded.replace(`"deck": 50}}`, `"dekc": 50}}`),
      "round loaded names dekc, which isn't a gauge",
    ),
    (
      `{"name": "off", "recovery": true}, ` + loaded,
      "round off can't be a recovery round, since the baseline and a load have to come first",
    ),
  )

  command = each("site.json", "site.json --check")
  with_site(deck_site(905, `{}`, `{"name": "empty"}, ` + rounds), () => {
    expect run_command(command) == CommandResult { exit_code: 2, stderr: "vwire: {problem}\n" }
  })
}

test "--check needs something to check" with scenarios {
  rounds = `{"name": "empty"}, {"name": "loaded", "load": {"deck": 50}, "calculated": {}}`
  with_site(deck_site(905, `{}`, each(rounds, unloaded)), () => {
    expect run_command("site.json --check") == CommandResult {
      exit_code: 2,
      stderr: "vwire: nothing to check, since there's no calculated change or recovery round\n",
    }

    expect run_command("site.json").exit_code == 0
  })
}

test "lost output is exit code 3 even if a check fails" with scenarios {
  with_site(golden("verdicts.json"), () => {
    process = start_command("site.json --check")
    process.close_output()
    expect process.wait_for_exit(1m) == 3
  })
}
