// These tests run the real main on a simulated machine, and cover its report and its exit codes.
// Those in end_to_end/ do the same for one subject each.
import server/scenarios { CommandResult, run_command, start_command, write_file }
import ./end_to_end/samples { deck_site, example, golden }

// Runs a scene on a machine whose site.json has these contents.
pub fn with_site(contents: [u8], scene: fn()) {
  scenarios.run(main, autostart: false, () => {
    write_file("site.json", contents)
    scene()
  })
}

test "a healthy bridge is reported, with exit code 0" with scenarios {
  with_site(example("footbridge.json"), () => {
    expect run_command("site.json") == CommandResult { stdout: golden("footbridge.txt") }
  })
}

test "a bridge with faults is reported in full, with exit code 1" with scenarios {
  with_site(example("viaduct.json"), () => {
    expect run_command("site.json") == CommandResult { exit_code: 1, stdout: golden("viaduct.txt") }
  })
}

test "every reason for a dead gauge has its own words" with scenarios {
  with_site(example("dead-gauges.json"), () => {
    expect run_command("site.json")
      == CommandResult { exit_code: 1, stdout: golden("dead-gauges.txt") }
  })
}

test "a dead gauge comes back with its last good pitch and its baseline" with scenarios {
  with_site(golden("comeback.json"), () => {
    expect run_command("site.json --seed 7")
      == CommandResult { exit_code: 1, stdout: golden("comeback.txt") }
  })
}

test "strain is corrected at each end of the temperature range" with scenarios {
  with_site(golden("temperatures.json"), () => {
    expect run_command("site.json") == CommandResult { stdout: golden("temperatures.txt") }
  })
}

test "the seed changes the noise" with scenarios {
  with_site(example("footbridge.json"), () => {
    result = run_command("site.json --seed 2")
    expect result.exit_code == 0 and result.stdout != golden("footbridge.txt")
  })
}

test "a gauge that missed its baseline says so, and names can't garble the terminal"
    with scenarios {
  text = """
    \{"gauges": [\{"name": "a\\u001b", "gauge_factor": 4, "pitch_hz": 1000}],
     "rounds": [\{"name": "zero", "broken_wires": ["a\\u001b"]}, \{"name": "next\\u001b"}]}
    """
  with_site(text, () => {
    result = run_command("site.json")
    expect result.exit_code == 1
    expect result.stdout.ends_with("full   no baseline\n")
    expect not result.stdout.has(27)
  })
}

test "a missing or mistaken file is refused, with exit code 2" with scenarios {
  with_site(example("footbridge.json").replace(`"deck": -60`, `"dock": -60`), () => {
    expect run_command("site.json") == CommandResult {
      exit_code: 2,
      stderr: "vwire: round crowd names dock, which isn't a gauge\n",
    }

    expect run_command("x")
      == CommandResult { exit_code: 2, stderr: "vwire: \"x\": no such file or folder\n" }
    expect run_command("").exit_code == 2
  })
}

test "the slightest load in round 1 is refused, with exit code 2" with scenarios {
  with_site(deck_site(905, `{}`, `{"name": "parked", "load": {"deck": 0.1}}`), () => {
    expect run_command("site.json") == CommandResult {
      exit_code: 2,
      stderr: "vwire: the first round is the unloaded baseline, so it can't have a load\n",
    }
  })
}

test "two gauges with one name are refused, with exit code 2" with scenarios {
  text = """
    \{"gauges": [\{"name": "deck", "gauge_factor": 3.304, "pitch_hz": 905},
                \{"name": "deck", "gauge_factor": 3.304, "pitch_hz": 810}],
     "rounds": [\{"name": "empty"}]}
    """
  with_site(text, () => {
    expect run_command("site.json")
      == CommandResult { exit_code: 2, stderr: "vwire: two gauges are named deck\n" }
  })
}

test "a number with too many decimals is refused, with exit code 2" with scenarios {
  with_site(example("footbridge.json").replace("3.304", "0.39102"), () => {
    expect run_command("site.json") == CommandResult {
      exit_code: 2,
      stderr: "vwire: \"gauges[0].gauge_factor\": must have at most 4 digits after the point\n",
    }
  })
}

test "lost output is exit code 3" with scenarios {
  with_site(example("footbridge.json"), () => {
    process = start_command("site.json")
    process.close_output()
    expect process.wait_for_exit(1m) == 3
  })
}
