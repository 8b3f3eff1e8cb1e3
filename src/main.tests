// These tests run the real main on a simulated machine.
import server/scenarios { CommandResult, run_command, start_command, write_file }

const footbridge: [u8] = embed "../examples/footbridge.json"
const footbridge_report: [u8] = embed "../test/golden/footbridge.txt"
const viaduct: [u8] = embed "../examples/viaduct.json"
const viaduct_report: [u8] = embed "../test/golden/viaduct.txt"

fn with_site(contents: [u8], scene: fn()) {
  scenarios.run(main, autostart: false, () => {
    write_file("site.json", contents)
    scene()
  })
}

test "a healthy bridge is reported, with exit code 0" with scenarios {
  with_site(footbridge, () => {
    expect run_command("site.json") == CommandResult { stdout: footbridge_report.utf8_lossy() }
  })
}

test "a bridge with faults is reported in full, with exit code 1" with scenarios {
  with_site(viaduct, () => {
    expect run_command("site.json")
      == CommandResult { exit_code: 1, stdout: viaduct_report.utf8_lossy() }
  })
}

test "the seed changes the noise" with scenarios {
  with_site(footbridge, () => {
    result = run_command("site.json --seed 2")
    expect result.exit_code == 0 and result.stdout != footbridge_report.utf8_lossy()
  })
}

test "a gauge that missed its baseline says so, and names can't garble the terminal"
    with scenarios {
  text = """
    \{"gauges": [\{"name": "a\\u001b", "gauge_factor": 4, "pitch_hz": 1000}],
     "rounds": [\{"name": "zero", "broken_wires": ["a\\u001b"]}, \{"name": "next\\u001b"}]}
    """
  with_site(text, () => {
    result = run_command("site.json")
    expect result.exit_code == 1
    expect result.stdout.ends_with("full   no baseline\n")
    expect not result.stdout.has(27)
  })
}

test "a missing or mistaken file is refused, with exit code 2" with scenarios {
  with_site(footbridge.replace(`"deck": -60`, `"dock": -60`), () => {
    expect run_command("site.json") == CommandResult {
      exit_code: 2,
      stderr: "vwire: round crowd names dock, which isn't a gauge\n",
    }

    expect run_command("x")
      == CommandResult { exit_code: 2, stderr: "vwire: \"x\": no such file or folder\n" }
    expect run_command("").exit_code == 2
  })
}

test "lost output is exit code 3" with scenarios {
  with_site(footbridge, () => {
    process = start_command("site.json")
    process.close_output()
    expect process.wait_for_exit(1m) == 3
  })
}
