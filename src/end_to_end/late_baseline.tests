// Runs the command with --late-baseline.
import server/scenarios { CommandResult, run_command }
import ../main { with_site }
import ./printed { rows_of }
import ./samples { deck_site, example, golden }

test "a gauge that missed round 1 gets a baseline only with --late-baseline" with scenarios {
  with_site(example("loose-lead.json"), () => {
    expect run_command("site.json --late-baseline")
      == CommandResult { exit_code: 1, stdout: golden("loose-lead-late.txt") }
    expect run_command("site.json")
      == CommandResult { exit_code: 1, stdout: golden("loose-lead.txt") }
  })
}

test "a poor pluck in round 1 gets a late baseline" with scenarios {
  rounds = `{"name": "first"}, {"name": "second"}, {"name": "truck", "load": {"deck": 40}}`
  stdout = """
    Round 1, baseline: first (740 ms)
    gauge  pitch Hz  temp °C  strain µε  change µε  quality  sweep  status
    deck          -     20.0          -          -        -  full   dead: inconsistent periods

    Round 2: second (438 ms)
    gauge  pitch Hz  temp °C  strain µε  change µε  quality  sweep  status
    deck    844.906     20.0     2358.6        0.0      90%  full   late baseline

    Round 3: truck (155 ms)
    gauge  pitch Hz  temp °C  strain µε  change µε  quality  sweep   status
    deck    852.125     20.0     2399.1      +40.5      94%  narrow  ok

    """
  with_site(deck_site(845, `{"decay_ms": 150}`, rounds), () => {
    expect run_command("site.json --late-baseline") == CommandResult { exit_code: 1, stdout }
  })
}

test "each gauge gets its late baseline in its own round, and keeps it" with scenarios {
  name = each("late-apart", "late-kept")
  with_site(golden("{name}.json"), () => {
    expect run_command("site.json --late-baseline")
      == CommandResult { exit_code: 1, stdout: golden("{name}.txt") }
  })
}

test "a late gauge's recovery is judged from just after its baseline" with scenarios {
  name = each("late-strained", "late-check")
  with_site(golden("{name}.json"), () => {
    expect run_command("site.json --late-baseline --check")
      == CommandResult { exit_code: 4, stdout: golden("{name}.txt") }
  })
}

// The soffit is loaded before its baseline, the pier's is in the cycle's last round, and the web
// misses a change after its own.
test "a late gauge's recovery is unchecked unless its whole movement was seen" with scenarios {
  with_site(golden("late-cycle.json"), () => {
    expect run_command("site.json --late-baseline --check")
      == CommandResult { exit_code: 1, stdout: golden("late-cycle.txt") }
  })
}

test "a late baseline isn't checked against its own round's calculation" with scenarios {
  with_site(golden("late-calculated.json"), () => {
    expect run_command("site.json --late-baseline --check")
      == CommandResult { exit_code: 1, stdout: golden("late-calculated.txt") }
  })
}

test "--late-baseline alters nothing if every gauge gave a strain in round 1" with scenarios {
  text = """
    \{"gauges": [\{"name": "deck", "gauge_factor": 3.304, "pitch_hz": 905},
                \{"name": "soffit", "gauge_factor": 3.304, "pitch_hz": 810}],
     "rounds": [\{"name": "first"}, \{"name": "second"},
                \{"name": "crowd", "load": \{"deck": -60, "soffit": 110}}]}
    """
  stdout = """
    Round 1, baseline: first (878 ms)
    gauge   pitch Hz  temp °C  strain µε  change µε  quality  sweep  status
    deck     904.981     20.0     2705.9        0.0      94%  full   ok
    soffit   809.991     20.0     2167.7        0.0      92%  full   ok

    Round 2: second (311 ms)
    gauge   pitch Hz  temp °C  strain µε  change µε  quality  sweep   status
    deck     905.004     20.0     2706.1       +0.2      97%  narrow  ok
    soffit   809.999     20.0     2167.7        0.0      96%  narrow  ok

    Round 3: crowd (310 ms)
    gauge   pitch Hz  temp °C  strain µε  change µε  quality  sweep   status
    deck     894.902     20.0     2646.0      -59.9      97%  narrow  ok
    soffit   830.292     20.0     2277.7     +110.0      96%  narrow  ok

    """
  with_site(text, () => {
    expect run_command(each("site.json", "site.json --late-baseline")) == CommandResult { stdout }
  })
}

const missed = `{"name": "missed", "broken_wires": ["deck"]}`

test "a late baseline waits until the load is off" with scenarios {
  loaded = each(
    `{"name": "truck", "load": {"deck": 110}}`,
    `{"name": "slight", "load": {"deck": -0.01}}`,
    `{"name": "left strained", "load": {"deck": 11}, "recovery": true}`,
  )

  empty = each(`{"name": "empty"}`, `{"name": "empty", "load": {"deck": 0}}`)
  truck = `{"name": "truck", "load": {"deck": 110}}`
  with_site(deck_site(905, `{}`, "{missed}, {truck}, {loaded}, {empty}, {truck}"), () => {
    result = run_command("site.json --late-baseline")
    rows = rows_of("deck", result)
    expect rows[..3] == rows_of("deck", run_command("site.json"))[..3]
    expect rows[1].status == "no baseline" and rows[2].status == "no baseline"
    expect rows[3].status == "late baseline" and rows[4].status == "ok"
    expect rows[4].change.to_float() is some(change) and (change - 110.0).abs() <= 2.0
    expect result.exit_code == 1
  })
}

test "a gauge whose late baseline waited out a load is judged in the next cycle" with scenarios {
  with_site(golden("late-waiting.json"), () => {
    expect run_command("site.json --late-baseline --check")
      == CommandResult { exit_code: 1, stdout: golden("late-waiting.txt") }
  })
}

test "a load on one gauge doesn't hold up another's late baseline" with scenarios {
  with_site(example("loose-lead.json").replace(`"celsius": 13`, `"load": {"deck": -60}`), () => {
    expect rows_of("soffit", run_command("site.json --late-baseline"))[1].status == "late baseline"
  })
}
