// Runs the command on notes that fade, and on poor notes that don't.
import server/scenarios { CommandResult, run_command }
import ../main { with_site }
import ./printed { rows_of }
import ./samples { deck_site, unloaded }

// The 40 ms note is at the limit for uneven periods, and is past it in round 2.
test "a fading note that reads low gives no baseline" with scenarios {
  (pitch_hz, signal, second_reason) = each(
    (1115, `{"decay_ms": 80, "hum_mv": 0, "noise_mv": 0}`, "note too short"),
    (
      905,
      `{"decay_ms": 40, "signal_mv": 500, "hum_mv": 0, "noise_mv": 0.01}`,
      "inconsistent periods",
    ),
  )

  with_site(deck_site(pitch_hz, signal), () => {
    result = run_command("site.json")
    dead = "- 20.0 - - - full dead"
    expect rows_of("deck", result).map(row => row.joined())
      == ["{dead}: note too short", "{dead}: {second_reason}"]
    expect result.exit_code == 1
  })
}

// In round 2, the first full sweep hears uneven periods, and the other four hear a note that sags.
test "a note that reads low under load is refused, and isn't the last good pitch" with scenarios {
  rounds = `{"name": "empty"}, {"name": "loaded", "load": {"deck": 2600}}, {"name": "empty again"}`
  with_site(deck_site(500, `{"decay_ms": 70, "hum_mv": 0, "noise_mv": 0}`, rounds), () => {
    result = run_command("site.json")
    rows = rows_of("deck", result)
    expect rows[0].joined() == "499.668 20.0 824.9 0.0 88% full ok"
    expect rows[1].joined() == "- 20.0 - - - narrow+full dead: inconsistent periods"
    expect rows[2].sweep == "narrow" and rows[2].status == "ok"
    expect rows[2].change.to_float() is some(change) and change.abs() <= 2.0
    expect result.exit_code == 1
  })
}

// README.md gives these figures. If they change, so must it.
test "the worst error that's been seen is as README.md says" with scenarios {
  text = """
    \{"gauges": [\{"name": "deck", "gauge_factor": 3.304, "pitch_hz": 1196.6,
                 "signal": \{"signal_mv": 74, "decay_ms": 73, "hum_mv": 0, "noise_mv": 0.01,
                            "second_overtone": 0, "third_overtone": 4}}],
     "rounds": [{unloaded}]}
    """
  with_site(text, () => {
    expect rows_of("deck", run_command("site.json --seed 268")).map(row => row.joined())
      == ["1193.696 20.0 4707.9 0.0 9% full ok", "1196.566 20.0 4730.6 +22.7 95% narrow ok"]
  })
}

test "a short note that's loud enough is read" with scenarios {
  signal = `{"decay_ms": 100, "signal_mv": 500, "hum_mv": 0, "noise_mv": 0.01}`
  stdout = """
    Round 1, baseline: empty (438 ms)
    gauge  pitch Hz  temp °C  strain µε  change µε  quality  sweep  status
    deck    904.985     20.0     2706.0        0.0      99%  full   ok

    Round 2: still empty (155 ms)
    gauge  pitch Hz  temp °C  strain µε  change µε  quality  sweep   status
    deck    904.996     20.0     2706.0        0.0      99%  narrow  ok

    """
  with_site(deck_site(905, signal), () => {
    expect run_command("site.json") == CommandResult { stdout }
  })
}

test "a sound note whose quality is low through hum is read" with scenarios {
  stdout = """
    Round 1, baseline: empty (438 ms)
    gauge  pitch Hz  temp °C  strain µε  change µε  quality  sweep  status
    deck    904.985     20.0     2706.0        0.0      76%  full   ok

    Round 2: still empty (155 ms)
    gauge  pitch Hz  temp °C  strain µε  change µε  quality  sweep   status
    deck    905.003     20.0     2706.1       +0.1      93%  narrow  ok

    """
  with_site(deck_site(905, `{"hum_mv": 11}`), () => {
    expect run_command("site.json") == CommandResult { stdout }
  })
}

test "a note that turns uneven during its overtone check is rejected" with scenarios {
  with_site(deck_site(905, `{"decay_ms": 120}`), () => {
    result = run_command("site.json")
    dead = "- 20.0 - - - full dead: inconsistent periods"
    expect rows_of("deck", result).map(row => row.joined()) == [dead, dead]
    expect result.exit_code == 1
  })
}
