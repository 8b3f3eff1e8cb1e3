// Runs the command on slack wires that ring on an overtone.
import server/scenarios { run_command }
import ../main { with_site }
import ./printed { rows_of }

// The load slackens the wire to 244.0 Hz. Noise hides its fundamental from the narrow sweep.
test "a faint wire's second overtone doesn't pass a check" with scenarios {
  text = """
    \{"gauges": [\{"name": "deck", "gauge_factor": 3.304, "pitch_hz": 474,
                 "low_hz": 473, "high_hz": 500,
                 "signal": \{"signal_mv": 0.4, "decay_ms": 60000, "hum_mv": 0, "noise_mv": 0.4,
                            "second_overtone": 4, "third_overtone": 4}}],
     "rounds": [\{"name": "e"},
                \{"name": "l", "load": \{"deck": -545.6}, "calculated": \{"deck": 45}}]}
    """
  with_site(text, () => {
    result = run_command("site.json --check --seed {each(185, 705, 3568)}")
    rows = rows_of("deck", result)
    expect rows[0].sweep == "full" and rows[0].status == "ok"
    expect rows[1].joined().starts_with("- 20.0 - - - narrow+full dead")
    expect result.stdout.lines().has("deck           -          +45.0      -  unchecked")
    expect result.exit_code == 1
  })
}

// The load slackens the wire to 146.1 Hz. Each sweep adds to its overtone and not to its
// fundamental, until the note is nearly even.
test "a third overtone isn't accepted because sweeps built it up" with scenarios {
  text = """
    \{"gauges": [\{"name": "deck", "gauge_factor": 3.304, "pitch_hz": 439.2,
                 "low_hz": 406, "high_hz": 613,
                 "signal": \{"decay_ms": 60000, "hum_mv": 0,
                            "second_overtone": 0, "third_overtone": 4}}],
     "rounds": [\{"name": "e"}, \{"name": "l", "load": \{"deck": -566.8}}]}
    """
  with_site(text, () => {
    result = run_command("site.json --seed {each(21, 39, 63, 72)}")
    rows = rows_of("deck", result)
    expect rows[0].sweep == "full" and rows[0].status == "ok"
    expect rows[1].joined().starts_with("- 20.0 - - - narrow+full dead")
    expect result.exit_code == 1
  })
}
