// Sites for the tests to run, and their expected reports.
const examples = embed "../../examples/"
const golden_files = embed "../../test/golden/"

// A file in examples/.
pub fn example(name: Str) -> Text {
  (examples.first_where(file => file.0 == name) else panic("no such example")).1.utf8_lossy()
}

// A file in test/golden/.
pub fn golden(name: Str) -> Text {
  (golden_files.first_where(file => file.0 == name) else panic("no such file")).1.utf8_lossy()
}

pub const unloaded = `{"name": "empty"}, {"name": "still empty"}`

// A site with one gauge, named "deck".
pub fn deck_site(pitch_hz: Int, signal: Str, rounds: Str = unloaded) -> Text {
  """
    \{"gauges": [\{"name": "deck", "gauge_factor": 3.304, "pitch_hz": {pitch_hz},
                 "signal": {signal}}],
     "rounds": [{rounds}]}
    """
}
