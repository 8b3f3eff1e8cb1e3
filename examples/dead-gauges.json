{
  "gauges": [
    {"name": "cut", "gauge_factor": 3.304, "pitch_hz": 0, "signal": {"hum_mv": 0, "noise_mv": 0}},
    {"name": "humming", "gauge_factor": 3.304, "pitch_hz": 0},
    {"name": "slack", "gauge_factor": 3.304, "pitch_hz": 400},
    {"name": "tight", "gauge_factor": 3.304, "pitch_hz": 1210},
    {"name": "overtone", "gauge_factor": 3.304, "pitch_hz": 400,
     "signal": {"hum_mv": 0, "noise_mv": 0, "second_overtone": 4, "third_overtone": 0, "decay_ms": 60000}},
    {"name": "drowned", "gauge_factor": 3.304, "pitch_hz": 800, "signal": {"hum_mv": 60}},
    {"name": "flooded", "gauge_factor": 3.304, "pitch_hz": 800, "signal": {"noise_mv": 500}},
    {"name": "damped", "gauge_factor": 3.304, "pitch_hz": 1115,
     "signal": {"hum_mv": 0, "noise_mv": 0, "decay_ms": 80}}
  ],
  "rounds": [
    {"name": "empty"}
  ]
}
