{
  "mains_hz": 60,
  "gauges": [
    {"name": "deck", "gauge_factor": 3.304, "pitch_hz": 800}
  ],
  "rounds": [
    {"name": "empty"},
    {"name": "jacked", "load": {"deck": 900}},
    {"name": "lead off", "load": {"deck": 900}, "broken_wires": ["deck"]},
    {"name": "lead on", "load": {"deck": 900}}
  ]
}
