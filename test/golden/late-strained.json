{
  "gauges": [
    {"name": "deck", "gauge_factor": 3.304, "pitch_hz": 905}
  ],
  "rounds": [
    {"name": "empty", "broken_wires": ["deck"]},
    {"name": "still empty"},
    {"name": "trucks", "load": {"deck": 100}},
    {"name": "off", "recovery": true, "load": {"deck": 90}}
  ]
}
