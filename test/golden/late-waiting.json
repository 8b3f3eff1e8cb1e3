{
  "gauges": [
    {"name": "deck", "gauge_factor": 3.304, "pitch_hz": 905}
  ],
  "rounds": [
    {"name": "empty", "broken_thermistors": ["deck"]},
    {"name": "truck", "load": {"deck": 100}, "calculated": {"deck": 100}},
    {"name": "off", "recovery": true, "load": {"deck": 0.1}},
    {"name": "settled", "recovery": true},
    {"name": "truck again", "load": {"deck": 100}, "calculated": {"deck": 100}},
    {"name": "off again", "recovery": true, "load": {"deck": 10}}
  ]
}
