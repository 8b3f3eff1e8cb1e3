{
  "gauges": [
    {"name": "a", "gauge_factor": 3.304, "pitch_hz": 5900, "low_hz": 3900, "high_hz": 6000}
  ],
  "rounds": [
    {"name": "e"},
    {"name": "l"},
    {"name": "r", "recovery": true}
  ]
}
