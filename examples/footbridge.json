{
  "gauges": [
    {"name": "deck", "gauge_factor": 3.304, "pitch_hz": 912.4},
    {"name": "soffit", "gauge_factor": 3.304, "pitch_hz": 806.7}
  ],
  "rounds": [
    {"name": "empty", "celsius": 12},
    {"name": "crowd", "celsius": 19.5, "load": {"deck": -60, "soffit": 210}}
  ]
}
