{
  "gauges": [
    {"name": "deck", "gauge_factor": 3.304, "pitch_hz": 905},
    {"name": "soffit", "gauge_factor": 3.304, "pitch_hz": 810}
  ],
  "rounds": [
    {"name": "morning", "celsius": 12, "broken_thermistors": ["soffit"]},
    {"name": "lead refitted", "celsius": 13},
    {"name": "crowd", "celsius": 19.5, "load": {"deck": -60, "soffit": 110}}
  ]
}
