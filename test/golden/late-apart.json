{
  "gauges": [
    {"name": "deck", "gauge_factor": 3.304, "pitch_hz": 905},
    {"name": "soffit", "gauge_factor": 3.304, "pitch_hz": 810},
    {"name": "pier", "gauge_factor": 3.304, "pitch_hz": 860}
  ],
  "rounds": [
    {"name": "first", "celsius": 2, "broken_wires": ["deck", "soffit", "pier"]},
    {"name": "second", "celsius": 6, "broken_wires": ["pier"], "broken_thermistors": ["soffit"]},
    {"name": "third", "celsius": 15, "broken_wires": ["pier"]},
    {"name": "noon", "celsius": 31, "broken_wires": ["pier"]},
    {"name": "truck", "celsius": 28, "load": {"deck": -45, "soffit": 80}, "broken_wires": ["pier"]}
  ]
}
