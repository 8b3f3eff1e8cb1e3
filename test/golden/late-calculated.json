{
  "gauges": [
    {"name": "deck", "gauge_factor": 3.304, "pitch_hz": 905},
    {"name": "soffit", "gauge_factor": 3.304, "pitch_hz": 810},
    {"name": "pier", "gauge_factor": 3.304, "pitch_hz": 700}
  ],
  "rounds": [
    {"name": "empty", "broken_thermistors": ["soffit", "pier"]},
    {"name": "still empty", "calculated": {"deck": 0, "soffit": 0, "pier": 30}},
    {"name": "trucks", "load": {"soffit": 93}, "calculated": {"soffit": 100, "pier": 0}}
  ]
}
