{
  "gauges": [
    {"name": "deck", "gauge_factor": 3.304, "pitch_hz": 905},
    {"name": "soffit", "gauge_factor": 3.304, "pitch_hz": 810}
  ],
  "rounds": [
    {"name": "first", "broken_wires": ["soffit"]},
    {"name": "second", "broken_wires": ["deck"]},
    {"name": "third"},
    {"name": "one truck", "load": {"deck": -30, "soffit": 50}, "broken_wires": ["soffit"]},
    {"name": "two trucks", "load": {"deck": -60, "soffit": 100}},
    {"name": "afterwards", "load": {"soffit": 8}}
  ]
}
