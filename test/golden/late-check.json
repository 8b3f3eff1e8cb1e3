{
  "gauges": [
    {"name": "deck", "gauge_factor": 3.304, "pitch_hz": 905},
    {"name": "soffit", "gauge_factor": 3.304, "pitch_hz": 810}
  ],
  "rounds": [
    {"name": "first", "broken_wires": ["soffit"]},
    {"name": "second"},
    {"name": "two trucks", "load": {"deck": -42, "soffit": 93}, "calculated": {"deck": -47, "soffit": 100}},
    {"name": "off", "recovery": true},
    {"name": "four trucks", "load": {"deck": -85, "soffit": 240}, "calculated": {"deck": -94, "soffit": 200}},
    {"name": "off again", "recovery": true, "load": {"soffit": 11}}
  ]
}
