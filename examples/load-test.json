{
  "gauges": [
    {"name": "deck", "gauge_factor": 3.304, "pitch_hz": 905},
    {"name": "soffit", "gauge_factor": 3.304, "pitch_hz": 810}
  ],
  "rounds": [
    {"name": "empty", "celsius": 12},
    {"name": "two trucks", "celsius": 14, "load": {"deck": -42, "soffit": 93},
     "calculated": {"soffit": 100.04999, "deck": -47.25}},
    {"name": "four trucks", "celsius": 17, "load": {"deck": -85, "soffit": 188},
     "calculated": {"soffit": 200}},
    {"name": "trucks off", "celsius": 19, "load": {"soffit": 11}, "recovery": true}
  ]
}
