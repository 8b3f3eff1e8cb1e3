{
  "limits": {"low_percent": 90, "high_percent": 100, "residual_percent": 10, "margin": 0.5},
  "gauges": [
    {"name": "deck", "gauge_factor": 3.304, "pitch_hz": 905},
    {"name": "soffit", "gauge_factor": 3.304, "pitch_hz": 810},
    {"name": "pier", "gauge_factor": 3.304, "pitch_hz": 860}
  ],
  "rounds": [
    {"name": "empty", "celsius": 8},
    {"name": "loaded", "load": {"deck": -85, "soffit": 101, "pier": -19},
     "calculated": {"deck": -100, "soffit": 100, "pier": -20}},
    {"name": "off", "celsius": 25, "load": {"deck": -9.1, "soffit": 15},
     "recovery": true, "broken_wires": ["pier"]},
    {"name": "loaded again", "load": {"deck": -40, "soffit": 50, "pier": -10}},
    {"name": "off again", "load": {"deck": 0, "soffit": 16}, "recovery": true}
  ]
}
