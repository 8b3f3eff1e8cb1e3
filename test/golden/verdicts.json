{
  "gauges": [
    {"name": "a", "gauge_factor": 3.304, "pitch_hz": 905},
    {"name": "b", "gauge_factor": 3.304, "pitch_hz": 810},
    {"name": "c", "gauge_factor": 3.304, "pitch_hz": 860},
    {"name": "d", "gauge_factor": 3.304, "pitch_hz": 780},
    {"name": "e", "gauge_factor": 3.304, "pitch_hz": 940},
    {"name": "f", "gauge_factor": 3.304, "pitch_hz": 700},
    {"name": "g", "gauge_factor": 3.304, "pitch_hz": 830},
    {"name": "h", "gauge_factor": 3.304, "pitch_hz": 880}
  ],
  "rounds": [
    {"name": "empty"},
    {"name": "loaded",
     "load": {"a": 111.9, "b": -112.2, "c": -58.0, "d": 57.9, "e": -40, "f": 1, "g": -1.5, "h": -9},
     "calculated": {"a": 100, "b": -100, "c": -100, "d": 100, "e": 100, "f": -300, "g": -0.04, "h": 0}}
  ]
}
