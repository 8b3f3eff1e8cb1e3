{
  "gauges": [
    {"name": "deck", "gauge_factor": 3.304, "pitch_hz": 905},
    {"name": "soffit", "gauge_factor": 3.304, "pitch_hz": 810},
    {"name": "pier", "gauge_factor": 3.304, "pitch_hz": 700},
    {"name": "web", "gauge_factor": 3.304, "pitch_hz": 1000}
  ],
  "rounds": [
    {"name": "empty", "broken_thermistors": ["deck", "soffit", "pier", "web"]},
    {"name": "north span", "load": {"soffit": 60}, "broken_thermistors": ["deck", "pier"]},
    {"name": "between", "broken_thermistors": ["pier"]},
    {"name": "south span", "load": {"deck": -80, "soffit": 40, "web": 50}, "broken_thermistors": ["pier", "web"]},
    {"name": "both spans", "load": {"deck": -100, "soffit": 90, "web": 70}},
    {"name": "off", "recovery": true, "load": {"deck": -10}}
  ]
}
