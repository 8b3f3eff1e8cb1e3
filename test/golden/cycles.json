{
  "gauges": [
    {"name": "deck", "gauge_factor": 3.304, "pitch_hz": 905},
    {"name": "soffit", "gauge_factor": 3.304, "pitch_hz": 810},
    {"name": "pier", "gauge_factor": 3.304, "pitch_hz": 860}
  ],
  "rounds": [
    {"name": "empty", "broken_wires": ["pier"]},
    {"name": "trucks moving", "load": {"deck": -120, "soffit": 150},
     "broken_thermistors": ["soffit"]},
    {"name": "trucks parked", "load": {"deck": 70, "soffit": 90, "pier": -20},
     "calculated": {"deck": 75, "soffit": 100, "pier": -20}},
    {"name": "off", "load": {"deck": -23}, "recovery": true},
    {"name": "an hour later", "load": {"deck": -18}, "recovery": true},
    {"name": "one truck", "load": {"deck": -48, "soffit": 40}},
    {"name": "off again", "load": {"deck": -20}, "recovery": true}
  ]
}
