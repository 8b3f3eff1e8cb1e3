{
  "gauges": [
    {"name": "deck", "gauge_factor": 3.304, "pitch_hz": 905},
    {"name": "rebar", "gauge_factor": 0.391, "thermal_factor": -1.5, "pitch_hz": 2700,
     "low_hz": 1400, "high_hz": 3500}
  ],
  "rounds": [
    {"name": "mild"},
    {"name": "coldest", "celsius": -40},
    {"name": "hottest", "celsius": 85},
    {"name": "hot and loaded", "celsius": 85, "load": {"deck": -60, "rebar": 110}}
  ]
}
