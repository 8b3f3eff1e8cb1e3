{
  "mains_hz": 60,
  "gauges": [
    {"name": "midspan-top", "gauge_factor": 3.304, "pitch_hz": 903.5},
    {"name": "midspan-bottom", "gauge_factor": 3.304, "pitch_hz": 788.2},
    {"name": "by-power-line", "gauge_factor": 3.304, "pitch_hz": 851.0,
     "signal": {"hum_mv": 12, "noise_mv": 0.5}},
    {"name": "off-center-coil", "gauge_factor": 4.062, "pitch_hz": 560.3,
     "signal": {"second_overtone": 1.5, "decay_ms": 300}},
    {"name": "rebar", "gauge_factor": 0.391, "thermal_factor": 0.5, "pitch_hz": 2480.6,
     "low_hz": 1400, "high_hz": 3500},
    {"name": "pier", "gauge_factor": 3.304, "pitch_hz": 495.0}
  ],
  "rounds": [
    {"name": "closed at dawn", "celsius": 8},
    {"name": "still closed at noon", "celsius": 23},
    {"name": "one truck", "celsius": 24.5,
     "load": {"midspan-top": -45, "midspan-bottom": 70, "by-power-line": 25,
              "off-center-coil": 18, "rebar": 64, "pier": -12},
     "broken_thermistors": ["by-power-line"]},
    {"name": "four trucks", "celsius": 25,
     "load": {"midspan-top": -180, "midspan-bottom": 280, "by-power-line": 100,
              "off-center-coil": 72, "rebar": 256, "pier": -210},
     "broken_wires": ["rebar"]}
  ]
}
