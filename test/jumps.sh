#!/bin/sh
# Runs the built program, $PROGRAM, on 8,000 wires in the hardest corner of README.md's table of
# signals. Each has the poorest signal and the longest note of the middle row, and its pitch halves
# and doubles, so that the narrow sweep leaves it ringing in two modes. Later sweeps then meet that
# ringing in every phase, and each reading has to be within 1 Hz.
set -eu

# The site and the check both use this pitch for gauge g in round r.
pitch='function pitch(g, r,  low) {
  low = 402 + g * 0.05
  return r % 2 == 0 ? low : low * (1.94 + (g * 37 % 121) / 1000)
}'

awk "$pitch"'
BEGIN {
  signal = "\"signal_mv\": 30, \"decay_ms\": 3000, \"second_overtone\": 0.1, " \
    "\"third_overtone\": 0.1, \"hum_mv\": 2, \"noise_mv\": 0.2"
  printf "{\"mains_hz\": 60, \"gauges\": ["
  for (g = 1; g <= 8000; g++) {
    printf "%s{\"name\": \"g%d\", \"gauge_factor\": 1, ", (g > 1 ? "," : ""), g
    printf "\"low_hz\": 400, \"high_hz\": 2500, \"pitch_hz\": %.5f, ", pitch(g, 1)
    printf "\"signal\": {%s}}\n", signal
  }
  printf "], \"rounds\": ["
  for (r = 1; r <= 4; r++) {
    printf "%s{\"name\": \"r\", \"load\": {", (r > 1 ? "," : "")
    for (g = 1; g <= 8000; g++)
      printf "%s\"g%d\": %.4f", (g > 1 ? "," : ""), g, (pitch(g, r) ^ 2 - pitch(g, 1) ^ 2) / 1000
    print "}}"
  }
  print "]}"
}' > jumps.json

status=0
"$PROGRAM" jumps.json > jumps.txt || status=$?

awk "$pitch"'
/^Round/ { round++ }
/^g[0-9]/ {
  rows++
  error = $2 - pitch(substr($1, 2), round)
  if ($8 != "ok" || error > 1 || error < -1) { print "round " round ": " $0; failed = 1 }
}
END {
  if (rows != 32000) { print "expected 32000 rows, but got " rows; failed = 1 }
  exit failed
}' jumps.txt

exit "$status"
