#!/bin/sh
# Runs the built program, $PROGRAM, on 6,000 wires with short notes, from faint to loud, and with up
# to the default hum and noise. Each is read by a full sweep, by a narrow one, and after a jump.
# Every pitch that's printed has to be within 1 Hz, and the loud, longer notes all have to be read.
set -eu

# The site and the check both use these, for gauge g in round r.
wire='
function pitch(g, r) { return sqrt((460 + g / 10) ^ 2 + (r == 3 ? 250000 : 0)) }
function signal(g) { return 1000 ^ (g * 37 % 101 / 100) }
function decay(g) { return 25 * 20 ^ (g * 23 % 61 / 60) }'

awk "$wire"'
BEGIN {
  printf "{\"gauges\": ["
  for (g = 1; g <= 6000; g++) {
    printf "%s{\"name\": \"g%d\", \"gauge_factor\": 1, ", (g > 1 ? "," : ""), g
    printf "\"pitch_hz\": %.1f, \"signal\": {\"signal_mv\": %.3f, ", pitch(g, 1), signal(g)
    printf "\"decay_ms\": %.3f, \"hum_mv\": %.2f, ", decay(g), (g % 3) ^ 3 / 4
    printf "\"noise_mv\": %.2f}}\n", g % 5 / 20
  }
  printf "], \"rounds\": [{\"name\": \"r\"}, {\"name\": \"r\"}, {\"name\": \"r\", \"load\": {"
  for (g = 1; g <= 6000; g++) printf "%s\"g%d\": 250", (g > 1 ? "," : ""), g
  print "}}]}"
}' > fading.json

status=0
"$PROGRAM" fading.json > fading.txt || status=$?

awk "$wire"'
/^Round/ { round++ }
/^g[0-9]/ {
  rows++
  g = substr($1, 2)
  error = $2 - pitch(g, round)
  is_wrong = $2 == "-" ? (signal(g) >= 200 && decay(g) >= 200) : (error > 1 || error < -1)
  if (is_wrong) { print "round " round ": " $0; failed = 1 }
}
END {
  if (rows != 18000) { print "expected 18000 rows, but got " rows; failed = 1 }
  exit failed
}' fading.txt

# The faintest gauges are dead.
test "$status" = 1
