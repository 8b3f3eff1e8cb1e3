#!/bin/sh
# Runs the built program, $PROGRAM, on a large bridge: 1,000 gauges and 20 rounds. Every change
# that it prints has to be within 2 microstrain of the load that was applied.
set -eu

# The site and the check both use this load for gauge g in round r.
load='function load(g, r) { return r == 1 ? 0 : (g * 7 + r * r * 13) % 400 - 200 }'

awk "$load"'
BEGIN {
  printf "{\"gauges\": ["
  for (g = 1; g <= 1000; g++)
    printf "%s{\"name\": \"g%d\", \"gauge_factor\": 3.304, \"pitch_hz\": %.1f}\n",
      (g > 1 ? "," : ""), g, 600 + g / 2
  printf "], \"rounds\": ["
  for (r = 1; r <= 20; r++) {
    printf "%s{\"name\": \"r\", \"celsius\": %d, \"load\": {", (r > 1 ? "," : ""), 2 * r
    for (g = 1; g <= 1000; g++) printf "%s\"g%d\": %d", (g > 1 ? "," : ""), g, load(g, r)
    print "}}"
  }
  print "]}"
}' > site.json

"$PROGRAM" site.json > report

awk "$load"'
/^Round/ { round++ }
/^g[0-9]/ {
  rows++
  error = $5 - load(substr($1, 2), round)
  if ($8 != "ok" || error > 2 || error < -2) { print "round " round ": " $0; failed = 1 }
}
END {
  if (rows != 20000) { print "expected 20000 rows, but got " rows; failed = 1 }
  exit failed
}' report
