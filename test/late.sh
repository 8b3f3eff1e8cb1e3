#!/bin/sh
# Runs the built program, $PROGRAM, with --late-baseline on 2,000 gauges whose notes fade in 150 ms,
# so that many miss round 1. Each gauge is loaded in about half of the later rounds.
set -eu

# The site and the check both use this load for gauge g in round r.
load='function load(g, r) { return r == 1 || (g + r * r) % 5 < 2 ? 0 : (g % 2 ? 1 : -1) * (20 + 9 * r) }'

awk "$load"'
BEGIN {
  printf "{\"gauges\": ["
  for (g = 1; g <= 2000; g++)
    printf "%s{\"name\": \"g%d\", \"gauge_factor\": 3.304, \"pitch_hz\": %.2f, \"signal\": %s}\n",
      (g > 1 ? "," : ""), g, 600 + g / 4, "{\"decay_ms\": 150}"
  printf "], \"rounds\": ["
  for (r = 1; r <= 6; r++) {
    printf "%s{\"name\": \"r\", \"celsius\": %d, \"load\": {", (r > 1 ? "," : ""), 5 * r
    for (g = 1; g <= 2000; g++) printf "%s\"g%d\": %d", (g > 1 ? "," : ""), g, load(g, r)
    print "}}"
  }
  print "]}"
}' > site.json

code=0
"$PROGRAM" site.json --late-baseline > report || code=$?
[ "$code" = 1 ] || { echo "expected exit code 1, but got $code"; exit 1; }

# A gauge has a change from its first unloaded strain on. The least load is 38 microstrain, so a
# baseline that hid one would be far outside the 5 that are allowed for these poor notes.
awk "$load"'
/^Round/ { round++ }
/^g[0-9]/ {
  rows++
  g = substr($1, 2)
  is_first = $4 != "-" && !(g in zeroed) && load(g, round) == 0
  if (is_first) zeroed[g] = 1
  if ($8 == "late") late++
  error = $5 == "-" ? 0 : $5 - load(g, round)
  if (($8 == "late") != (is_first && round > 1) || ($5 != "-") != ($4 != "-" && g in zeroed) ||
      error > 5 || error < -5) { print "round " round ": " $0; failed = 1 }
}
END {
  if (rows != 12000 || late < 100) { print rows " rows, and " late " late baselines"; failed = 1 }
  exit failed
}' report
