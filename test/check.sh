#!/bin/sh
# Runs the built program, $PROGRAM, on a large load test: 1,000 gauges and two cycles, each of three
# loaded rounds and a recovery round. Every tenth gauge strains half as much again as calculated,
# and every hundredth is left with 50 more microstrain by each cycle.
set -eu

awk '
function calculated(g) { return (g % 3 ? 1 : -1) * (50 + g % 70) }
BEGIN {
  printf "{\"gauges\": ["
  for (g = 1; g <= 1000; g++)
    printf "%s{\"name\": \"g%d\", \"gauge_factor\": 3.304, \"pitch_hz\": %.1f}\n",
      (g > 1 ? "," : ""), g, 600 + g / 2
  printf "], \"rounds\": [{\"name\": \"empty\"}"
  for (cycle = 1; cycle <= 2; cycle++) {
    for (r = 1; r <= 3; r++) {
      printf ", {\"name\": \"on\", \"load\": {"
      for (g = 1; g <= 1000; g++)
        printf "%s\"g%d\": %d", (g > 1 ? "," : ""), g, calculated(g) * (g % 10 ? 1 : 1.5)
      printf "}, \"calculated\": {"
      for (g = 1; g <= 1000; g++) printf "%s\"g%d\": %d", (g > 1 ? "," : ""), g, calculated(g)
      print "}}"
    }
    printf ", {\"name\": \"off\", \"recovery\": true, \"load\": {"
    for (g = 100; g <= 1000; g += 100) printf "%s\"g%d\": %d", (g > 100 ? "," : ""), g, 50 * cycle
    print "}}"
  }
  print "]}"
}' > site.json

code=0
"$PROGRAM" site.json --check > report || code=$?

expected="exit 4, Checks: 7380 passed, 620 failed, 0 unchecked"
actual="exit $code, $(tail -n 1 report)"
[ "$actual" = "$expected" ] || { echo "expected $expected, but got $actual"; exit 1; }
