#!/bin/sh
# Runs the built program, $PROGRAM, on a large load test: 1,000 gauges and two cycles, each of three
# loaded rounds and a recovery round. Every tenth gauge strains half as much again as calculated,
# and every hundredth is left with 50 more microstrain by each cycle.
set -eu
. "$(dirname "$0")/helpers/steps.sh"

gauges=1000 rounds=9

write_site '
function is_recovery(r) { return r == 5 || r == 9 }
function calculated(g) { return (g % 3 ? 1 : -1) * (50 + g % 70) }

function load(g, r) {
  if (r == 1) return ""
  if (is_recovery(r)) return g % 100 ? "" : (r == 5 ? 50 : 100)
  return int(calculated(g) * (g % 10 ? 1 : 1.5))
}

function put_gauge(g) { put("gauge_factor", 3.304, 3); put("pitch_hz", 600 + g / 2, 1) }

function put_round(r,  g) {
  if (is_recovery(r)) {
    put_true("recovery")
  } else if (r > 1) {
    open_bracket("calculated", "{")
    for (g = 1; g <= gauges; g++) put("g" g, calculated(g))
    close_bracket("}")
  }
}'

expect_exit 4 --check

expected="Checks: 7380 passed, 620 failed, 0 unchecked"
actual=$(tail -n 1 report)
[ "$actual" = "$expected" ] || { echo "expected $expected, but got $actual"; exit 1; }
