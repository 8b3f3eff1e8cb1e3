#!/bin/sh
# Runs the built program, $PROGRAM, with --late-baseline on 2,000 gauges whose notes fade in 150 ms,
# so that many miss round 1. Each gauge is loaded in about half of the later rounds.
set -eu
. "$(dirname "$0")/helpers/steps.sh"

gauges=2000 rounds=6
load='function load(g, r) {
  return r == 1 || (g + r * r) % 5 < 2 ? 0 : (g % 2 ? 1 : -1) * (20 + 9 * r)
}'

write_site "$load"'
function put_gauge(g) {
  put("gauge_factor", 3.304, 3)
  put("pitch_hz", 600 + g / 4, 2)
  open_bracket("signal", "{")
  put("decay_ms", 150)
  close_bracket("}")
}
function put_round(r) { put("celsius", 5 * r) }'

expect_exit 1 --late-baseline

# A gauge has a change from its first unloaded strain on. The least load is 38 microstrain, so a
# baseline that hid one would be far outside the 5 that are allowed for these poor notes.
check_rows "$load"'
function is_right(g, r,  has_strain, is_baseline, is_late) {
  has_strain = row["strain"] != "-"
  is_baseline = has_strain && !has_baseline[g] && load(g, r) == 0
  if (is_baseline) has_baseline[g] = 1
  is_late = row["status"] == "late baseline"
  late += is_late

  if (is_late != (is_baseline && r > 1)) return 0
  if (!has_strain || !has_baseline[g]) return row["change"] == "-"
  return row["change"] != "-" && is_near(row["change"], load(g, r), 5)
}
END { if (late < 100) fail("only " late " late baselines") }'
