#!/bin/sh
# Runs the built program, $PROGRAM, on a large bridge: 1,000 gauges and 20 rounds. Every change
# that it prints has to be within 2 microstrain of the load that was applied.
set -eu
. "$(dirname "$0")/helpers/steps.sh"

gauges=1000 rounds=20
load='function load(g, r) { return r == 1 ? 0 : (g * 7 + r * r * 13) % 400 - 200 }'

write_site "$load"'
function put_gauge(g) { put("gauge_factor", 3.304, 3); put("pitch_hz", 600 + g / 2, 1) }
function put_round(r) { put("celsius", 2 * r) }'

expect_exit 0

check_rows "$load"'
function is_right(g, r) { return row["status"] == "ok" && is_near(row["change"], load(g, r), 2) }'
