#!/bin/sh
# Runs the built program, $PROGRAM, on 8,000 wires in the hardest corner of README.md's table of
# signals. Each has the poorest signal and the longest note of the middle row, and its pitch halves
# and doubles, so that the narrow sweep leaves it ringing in two modes. Later sweeps then meet that
# ringing in every phase, and each reading has to be within 1 Hz.
set -eu
. "$(dirname "$0")/helpers/steps.sh"

gauges=8000 rounds=4
pitch='function pitch(g, r,  low) {
  low = 402 + g * 0.05
  return r % 2 == 0 ? low : low * (1.94 + (g * 37 % 121) / 1000)
}'

write_site "$pitch"'
BEGIN { mains_hz = 60 }
function load(g, r) { return (pitch(g, r) ^ 2 - pitch(g, 1) ^ 2) / 1000 }
function put_gauge(g) {
  put("gauge_factor", 1)
  put("low_hz", 400)
  put("high_hz", 2500)
  put("pitch_hz", pitch(g, 1), 5)
  open_bracket("signal", "{")
  put("signal_mv", 30)
  put("decay_ms", 3000)
  put("second_overtone", 0.1, 1)
  put("third_overtone", 0.1, 1)
  put("hum_mv", 2)
  put("noise_mv", 0.2, 1)
  close_bracket("}")
}
function put_round(r) {}'

expect_exit 0

check_rows "$pitch"'
function is_right(g, r) { return row["status"] == "ok" && is_near(row["pitch"], pitch(g, r), 1) }'
