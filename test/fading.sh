#!/bin/sh
# Runs the built program, $PROGRAM, on 6,000 wires with short notes, from faint to loud, and with up
# to the default hum and noise. Each is read by a full sweep, by a narrow one, and after a jump.
# Every pitch that's printed has to be within 1 Hz, and the loud, longer notes all have to be read.
set -eu
. "$(dirname "$0")/helpers/steps.sh"

gauges=6000 rounds=3
wire='
function load(g, r) { return r == 3 ? 250 : "" }
function pitch(g, r) { return sqrt((460 + g / 10) ^ 2 + 1000 * load(g, r)) }
function signal(g) { return 1000 ^ (g * 37 % 101 / 100) }
function decay(g) { return 25 * 20 ^ (g * 23 % 61 / 60) }'

write_site "$wire"'
function put_gauge(g) {
  put("gauge_factor", 1)
  put("pitch_hz", pitch(g, 1), 1)
  open_bracket("signal", "{")
  put("signal_mv", signal(g), 3)
  put("decay_ms", decay(g), 3)
  put("hum_mv", (g % 3) ^ 3 / 4, 2)
  put("noise_mv", g % 5 / 20, 2)
  close_bracket("}")
}
function put_round(r) {}'

expect_exit 1  # The faintest gauges are dead.

check_rows "$wire"'
function is_right(g, r) {
  if (row["pitch"] == "-") return signal(g) < 200 || decay(g) < 200
  return is_near(row["pitch"], pitch(g, r), 1)
}'
