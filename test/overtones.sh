#!/bin/sh
# Runs the built program, $PROGRAM, on 1,800 wires that are read once, and then slacken twice until
# their second or third overtone lies near that first pitch. Every pitch that's printed has to be
# the wire's own. Set SEED to draw other wires.
#
# An overtone hides its fundamental too seldom for an even draw to show. So each wire lies at a drawn
# distance from one of the hardest that a long search found. Some of those are barely above their
# noise, and in the others one sweep after another builds up the overtone.
set -eu
. "$(dirname "$0")/helpers/steps.sh"

gauges=1800 rounds=3 seed=${SEED:-1}

# The site and the check draw the same wires from the seed.
wires="BEGIN { state = $seed }"'
function draw() {
  state = state * 48271 % 2147483647
  return state / 2147483647
}
function around(value, factor) { return value * factor ^ (distance * (2 * draw() - 1)) }
function below(value, share) { return value * (1 - share * distance * draw()) }

function draw_near(g, low_hz, high_hz, first_hz, slack_hz, signal_mv, noise_mv, second, third,
    shift, r) {
  distance = draw() ^ 4
  shift = 1.3 ^ (distance * draw())
  low[g] = int(low_hz * shift)
  high[g] = int(high_hz * shift + (high_hz - low_hz) * distance * draw())
  pitch[g, 1] = sprintf("%.3f", first_hz * shift)
  for (r = 2; r <= rounds; r++) pitch[g, r] = around(slack_hz * shift, 1.05)
  signal[g] = around(signal_mv, 10)
  noise[g] = around(noise_mv, 3)
  hum[g] = signal_mv * distance * draw()
  decay[g] = int(below(60000, 0.95))
  second_overtone[g] = below(second, 0.5)
  third_overtone[g] = below(third, 0.5)
}

BEGIN {
  mains_hz = state % 2 ? 50 : 60
  for (g = 1; g <= gauges; g++) {
    if (g % 6 == 0) draw_near(g, 473, 500, 474.0, 244.00, 0.40, 0.40, 4.0, 4.0)
    if (g % 6 == 1) draw_near(g, 400, 423, 403.6, 207.36, 0.32, 0.40, 4.0, 4.0)
    if (g % 6 == 2) draw_near(g, 402, 409, 405.1, 135.33, 0.21, 0.35, 0.2, 4.0)
    if (g % 6 == 3) draw_near(g, 406, 613, 439.2, 146.07, 40.0, 0.20, 0.0, 4.0)
    if (g % 6 == 4) draw_near(g, 401, 822, 402.5, 135.58, 35.0, 0.01, 0.0, 4.0)
    if (g % 6 == 5) draw_near(g, 400, 598, 454.7, 145.94, 0.53, 0.23, 0.0, 3.7)
  }
}'

write_site "$wires"'
function load(g, r) { return (pitch[g, r] ^ 2 - pitch[g, 1] ^ 2) / 1000 }
function put_gauge(g) {
  put("gauge_factor", 1)
  put("pitch_hz", pitch[g, 1], 3)
  put("low_hz", low[g])
  put("high_hz", high[g])
  open_bracket("signal", "{")
  put("signal_mv", signal[g], 3)
  put("noise_mv", noise[g], 3)
  put("hum_mv", hum[g], 3)
  put("decay_ms", decay[g])
  put("second_overtone", second_overtone[g], 3)
  put("third_overtone", third_overtone[g], 3)
  close_bracket("}")
}
function put_round(r) {}'

expect_exit 1 --seed "$seed"  # The slack gauges are dead.

# A gauge gets no narrow sweep until it has been read, so half have to be read in round 1.
check_rows "$wires"'
function is_right(g, r) {
  if (row["pitch"] == "-") return 1
  heard++
  return is_near(row["pitch"], pitch[g, r], 5)
}
END { if (heard < 900) fail("only " heard + 0 " pitches") }'
