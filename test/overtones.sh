#!/bin/sh
# Runs the built program, $PROGRAM, on 1,800 wires that are read once, and then slacken twice until
# their second or third overtone lies near that first pitch. Every pitch that's printed has to be
# the wire's own. Set SEED to draw other wires.
#
# An overtone hides its fundamental too seldom for an even draw to show. So each wire lies at a drawn
# distance from one of the hardest that a long search found. Some of those are barely above their
# noise, and in the others one sweep after another builds up the overtone.
set -eu

# Each gauge's true pitch in each round goes to the file "pitches".
awk -v state="${SEED:-1}" '
function draw() {
  state = state * 48271 % 2147483647
  return state / 2147483647
}
function around(value, factor) { return value * factor ^ (distance * (2 * draw() - 1)) }
function below(value, share) { return value * (1 - share * distance * draw()) }
BEGIN {
  # low_hz, high_hz, first pitch, slack pitch, signal_mv, noise_mv, and the two overtones
  hardest[0] = "473 500 474.0 244.00 0.40 0.40 4.0 4.0"
  hardest[1] = "400 423 403.6 207.36 0.32 0.40 4.0 4.0"
  hardest[2] = "402 409 405.1 135.33 0.21 0.35 0.2 4.0"
  hardest[3] = "406 613 439.2 146.07 40.0 0.20 0.0 4.0"
  hardest[4] = "401 822 402.5 135.58 35.0 0.01 0.0 4.0"
  hardest[5] = "400 598 454.7 145.94 0.53 0.23 0.0 3.7"
  gauges = 1800
  printf "{\"mains_hz\": %d, \"gauges\": [", state % 2 ? 50 : 60
  for (g = 1; g <= gauges; g++) {
    split(hardest[g % 6], wire)
    distance = draw() ^ 4
    shift = 1.3 ^ (distance * draw())
    low = int(wire[1] * shift)
    high = int(wire[2] * shift + (wire[2] - wire[1]) * distance * draw())
    pitch[g, 1] = sprintf("%.3f", wire[3] * shift)
    for (r = 2; r <= 3; r++) pitch[g, r] = around(wire[4] * shift, 1.05)
    printf "%s{\"name\": \"g%d\", \"gauge_factor\": 1, ", (g > 1 ? "," : ""), g
    printf "\"pitch_hz\": %s, \"low_hz\": %d, \"high_hz\": %d, ", pitch[g, 1], low, high
    printf "\"signal\": {\"signal_mv\": %.3f, ", around(wire[5], 10)
    printf "\"noise_mv\": %.3f, ", around(wire[6], 3)
    printf "\"hum_mv\": %.3f, ", wire[5] * distance * draw()
    printf "\"decay_ms\": %d, ", below(60000, 0.95)
    printf "\"second_overtone\": %.3f, ", below(wire[7], 0.5)
    printf "\"third_overtone\": %.3f}}\n", below(wire[8], 0.5)
  }
  printf "], \"rounds\": ["
  for (r = 1; r <= 3; r++) {
    printf "%s{\"name\": \"r\", \"load\": {", (r > 1 ? "," : "")
    for (g = 1; g <= gauges; g++) {
      printf "%s\"g%d\": %.4f", (g > 1 ? "," : ""), g, (pitch[g, r] ^ 2 - pitch[g, 1] ^ 2) / 1000
      print pitch[g, r] > "pitches"
    }
    print "}}"
  }
  print "]}"
}' > slack.json

status=0
"$PROGRAM" slack.json --seed "${SEED:-1}" > slack.txt || status=$?

# A gauge gets no narrow sweep until it has been read, so half have to be read in round 1.
awk '
/^Round/ { round++ }
/^g[0-9]/ {
  rows++
  getline pitch < "pitches"
  if ($2 == "-") next
  heard++
  error = $2 - pitch
  if (error > 5 || error < -5) { print "round " round ", at " pitch " Hz: " $0; failed = 1 }
}
END {
  if (rows != 5400 || heard < 900) { print rows " rows, and " heard " pitches"; failed = 1 }
  exit failed
}' slack.txt

# The slack gauges are dead.
test "$status" = 1
