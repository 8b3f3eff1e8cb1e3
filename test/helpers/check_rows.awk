# Checks that a report has a row for each gauge in each round, and that each row is right. The
# script defines is_right(g, r), which finds the row's cells in `row`. It may also have an END
# block that calls fail.
function fail(message) { print message; has_failed = 1 }
function is_near(value, target, tolerance) {
  return value - target <= tolerance && target - value <= tolerance
}

/^Round/ { round++ }

/^g[0-9]/ {
  rows++
  row["pitch"] = $2
  row["strain"] = $4
  row["change"] = $5
  row["status"] = $0
  sub(/.*  /, "", row["status"])
  if (!is_right(substr($1, 2) + 0, round)) fail("round " round ": " $0)
}

END {
  if (rows != gauges * rounds) fail("expected " gauges * rounds " rows, but got " rows + 0)
  exit has_failed
}
