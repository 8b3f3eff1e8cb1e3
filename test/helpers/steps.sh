# The three steps of a script in test/. A script describes its site and its rule as awk code, in
# which gauge g and round r both count from 1.
helpers=$(dirname "$0")/helpers

# write_site AWK: Writes site.json, with $gauges gauges and $rounds rounds. See write_site.awk.
write_site() {
  awk -v gauges="$gauges" -v rounds="$rounds" "$1
$(cat "$helpers/write_site.awk")" > site.json
}

# expect_exit CODE [OPTION...]: Runs the built program on the site, and saves its report.
expect_exit() {
  expected=$1
  shift
  code=0
  "$PROGRAM" site.json "$@" > report || code=$?
  [ "$code" = "$expected" ] || { echo "expected exit code $expected, but got $code"; exit 1; }
}

# check_rows AWK: Checks each reading in the report. See check_rows.awk.
check_rows() {
  awk -v gauges="$gauges" -v rounds="$rounds" "$1
$(cat "$helpers/check_rows.awk")" report
}
