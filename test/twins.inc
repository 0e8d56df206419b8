# For the tests that time a script against its twin, which lacks just the lines under suspicion.
. "$(dirname "$0")/helpers.inc"

# Prints the milliseconds of processor time that the program takes on this script and new stores.
# Unlike time on the clock, that changes little with whatever else the machine is running.
run_timed() (
  rm -rf db
  "$PROGRAM" db "$1" > out 2> err || exit
  times > spent
  awk -F '[ms ]' 'NR == 2 { printf "%d\n", 1000 * (60 * ($1 + $4) + $2 + $5) }' spent
)

# expect_as_quick NAME EXPECTED AWK_ARGUMENTS...
# awk prints the twin, and with `suspect` set, the script. That has to print EXPECTED somewhere, and
# may take three times as long as the twin, and a second more for noise.
expect_as_quick() {
  subject=$1 expected=$2
  shift 2
  awk -v suspect=0 "$@" > twin
  awk -v suspect=1 "$@" > script
  quick=$(run_timed twin) || fail "its twin failed: $(cat err)"
  limit=$((3 * quick + 1000))
  took=$(ulimit -t $((limit / 1000 + 1)); run_timed script) ||
    fail "failed, or was stopped after $limit ms (its twin took $quick ms): $(cat err)"
  echo "$subject: $took ms, and its twin $quick ms"
  [ "$took" -le "$limit" ] || fail "that's over the limit of $limit ms"
  expect_lines out some -F "$expected"
}
