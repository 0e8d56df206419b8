#!/bin/sh
# Runs large scripts through the built program, and kills it for real in the middle of one.
set -eu
. "$(dirname "$0")/helpers.inc"

# A report reads 300,000 rows while all of them are replaced and cleaned up.
awk 'BEGIN {
  for (round = 1; round <= 2; round++) {
    print "begin w"
    for (i = 0; i < 300000; i++) print "put w key" i, "round" round
    print "commit w"
    if (round == 1) print "open report standby"
  }
  print "vacuum\nscan report\nwait 1m\nkill standby\nannounce\nopen report standby\nscan report"
}' > script
"$PROGRAM" bulk script > out
expect_lines out 300000 '^\[0s\] report: key.* = round1$'
expect_lines out 300000 '^\[60s\] report: key.* = round2$'
expect_lines out some -xF '[30s] report: canceled: replay had to remove rows of its snapshot'

# An old reader keeps asking for one key, which gains 200,000 versions.
awk 'BEGIN {
  for (i = 0; i < 200000; i++) {
    print "begin w\nput w key", i "\ncommit w"
    if (i == 0) print "open report standby"
    print "get report key"
  }
}' > script
"$PROGRAM" busy script > out
expect_lines out 200000 'report: key = 0$'

# One cleanup waits for 5,000 readers, each of which sees a version of its own.
awk 'BEGIN {
  for (i = 0; i < 5000; i++) print "begin w\nput w key", i "\ncommit w\nopen r" i, "standby"
  print "vacuum"
  for (i = 0; i < 5000; i++) print "wait 1ms\nclose r" i
}' > script
"$PROGRAM" readers script > out
expect_lines out some -xF '[4.999s] standby: replay resumed after 4.999s'

# Each transaction sets two rows to its number, until the program is killed.
: > out
awk 'BEGIN {
  for (i = 1; i <= 5000000; i++) print "begin w\nput w a", i "\nput w b", i "\ncommit w\nvacuum"
}' | "$PROGRAM" killed --checkpoint-bytes 100000 > out &
process=$!
while kill -0 "$process" && [ "$(wc -l < out)" -lt 50000 ]; do sleep 0.05; done
kill -9 "$process"
wait || true
reported=$(grep -c 'w: committed' out)

printf 'open p primary\nscan p\nopen s standby\nscan s\n' | "$PROGRAM" killed > out
number=$(sed -n 's/^\[0s\] p: a = //p' out)
[ "$number" -ge "$reported" ] || fail "$reported commits were reported, but $number survived"
for row in 'p: b' 's: a' 's: b'; do expect_lines out some -xF "[0s] $row = $number"; done
