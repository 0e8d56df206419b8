#!/bin/sh
# With the link down, an extend should cost about as much as a scan of its range, however many readers
# the primary's request lists, and whichever of them it keeps the rows for.
set -eu
. "$(dirname "$0")/twins.inc"

# Fifty of a crowd of readers extend to all the rows, or one does so a row at a time.
link_down='
function key(i) { return sprintf("k%05d", i) }

function open_keepers(  i, j, ranges) {
  if (keepers == "one") print "open keeper standby only k l"
  if (keepers == "slices") for (i = 0; i < 200; i++) {
    print "open keeper" i, "standby only", key(i * n / 200), key((i + 1) * n / 200)
  }

  if (keepers == "alternating") for (i = 0; i < 4; i++) {
    printf "open keeper%d standby only", i
    for (j = i; j < n; j += 4) printf " %s %s", key(j), key(j + 1)
    print ""
  }
}

BEGIN {
  n = 30000
  print "feedback on\nbegin w"
  for (i = 0; i < n; i++) print "put w", key(i), 0
  print "commit w\nopen own primary"
  for (i = 0; i < 4000; i++) {
    if (i == place) open_keepers()
    print "open r" i, "standby only a b"
  }

  for (i = 0; i < n; i++) print "begin w\nput w", key(i), "1\ncommit w"
  print "disconnect"
  if (ranges == "wide") for (i = 0; i < 50; i++) print (suspect ? "extend r" i : "scan own"), "k l"
  if (ranges == "narrow") for (i = 0; i < n; i++) {
    print (suspect ? "extend r49" : "scan own"), key(i * 7919 % n), key(i * 7919 % n + 1)
  }
}'

for keepers in one slices alternating; do
  for place in 0 2000 3999; do
    for ranges in wide narrow; do
      expect_as_quick "$ranges ranges, keepers $keepers after $place readers" 'r49: extended' \
        -v keepers="$keepers" -v place="$place" -v ranges="$ranges" "$link_down"
      expect_lines out 0 "can't extend"
    done
  done
done
