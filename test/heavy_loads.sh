#!/bin/sh
# Five heavy loads, each timed against its quicker twin. PERCENT sets their size.
set -eu
. "$(dirname "$0")/twins.inc"
percent=${PERCENT:-50}

last=k$((100 * percent - 1))
one="1 version (${#last} bytes)"
expect_as_quick "readers of one busy key" "removed $one, kept $one" \
  -v n=$((100 * percent)) 'BEGIN {
  print "feedback on"
  for (i = 0; i < n; i++) print "begin w\nput w k", i "\ncommit w\nopen r" i " standby"
  print "begin w\nput w k x\ncommit w\nvacuum"
  for (i = 0; i < n; i++) print (suspect ? "close r" i "\n" : "") "vacuum"
}'

expect_as_quick "readers that come and go" 'vacuum removed 1 version' -v n=$((120 * percent)) 'BEGIN {
  print "feedback on\nbegin w"
  for (i = 0; i < n; i++) print "put w k" i, 0
  print "commit w"
  for (i = 0; i < n; i++) {
    print "open r" i " standby\nbegin w\nput w k" i, "1\ncommit w"
    if (suspect && i >= n / 3) print "close r" (i - n / 3)
    print "vacuum"
  }
}'

expect_as_quick "feedback turned on during a pause" 'export: 0 rows' -v n=$((1000 * percent)) 'BEGIN {
  print "begin w"
  for (i = 0; i < n; i++) print "put w k" i, 0
  print "commit w\nopen export standby"
  for (i = 0; i < n; i++) print "begin w\nput w k" i, "1\ncommit w\nvacuum"
  if (suspect) print "feedback on"
  for (i = 0; i < n; i++) print "release export k" i, "k" i "!\nbegin w\nput w k" i, "2\ncommit w\nvacuum"
  print "scan export"
}'

expect_as_quick "one idle report" "r: busy = $((2000 * percent - 2))" -v n=$((2000 * percent)) 'BEGIN {
  print "begin w\nput w busy 0"
  for (i = 0; i < n; i++) print "put w k" i, 0
  print "commit w\n" (suspect ? "open report standby only a b\n" : "") "begin w"
  for (i = 0; i < n; i++) print "put w k" i, 1
  print "commit w\nvacuum"
  for (i = 0; i < n; i++) {
    print "open r standby only a b\nextend r busy c\nget r busy\nrelease r busy c"
    print "begin w\nput w busy", i "\ncommit w\nvacuum\nclose r"
  }
}'

expect_as_quick "an extend with the link down" 'r49: extended' -v n=$((10 * percent)) 'BEGIN {
  print "feedback on\nbegin w"
  for (i = 0; i < 100 * n; i++) print "put w k" i, 0
  print "commit w"
  for (i = 0; i < n; i++) print "open r" i " standby only a b"
  print "open all standby\nbegin w"
  for (i = 0; i < 100 * n; i++) print "put w k" i, 1
  print "commit w\ndisconnect"
  for (i = 0; i < 50; i++) print (suspect ? "extend r" i : "scan all") " k l"
}'
