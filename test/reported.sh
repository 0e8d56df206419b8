#!/bin/sh
# The scripts that the reviews found slow, each beside its quicker twin. PERCENT sets their size.
set -eu
. "$(dirname "$0")/twins.inc"
percent=${PERCENT:-50}

expect_as_quick "readers of one busy key" 'removed 1 version (5 bytes), kept 1 version (5 bytes)' \
  -v n=$((100 * percent)) 'BEGIN {
  print "feedback on"
  for (i = 0; i < n; i++) print "begin w\nput w k", i "\ncommit w\nopen r" i " standby"
  print "begin w\nput w k x\ncommit w\nvacuum"
  for (i = 0; i < n; i++) print (suspect ? "close r" i "\n" : "") "vacuum"
}'
