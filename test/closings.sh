#!/bin/sh
# Closing a reader should cost about as much as leaving it open, whichever reader it is and whatever
# it kept. A crowd opens between updates, and then closes with a vacuum after each.
set -eu
. "$(dirname "$0")/twins.inc"

closings='
function load(  j) {
  print "begin w"
  for (j = 0; j < 12000; j++) print "put w k" j, 0
  print "commit w"
}

function closer(i) {
  if (order == "oldest") return i
  if (order == "newest") return readers - 1 - i
  if (order == "middle") return readers / 2 + (i % 2 ? -(i + 1) / 2 : i / 2)
  return i * 7919 % readers
}

# Each version of a busy row is seen by one reader. A spread row is replaced once, and seen by all the
# readers that had opened by then. Shared rows are replaced at the end, and seen by everyone.
function updates(i,  j) {
  if (rows == "busy") for (j = 0; j < 3; j++) update("k" j)
  if (rows == "spread") for (j = 0; j < 8; j++) update("k" (8 * i + j))
  if (rows == "shared" && i == readers) load()
}

BEGIN {
  readers = 1500
  print "feedback on"
  if (rows != "busy") load()
  for (i = 0; i < readers; i++) {
    updates(i)
    print "open r" i, opening
  }

  updates(readers)
  print "vacuum"
  for (i = 0; i < readers; i++) print (suspect ? "close r" closer(i) "\n" : "") "vacuum"
  print "vacuum"
}'

for rows in busy spread shared; do
  for opening in primary standby 'primary only k l' 'standby only k l'; do
    for order in oldest newest middle scattered; do
      expect_as_quick "$rows rows, $opening, $order first" 'vacuum removed 0 versions (0 bytes)' \
        -v rows="$rows" -v opening="$opening" -v order="$order" "$steps$closings"
      expect_nothing_kept
    done
  done
done
