#!/bin/sh
# What piles up for an idle report should cost the readers that open after it next to nothing,
# whether that's removed versions that are remembered, versions that are kept, or a waiting cleanup.
set -eu
. "$(dirname "$0")/twins.inc"

# The report sits through a large vacuum. Readers then extend over its keys, again and again.
idle='
BEGIN {
  n = 30000
  print "begin w\nput w busy 0"
  for (i = 0; i < n; i++) print "put w k" i, "0\nput w z" i, 0
  print "commit w\n" (suspect ? report "\n" : "") "begin w"
  for (i = 0; i < n; i++) print "delete w k" i
  print "commit w\nvacuum"
  opening = store " only a b"
  if (readers != "brief") print "open r0", opening
  for (i = 0; i < n; i++) {
    if (readers == "brief") print "open r" i, opening
    if (readers == "overlapping") print "open r" (i + 1), opening
    name = readers == "lasting" ? "r0" : "r" i
    print "extend", name, "b z\nrelease", name, "b z"
    update(readers == "brief" ? "busy" : "z" i)
    print "vacuum"
    if (readers != "lasting") print "close", name
  }
}'

for store in primary standby; do
  for report in "open report $store only a b" 'open report standby' \
      'feedback on\nopen report standby only k l'; do
    for readers in brief overlapping lasting; do
      expect_as_quick "$readers readers on the $store, beside $report" 'r0: extended' \
        -v store="$store" -v report="$report" -v readers="$readers" "$steps$idle"
      expect_lines out 30000 ': extended'
    done
  done
done
