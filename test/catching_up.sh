#!/bin/sh
# Feedback should add little to a run in which the standby is behind and catches up a step at a time,
# whichever versions the primary keeps for it, and whenever it stops needing them.
set -eu
. "$(dirname "$0")/twins.inc"

# An export holds up a queue of cleanups, and lets one through with each release.
catching_up='
BEGIN {
  n = 25000
  print "begin w"
  for (i = 0; i < n; i++) print "put w k" i, "0\nput w old" i, 0
  print "commit w\nopen export standby only k l\nopen keeper primary only o p"
  if (writer != "none") print "begin slow"
  if (writer == "large") for (i = 0; i < n; i++) print "delete slow old" i
  for (i = 0; i < n; i++) {
    if (kept == "earlier" && writer != "large") update("old" (i * 7919 % n))
    update("k" i)
    print "vacuum"
  }

  if (writer != "none") print "commit slow"
  if (restart) print "kill primary"
  print "close keeper"
  if (suspect) print "feedback on"
  for (i = 0; i < n; i++) {
    print "release export k" i, "k" i "!"
    if (kept == "later") update("k" i)
    if (kept == "busy") update("busy")
    print "vacuum"
  }
}'

# The versions are replaced after the queue, or along it, and a writer may be open all that time.
for kept in later busy earlier; do
  for writer in none idle large; do
    for restart in 0 1; do
      expect_as_quick "$kept versions, writer $writer, restart $restart" 'for the standby' \
        -v kept="$kept" -v writer="$writer" -v restart="$restart" "$steps$catching_up"
      expect_nothing_kept
    done
  done
done
