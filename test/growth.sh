#!/bin/sh
# A line's cost mustn't grow with what earlier lines have piled up. Each script here takes about a
# second, and would take minutes if it did.
set -eu

# Runs the script on standard input against new stores, and expects this among what it prints.
expect_quick() {
  rm -rf db
  cat > script
  timeout 20 "$PROGRAM" db script > out 2> err || { echo "$1: exit code $?: $(cat err)"; exit 1; }
  grep -qF -- "$2" out || { echo "$1: expected '$2', but got: $(tail -n 3 out)"; exit 1; }
}

awk 'BEGIN {
  print "feedback on\nbegin w"
  for (i = 0; i < 50000; i++) print "put w key" i, 1
  print "commit w\nopen report standby"
  for (i = 0; i < 50000; i++) print "begin w\nput w key" i, 2 "\ncommit w\nvacuum"
}' | expect_quick 'vacuums under a report' 'peak extra space 50000 versions'
