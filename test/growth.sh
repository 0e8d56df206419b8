#!/bin/sh
# A line's cost mustn't grow with what earlier lines have piled up. Each script here takes about a
# second, and would take minutes if it did.
set -eu

# Runs the script on standard input against new stores, and expects this among what it prints.
expect_quick() {
  rm -rf db
  cat > script
  timeout 20 "$PROGRAM" db script > out 2> err || { echo "$1: exit code $?: $(cat err)"; exit 1; }
  grep -qF -- "$2" out || { echo "$1: expected '$2', but got: $(tail -n 3 out)"; exit 1; }
}

# Updates and vacuums take turns, while the given lines make the primary keep old versions. Brief
# readers come and go on both stores meanwhile. The updates are spread over the given number of keys.
vacuums() {
  awk -v keeper="$1" -v keys="$2" -v updates="$3" 'BEGIN {
    print "feedback on\nbegin w"
    for (i = 0; i < keys; i++) print "put w key" i, 1
    print "commit w\n" keeper
    for (i = 0; i < updates; i++) {
      if (i % 10 == 0) print "open p primary\nopen s standby"
      print "begin w\nput w key" (i % keys), 2 "\ncommit w\nvacuum"
      if (i % 10 == 0) print "close p\nclose s"
    }
    print "vacuum"
  }' | expect_quick "vacuums of $2 keys after $1" "kept $(($3 / 1000)),000 versions"
}

pause='feedback off\ndelay forever\nbegin w\nput w x 1\ncommit w\nopen report standby'
pause="$pause"'\nbegin w\ndelete w x\ncommit w\nvacuum\nfeedback on'
for keeper in 'open report standby' 'open report primary' 'begin slow' disconnect "$pause"; do
  vacuums "$keeper" 50000 50000
done

# A standby that's behind needs every version of a busy key.
for keeper in disconnect "$pause"; do vacuums "$keeper" 1 200000; done

# A snapshot lists the open transactions, so it has to be small again once a crowd of them has ended.
# Memory is read while the program waits for more input.
rm -rf db; mkfifo input
"$PROGRAM" db < input > out 2> err &
process=$!
exec 3> input
awk 'BEGIN {
  for (i = 0; i < 1100; i++) print "begin w" i
  for (i = 0; i < 1100; i++) print "commit w" i
  for (i = 0; i < 15000; i++) print "open p" i, "primary\nopen s" i, "standby"
  print "status"
}' >&3
while kill -0 "$process" && ! grep -q status: out; do sleep 0.05; done
kilobytes=$(ps -o rss= -p "$process")
exec 3>&-
wait "$process"
[ "$kilobytes" -lt 200000 ] || { echo "readers after a crowd of writers: $kilobytes KB"; exit 1; }

awk 'BEGIN {
  print "begin w"
  for (i = 0; i < 200000; i++) print "put w key" i, i "\nscan w key" i, "key" i "!"
}' | expect_quick "a writer's scans" 'w: key199999 = 199999'
