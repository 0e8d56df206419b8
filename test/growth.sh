#!/bin/sh
# A line's cost mustn't grow with what earlier lines have piled up. Each script here takes about a
# second, and would take minutes if it did.
set -eu
. "$(dirname "$0")/helpers.inc"

# Runs the script on standard input against new stores, and expects this among what it prints.
expect_quick() {
  subject=$1
  rm -rf db
  cat > script
  timeout 20 "$PROGRAM" db script > out 2> err || fail "exit code $?: $(cat err)"
  expect_lines out some -F "$2"
}

# Updates and vacuums take turns, while the given lines make the primary keep old versions. Brief
# readers come and go on both stores meanwhile. The updates are spread over the given number of keys.
vacuums() {
  awk -v keeper="$1" -v keys="$2" -v updates="$3" 'BEGIN {
    print "feedback on\nbegin w"
    for (i = 0; i < keys; i++) print "put w key" i, 1
    print "commit w\n" keeper
    for (i = 0; i < updates; i++) {
      if (i % 10 == 0) print "open p primary\nopen s standby"
      print "begin w\nput w key" (i % keys), 2 "\ncommit w\nvacuum"
      if (i % 10 == 0) print "close p\nclose s"
    }
    print "vacuum"
  }' | expect_quick "vacuums of $2 keys after $1" "kept $(($3 / 1000)),000 versions"
}

pause='feedback off\ndelay forever\nbegin w\nput w x 1\ncommit w\nopen report standby'
pause="$pause"'\nbegin w\ndelete w x\ncommit w\nvacuum\nfeedback on'
for keeper in 'open report standby' 'open report primary' 'begin slow' disconnect "$pause"; do
  vacuums "$keeper" 50000 50000
done

# A standby that's behind needs every version of a busy key.
for keeper in disconnect "$pause"; do vacuums "$keeper" 1 200000; done

# A snapshot lists the open transactions, so it has to be small again once a crowd of them has ended.
# Memory is read while the program waits for more input.
rm -rf db; mkfifo input
"$PROGRAM" db < input > out 2> err &
process=$!
exec 3> input
awk 'BEGIN {
  for (i = 0; i < 1100; i++) print "begin w" i
  for (i = 0; i < 1100; i++) print "commit w" i
  for (i = 0; i < 15000; i++) print "open p" i, "primary\nopen s" i, "standby"
  print "status"
}' >&3
while kill -0 "$process" && ! grep -q status: out; do sleep 0.05; done
kilobytes=$(ps -o rss= -p "$process")
exec 3>&-
wait "$process"
[ "$kilobytes" -lt 200000 ] || fail "readers after a crowd of writers take $kilobytes KB"

awk 'BEGIN {
  print "begin w"
  for (i = 0; i < 200000; i++) print "put w key" i, i "\nscan w key" i, "key" i "!"
}' | expect_quick "a writer's scans" 'w: key199999 = 199999'

# An export gives up its keys one at a time, after the given lines and before the given ones. Every
# row has been replaced by then, each in a transaction of its own. `step` sets the keys' order.
releases() {
  subject="releases by steps of $3 after $1"
  awk -v before="$1" -v after="$2" -v step="$3" 'BEGIN {
    keys = 100000
    print "begin w"
    for (i = 0; i < keys; i++) printf "put w key%06d 1\n", i
    print "commit w\n" before
    for (i = 0; i < keys; i++) printf "begin w\nput w key%06d 2\ncommit w\n", i
    print "vacuum"
    for (i = 0; i < keys; i++) {
      key = sprintf("key%06d", i * step % keys)
      print "get export " key "\nrelease export " key, key "!\n" after
    }
  }' | expect_quick "$subject" "$4"
}

for step in 1 99999 7919; do
  releases 'open export standby' '' "$step" 'replay resumed after 0s'
  for opening in 'open export primary' 'feedback on\nopen export standby'; do
    releases "$opening" vacuum "$step" 'vacuum removed 1 version (10 bytes)'
    expect_lines out 100000 'vacuum removed 1 version'
  done
done

# A reader names 100,000 ranges, last first, while the keys between them are updated and cleaned up.
awk 'BEGIN {
  print "feedback on\nbegin w"
  for (i = 0; i < 200000; i++) printf "put w key%06d 1\n", i
  printf "commit w\nopen report standby only"
  for (i = 199998; i >= 0; i -= 2) printf " key%06d key%06d", i, i + 1
  for (i = 1; i < 200000; i += 2) printf "\nbegin w\nput w key%06d 2\ncommit w\nvacuum", i
  print "\nscan report"
}' | expect_quick "a reader with many ranges" 'report: 100,000 rows'

# A report asks for 100,000 keys one at a time, after the given lines. Every row has been replaced and
# vacuumed by then. After each it may vacuum, or release this key or the last. All get one answer.
extensions() {
  subject="extensions after $1"
  awk -v before="$1" -v after="$2" 'BEGIN {
    keys = 100000
    print "begin w"
    for (i = 0; i < keys; i++) printf "put w key%06d 1\n", i
    print "commit w\n" before
    for (i = 0; i < keys; i++) printf "begin w\nput w key%06d 2\ncommit w\n", i
    print "vacuum"
    last = "a b"
    for (i = 0; i < keys; i++) {
      this = sprintf("key%06d key%06d!", i * 7919 % keys, i * 7919 % keys)
      print "extend report " this
      print after == "this" ? "release report " this : after == "last" ? "release report " last : after
      if (i == 0 && after == "last") print "close other"
      last = this
    }
  }' | expect_quick "$subject" "report: $3"
  expect_lines out 100000 "report: $3"
}

for store in primary standby; do
  opening="open report $store only a b"
  extensions "$opening" '' "can't extend"
  extensions "feedback on\n$opening\ndisconnect" vacuum extended
done

for released in this last; do
  extensions 'open report standby only a b\nopen other standby' "$released" extended
done

# A reader that lacked them loses 300,000 versions and closes. A crowd of newer ones then loses one.
awk 'BEGIN {
  for (round = 1; round <= 2; round++) {
    print "begin w"
    for (i = 0; i < 300000; i++) print "put w key" i, round
    print "commit w\n" (round == 1 ? "open report standby only a b" : "vacuum\nclose report")
  }
  for (i = 0; i < 50000; i++) print "open r" i, "standby only a b"
  print "begin w\nput w key0 3\ncommit w\nvacuum\nextend r0 key1"
}' | expect_quick "a closed reader's losses" 'r0: extended'
