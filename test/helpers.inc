# What the scripts in this folder share.

# awk functions for writing scripts. Put them before a program, as in awk "$steps$program".
steps='
function update(key) { print "begin w\nput w " key " 1\ncommit w" }
'

# Says what the checks that follow are about, for `fail`.
subject=$(basename "$0")

fail() { echo "$subject: $1"; exit 1; }

# expect_lines FILE COUNT GREP_ARGUMENTS...
# Expects that many of the file's lines to match. A COUNT of `some` means at least one.
expect_lines() {
  file=$1 count=$2
  shift 2
  found=$(grep -c "$@" "$file") || [ "$found" = 0 ] || fail "can't read $file"
  case $count in
    some) [ "$found" != 0 ] ;;
    *) [ "$found" = "$count" ] ;;
  esac || fail "expected $count lines of $file to match $*, but $found do. It ends: $(tail -n 3 "$file")"
}

# Expects the script's last vacuum, which comes just before the summary, to have kept no version.
expect_nothing_kept() {
  tail -n 2 out > ending
  expect_lines ending 0 kept
}
