#!/bin/sh
# Tests the output and exit codes of the built program, $PROGRAM. It runs in an empty folder.
set -eu
. "$(dirname "$0")/helpers.inc"

# Runs a command, saves what it prints in the files out and err, and checks its exit code.
expect_exit() {
  expected_code=$1
  shift
  code=0
  "$@" > out 2> err || code=$?
  [ "$code" = "$expected_code" ] ||
    fail "$*: expected exit code $expected_code, but got $code: $(cat err)"
}

printf 'begin w\nput w a 1\ncommit w\n' > in
expect_exit 0 "$PROGRAM" db in
expect_lines out some -F 'w: committed'

expect_exit 2 "$PROGRAM" db missing
expect_lines err some -F 'no such file or folder'

expect_exit 0 "$PROGRAM" --help
expect_lines out some -F usage
