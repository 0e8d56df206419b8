#!/bin/sh
# Runs test/reported.sh at the reviews' size, and at twice that, which takes a few minutes.
# Run it from the project's top, after `stet build`.
set -eu
export PROGRAM="$PWD/tmp/main"
script="$PWD/test/reported.sh"
folder=$(mktemp -d)
trap 'rm -rf "$folder"' EXIT
cd "$folder"
for percent in 100 200; do PERCENT=$percent "$script"; done
