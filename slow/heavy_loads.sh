#!/bin/sh
# Runs test/heavy_loads.sh at two and four times its usual size, which takes a few minutes.
# Run it from the project's top, after `stet build`.
set -eu
export PROGRAM="$PWD/tmp/main"
script="$PWD/test/heavy_loads.sh"
folder=$(mktemp -d)
trap 'rm -rf "$folder"' EXIT
cd "$folder"
for percent in 100 200; do PERCENT=$percent "$script"; done
