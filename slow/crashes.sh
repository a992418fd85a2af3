#!/bin/sh
# Runs 50,000 changes whose records pile up at the coordinator, which takes over 100 million steps.
# From the project's top: stet build -o tmp/commits && PROGRAM=tmp/commits slow/crashes.sh
set -eu
. "$(dirname "$0")/../test/helpers.sh"

PROGRAM=$(realpath "$PROGRAM")
folder=$(mktemp -d)
trap 'rm -r "$folder"' EXIT
cd "$folder"

bureau 50000 > piled
for options in "--crash-rate 100" "--gap 0 --crash-rate 10"; do
  run_within 150 piled $options
  expect_agreed 50000
done
