#!/bin/sh
# Runs the built program on many changes that meet random crashes, with no limit on the log.
set -eu
. "$(dirname "$0")/helpers.sh"

bureau 20000 > large
run_within 30 large --gap 1 --lose 5 --delay 5 --duplicate 5 --crash-rate 1
expect_agreed 20000
expect_no_records

# These are the worst faults that it accepts.
bureau 5 > small
run_within 30 small --gap 0 --lose 99 --delay 100 --duplicate 100 --crash-rate 100
expect_no_records

# Records pile up at the coordinator, and it recovers them all after each crash, so these take
# millions of steps. slow/crashes.sh has 50,000 changes.
bureau 10000 > piled
for options in "--crash-rate 100" "--gap 0 --crash-rate 10" "--gap 0 --crash-rate 50"; do
  run_within 30 piled $options
  expect_agreed 10000
done

# A stopped run is quick, though the whole of it would take hundreds of millions of steps.
bureau 1000 > stopped
for stop in 0 20; do
  run_within 5 stopped --stop $stop --crash c@0+1000000 --crash-rate 1
  [ "$(head -n 1 out)" = "Outcomes after $stop steps" ] || fail "it didn't stop there"
done
