#!/bin/sh
# Runs the built program on large bureaus whose changes wait for a place in the log.
set -eu
. "$(dirname "$0")/helpers.sh"

# A full log mustn't slow a run down, however long its changes wait. With the first of these faults,
# they all wait a million ticks for c.
bureau 50000 > large
for faults in "--crash c@0+1000000" "--gap 0 --crash-rate 100" "--gap 1 --lose 5 --crash-rate 5"; do
  for room in "" --make-room; do
    run_within 30 large --log-limit 2 --log-report $faults $room
    expect_agreed 50000
    expect_lines 50000 '^  employee-[0-9]+ +[0-9]+ +[0-9]+ +[0-9]+ +[ac]$'
    expect_lines 1 '^Most places held at once: 2$'
  done
done

# With c dead, no place ever comes back.
run_within 30 large --kill c@0 --log-limit 1000 --log-report
[ "$(tail -n 1 out)" = "Changes not begun: 49000" ] || fail "expected just 1,000 changes to begin"

# Making room for every change is no slower, even behind many places that can't be closed out. With
# c dead, the first 25,000 changes hold theirs for good, and the rest take turns in the last one.
{ bureau 25000; seq 25000 | sed 's/.*/change payment-& a/'; } > stuck
run_within 30 stuck --gap 0 --kill c@0 --log-limit 25001 --make-room
expect_lines 24999 '^  payment-[0-9]+ +committed +commit, end '
expect_lines 25000 'abort not acknowledged by c'
