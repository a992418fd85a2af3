#!/bin/sh
# Runs the built program on changes that each span hundreds or thousands of systems.
set -eu
. "$(dirname "$0")/helpers.sh"

wide_bureau 200 2000 > wide
for options in "--gap 0 --crash-rate 10" "--gap 0 --crash-rate 100" "--crash-rate 10"; do
  run_within 30 wide $options
  expect_no_records
done

# A step costs no more in a wider change. Here the coordinator recovers 200 records, each naming
# 5,000 systems, and crashes again before it can tell anyone. It does that 10,000 times.
wide_bureau 5000 200 > wider
run_within 30 wider --gap 0 $(seq 200 200 2000000 | sed 's/^/--crash coordinator@/')
expect_no_records
