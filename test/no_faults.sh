#!/bin/sh
# Runs the built program on a large bureau in which nothing goes wrong.
set -eu
. "$(dirname "$0")/helpers.sh"

bureau 20000 > large
run_within 30 large
expect_lines 20000 'a committed, c committed, r only read'
expect_lines 1 '^  coordinator +40000 +20000$'
expect_no_records
