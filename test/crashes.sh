#!/bin/sh
# Runs the built program with crashes, on inputs where a run's time could outgrow its steps.
set -eu

# Runs a scenario, and gives up after this many seconds.
run_within() {
  seconds=$1
  shift
  timeout "$seconds" "$PROGRAM" run "$@" > out || { echo "failed or too slow: $1 $2 $3"; exit 1; }
}

# Prints a scenario with this many systems, and this many changes that each span them all.
wide() {
  seq "$1" | sed 's/.*/system s& presumes-commit/'
  seq "$2" | sed "s/.*/change e& $(seq -s ' ' -f s%g "$1")/"
}

expect_no_records() {
  [ "$(tail -n 2 out | tr -d '\n')" = "Records kept  none" ] || { tail out; exit 1; }
}

wide 200 2000 > wide
for options in "--gap 0 --crash-rate 10" "--gap 0 --crash-rate 100" "--crash-rate 10"; do
  run_within 30 wide $options
  expect_no_records
done

# A step costs no more in a wider change. Here the coordinator recovers 200 records, each naming
# 5,000 systems, and crashes again before it can tell anyone. It does that 10,000 times.
wide 5000 200 > wider
run_within 30 wider --gap 0 $(seq 200 200 2000000 | sed 's/^/--crash coordinator@/')
expect_no_records

# A stopped run is quick, though the whole of it would take hundreds of millions of steps.
{
  printf 'system ledger presumes-abort\nsystem pensions presumes-commit\n'
  seq 1000 | sed 's/.*/change e& ledger pensions/'
} > bureau
for stop in 0 20; do
  run_within 5 bureau --stop $stop --crash pensions@0+1000000 --crash-rate 1
  [ "$(head -n 1 out)" = "Outcomes after $stop steps" ]
done
