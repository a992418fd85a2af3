#!/bin/sh
# Runs the built program on a large bureau, and with the worst faults that it accepts.
set -eu

# Prints a scenario with this many changes.
bureau() {
  printf 'system a presumes-abort\nsystem c presumes-commit\nsystem r read-only\n'
  seq "$1" | sed 's/.*/change employee-& a c r/'
}

# Runs a scenario, and expects that no record is left.
expect_to_settle() {
  "$PROGRAM" run "$@" > out
  [ "$(tail -n 2 out | tr -d '\n')" = "Records kept  none" ] || { tail out; exit 1; }
}

bureau 20000 > large
expect_to_settle large
[ "$(grep -c 'a committed, c committed, r only read' out)" = 20000 ]
grep -Eq '^  coordinator +40000 +20000$' out

expect_to_settle large --gap 1 --lose 5 --delay 5 --duplicate 5 --crash-rate 1
[ "$(grep -Ec 'a committed, c committed|a aborted, c aborted' out)" = 20000 ]

# Crashes mustn't slow a large run's steps down. Records pile up at the coordinator, and it recovers
# them all after each crash, so these take millions of steps. slow/crashes.sh has 50,000 changes.
bureau 10000 > piled
for options in "--crash-rate 100" "--gap 0 --crash-rate 10" "--gap 0 --crash-rate 50"; do
  timeout 30 "$PROGRAM" run piled $options > out || { echo "failed or too slow: $options"; exit 1; }
  [ "$(grep -Ec 'a committed, c committed|a aborted, c aborted' out)" = 10000 ]
done

bureau 5 > small
expect_to_settle small --gap 0 --lose 99 --delay 100 --duplicate 100 --crash-rate 100

# Nor may a full log, however long its changes wait. In the first run, they all wait a million ticks
# for c.
bureau 50000 > larger
for options in "--crash c@0+1000000" "--gap 0 --crash-rate 100" "--gap 1 --lose 5 --crash-rate 5"; do
  timeout 30 "$PROGRAM" run larger --log-limit 2 --log-report $options > out ||
    { echo "failed or too slow: $options"; exit 1; }
  [ "$(grep -Ec 'a committed, c committed|a aborted, c aborted' out)" = 50000 ]
  [ "$(grep -Ec '^  employee-[0-9]+ +[0-9]+ +[0-9]+ +[0-9]+ +[ac]$' out)" = 50000 ]
  grep -q '^Most places held at once: 2$' out
done

# With c dead, no place ever comes back.
timeout 30 "$PROGRAM" run larger --kill c@0 --log-limit 1000 --log-report > out
[ "$(tail -n 1 out)" = "Changes not begun: 49000" ]

# Making room for every change is no slower, even behind many places that can't be closed out. With
# c dead, the first 25,000 changes hold theirs for good, and the rest take turns in the last one.
{ bureau 25000; seq 25000 | sed 's/.*/change payment-& a/'; } > stuck
timeout 30 "$PROGRAM" run stuck --gap 0 --kill c@0 --log-limit 25001 --make-room > out
[ "$(grep -Ec '^  payment-[0-9]+ +committed +commit, end ' out)" = 24999 ]
[ "$(grep -c 'abort not acknowledged by c' out)" = 25000 ]

for options in "--crash c@0+1000000" "--gap 0 --crash-rate 100" "--gap 1 --lose 5 --crash-rate 5"; do
  timeout 30 "$PROGRAM" run larger --log-limit 2 --make-room --log-report $options > out ||
    { echo "failed or too slow: --make-room $options"; exit 1; }
  [ "$(grep -Ec 'a committed, c committed|a aborted, c aborted' out)" = 50000 ]
  [ "$(grep -Ec '^  employee-[0-9]+ +[0-9]+ +[0-9]+ +[0-9]+ +[ac]$' out)" = 50000 ]
  grep -q '^Most places held at once: 2$' out
done
