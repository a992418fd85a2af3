#!/bin/sh
# Runs 50,000 changes whose records pile up at the coordinator, which takes over 100 million steps.
# From the project's top: stet build -o tmp/commits && PROGRAM=tmp/commits slow/crashes.sh
set -eu

folder=$(mktemp -d)
trap 'rm -r "$folder"' EXIT
{
  printf 'system a presumes-abort\nsystem c presumes-commit\nsystem r read-only\n'
  seq 50000 | sed 's/.*/change employee-& a c r/'
} > "$folder/bureau"

for options in "--crash-rate 100" "--gap 0 --crash-rate 10"; do
  timeout 150 "$PROGRAM" run "$folder/bureau" $options > "$folder/out" ||
    { echo "failed or too slow: $options"; exit 1; }
  [ "$(grep -Ec 'a committed, c committed|a aborted, c aborted' "$folder/out")" = 50000 ]
done
