# What the scripts here and in slow/ share. A run's report goes to the file out, in the working
# folder, and the checks read it from there.

# Prints a scenario with this many changes, each across the systems a, c and r.
bureau() {
  printf 'system a presumes-abort\nsystem c presumes-commit\nsystem r read-only\n'
  seq "$1" | sed 's/.*/change employee-& a c r/'
}

# Prints a scenario with this many systems, and this many changes that each span them all.
wide_bureau() {
  seq "$1" | sed 's/.*/system s& presumes-commit/'
  seq "$2" | sed "s/.*/change employee-& $(seq -s ' ' -f s%g "$1")/"
}

# Ends the script, and says which run was at fault.
fail() {
  printf '%.200s: %s\n' "$last_run" "$1"
  tail out
  exit 1
}

# Takes a number of seconds, and then the arguments of a run that has to succeed in that time.
run_within() {
  seconds=$1
  shift
  last_run="run $*"
  timeout "$seconds" "$PROGRAM" run "$@" > out || fail "failed, or took over $seconds s"
}

# Expects this many of the report's lines to match this pattern.
expect_lines() {
  [ "$(grep -Ec "$2" out)" = "$1" ] || fail "expected $1 lines that match $2"
}

# Expects this many of a bureau's changes to have ended, the same way in both systems that write.
expect_agreed() {
  expect_lines "$1" 'a committed, c committed|a aborted, c aborted'
}

expect_no_records() {
  [ "$(tail -n 2 out | tr -d '\n')" = "Records kept  none" ] || fail "records are left"
}
