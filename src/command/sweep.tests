// Tests of `commits sweep`.
import server/scenarios { CommandResult }
import ../main { commits }
import ../samples { one_system, payroll, queue, two_changes }
import ../scenario
import ../simulator { Conditions }
import ../sweep { Sweep }

with scenarios

test "a sweep counts how each change ends" {
  // Of nine steps, the coordinator decides in the fifth. c has voted after the fourth, and has to
  // ask if it crashes between then and its flush in the ninth, or if the coordinator crashes
  // between deciding and telling it.
  expected = """
    Outcomes of 19 runs
      CHANGE  COMMITTED  ABORTED  COMMITS PRESUMED  ABORTS PRESUMED
      x       12         7        6                 0

    Records left when those runs ended: 0

    """
  expect commits(one_system, "sweep scenario") == CommandResult { stdout: expected }
}

test "a sweep uses its --depth and --gap" {
  (options, gap, depth) =
    each(("", 20, 1), ("--depth 0", 20, 0), ("--depth 2", 20, 2), ("--gap 0", 0, 1))
  expected = Sweep.of(scenario.parse(two_changes), Conditions { gap: u32(gap) }, depth).summarize()
  expect commits(two_changes, "sweep scenario {options}").stdout == expected
}

test "a sweep keeps to its --log-limit" {
  expected = """
    Outcomes of 85 runs
      CHANGE     COMMITTED  ABORTED  COMMITS PRESUMED  ABORTS PRESUMED
      pay-bo     0          85       0                 0
      check-eve  70         15       0                 0
      enroll-cy  65         20       6                 0

    Records left when those runs ended: 0

    """
  expect commits(queue, "sweep scenario --gap 0 --log-limit 1")
    == CommandResult { stdout: expected }
}

test "a sweep makes room if it's told to" {
  changes = scenario.parse(payroll)
  expected =
    Sweep.of(changes, Conditions { gap: 0, log_limit: 1, makes_room: true }, depth: 1).summarize()
  expect commits(payroll, "sweep scenario --gap 0 --log-limit 1 --make-room").stdout == expected
  expect commits(payroll, "sweep scenario --gap 0 --log-limit 1").stdout != expected
  expect commits(payroll, "sweep scenario --gap 0 --make-room")
    == commits(payroll, "sweep scenario --gap 0")
}

test "a sweep that makes room counts how each change ends" {
  text = """
    system ledger presumes-abort
    system pensions presumes-commit
    system tax-codes read-only
    change hire-ada ledger pensions tax-codes
    change pay-bo ledger tax-codes
    """
  arguments = "sweep scenario --gap 0 --log-limit 1 --make-room"
  stdout = """
    Outcomes of 141 runs
      CHANGE    COMMITTED  ABORTED  COMMITS PRESUMED  ABORTS PRESUMED
      hire-ada  105        36       21                14
      pay-bo    91         50       0                 10

    Records left when those runs ended: 0

    """
  expect commits(text, arguments) == CommandResult { stdout }
}
