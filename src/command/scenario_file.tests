// Tests of a scenario file's line ends and spaces.
import server/scenarios { CommandResult }
import ../main { commits, printed }
import ../samples { payroll }

with scenarios

test "the payroll runs the same with bare carriage returns as line ends" {
  text = payroll.replace("\n", "\r")
  expect printed(text).starts_with("Outcomes after 80 steps\n")
  expect commits(text, "run scenario") == commits(payroll, "run scenario")
}

test "a file may mix its line ends, and each ends a comment" {
  text = "system ledger presumes-abort # books\r\nsystem pensions presumes-commit\r\r"
    + "change hire-ada ledger pensions # turned down\r"
    + "refuse hire-ada pensions\nchange pay-bo ledger"
  stdout = """
    Outcomes after 27 steps
      CHANGE    OUTCOME    COORDINATOR FORCED  SYSTEMS
      hire-ada  aborted    initiation          ledger aborted, pensions aborted
      pay-bo    committed  commit              ledger committed

    Disk writes
      NODE         FORCED  LAZY
      coordinator  2       2
      ledger       3       1
      pensions     0       0

    Records kept
      none

    Coordinator's log
      CHANGE    DUE  BEGAN  FREED  LAST AWAITED
      hire-ada  0    0      9      pensions
      pay-bo    20   20     29     ledger

    Most places held at once: 1
    Longest wait to begin: 0
    Changes not begun: 0

    """
  expect commits(text, "run scenario --log-report") == CommandResult { stdout }
}

test "an error's line number counts every kind of line end" {
  text = "# systems\r\nsystem ledger presumes-abort\r\r\n\n\rchange pay-bo ledger bank\r"
  stderr = "commits: scenario:6: no system above is called bank\n"
  expect commits(text, "run scenario") == CommandResult { exit_code: 2, stderr }
}

test "a no-break space is refused, and doesn't join two names" {
  (lines, number, code) = each(
    ("system bank presumes-abort\nchange pay-bo\u{a0}ledger bank", 3, "U+00A0"),
    ("system tax\u{202f}codes read-only\nchange pay-bo ledger", 2, "U+202F"),
  )
  stderr = "commits: scenario:{number}: only a comment can hold {code}, a space that isn't ASCII\n"
  expect commits("system ledger presumes-abort\n{lines}\n", "{each("run", "sweep")} scenario")
    == CommandResult { exit_code: 2, stderr }
}

test "a comment may hold any space, and a name any letter" {
  text = "system ledger presumes-abort # pasted\u{a0}from\u{2003}a memo\n"
    + "system bank\tpresumes-abort\nchange pay-zoë\tledger bank\n"
  stdout = """
    Outcomes after 18 steps
      CHANGE   OUTCOME    COORDINATOR FORCED  SYSTEMS
      pay-zoë  committed  commit              ledger committed, bank committed

    Disk writes
      NODE         FORCED  LAZY
      coordinator  1       1
      ledger       2       0
      bank         2       0

    Records kept
      none

    """
  expect commits(text, "run scenario") == CommandResult { stdout }
}
