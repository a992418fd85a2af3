// Tests of `--stop`.
import server/scenarios { CommandResult }
import ../helpers { squeezed_rows }
import ../main { RandomFaults, commits, printed, traced }
import ../samples { many_changes, payroll, two_changes }

with scenarios

test "a run that's stopped early says why each record is kept" {
  expected = """
    Outcomes after 5 steps
      CHANGE  OUTCOME    COORDINATOR FORCED  SYSTEMS
      hire    undecided  initiation          a in doubt, c working, r only read
      pay     not begun

    Disk writes
      NODE         FORCED  LAZY
      coordinator  1       0
      a            1       0
      c            0       0
      r            0       0

    Records kept
      CHANGE  NODE         RECORD      REASON
      hire    coordinator  initiation  no vote yet from a, c, r, and a crash now has to abort
      hire    a            prepared    it promised to commit if told, and doesn't know the outcome

    """
  expect commits(two_changes, "run scenario --stop 5") == CommandResult { stdout: expected }
}

test "a stopped run tells a record that awaits a flush from one that awaits a vote" {
  text = """
    system ledger presumes-abort
    system pensions presumes-commit
    change hire-ada ledger pensions
    change enroll-cy pensions
    """
  arguments = "run scenario --gap 4 --stop 19"
  stdout = """
    Outcomes after 19 steps
      CHANGE     OUTCOME    COORDINATOR FORCED  SYSTEMS
      hire-ada   committed  initiation, commit  ledger committed, pensions committed
      enroll-cy  undecided  initiation          pensions in doubt

    Disk writes
      NODE         FORCED  LAZY
      coordinator  3       1
      ledger       2       0
      pensions     2       1

    Records kept
      CHANGE     NODE         RECORD      REASON
      hire-ada   coordinator  initiation  nobody is awaited, but the end record isn't flushed yet
      hire-ada   coordinator  commit      nobody is awaited, but the end record isn't flushed yet
      hire-ada   pensions     prepared    it knows the outcome, but that record isn't flushed yet
      enroll-cy  coordinator  initiation  no vote yet from pensions, and a crash now has to abort
      enroll-cy  pensions     prepared    it promised to commit if told, and doesn't know the outcome

    """
  expect commits(text, arguments) == CommandResult { stdout }
}

test "a run that's stopped after a kill gives the reasons that README.md shows" {
  expected = """
    Records kept
      CHANGE    NODE         RECORD      REASON
      hire-ada  coordinator  initiation  commit not acknowledged by ledger, who would presume abort
      hire-ada  coordinator  commit      commit not acknowledged by ledger, who would presume abort
      hire-ada  ledger       prepared    it promised to commit if told, and doesn't know the outcome

    """
  expect printed(payroll, "--kill ledger@13 --stop 18").ends_with(expected)
}

test "a crashed node is reported down only if the run is stopped before it restarts" {
  // The run has 80 steps. bank has no record to recover, so its restart isn't one of them.
  (options, expected) = each(
    ("--crash bank@75", "bank"),
    ("--crash bank@76", "bank"),
    ("--crash bank@80", "bank"),
    ("--crash bank@76 --stop 81", "bank"),
    ("--crash bank@76 --stop 75", "bank"),
    ("--crash bank@76 --stop 76", "bank (down)"),
    ("--crash bank@76 --stop 80", "bank (down)"),
    ("--kill bank@76", "bank (down for good)"),
  )
  rows = squeezed_rows(printed(payroll, options))
  expect rows.has("{expected} 2 0")
}

test "a run that's stopped before its first step reports at once" {
  stdout = "Outcomes after 0 steps\n  CHANGE  OUTCOME    COORDINATOR FORCED  SYSTEMS\n"
    + List.filled_by(500, at => "  {"e{at}".pad_end(8)}not begun\n").join("")
    + """

      Disk writes
        NODE             FORCED  LAZY
        coordinator      0       0
        ledger           0       0
        pensions (down)  0       0

      Records kept
        none

      """
  arguments = "run scenario --crash pensions@0+1000000 --stop 0 --crash-rate 1"
  expect commits(many_changes(500), arguments) == CommandResult { stdout }
}

test "a stopped run is the start of the whole run, whatever the faults" (
  faults: RandomFaults,
  seed: u64,
  stop: u8,
) {
  options = faults.options(seed)
  whole = traced(payroll, options)
  cut = whole.find_where(line => line.words().first() == "{Int(stop) + 1}") else whole.size
  expect traced(payroll, "{options} --stop {stop}") == whole[..cut]
}
