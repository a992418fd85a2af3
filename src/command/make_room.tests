// Tests of `--make-room`.
import server/scenarios { CommandResult }
import ../helpers { squeezed_rows }
import ../main { commits, printed }
import ../samples { payroll }

with scenarios

fn across_three_systems(changes: Str) -> Text {
  "system ledger presumes-abort\nsystem pensions presumes-commit\n"
    + "system tax-codes read-only\n{changes}"
}

const hire_and_pay = "change hire-ada ledger pensions\nchange pay-bo ledger"

test "a full log closes out a finished change, and the next begins a tick later" {
  arguments = "run scenario --trace --gap 6 --log-limit 1 --make-room --log-report"
  expected = """
    STEP  TICK  CHANGE: EVENT
       1     0  hire-ada: coordinator begins, forces [initiation]
       2     0  hire-ada: coordinator sends prepare to ledger
       3     0  hire-ada: coordinator sends prepare to pensions
       4     1  hire-ada: ledger receives prepare, forces [prepared]
       5     1  hire-ada: pensions receives prepare, forces [prepared]
       6     1  hire-ada: ledger sends yes
       7     1  hire-ada: pensions sends yes
       8     2  hire-ada: coordinator receives yes from ledger
       9     2  hire-ada: coordinator receives yes from pensions, decides commit, forces [commit]
      10     2  hire-ada: coordinator sends commit to ledger
      11     2  hire-ada: coordinator sends commit to pensions
      12     3  hire-ada: ledger receives commit, applies commit, forces [commit]
      13     3  hire-ada: pensions receives commit, applies commit, buffers [commit]
      14     3  hire-ada: ledger sends acknowledgment
      15     4  hire-ada: coordinator receives acknowledgment from ledger, buffers [end]
      16     6  hire-ada: coordinator closes it out to make room, forces [end]
      17     7  pay-bo: coordinator begins
      18     7  pay-bo: coordinator sends prepare to ledger
      19     8  hire-ada: pensions flushes its log and discards the records
      20     8  pay-bo: ledger receives prepare, forces [prepared]
      21     8  pay-bo: ledger sends yes
      22     9  pay-bo: coordinator receives yes from ledger, decides commit, forces [commit]
      23     9  pay-bo: coordinator sends commit to ledger
      24    10  pay-bo: ledger receives commit, applies commit, forces [commit]
      25    10  pay-bo: ledger sends acknowledgment
      26    11  pay-bo: coordinator receives acknowledgment from ledger, buffers [end]
      27    16  pay-bo: coordinator flushes its log and discards the records

    Outcomes after 27 steps
      CHANGE    OUTCOME    COORDINATOR FORCED       SYSTEMS
      hire-ada  committed  initiation, commit, end  ledger committed, pensions committed
      pay-bo    committed  commit                   ledger committed

    Disk writes
      NODE         FORCED  LAZY
      coordinator  4       1
      ledger       4       0
      pensions     1       1
      tax-codes    0       0

    Records kept
      none

    Coordinator's log
      CHANGE    DUE  BEGAN  FREED  LAST AWAITED
      hire-ada  0    0      6      ledger
      pay-bo    6    7      16     ledger

    Most places held at once: 1
    Longest wait to begin: 1
    Changes not begun: 0

    """
  expect commits(across_three_systems(hire_and_pay), arguments)
    == CommandResult { stdout: expected }
}

test "an abort is closed out too, but never for a reader" {
  changes = """
    change hire-ada ledger pensions
    refuse hire-ada ledger
    change check-eve tax-codes
    change pay-bo ledger
    change check-fay tax-codes
    """
  arguments = "run scenario --gap 3 --log-limit 1 --make-room --log-report"
  expected = """
    Outcomes after 36 steps
      CHANGE     OUTCOME    COORDINATOR FORCED  SYSTEMS
      hire-ada   aborted    initiation, end     ledger aborted, pensions aborted
      check-eve  committed  nothing             tax-codes only read
      pay-bo     committed  commit              ledger committed
      check-fay  committed  nothing             tax-codes only read

    Disk writes
      NODE         FORCED  LAZY
      coordinator  3       1
      ledger       2       0
      pensions     2       0
      tax-codes    0       0

    Records kept
      none

    Coordinator's log
      CHANGE     DUE  BEGAN  FREED  LAST AWAITED
      hire-ada   0    0      6      pensions
      check-eve  3    3      -      -
      pay-bo     6    7      16     ledger
      check-fay  9    9      -      -

    Most places held at once: 1
    Longest wait to begin: 1
    Changes not begun: 0

    """
  expect commits(across_three_systems(changes), arguments) == CommandResult { stdout: expected }
}

test "the longest holder is closed out, though another ended first" {
  changes = """
    change hire-ada ledger pensions
    change pay-bo pensions
    change enroll-cy ledger
    """
  arguments = "run scenario --gap 7 --crash ledger@8+8 --log-limit 2 --make-room --log-report"
  expected = """
    Outcomes after 46 steps
      CHANGE     OUTCOME    COORDINATOR FORCED       SYSTEMS
      hire-ada   committed  initiation, commit, end  ledger committed, pensions committed
      pay-bo     committed  initiation, commit       pensions committed
      enroll-cy  committed  commit                   ledger committed

    Disk writes
      NODE         FORCED  LAZY
      coordinator  6       2
      ledger       4       0
      pensions     2       2
      tax-codes    0       0

    Records kept
      none

    Coordinator's log
      CHANGE     DUE  BEGAN  FREED  LAST AWAITED
      hire-ada   0    0      14     ledger
      pay-bo     7    7      14     -
      enroll-cy  14   15     24     ledger

    Most places held at once: 2
    Longest wait to begin: 1
    Changes not begun: 0

    """
  expect commits(across_three_systems(changes), arguments) == CommandResult { stdout: expected }
}

test "a change is closed out even in the tick of its flush" {
  arguments = "run scenario --gap 9 --log-limit 1 --make-room --log-report"
  expected = """
    Outcomes after 27 steps
      CHANGE    OUTCOME    COORDINATOR FORCED       SYSTEMS
      hire-ada  committed  initiation, commit, end  ledger committed, pensions committed
      pay-bo    committed  commit                   ledger committed

    Disk writes
      NODE         FORCED  LAZY
      coordinator  4       1
      ledger       4       0
      pensions     1       1
      tax-codes    0       0

    Records kept
      none

    Coordinator's log
      CHANGE    DUE  BEGAN  FREED  LAST AWAITED
      hire-ada  0    0      9      ledger
      pay-bo    9    10     19     ledger

    Most places held at once: 1
    Longest wait to begin: 1
    Changes not begun: 0

    """
  expect commits(across_three_systems(hire_and_pay), arguments)
    == CommandResult { stdout: expected }
}

test "a change that was closed out doesn't come back after a crash" {
  arguments =
    "run scenario --trace --gap 6 --crash coordinator@16 --log-limit 1 --make-room --log-report"
  expected = """
    STEP  TICK  CHANGE: EVENT
       1     0  hire-ada: coordinator begins, forces [initiation]
       2     0  hire-ada: coordinator sends prepare to ledger
       3     0  hire-ada: coordinator sends prepare to pensions
       4     1  hire-ada: ledger receives prepare, forces [prepared]
       5     1  hire-ada: pensions receives prepare, forces [prepared]
       6     1  hire-ada: ledger sends yes
       7     1  hire-ada: pensions sends yes
       8     2  hire-ada: coordinator receives yes from ledger
       9     2  hire-ada: coordinator receives yes from pensions, decides commit, forces [commit]
      10     2  hire-ada: coordinator sends commit to ledger
      11     2  hire-ada: coordinator sends commit to pensions
      12     3  hire-ada: ledger receives commit, applies commit, forces [commit]
      13     3  hire-ada: pensions receives commit, applies commit, buffers [commit]
      14     3  hire-ada: ledger sends acknowledgment
      15     4  hire-ada: coordinator receives acknowledgment from ledger, buffers [end]
      16     6  hire-ada: coordinator closes it out to make room, forces [end]
                *** coordinator crashes ***
      17     8  hire-ada: pensions flushes its log and discards the records
      18    31  pay-bo: coordinator begins
      19    31  pay-bo: coordinator sends prepare to ledger
      20    32  pay-bo: ledger receives prepare, forces [prepared]
      21    32  pay-bo: ledger sends yes
      22    33  pay-bo: coordinator receives yes from ledger, decides commit, forces [commit]
      23    33  pay-bo: coordinator sends commit to ledger
      24    34  pay-bo: ledger receives commit, applies commit, forces [commit]
      25    34  pay-bo: ledger sends acknowledgment
      26    35  pay-bo: coordinator receives acknowledgment from ledger, buffers [end]
      27    40  pay-bo: coordinator flushes its log and discards the records

    Outcomes after 27 steps
      CHANGE    OUTCOME    COORDINATOR FORCED       SYSTEMS
      hire-ada  committed  initiation, commit, end  ledger committed, pensions committed
      pay-bo    committed  commit                   ledger committed

    Disk writes
      NODE         FORCED  LAZY
      coordinator  4       1
      ledger       4       0
      pensions     1       1
      tax-codes    0       0

    Records kept
      none

    Coordinator's log
      CHANGE    DUE  BEGAN  FREED  LAST AWAITED
      hire-ada  0    0      6      ledger
      pay-bo    6    31     40     ledger

    Most places held at once: 1
    Longest wait to begin: 25
    Changes not begun: 0

    """
  expect commits(across_three_systems(hire_and_pay), arguments)
    == CommandResult { stdout: expected }
}

test "an end record that a crash lost still counts as lazy" {
  changes = """
    change hire-ada pensions
    change pay-bo pensions
    change enroll-cy ledger
    change retire-di ledger
    """
  arguments = "run scenario --gap 3 --crash coordinator@13 --log-limit 2 --make-room --log-report"
  expected = """
    Outcomes after 40 steps
      CHANGE     OUTCOME    COORDINATOR FORCED       SYSTEMS
      hire-ada   committed  initiation, commit, end  pensions committed
      pay-bo     committed  initiation, commit, end  pensions committed
      enroll-cy  committed  commit                   ledger committed
      retire-di  committed  commit                   ledger committed

    Disk writes
      NODE         FORCED  LAZY
      coordinator  8       4
      ledger       4       0
      pensions     2       2
      tax-codes    0       0

    Records kept
      none

    Coordinator's log
      CHANGE     DUE  BEGAN  FREED  LAST AWAITED
      hire-ada   0    0      30     -
      pay-bo     3    3      31     -
      enroll-cy  6    31     40     ledger
      retire-di  9    32     41     ledger

    Most places held at once: 2
    Longest wait to begin: 25
    Changes not begun: 0

    """
  expect commits(across_three_systems(changes), arguments) == CommandResult { stdout: expected }
}

test "making room saves the wait for a flush, but not for a system that's down" {
  // These are README.md's examples: the coordinator's forced and lazy writes, and the longest wait.
  (options, writes, wait) = each(
    ("--gap 5", "6 4", 13),
    ("--gap 5 --make-room", "9 1", 2),
    ("--crash bank@28+100", "6 4", 88),
    ("--crash bank@28+100 --make-room", "8 2", 84),
  )
  rows = squeezed_rows(printed(payroll, "--log-limit 1 --log-report {options}"))
  expect rows.has("coordinator {writes}") and rows.has("Longest wait to begin: {wait}")
}

test "--make-room does nothing without a limit" {
  arguments = "run scenario --gap 6 --make-room --log-report"
  expected = """
    Outcomes after 27 steps
      CHANGE    OUTCOME    COORDINATOR FORCED  SYSTEMS
      hire-ada  committed  initiation, commit  ledger committed, pensions committed
      pay-bo    committed  commit              ledger committed

    Disk writes
      NODE         FORCED  LAZY
      coordinator  3       2
      ledger       4       0
      pensions     1       1
      tax-codes    0       0

    Records kept
      none

    Coordinator's log
      CHANGE    DUE  BEGAN  FREED  LAST AWAITED
      hire-ada  0    0      9      ledger
      pay-bo    6    6      15     ledger

    Most places held at once: 2
    Longest wait to begin: 0
    Changes not begun: 0

    """
  expect commits(across_three_systems(hire_and_pay), arguments)
    == CommandResult { stdout: expected }
}

test "--make-room doesn't change the random crashes of a run in which nothing waits" {
  // Without the crashes, a change would wait for a place. With them, none does.
  arguments =
    "run scenario --trace --gap 7 --seed 0 --lose 10 --crash-rate 10 --log-limit 2 --log-report"
  plain = commits(payroll, arguments)
  expect plain.stdout.ends_with("Longest wait to begin: 0\nChanges not begun: 0\n")
  expect commits(payroll, "{arguments} --make-room") == plain
}
