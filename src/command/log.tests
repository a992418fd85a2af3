// Tests of `--log-limit` and `--log-report`.
import server/scenarios { CommandResult }
import ../helpers { squeezed_rows }
import ../main { RandomFaults, commits, printed }
import ../places { Limit }
import ../samples { payroll, queue, two_changes }

with scenarios

test "the log's report needs no limit" {
  expected = """
    Outcomes after 80 steps
      CHANGE     OUTCOME    COORDINATOR FORCED  SYSTEMS
      hire-ada   committed  initiation, commit  ledger committed, pensions committed, tax-codes only read
      pay-bo     committed  commit              ledger committed, bank committed
      enroll-cy  committed  initiation, commit  pensions committed, tax-codes only read
      retire-di  aborted    initiation          ledger aborted, bank aborted, pensions aborted
      check-eve  committed  nothing             tax-codes only read

    Disk writes
      NODE         FORCED  LAZY
      coordinator  6       4
      ledger       5       1
      bank         2       0
      pensions     4       2
      tax-codes    0       0

    Records kept
      none

    Coordinator's log
      CHANGE     DUE  BEGAN  FREED  LAST AWAITED
      hire-ada   0    0      9      ledger
      pay-bo     20   20     29     bank
      enroll-cy  40   40     47     -
      retire-di  60   60     69     pensions
      check-eve  80   80     -      -

    Most places held at once: 1
    Longest wait to begin: 0
    Changes not begun: 0

    """
  expect commits(payroll, "run scenario --log-report") == CommandResult { stdout: expected }
}

test "an empty scenario's log has no rows" {
  expected = """
    Coordinator's log
      none

    Most places held at once: 0
    Longest wait to begin: 0
    Changes not begun: 0

    """
  expect printed("", "--log-report").ends_with("  none\n\n{expected}")
}

test "an outage ties up a place until the system is back" {
  arguments = "run scenario --crash bank@28+100 --log-report"
  expected = """
    Outcomes after 116 steps
      CHANGE     OUTCOME    COORDINATOR FORCED  SYSTEMS
      hire-ada   committed  initiation, commit  ledger committed, pensions committed, tax-codes only read
      pay-bo     committed  commit              ledger committed, bank committed
      enroll-cy  committed  initiation, commit  pensions committed, tax-codes only read
      retire-di  aborted    initiation          ledger aborted, bank aborted, pensions aborted
      check-eve  committed  nothing             tax-codes only read

    Disk writes
      NODE         FORCED  LAZY
      coordinator  6       4
      ledger       5       1
      bank         2       0
      pensions     4       2
      tax-codes    0       0

    Records kept
      none

    Coordinator's log
      CHANGE     DUE  BEGAN  FREED  LAST AWAITED
      hire-ada   0    0      9      ledger
      pay-bo     20   20     127    bank
      enroll-cy  40   40     47     -
      retire-di  60   60     77     pensions
      check-eve  80   80     -      -

    Most places held at once: 2
    Longest wait to begin: 0
    Changes not begun: 0

    """
  expect commits(payroll, arguments) == CommandResult { stdout: expected }
}

test "the last system awaited is the one that ended the last wait" {
  // Both acknowledge pay-bo by step 38, with bank last. ledger is last after the crashes, and a
  // repeat of either acknowledgment ends no wait.
  (options, row) = each(
    ("--stop 38", "held -"),
    ("", "29 bank"),
    ("--duplicate 100", "29 bank"),
    ("--crash coordinator@38+1 --crash ledger@38+5", "42 ledger"),
  )
  rows = squeezed_rows(printed(payroll, "--log-report {options}"))
  expect rows.has("pay-bo 20 20 {row}")
}

test "a log's limit has to be a number, and at least 1" {
  command = each("run scenario --trace", "sweep scenario")
  result = commits(two_changes, "{command} --log-limit {each("0", "-1", "1.5", "many", "")}")
  expect result.exit_code == 2 and result.stdout == "" and result.stderr.contains("--log-limit")
}

test "a full log holds up every later change, even a reader" {
  arguments = "run scenario --crash bank@28+100 --log-limit 1 --log-report"
  expected = """
    Outcomes after 117 steps
      CHANGE     OUTCOME    COORDINATOR FORCED  SYSTEMS
      hire-ada   committed  initiation, commit  ledger committed, pensions committed, tax-codes only read
      pay-bo     committed  commit              ledger committed, bank committed
      enroll-cy  committed  initiation, commit  pensions committed, tax-codes only read
      retire-di  aborted    initiation          ledger aborted, bank aborted, pensions aborted
      check-eve  committed  nothing             tax-codes only read

    Disk writes
      NODE         FORCED  LAZY
      coordinator  6       4
      ledger       5       1
      bank         2       0
      pensions     4       2
      tax-codes    0       0

    Records kept
      none

    Coordinator's log
      CHANGE     DUE  BEGAN  FREED  LAST AWAITED
      hire-ada   0    0      9      ledger
      pay-bo     20   20     127    bank
      enroll-cy  40   128    135    -
      retire-di  60   136    145    pensions
      check-eve  80   136    -      -

    Most places held at once: 1
    Longest wait to begin: 88
    Changes not begun: 0

    """
  expect commits(payroll, arguments) == CommandResult { stdout: expected }
}

test "a log that's full for good leaves changes not begun" {
  arguments = "run scenario --kill ledger@13 --log-limit 1 --log-report"
  expected = """
    Outcomes after 18 steps
      CHANGE     OUTCOME    COORDINATOR FORCED  SYSTEMS
      hire-ada   committed  initiation, commit  ledger in doubt, pensions committed, tax-codes only read
      pay-bo     not begun
      enroll-cy  not begun
      retire-di  not begun
      check-eve  not begun

    Disk writes
      NODE                    FORCED  LAZY
      coordinator             2       0
      ledger (down for good)  1       0
      bank                    0       0
      pensions                1       1
      tax-codes               0       0

    Records kept
      CHANGE    NODE         RECORD      REASON
      hire-ada  coordinator  initiation  commit not acknowledged by ledger, who would presume abort
      hire-ada  coordinator  commit      commit not acknowledged by ledger, who would presume abort
      hire-ada  ledger       prepared    it promised to commit if told, and doesn't know the outcome

    Coordinator's log
      CHANGE     DUE  BEGAN  FREED  LAST AWAITED
      hire-ada   0    0      held   -
      pay-bo     20   -      -      -
      enroll-cy  40   -      -      -
      retire-di  60   -      -      -
      check-eve  80   -      -      -

    Most places held at once: 1
    Longest wait to begin: 0
    Changes not begun: 4

    """
  expect commits(payroll, arguments) == CommandResult { stdout: expected }
}

test "a freed place is taken on the next tick, and waiting takes no steps" {
  arguments = "run scenario --trace --gap 0 --log-limit 1 --log-report"
  expected = """
    STEP  TICK  CHANGE: EVENT
       1     0  pay-bo: coordinator begins
       2     0  check-eve: coordinator begins
       3     0  pay-bo: coordinator sends prepare to ledger
       4     0  check-eve: coordinator sends prepare to tax-codes
       5     1  pay-bo: ledger receives prepare, applies abort
       6     1  check-eve: tax-codes receives prepare
       7     1  pay-bo: ledger sends no
       8     1  check-eve: tax-codes sends yes
       9     2  pay-bo: coordinator receives no from ledger, decides abort
      10     2  check-eve: coordinator receives yes from tax-codes, decides commit
      11     2  pay-bo: coordinator sends abort to ledger
      12     3  enroll-cy: coordinator begins, forces [initiation]
      13     3  pay-bo: ledger receives abort
      14     3  enroll-cy: coordinator sends prepare to pensions
      15     4  enroll-cy: pensions receives prepare, forces [prepared]
      16     4  enroll-cy: pensions sends yes
      17     5  enroll-cy: coordinator receives yes from pensions, decides commit, forces [commit], buffers [end]
      18     5  enroll-cy: coordinator sends commit to pensions
      19     6  enroll-cy: pensions receives commit, applies commit, buffers [commit]
      20    10  enroll-cy: coordinator flushes its log and discards the records
      21    11  enroll-cy: pensions flushes its log and discards the records

    Outcomes after 21 steps
      CHANGE     OUTCOME    COORDINATOR FORCED  SYSTEMS
      pay-bo     aborted    nothing             ledger aborted
      check-eve  committed  nothing             tax-codes only read
      enroll-cy  committed  initiation, commit  pensions committed

    Disk writes
      NODE         FORCED  LAZY
      coordinator  2       1
      ledger       0       0
      pensions     1       1
      tax-codes    0       0

    Records kept
      none

    Coordinator's log
      CHANGE     DUE  BEGAN  FREED  LAST AWAITED
      pay-bo     0    0      2      -
      check-eve  0    0      -      -
      enroll-cy  0    3      10     -

    Most places held at once: 1
    Longest wait to begin: 3
    Changes not begun: 0

    """
  expect commits(queue, arguments) == CommandResult { stdout: expected }
}

test "a stopped run shows the log as a coordinator's outage left it" {
  wages = """
    system ledger presumes-abort
    change pay-bo ledger
    change pay-di ledger
    change pay-flo ledger
    """
  arguments = "run scenario --trace --gap 4 --crash coordinator@12+40 --crash coordinator@13+3"
    + " --stop 22 --log-limit 2 --log-report"
  expected = """
    STEP  TICK  CHANGE: EVENT
       1     0  pay-bo: coordinator begins
       2     0  pay-bo: coordinator sends prepare to ledger
       3     1  pay-bo: ledger receives prepare, forces [prepared]
       4     1  pay-bo: ledger sends yes
       5     2  pay-bo: coordinator receives yes from ledger, decides commit, forces [commit]
       6     2  pay-bo: coordinator sends commit to ledger
       7     3  pay-bo: ledger receives commit, applies commit, forces [commit]
       8     3  pay-bo: ledger sends acknowledgment
       9     4  pay-di: coordinator begins
      10     4  pay-bo: coordinator receives acknowledgment from ledger, buffers [end]
      11     4  pay-di: coordinator sends prepare to ledger
      12     5  pay-di: ledger receives prepare, forces [prepared]
                *** coordinator crashes ***
      13     5  pay-di: ledger sends yes
                *** coordinator crashes ***
      14     6  pay-di: coordinator is down and misses yes from ledger
      15    19  pay-di: ledger times out
      16    19  pay-di: ledger sends inquiry
      17    20  pay-di: coordinator is down and misses inquiry from ledger
      18    34  pay-di: ledger times out
      19    34  pay-di: ledger sends inquiry
      20    35  pay-di: coordinator is down and misses inquiry from ledger
      21    45  pay-bo: coordinator recovers from its log
      22    45  pay-flo: coordinator begins

    Outcomes after 22 steps
      CHANGE   OUTCOME    COORDINATOR FORCED  SYSTEMS
      pay-bo   committed  commit              ledger committed
      pay-di   aborted    nothing             ledger in doubt
      pay-flo  undecided  nothing             ledger working

    Disk writes
      NODE         FORCED  LAZY
      coordinator  1       1
      ledger       3       0

    Records kept
      CHANGE  NODE         RECORD    REASON
      pay-bo  coordinator  commit    since the coordinator's crash, commit not acknowledged by ledger, who would presume abort
      pay-di  ledger       prepared  it promised to commit if told, and doesn't know the outcome

    Coordinator's log
      CHANGE   DUE  BEGAN  FREED  LAST AWAITED
      pay-bo   0    0      held   -
      pay-di   4    4      5      -
      pay-flo  8    45     held   -

    Most places held at once: 2
    Longest wait to begin: 37
    Changes not begun: 0

    """
  expect commits(wages, arguments) == CommandResult { stdout: expected }
}

fn most_held(summary: Str) -> Limit {
  rest = summary.cut_text("Most places held at once: ").1 else panic("the log is reported")
  rest.cut('\n').0.to_int() else panic("that's a number")
}

fn expect_no_effect_of_an_ample_limit(options: Str) {
  endless = printed(payroll, "--log-report {options}")
  limited = "--log-report {options} --log-limit {most_held(endless)}"
  expect printed(payroll, limited) == endless
  expect printed(payroll, "{limited} --make-room") == endless
}

test "a limit as high as the most places held doesn't change the random crashes" {
  arguments = "run scenario --gap 3 --lose 10 --crash-rate 10 --seed 2 --log-report"
  endless = commits(payroll, arguments)
  expect commits(payroll, "{arguments} --log-limit {most_held(endless.stdout)}") == endless
}

test "a limit that no change waits for changes nothing, whatever the faults" (
  faults: RandomFaults,
  seed: u64,
) {
  set_time_limit(120s)
  expect_no_effect_of_an_ample_limit(faults.options(seed))
}

test "a limit that no change waits for changes nothing, with every kind of fault at once" {
  faults = RandomFaults { gap: 3, lose: 13, delay: 6, duplicate: 12, crash_rate: 9 }
  expect_no_effect_of_an_ample_limit(faults.options(seed: 27))
}

test "a limit that no change waits for changes nothing, whatever the seed" {
  // With these, the crashes often decide how many places are held.
  set_time_limit(120s)
  faults = RandomFaults {
    gap: each(3, 7),
    lose: 10,
    delay: 0,
    duplicate: 0,
    crash_rate: each(3, 10),
  }

  for seed in 0..50 {
    expect_no_effect_of_an_ample_limit(faults.options(u64(seed)))
  }
}
