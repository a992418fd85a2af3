// Tests of `--crash` and `--kill`, and how nodes recover.
import server/scenarios { CommandResult }
import ../main { commits, printed, traced }
import ../samples { one_system, payroll, two_changes }

with scenarios

test "a system that loses its commit asks, and presumes the true outcome" {
  expected = """
    STEP  TICK  CHANGE: EVENT
       1     0  x: coordinator begins, forces [initiation]
       2     0  x: coordinator sends prepare to c
       3     1  x: c receives prepare, forces [prepared]
       4     1  x: c sends yes
       5     2  x: coordinator receives yes from c, decides commit, forces [commit], buffers [end]
       6     2  x: coordinator sends commit to c
       7     3  x: c receives commit, applies commit, buffers [commit]
                *** c crashes ***
       8     7  x: coordinator flushes its log and discards the records
       9    28  x: c recovers from its log
      10    28  x: c sends inquiry
      11    29  x: coordinator receives inquiry from c
      12    29  x: coordinator sends no-record to c
      13    30  x: c receives no-record, presumes commit, buffers [commit]
      14    35  x: c flushes its log and discards the records
    """
  expect printed(one_system, "--trace --crash c@7").cut_text("\n\n").0 == expected
}

test "a system that crashes as it commits asks once the coordinator has forgotten" {
  text = """
    system ledger presumes-abort
    system pensions presumes-commit
    change hire-ada ledger pensions
    """
  arguments = "run scenario --trace --crash pensions@13"
  stdout = """
    STEP  TICK  CHANGE: EVENT
       1     0  hire-ada: coordinator begins, forces [initiation]
       2     0  hire-ada: coordinator sends prepare to ledger
       3     0  hire-ada: coordinator sends prepare to pensions
       4     1  hire-ada: ledger receives prepare, forces [prepared]
       5     1  hire-ada: pensions receives prepare, forces [prepared]
       6     1  hire-ada: ledger sends yes
       7     1  hire-ada: pensions sends yes
       8     2  hire-ada: coordinator receives yes from ledger
       9     2  hire-ada: coordinator receives yes from pensions, decides commit, forces [commit]
      10     2  hire-ada: coordinator sends commit to ledger
      11     2  hire-ada: coordinator sends commit to pensions
      12     3  hire-ada: ledger receives commit, applies commit, forces [commit]
      13     3  hire-ada: pensions receives commit, applies commit, buffers [commit]
                *** pensions crashes ***
      14     3  hire-ada: ledger sends acknowledgment
      15     4  hire-ada: coordinator receives acknowledgment from ledger, buffers [end]
      16     9  hire-ada: coordinator flushes its log and discards the records
      17    28  hire-ada: pensions recovers from its log
      18    28  hire-ada: pensions sends inquiry
      19    29  hire-ada: coordinator receives inquiry from pensions
      20    29  hire-ada: coordinator sends no-record to pensions
      21    30  hire-ada: pensions receives no-record, presumes commit, buffers [commit]
      22    35  hire-ada: pensions flushes its log and discards the records

    Outcomes after 22 steps
      CHANGE    OUTCOME    COORDINATOR FORCED  SYSTEMS
      hire-ada  committed  initiation, commit  ledger committed, pensions committed

    Disk writes
      NODE         FORCED  LAZY
      coordinator  2       1
      ledger       2       0
      pensions     1       2

    Records kept
      none

    """
  expect commits(text, arguments) == CommandResult { stdout }
}

test "an abort is repeated until a system that presumes commit acknowledges it" {
  expected = """
    STEP  TICK  CHANGE: EVENT
       1     0  x: coordinator begins, forces [initiation]
       2     0  x: coordinator sends prepare to c
       3     1  x: c receives prepare, forces [prepared]
                *** c crashes ***
       4    10  x: coordinator times out, decides abort
       5    10  x: coordinator sends abort to c
       6    11  x: c is down and misses abort
       7    20  x: coordinator times out
       8    20  x: coordinator sends abort to c
       9    21  x: c is down and misses abort
      10    26  x: c recovers from its log
      11    26  x: c sends inquiry
      12    27  x: coordinator receives inquiry from c
      13    27  x: coordinator sends abort to c
      14    28  x: c receives abort, applies abort, forces [abort]
      15    28  x: c sends acknowledgment
      16    29  x: coordinator receives acknowledgment from c, buffers [end]
      17    34  x: coordinator flushes its log and discards the records
    """
  expect printed(one_system, "--trace --crash c@3").cut_text("\n\n").0 == expected
}

test "a coordinator that crashes with no record leaves a system to presume abort" {
  text = """
    system ledger presumes-abort
    system pensions presumes-commit
    change pay-bo ledger
    """
  arguments = "run scenario --trace --crash coordinator@4"
  stdout = """
    STEP  TICK  CHANGE: EVENT
       1     0  pay-bo: coordinator begins
       2     0  pay-bo: coordinator sends prepare to ledger
       3     1  pay-bo: ledger receives prepare, forces [prepared]
       4     1  pay-bo: ledger sends yes
                *** coordinator crashes ***
       5     2  pay-bo: coordinator is down and misses yes from ledger
       6    15  pay-bo: ledger times out
       7    15  pay-bo: ledger sends inquiry
       8    16  pay-bo: coordinator is down and misses inquiry from ledger
       9    30  pay-bo: ledger times out
      10    30  pay-bo: ledger sends inquiry
      11    31  pay-bo: coordinator receives inquiry from ledger
      12    31  pay-bo: coordinator sends no-record to ledger
      13    32  pay-bo: ledger receives no-record, presumes abort, buffers [abort]
      14    37  pay-bo: ledger flushes its log and discards the records

    Outcomes after 14 steps
      CHANGE  OUTCOME  COORDINATOR FORCED  SYSTEMS
      pay-bo  aborted  nothing             ledger aborted

    Disk writes
      NODE         FORCED  LAZY
      coordinator  0       0
      ledger       1       1
      pensions     0       0

    Records kept
      none

    """
  expect commits(text, arguments) == CommandResult { stdout }
}

test "a recovered coordinator sends all of one record's reminders before the next one's" {
  text = """
    system ledger presumes-abort
    system bank presumes-abort
    system pensions presumes-commit
    system benefits presumes-commit
    change pay-bo ledger bank
    change enroll-cy pensions benefits
    """
  arguments = "run scenario --trace --gap 1 --crash coordinator@16+5 --log-report"
  stdout = """
    STEP  TICK  CHANGE: EVENT
       1     0  pay-bo: coordinator begins
       2     0  pay-bo: coordinator sends prepare to ledger
       3     0  pay-bo: coordinator sends prepare to bank
       4     1  enroll-cy: coordinator begins, forces [initiation]
       5     1  pay-bo: ledger receives prepare, forces [prepared]
       6     1  pay-bo: bank receives prepare, forces [prepared]
       7     1  enroll-cy: coordinator sends prepare to pensions
       8     1  enroll-cy: coordinator sends prepare to benefits
       9     1  pay-bo: ledger sends yes
      10     1  pay-bo: bank sends yes
      11     2  enroll-cy: pensions receives prepare, forces [prepared]
      12     2  enroll-cy: benefits receives prepare, forces [prepared]
      13     2  pay-bo: coordinator receives yes from ledger
      14     2  pay-bo: coordinator receives yes from bank, decides commit, forces [commit]
      15     2  enroll-cy: pensions sends yes
      16     2  enroll-cy: benefits sends yes
                *** coordinator crashes ***
      17     3  enroll-cy: coordinator is down and misses yes from pensions
      18     3  enroll-cy: coordinator is down and misses yes from benefits
      19     7  pay-bo: coordinator recovers from its log
      20     7  enroll-cy: coordinator recovers from its log
      21     7  pay-bo: coordinator sends commit to ledger
      22     7  pay-bo: coordinator sends commit to bank
      23     7  enroll-cy: coordinator sends abort to pensions
      24     7  enroll-cy: coordinator sends abort to benefits
      25     8  pay-bo: ledger receives commit, applies commit, forces [commit]
      26     8  pay-bo: bank receives commit, applies commit, forces [commit]
      27     8  enroll-cy: pensions receives abort, applies abort, forces [abort]
      28     8  enroll-cy: benefits receives abort, applies abort, forces [abort]
      29     8  pay-bo: ledger sends acknowledgment
      30     8  pay-bo: bank sends acknowledgment
      31     8  enroll-cy: pensions sends acknowledgment
      32     8  enroll-cy: benefits sends acknowledgment
      33     9  pay-bo: coordinator receives acknowledgment from ledger
      34     9  pay-bo: coordinator receives acknowledgment from bank, buffers [end]
      35     9  enroll-cy: coordinator receives acknowledgment from pensions
      36     9  enroll-cy: coordinator receives acknowledgment from benefits, buffers [end]
      37    14  pay-bo: coordinator flushes its log and discards the records
      38    14  enroll-cy: coordinator flushes its log and discards the records

    Outcomes after 38 steps
      CHANGE     OUTCOME    COORDINATOR FORCED  SYSTEMS
      pay-bo     committed  commit              ledger committed, bank committed
      enroll-cy  aborted    initiation          pensions aborted, benefits aborted

    Disk writes
      NODE         FORCED  LAZY
      coordinator  2       2
      ledger       2       0
      bank         2       0
      pensions     2       0
      benefits     2       0

    Records kept
      none

    Coordinator's log
      CHANGE     DUE  BEGAN  FREED  LAST AWAITED
      pay-bo     0    0      14     bank
      enroll-cy  1    1      14     benefits

    Most places held at once: 2
    Longest wait to begin: 0
    Changes not begun: 0

    """
  expect commits(text, arguments) == CommandResult { stdout }
}

test "an acknowledgment that arrives just as the coordinator restarts counts" {
  expect traced(one_system, "--delay 50 --seed 10 --crash coordinator@9", " 45  x: ")[..2] == [
    "  10    45  x: coordinator recovers from its log",
    "  11    45  x: coordinator receives acknowledgment from c, buffers [end]",
  ]
}

test "a change that waits for the coordinator isn't overtaken by a later one" {
  begins = traced(two_changes, "--gap 25 --crash coordinator@0", "begins")
  expect begins[0].contains("25  hire: ") and begins[1].contains("25  pay: ")
}

test "a dead system holds up a commit record only if it would presume abort" {
  expect printed(two_changes, "--kill a@13")
    .contains("coordinator  commit      commit not acknowledged by a, who would presume abort")
  output = printed(two_changes, "--kill c@13")
  expect output.contains("c (down for good)")
  expect output.ends_with(
    "REASON\n  hire    c     prepared  it promised to commit if told, and doesn't know the outcome\n"
  )
}

test "a system isn't blamed for an acknowledgment that the coordinator lost" {
  // ledger's acknowledgment arrives in step 19, and the crash loses the end record.
  reason =
    "since the coordinator's crash, commit not acknowledged by ledger, who would presume abort"
  expect printed(payroll, "--kill ledger@19 --crash coordinator@19")
    .contains("coordinator  commit      {reason}\n")
}

test "a dead coordinator leaves its systems in doubt, and its places held" {
  text = """
    system ledger presumes-abort
    system pensions presumes-commit
    change hire-ada ledger pensions
    change enroll-cy pensions
    """
  arguments = "run scenario --gap 1 --kill coordinator@12 --log-report"
  stdout = """
    Outcomes after 14 steps
      CHANGE     OUTCOME    COORDINATOR FORCED  SYSTEMS
      hire-ada   committed  initiation, commit  ledger in doubt, pensions in doubt
      enroll-cy  aborted    initiation          pensions in doubt

    Disk writes
      NODE                         FORCED  LAZY
      coordinator (down for good)  3       0
      ledger                       1       0
      pensions                     2       0

    Records kept
      CHANGE     NODE         RECORD      REASON
      hire-ada   coordinator  initiation  the coordinator crashed, and needs it to finish the change
      hire-ada   coordinator  commit      the coordinator crashed, and needs it to finish the change
      hire-ada   ledger       prepared    it promised to commit if told, and doesn't know the outcome
      hire-ada   pensions     prepared    it promised to commit if told, and doesn't know the outcome
      enroll-cy  coordinator  initiation  the coordinator crashed, and needs it to finish the change
      enroll-cy  pensions     prepared    it promised to commit if told, and doesn't know the outcome

    Coordinator's log
      CHANGE     DUE  BEGAN  FREED  LAST AWAITED
      hire-ada   0    0      held   -
      enroll-cy  1    1      held   -

    Most places held at once: 2
    Longest wait to begin: 0
    Changes not begun: 0

    """
  expect commits(text, arguments) == CommandResult { stdout }
}

test "a later --crash doesn't undo a --kill" {
  expect commits(two_changes, "run scenario --kill a@13 --crash a@14")
    == commits(two_changes, "run scenario --kill a@13")
}

test "an outage lasts as long as it says, and the later of two restarts wins" {
  // c prepares in step 3, at tick 1. If it's still down, step 4 is a timeout at tick 10.
  (options, tick) = each(
    ("c@3", "26"),
    ("c@3+1", "2"),
    ("c@3+100", "101"),
    ("c@3+100 --crash c@4+5", "101"),
    ("c@3+100 --crash c@4", "101"),
    ("c@3+100 --crash c@3+5", "101"),
    ("c@3+12 --crash c@4+5", "15"),
    ("c@3 --crash c@4+100", "110"),
  )
  expect traced(one_system, "--crash {options}", "recovers").map(line => line.words().get(1))
    == [tick]
  expect traced(one_system, "--crash {options}", "***")[0] == "            *** c crashes ***"
}

test "an outage may last a million ticks" {
  expect traced(one_system, "--crash coordinator@0+1000000", "begins")[0].contains(" 1000000  x: ")
}

test "an outage's length has to be a number in range" {
  length = each("", "0", "1000001", "99999999999999999999", "-5", "+5", "5+5", "1.5", "x")
  stderr = "commits: expected an outage of +1 to +1000000 ticks, and not +{length}\n"
  expect commits(two_changes, "run scenario --trace --crash a@3+{length}")
    == CommandResult { exit_code: 2, stderr }
}

test "a step can't have a sign" {
  crash = "ledger@{each("+5", "+3", "+3+25", "+0", "-0", "-0+5")}"
  stderr = "commits: expected NODE@STEP, as in coordinator@12, and not {crash}\n"
  expect commits(payroll, "run scenario --trace --{each("crash", "kill")} {crash}")
    == CommandResult { exit_code: 2, stderr }
}

test "a node's name may have an @" {
  expect traced(
    "system c@hq presumes-commit\nchange x c@hq",
    "--crash c@hq@3",
    "*** c@hq crashes ***",
  ).size == 1
}

test "a node's name may have a +" {
  expect traced(
    "system c+1 presumes-commit\nchange x c+1",
    "--crash c+1@{each("3", "3+25")}",
    "recovers",
  ) == ["  10    26  x: c+1 recovers from its log"]
}

test "the trace shows a crash that comes before the run" {
  expect printed(one_system, "--trace --kill c@0").lines()[1]
    == "            *** c crashes for good ***"
}

test "the trace doesn't show a killed node crashing again" {
  expect traced(one_system, "--kill c@1 --crash c@2", "***").size == 1
}

// With so few steps, crashes often share one.
type OpeningStep = Int where 0 <= it <= 4
type Victim = coordinator | a | c | r

test "the trace shows just the crashes that happen, each after its step" (
  drawn: List<(OpeningStep, Bool, Victim)>,
) {
  var options = "", planned = List<(Int, Text)>(), killed = Set<Text>()
  for (step, is_kill, victim) in drawn.sorted_by(crash => (crash.0, crash.1, Int(crash.2))) {
    node = victim.name
    options.add(" --{if is_kill { "kill" } else { "crash" }} {node}@{step}")
    if killed.has(node) { continue }
    planned.push((step, "*** {node} crashes{if is_kill { " for good" } else { "" }} ***"))
    if is_kill { killed.add(node) }
  }

  var reached = 0, shown = List<(Int, Text)>()
  for line in traced(two_changes, "{options}")[1..] {
    if line.contains("***") { shown.push((reached, Text(line.trim()))) } else { reached += 1 }
  }

  expect shown == planned.filter(crash => crash.0 <= reached)
}
