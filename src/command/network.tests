// Tests of the network's faults, and `--seed`.
import server/scenarios { CommandResult }
import ../main { commits, traced }
import ../samples { one_system, payroll, two_changes }

with scenarios

test "each network option brings on its own fault, and no other" {
  expect traced(one_system, "", " sends ").all(line => not line.contains(","))
  expect traced(one_system, "--duplicate 100", " sends ")
    .all(line => line.ends_with(", copies take 1 and 1 ticks"))
  expect traced(one_system, "--delay 100", " sends ").all(line => line.contains(", takes "))

  faulty = traced(payroll, "--lose 50", " sends ").filter(line => line.contains(","))
  expect not faulty.is_empty() and faulty.all(line => line.ends_with(", lost"))
}

test "a network that loses everything is refused" {
  expect commits(two_changes, "run scenario --lose 100").exit_code == 2
}

test "each kind of random fault changes the run, and a seed repeats it" {
  arguments = "run scenario --trace --{each("lose", "delay", "duplicate", "crash-rate")} 40"
  first = commits(two_changes, arguments)
  expect first.stdout.ends_with("Records kept\n  none\n")
  expect commits(two_changes, arguments) == first
  expect commits(two_changes, "{arguments} --seed 2") != first
}

test "the seed is 1 unless another is given" {
  expect traced(two_changes, "--delay 100") == traced(two_changes, "--delay 100 --seed 1")
}

test "a seed always draws the same faults and crashes" {
  text = """
    system ledger presumes-abort
    system pensions presumes-commit
    system tax-codes read-only
    change hire-ada ledger pensions tax-codes
    change pay-bo ledger tax-codes
    """
  arguments = "run scenario --trace --lose 15 --delay 15 --duplicate 15"
    + " --crash-rate 5 --seed 82 --gap 3 --log-report"
  stdout = """
    STEP  TICK  CHANGE: EVENT
       1     0  hire-ada: coordinator begins, forces [initiation]
                *** ledger crashes ***
       2     0  hire-ada: coordinator sends prepare to ledger
       3     0  hire-ada: coordinator sends prepare to pensions
                *** coordinator crashes ***
       4     1  hire-ada: ledger is down and misses prepare
       5     1  hire-ada: pensions receives prepare, forces [prepared]
       6     1  hire-ada: pensions sends yes
       7     2  hire-ada: coordinator is down and misses yes from pensions
       8    15  hire-ada: pensions times out
       9    15  hire-ada: tax-codes times out
      10    15  hire-ada: pensions sends inquiry, lost
      11    25  hire-ada: coordinator recovers from its log
      12    25  pay-bo: coordinator begins
      13    25  hire-ada: coordinator sends abort to pensions
      14    25  pay-bo: coordinator sends prepare to ledger, copies take 1 and 1 ticks
      15    25  pay-bo: coordinator sends prepare to tax-codes
      16    26  hire-ada: pensions receives abort, applies abort, forces [abort]
      17    26  pay-bo: ledger receives prepare, forces [prepared]
      18    26  pay-bo: ledger receives prepare
      19    26  pay-bo: tax-codes receives prepare
      20    26  hire-ada: pensions sends acknowledgment, copies take 1 and 1 ticks
      21    26  pay-bo: ledger sends yes
      22    26  pay-bo: ledger sends yes
                *** pensions crashes ***
      23    26  pay-bo: tax-codes sends yes
      24    27  hire-ada: coordinator receives acknowledgment from pensions, buffers [end]
      25    27  hire-ada: coordinator receives acknowledgment from pensions
      26    27  pay-bo: coordinator receives yes from ledger
      27    27  pay-bo: coordinator receives yes from ledger
      28    27  pay-bo: coordinator receives yes from tax-codes, decides commit, forces [commit]
      29    27  pay-bo: coordinator sends commit to ledger, takes 30 ticks
      30    32  hire-ada: coordinator flushes its log and discards the records
      31    35  pay-bo: coordinator times out
      32    35  pay-bo: coordinator sends commit to ledger
      33    36  pay-bo: ledger receives commit, applies commit, forces [commit]
      34    36  pay-bo: ledger sends acknowledgment, copies take 5 and 1 ticks
      35    37  pay-bo: coordinator receives acknowledgment from ledger, buffers [end]
      36    41  pay-bo: coordinator receives acknowledgment from ledger
      37    42  pay-bo: coordinator flushes its log and discards the records
      38    57  pay-bo: ledger receives commit
      39    57  pay-bo: ledger sends acknowledgment
      40    58  pay-bo: coordinator receives acknowledgment from ledger

    Outcomes after 40 steps
      CHANGE    OUTCOME    COORDINATOR FORCED  SYSTEMS
      hire-ada  aborted    initiation          ledger aborted, pensions aborted, tax-codes only read
      pay-bo    committed  commit              ledger committed, tax-codes only read

    Disk writes
      NODE         FORCED  LAZY
      coordinator  2       2
      ledger       2       0
      pensions     2       0
      tax-codes    0       0

    Records kept
      none

    Coordinator's log
      CHANGE    DUE  BEGAN  FREED  LAST AWAITED
      hire-ada  0    0      32     pensions
      pay-bo    3    25     42     ledger

    Most places held at once: 2
    Longest wait to begin: 22
    Changes not begun: 0

    """
  expect commits(text, arguments) == CommandResult { stdout }
}
