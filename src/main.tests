import server/scenarios { CommandResult, run_command }
import ./samples { many_changes, one_system, payroll, queue, two_changes }

with scenarios

// Runs the command on a machine whose only file is called scenario, and has this text.
pub fn commits(text: Str, arguments: Str) -> CommandResult {
  var result = CommandResult {}
  scenarios.run(main, autostart: false, files: [("scenario", text.bytes)], () => {
    result = run_command(arguments)
  })

  result
}

// What `run` prints with these options. It has to succeed.
pub fn printed(text: Str, options: Str = "") -> Text {
  result = commits(text, "run scenario {options}")
  expect result.exit_code == 0 and result.stderr == ""
  result.stdout
}

// The lines of a run's trace that have this phrase. There has to be one.
pub fn traced(text: Str, options: Str, phrase: Str = "") -> List<Text> {
  output = printed(text, "{options} --trace")
  lines = output.cut_text("\n\n").0.lines().filter(line => line.contains(phrase))
  expect not lines.is_empty()
  lines.map(line => Text(line))
}

test "a run reports outcomes, writes and records" {
  expected = """
    Outcomes after 33 steps
      CHANGE  OUTCOME    COORDINATOR FORCED  SYSTEMS
      hire    committed  initiation, commit  a committed, c committed, r only read
      pay     aborted    nothing             a aborted, r only read

    Disk writes
      NODE         FORCED  LAZY
      coordinator  2       1
      a            3       1
      c            1       1
      r            0       0

    Records kept
      none

    """
  expect commits(two_changes, "run scenario") == CommandResult { stdout: expected }
}

test "an empty scenario runs" {
  expect printed("").starts_with("Outcomes after 0 steps\n  none\n")
}

test "bad input exits with 2, and says what's wrong" {
  (text, arguments, message): (Str, Str, Str) = each(
    (two_changes, "missing", "missing: no such file or folder"),
    (two_changes, "scenario --crash b@1", "no node is called b"),
    (two_changes, "scenario --kill a", "expected NODE@STEP, as in coordinator@12, and not a"),
    (
      two_changes,
      "scenario --crash a@-1",
      "expected NODE@STEP, as in coordinator@12, and not a@-1",
    ),
    (
      two_changes,
      "scenario --crash a@x+5",
      "expected NODE@STEP, as in coordinator@12, and not a@x+5",
    ),
    (payroll, "scenario --kill ledger@13+5", "--kill is for good, so it can't have +5"),
    ("\nchange hire a", "scenario", "scenario:2: no system above is called a"),
  )
  expect commits(text, "run {arguments}")
    == CommandResult { exit_code: 2, stderr: "commits: {message}\n" }
}

test "the changes begin --gap ticks apart" {
  (option, tick) = each(("", "20"), ("--gap 0", "0"), ("--gap 7", "7"))
  begins = traced(two_changes, "{option}", "begins")
  expect begins.size == 2
  expect begins[0].words().get(1) == "0" and begins[1].words().get(1) == tick
}

test "a sweep counts how each change ends" {
  // Of nine steps, the coordinator decides in the fifth. c has voted after the fourth, and has to
  // ask if it crashes between then and its flush in the ninth, or if the coordinator crashes
  // between deciding and telling it.
  expected = """
    Outcomes of 19 runs
      CHANGE  COMMITTED  ABORTED  COMMITS PRESUMED  ABORTS PRESUMED
      x       12         7        6                 0

    Records left when those runs ended: 0

    """
  expect commits(one_system, "sweep scenario") == CommandResult { stdout: expected }
}

test "a sweep uses its --depth and --gap" {
  (options, gap, depth) =
    each(("", 20, 1), ("--depth 0", 20, 0), ("--depth 2", 20, 2), ("--gap 0", 0, 1))
  expected = Sweep.of(scenario.parse(two_changes), Conditions { gap: u32(gap) }, depth).summarize()
  expect commits(two_changes, "sweep scenario {options}").stdout == expected
}

test "a sweep keeps to its --log-limit" {
  expected = """
    Outcomes of 85 runs
      CHANGE     COMMITTED  ABORTED  COMMITS PRESUMED  ABORTS PRESUMED
      pay-bo     0          85       0                 0
      check-eve  70         15       0                 0
      enroll-cy  65         20       6                 0

    Records left when those runs ended: 0

    """
  expect commits(queue, "sweep scenario --gap 0 --log-limit 1")
    == CommandResult { stdout: expected }
}

test "a sweep makes room if it's told to" {
  changes = scenario.parse(payroll)
  expected =
    Sweep.of(changes, Conditions { gap: 0, log_limit: 1, makes_room: true }, depth: 1).summarize()
  expect commits(payroll, "sweep scenario --gap 0 --log-limit 1 --make-room").stdout == expected
  expect commits(payroll, "sweep scenario --gap 0 --log-limit 1").stdout != expected
  expect commits(payroll, "sweep scenario --gap 0 --make-room")
    == commits(payroll, "sweep scenario --gap 0")
}

test "the payroll runs the same with bare carriage returns as line ends" {
  text = payroll.replace("\n", "\r")
  expect printed(text).starts_with("Outcomes after 80 steps\n")
  expect commits(text, "run scenario") == commits(payroll, "run scenario")
}

test "a file may mix its line ends, and each ends a comment" {
  text = "system ledger presumes-abort # books\r\nsystem pensions presumes-commit\r\r"
    + "change hire-ada ledger pensions # turned down\r"
    + "refuse hire-ada pensions\nchange pay-bo ledger"
  stdout = """
    Outcomes after 27 steps
      CHANGE    OUTCOME    COORDINATOR FORCED  SYSTEMS
      hire-ada  aborted    initiation          ledger aborted, pensions aborted
      pay-bo    committed  commit              ledger committed

    Disk writes
      NODE         FORCED  LAZY
      coordinator  2       2
      ledger       3       1
      pensions     0       0

    Records kept
      none

    Coordinator's log
      CHANGE    DUE  BEGAN  FREED  LAST AWAITED
      hire-ada  0    0      9      pensions
      pay-bo    20   20     29     ledger

    Most places held at once: 1
    Longest wait to begin: 0
    Changes not begun: 0

    """
  expect commits(text, "run scenario --log-report") == CommandResult { stdout }
}

test "an error's line number counts every kind of line end" {
  text = "# systems\r\nsystem ledger presumes-abort\r\r\n\n\rchange pay-bo ledger bank\r"
  stderr = "commits: scenario:6: no system above is called bank\n"
  expect commits(text, "run scenario") == CommandResult { exit_code: 2, stderr }
}

test "a no-break space is refused, and doesn't join two names" {
  (lines, number, code) = each(
    ("system bank presumes-abort\nchange pay-bo\u{a0}ledger bank", 3, "U+00A0"),
    ("system tax\u{202f}codes read-only\nchange pay-bo ledger", 2, "U+202F"),
  )
  stderr = "commits: scenario:{number}: only a comment can hold {code}, a space that isn't ASCII\n"
  expect commits("system ledger presumes-abort\n{lines}\n", "{each("run", "sweep")} scenario")
    == CommandResult { exit_code: 2, stderr }
}

test "a comment may hold any space, and a name any letter" {
  text = "system ledger presumes-abort # pasted\u{a0}from\u{2003}a memo\n"
    + "system bank\tpresumes-abort\nchange pay-zoë\tledger bank\n"
  stdout = """
    Outcomes after 18 steps
      CHANGE   OUTCOME    COORDINATOR FORCED  SYSTEMS
      pay-zoë  committed  commit              ledger committed, bank committed

    Disk writes
      NODE         FORCED  LAZY
      coordinator  1       1
      ledger       2       0
      bank         2       0

    Records kept
      none

    """
  expect commits(text, "run scenario") == CommandResult { stdout }
}

// The options that shape a run's random faults. Heavier losses only make a run longer.
pub data RandomFaults {
  gap: u8,
  lose: LightLoss,
  delay: Percent,
  duplicate: Percent,
  crash_rate: Percent,
}

pub type LightLoss = Int where 0 <= it <= 30

pub fn RandomFaults.options(self, seed: u64) -> Text {
  "--gap {@gap} --lose {@lose} --delay {@delay} --duplicate {@duplicate}"
    + " --crash-rate {@crash_rate} --seed {seed}"
}

test "a sweep that makes room counts how each change ends" {
  text = """
    system ledger presumes-abort
    system pensions presumes-commit
    system tax-codes read-only
    change hire-ada ledger pensions tax-codes
    change pay-bo ledger tax-codes
    """
  arguments = "sweep scenario --gap 0 --log-limit 1 --make-room"
  stdout = """
    Outcomes of 141 runs
      CHANGE    COMMITTED  ABORTED  COMMITS PRESUMED  ABORTS PRESUMED
      hire-ada  105        36       21                14
      pay-bo    91         50       0                 10

    Records left when those runs ended: 0

    """
  expect commits(text, arguments) == CommandResult { stdout }
}
