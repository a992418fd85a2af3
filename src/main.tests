// How the tests run the command, and the tests of a plain run. command/ has a file for each of the
// other topics.
import server/scenarios { CommandResult, run_command }
import ./samples { two_changes }

with scenarios

// Runs the command on a machine whose only file is called scenario, and has this text.
pub fn commits(text: Str, arguments: Str) -> CommandResult {
  var result = CommandResult {}
  scenarios.run(main, autostart: false, files: [("scenario", text.bytes)], () => {
    result = run_command(arguments)
  })

  result
}

// What `run` prints with these options. It has to succeed.
pub fn printed(text: Str, options: Str = "") -> Text {
  result = commits(text, "run scenario {options}")
  expect result.exit_code == 0 and result.stderr == ""
  result.stdout
}

// The lines of a run's trace that have this phrase. There has to be one.
pub fn traced(text: Str, options: Str, phrase: Str = "") -> List<Text> {
  output = printed(text, "{options} --trace")
  lines = output.cut_text("\n\n").0.lines().filter(line => line.contains(phrase))
  expect not lines.is_empty()
  lines.map(line => Text(line))
}

// The options that shape a run's random faults. Heavier losses only make a run longer.
pub data RandomFaults {
  gap: u8,
  lose: LightLoss,
  delay: Percent,
  duplicate: Percent,
  crash_rate: Percent,
}

pub type LightLoss = Int where 0 <= it <= 30

pub fn RandomFaults.options(self, seed: u64) -> Text {
  "--gap {@gap} --lose {@lose} --delay {@delay} --duplicate {@duplicate}"
    + " --crash-rate {@crash_rate} --seed {seed}"
}

test "a run reports outcomes, writes and records" {
  expected = """
    Outcomes after 33 steps
      CHANGE  OUTCOME    COORDINATOR FORCED  SYSTEMS
      hire    committed  initiation, commit  a committed, c committed, r only read
      pay     aborted    nothing             a aborted, r only read

    Disk writes
      NODE         FORCED  LAZY
      coordinator  2       1
      a            3       1
      c            1       1
      r            0       0

    Records kept
      none

    """
  expect commits(two_changes, "run scenario") == CommandResult { stdout: expected }
}

test "an empty scenario runs" {
  expect printed("").starts_with("Outcomes after 0 steps\n  none\n")
}

test "bad input exits with 2, and says what's wrong" {
  (arguments, message) = each(
    ("missing", "missing: no such file or folder"),
    ("scenario --crash b@1", "no node is called b"),
    ("scenario --kill a", "expected NODE@STEP, as in coordinator@12, and not a"),
    ("scenario --crash a@-1", "expected NODE@STEP, as in coordinator@12, and not a@-1"),
    ("scenario --crash a@x+5", "expected NODE@STEP, as in coordinator@12, and not a@x+5"),
    ("scenario --kill a@13+5", "--kill is for good, so it can't have +5"),
  )
  expect commits(two_changes, "run {arguments}")
    == CommandResult { exit_code: 2, stderr: "commits: {message}\n" }
}

test "a mistake in a scenario exits with 2, and says where it is" {
  stderr = "commits: scenario:2: no system above is called a\n"
  expect commits("\nchange hire a", "run scenario") == CommandResult { exit_code: 2, stderr }
}

test "the changes begin --gap ticks apart" {
  (option, tick) = each(("", "20"), ("--gap 0", "0"), ("--gap 7", "7"))
  begins = traced(two_changes, option, "begins")
  expect begins.size == 2
  expect begins[0].words().get(1) == "0" and begins[1].words().get(1) == tick
}
