import server/scenarios { CommandResult, run_command }

const bureau = """
  system a presumes-abort
  system c presumes-commit
  system r read-only
  change hire a c r
  change pay a r
  refuse pay r
  """

fn with_tool(scene: fn()) {
  files = [("bureau", bureau), ("empty", ""), ("broken", "\nchange hire a")]
  scenarios.run(main, autostart: false, files: files.map(x => (x.0, x.1.bytes)), scene)
}

test "a run reports outcomes, writes and records" with scenarios {
  expected = """
    Outcomes after 33 steps
      CHANGE  OUTCOME    COORDINATOR FORCED  SYSTEMS
      hire    committed  initiation, commit  a committed, c committed, r only read
      pay     aborted    nothing             a aborted, r only read

    Disk writes
      NODE         FORCED  LAZY
      coordinator  2       1
      a            3       1
      c            1       1
      r            0       0

    Records kept
      none

    """
  with_tool(() => {
    expect run_command("run bureau") == CommandResult { stdout: expected }
  })
}

test "a run that's stopped early says why each record is kept" with scenarios {
  expected = """
    Outcomes after 5 steps
      CHANGE  OUTCOME    COORDINATOR FORCED  SYSTEMS
      hire    undecided  initiation          a in doubt, c working, r only read
      pay     not begun

    Disk writes
      NODE         FORCED  LAZY
      coordinator  1       0
      a            1       0
      c            0       0
      r            0       0

    Records kept
      CHANGE  NODE         RECORD      REASON
      hire    coordinator  initiation  no vote yet from a, c, r, and a crash now has to abort
      hire    a            prepared    it promised to commit if told, and doesn't know the outcome

    """
  with_tool(() => {
    expect run_command("run bureau --stop 5") == CommandResult { stdout: expected }
  })
}

test "an empty scenario runs" with scenarios {
  with_tool(() => {
    expect run_command("run empty").stdout.starts_with("Outcomes after 0 steps\n  none\n")
  })
}

test "bad input exits with 2, and says what's wrong" with scenarios {
  (arguments, message) = each(
    ("run missing", "missing: no such file or folder"),
    ("run broken", "broken:2: no system above is called a"),
  )
  with_tool(() => {
    expect run_command(arguments) == CommandResult { exit_code: 2, stderr: "commits: {message}\n" }
  })
}
