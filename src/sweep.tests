import ./helpers { finished }
import ./samples { one_change }

test "a sweep crashes each node after each step" {
  // A reader's change takes five steps: begin, and the sending and receiving of a prepare and a
  // vote. It aborts if the coordinator crashes before the last, or the reader before it has voted.
  sweep = Sweep.of(one_change("r"), Conditions { gap: 0 }, depth: 1)
  expect sweep.run_count == 1 + 5 * 4
  expect sweep.endings["x"] == Endings { committed: 14, aborted: 4 + 3 }
}

test "two crashes reach both presumptions, and leave no record" {
  sweep = Sweep.of(one_change(), Conditions { gap: 0 }, depth: 2)
  endings = sweep.endings["x"]
  expect endings.presumed_commit > 0 and endings.presumed_abort > 0
  expect endings.committed + endings.aborted == sweep.run_count
  expect sweep.records_left == 0
}

test "no crashes make a refused change commit" {
  endings =
    Sweep.of(one_change(refuser: each("a", "c", "r")), Conditions { gap: 0 }, depth: 2).endings["x"]
  expect endings.committed == 0 and endings.presumed_commit == 0
}

// Every plan of up to two crashes, by plain loops. The second may follow the same step as the
// first.
fn plans_of_two(scenario: Scenario, gap: u32) -> List<List<Crash>> {
  var plans: List<List<Crash>> = [[]]
  for step in finished(scenario, Conditions { gap }).1 {
    for node in scenario.nodes() {
      first = Crash { node, after_step: step.number }
      plans.push([first])
      for later in finished(scenario, Conditions { gap, crashes: [first] }).1 {
        if later.number < step.number { continue }
        for other in scenario.nodes() {
          plans.push([first, Crash { node: other, after_step: later.number }])
        }
      }
    }
  }

  plans
}

test "a sweep of depth 2 counts what plain loops over every pair of crashes do" {
  bureau =
    scenario.parse("system a presumes-abort\nsystem c presumes-commit\nchange x a c\nchange y c")
  gap: u32 = each(0, 20)
  plans = plans_of_two(bureau, gap)
  var expected = Map.of(bureau.changes.keys(), name => (name, Endings {}))
  for crashes in plans {
    steps = finished(bureau, Conditions { gap, crashes }).1
    for change, _ in bureau.changes {
      own = steps.filter(step => step.change == change)
      presumed = own.filter(step => step.action is :receive(:request(_, :no_record)))
      edit endings = expected[change]
      if own.any(step => step.effects.outcome == :commit) {
        endings.committed += 1
      } else {
        endings.aborted += 1
      }

      endings.presumed_commit += presumed.count(step => step.effects.outcome == :commit)
      endings.presumed_abort += presumed.count(step => step.effects.outcome == :abort)
    }
  }

  expect Sweep.of(bureau, Conditions { gap }, depth: 2)
    == Sweep { run_count: plans.size, endings: expected }
}

test "the summary puts each count in its own column" {
  endings = Endings { committed: 1, aborted: 2, presumed_commit: 3, presumed_abort: 4 }
  sweep = Sweep { run_count: 3, endings: Map.of_pairs([("x", endings)]) }
  expect sweep.summarize().lines()[1..3] == [
    "  CHANGE  COMMITTED  ABORTED  COMMITS PRESUMED  ABORTS PRESUMED",
    "  x       1          2        3                 4",
  ]
}

test "a sweep adds up the records that its runs leave" {
  // A sweep's own crashes never leave one. With a dead after its vote, the coordinator keeps its
  // initiation and commit records, and a keeps its prepared record.
  var sweep = Sweep.of(one_change(), Conditions { gap: 0 }, depth: 0)
  killed = Crash { node: :system("a"), after_step: 13, outage: :for_good }
  for _ in 0..2 {
    _ = sweep.add_run(Simulator(one_change(), Conditions { crashes: [killed] }))
  }

  expect sweep.summarize().ends_with("Records left when those runs ended: 6\n")
}
