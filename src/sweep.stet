// Reruns a scenario with each node crashing after each step in turn.
import ./report
import ./retention
import ./scenario { Scenario }
import ./simulator { Conditions, Crash, Simulator }

// How one change ended, over all the runs.
data Endings {
  committed: Int = 0,
  aborted: Int = 0,
  // How often a system learned each outcome by asking about a forgotten change.
  presumed_commit: Int = 0,
  presumed_abort: Int = 0,
}

pub type Sweep { run_count: Int = 0, records_left: Int = 0, endings: Map<Text, Endings> }

// Tries every run that has at most `depth` crashes, which the sweep chooses itself.
pub fn Sweep.of(scenario: Scenario, conditions: Conditions, depth: Size) -> Sweep {
  require conditions.crashes.is_empty()

  var sweep = Sweep { endings: Map.of(scenario.changes.keys(), name => (name, Endings {})) }
  var plans: List<List<Crash>> = [[]]
  while plans.pop() is some(crashes) {
    step_count = sweep.add_run(Simulator(scenario, Conditions { ..conditions, crashes }))
    if crashes.size == depth { continue }
    for after_step in (crashes.last()?.after_step else 1)..=step_count {
      for node in scenario.nodes() { plans.push(crashes + [Crash { node, after_step }]) }
    }
  }

  sweep
}

// Returns the number of steps that the run took.
fn Sweep.add_run(edit self, take simulator: Simulator) -> Int {
  while simulator.advance() is some(step) {
    if not step.is_presumption() { continue }
    edit endings = @endings[step.change]
    if step.effects.outcome == :commit {
      endings.presumed_commit += 1
    } else {
      endings.presumed_abort += 1
    }
  }

  for change, transaction in simulator.transactions {
    outcome = transaction.outcome else panic("a timeout or a crash ends every vote")
    if outcome == :commit { @endings[change].committed += 1 } else { @endings[change].aborted += 1 }
    @records_left += retention.kept_records(transaction).size
  }

  @run_count += 1
  simulator.step_count
}

pub fn Sweep.summarize(self) -> Text {
  rows = @endings.map((change, endings) => {
    counts = [endings.committed, endings.aborted, endings.presumed_commit, endings.presumed_abort]
    [change] + counts.map(count => "{count}")
  })

  "Outcomes of {@run_count.with_noun("run", "runs")}\n"
    + report.tabulate(
      ["CHANGE", "COMMITTED", "ABORTED", "COMMITS PRESUMED", "ABORTS PRESUMED"],
      rows,
    )
    + "\nRecords left when those runs ended: {@records_left}\n"
}
