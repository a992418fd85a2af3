import ./samples { one_change, payroll }

fn finished(scenario: Scenario, conditions: Conditions = Conditions {}) -> (Simulator, List<Step>) {
  var simulator = Simulator(scenario, conditions), steps = List<Step>()
  simulator.run(step => steps.push(step))
  (simulator, steps)
}

test "each mix costs only the forced writes and messages that it needs" {
  // The members, whether r refuses, the coordinator's and the systems' forces, and the messages.
  (members, refuses, costs) = each(
    ("r", false, (0, 0, 2)),
    ("a", false, (1, 2, 4)),
    ("c", false, (2, 1, 3)),
    ("a c r", false, (2, 3, 9)),
    ("r", true, (0, 0, 2)),
    ("a r", true, (0, 1, 5)),
    ("c r", true, (1, 2, 6)),
    ("a c r", true, (1, 3, 9)),
  )
  (simulator, steps) = finished(one_change(members, if refuses { "r" } else { none }))
  forces = steps.filter(step => step.effects.writes.any(write => write is :forced(_)))
  own = forces.count(step => step.node == :coordinator)
  expect (own, forces.size - own, steps.count(step => step.action is :send(_))) == costs
  expect simulator.transactions["x"].outcome == if refuses { :abort } else { :commit }
}

test "changes end the same way whether or not they overlap" (gap: u32) {
  simulator = finished(scenario.parse(payroll), Conditions { gap }).0
  expect simulator.transactions.size == 5
  for name, transaction in simulator.transactions {
    expect transaction.outcome == if name == "retire-di" { :abort } else { :commit }
    expect not transaction.nodes().any(node => transaction.has_record(node))
  }
}
