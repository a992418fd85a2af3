// What several modules' tests use to run the simulator and to read its reports.
import ./scenario { Scenario }
import ./simulator { Conditions, Simulator, Step }

// Runs a scenario to its end, and lists its steps.
pub fn finished(
  scenario: Scenario,
  conditions: Conditions = Conditions {},
) -> (Simulator, List<Step>) {
  var simulator = Simulator(scenario, conditions), steps = List<Step>()
  simulator.run(step => steps.push(step))
  (simulator, steps)
}

// A text's lines, each with single spaces between its words, so that a test can ignore the widths
// of a report's columns.
pub fn squeezed_rows(text: Str) -> List<Text> {
  text.lines().map(line => line.words().list().join(" "))
}
