// Scenarios that several modules' tests use.
import ./scenario { Scenario }

pub const payroll: Str = embed "../examples/payroll.txt"

// One change, called x, across some of the systems a, c and r.
pub fn one_change(members: Str = "a c r", refuser: Str? = none) -> Scenario {
  systems = "system a presumes-abort\nsystem c presumes-commit\nsystem r read-only"
  refusal = if refuser is some(name) { "refuse x {name}" } else { "" }
  scenario.parse("{systems}\nchange x {members}\n{refusal}")
}
