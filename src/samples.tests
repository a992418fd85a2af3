// Scenarios that several modules' tests use.
import ./scenario { Scenario }

pub const payroll: Str = embed "../examples/payroll.txt"

// A limit for the payroll's log. It has four changes that need a place.
pub type SmallLimit = Int where 1 <= it <= 4

// One change, called x, across some of the systems a, c and r.
pub fn one_change(members: Str = "a c r", refuser: Str? = none) -> Scenario {
  systems = "system a presumes-abort\nsystem c presumes-commit\nsystem r read-only"
  refusal = if refuser is some(name) { "refuse x {name}" } else { "" }
  scenario.parse("{systems}\nchange x {members}\n{refusal}")
}

// One change, x, in one system, c, which presumes commit.
pub const one_system = "system c presumes-commit\nchange x c"

// The first commits, and the second is refused.
pub const two_changes = """
  system a presumes-abort
  system c presumes-commit
  system r read-only
  change hire a c r
  change pay a r
  refuse pay r
  """

// A change that only reads, between two that each need a place in the log.
pub const queue = """
  system ledger presumes-abort
  system pensions presumes-commit
  system tax-codes read-only
  change pay-bo ledger
  change check-eve tax-codes
  change enroll-cy pensions
  refuse pay-bo ledger
  """

// This many changes, each across a system that presumes abort and one that presumes commit.
pub fn many_changes(count: Size) -> Text {
  changes = List.filled_by(count, at => "change e{at} ledger pensions\n").join("")
  "system ledger presumes-abort\nsystem pensions presumes-commit\n{changes}"
}
