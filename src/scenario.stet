// Reads the file that describes a bureau's systems and its changes.
import ./protocol { Name, Role }
import ./transaction { Node }

// An employee change, which is committed as one transaction.
pub data Change { members: Map<Name, Role>, refusers: Set<Name> = Set() }

// Whether it takes a place in the coordinator's log.
pub fn Change.needs_place(self) -> Bool { @members.any((_, role) => role != :read_only) }

pub data Scenario { systems: Map<Name, Role> = Map(), changes: Map<Text, Change> = Map() }

pub fn Scenario.nodes(self) -> List<Node> {
  [Node.coordinator] + @systems.map((name, _) => Node.system(name))
}

pub data InvalidLine { number: Int, message: Text }

type Problem { message: Text }

pub fn parse(text: Str) -> Scenario {
  var scenario = Scenario {}
  with_line_feeds = text.replace("\r\n", "\n").replace("\r", "\n")
  for index, line in with_line_feeds.trim_prefix("\u{feff}").lines() {
    scenario.add_line(line.cut('#').0.words().list()) catch problem {
      fail InvalidLine { number: index + 1, message: problem.message }
    }
  }

  scenario
}

fn Scenario.add_line(edit self, words: [Str]) {
  for word in words { check_characters(word) }
  match words {
    [] => {}
    ["system", name, keyword] => @add_system(name, keyword)
    ["change", name, _, ..] => @add_change(name, words[2..])
    ["refuse", change, system] => @add_refusal(change, system)
    else => reject("expected `system NAME FORM`, `change NAME SYSTEM...` or `refuse CHANGE SYSTEM`")
  }
}

// Only ASCII spaces part words, so any other would make one name of what looks like two.
fn check_characters(word: Str) {
  for char in word.chars {
    if char.is_space() and char.utf8_size() > 1 {
      reject("only a comment can hold U+{Int(char).hex(4).upper_ascii()}, a space that isn't ASCII")
    }

    if char.is_unsafe_to_print() { reject("a word can't hold a control character") }
  }
}

fn Scenario.add_system(edit self, name: Str, keyword: Str) {
  if name == "coordinator" { reject("a system can't be called coordinator") }
  if @systems.has(name) { reject("there's already a system called {name}") }
  role = Role.all.first_where(role => role.keyword == keyword)
    else reject("expected presumes-abort, presumes-commit or read-only, and not {keyword}")
  @systems[name] = role
}

fn Scenario.add_change(edit self, name: Str, systems: [Str]) {
  if @changes.has(name) { reject("there's already a change called {name}") }
  var members = Map<Name, Role>()
  for system in systems {
    if members.has(system) { reject("{system} is listed twice") }
    role = @systems.get(system) else reject("no system above is called {system}")
    members[system] = role
  }

  @changes[name] = Change { members }
}

fn Scenario.add_refusal(edit self, name: Str, system: Str) {
  edit change = @changes.get(name) else reject("no change above is called {name}")
  if not change.members.has(system) { reject("{system} isn't part of {name}") }
  change.refusers.add(system)
}

fn reject(message: Str) -> never { fail Problem { message } }
