const start = "system a presumes-abort\nsystem r read-only\nchange hire a\n"

test "comments, blank lines, a byte-order mark and CR LF are ignored" {
  members: Map<Name, Role> = Map.of_pairs([("c", :presumes_commit)])
  text =
    "\u{feff}# Pensions\r\n\r\n system\tc presumes-commit # old\r\nchange hire c\nrefuse hire c"
  changes: Map<Text, Change> =
    Map.of_pairs([("hire", Change { members, refusers: Set.of(members.keys()) })])
  expect parse(text) == Scenario { systems: members, changes }
  expect parse("") == Scenario {}
}

test "a change has each listed system's own form, and just its own refusals" (
  drawn: List<(Role, Bool)>,
) {
  if drawn.is_empty() { return }
  var systems = Map<Name, Role>(), refusers = Set<Name>(), declarations = "", refusals = ""
  for index, (role, refuses) in drawn {
    systems["s{index}"] = role
    declarations.add("system s{index} {role.keyword}\n")
    if refuses {
      refusers.add("s{index}")
      refusals.add("refuse x s{index}\n")
    }
  }

  names = systems.keys().join(" ")
  changes: Map<Text, Change> =
    Map.of_pairs([("x", Change { members: systems, refusers }), ("y", Change { members: systems })])
  expect parse("{declarations}change x {names}\nchange y {names}\n{refusals}")
    == Scenario { systems, changes }
}

test "a mistake is reported with its line" {
  (line, message) = each(
    ("system a read-only", "there's already a system called a"),
    ("system coordinator read-only", "a system can't be called coordinator"),
    ("system b reads", "expected presumes-abort, presumes-commit or read-only, and not reads"),
    ("system \u{1b}b read-only", "a word can't hold a control character"),
    ("change hire r", "there's already a change called hire"),
    ("change pay a r a", "a is listed twice"),
    ("change pay b", "no system above is called b"),
    ("refuse pay a", "no change above is called pay"),
    ("refuse hire r", "r isn't part of hire"),
  )
  expect parse("{start}{line}") fails InvalidLine { number: 4, message: said } and said == message
}

test "a line needs the right number of words" {
  line = each("change pay", "system b", "system b read-only now", "refuse hire", "commit hire")
  expect parse("{start}{line}") fails InvalidLine { number: 4, .. }
}
