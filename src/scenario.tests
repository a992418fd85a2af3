const start = "system a presumes-abort\nsystem r read-only\nchange hire a\n"

test "comments, blank lines, a byte-order mark and CR LF are ignored" {
  members: Map<Name, Role> = Map.of_pairs([("c", :presumes_commit)])
  text =
    "\u{feff}# Pensions\r\n\r\n system\tc presumes-commit # old\r\nchange hire c\nrefuse hire c"
  changes: Map<Text, Change> =
    Map.of_pairs([("hire", Change { members, refusers: Set.of(members.keys()) })])
  expect parse(text) == Scenario { systems: members, changes }
  expect parse("") == Scenario {}
}

test "a change has each listed system's own form, and just its own refusals" (
  drawn: List<(Role, Bool)>,
) {
  if drawn.is_empty() { return }
  var systems = Map<Name, Role>(), refusers = Set<Name>(), declarations = "", refusals = ""
  for index, (role, refuses) in drawn {
    systems["s{index}"] = role
    declarations.add("system s{index} {role.keyword}\n")
    if refuses {
      refusers.add("s{index}")
      refusals.add("refuse x s{index}\n")
    }
  }

  names = systems.keys().join(" ")
  changes: Map<Text, Change> =
    Map.of_pairs([("x", Change { members: systems, refusers }), ("y", Change { members: systems })])
  expect parse("{declarations}change x {names}\nchange y {names}\n{refusals}")
    == Scenario { systems, changes }
}

test "a mistake is reported with its line" {
  (line, message) = each(
    ("system a read-only", "there's already a system called a"),
    ("system coordinator read-only", "a system can't be called coordinator"),
    ("system b reads", "expected presumes-abort, presumes-commit or read-only, and not reads"),
    ("system \u{1b}b read-only", "a word can't hold a control character"),
    ("change hire r", "there's already a change called hire"),
    ("change pay a r a", "a is listed twice"),
    ("change pay b", "no system above is called b"),
    ("refuse pay a", "no change above is called pay"),
    ("refuse hire r", "r isn't part of hire"),
  )
  expect parse("{start}{line}") fails InvalidLine { number: 4, message: said } and said == message
}

test "a line needs the right number of words" {
  line = each("change pay", "system b", "system b read-only now", "refuse hire", "commit hire")
  expect parse("{start}{line}") fails InvalidLine { number: 4, .. }
}

table LineEnd | text: Str {
  lf          | "\n"
  cr          | "\r"
  cr_lf       | "\r\n"
}

type Line = blank | comment | system | commented_system | mistake

test "how a file ends its lines changes neither its meaning nor an error's line" (
  drawn: List<(Line, LineEnd)>,
) {
  var text = "", systems = Map<Name, Role>(), mistakes = List<Int>()
  for index, (line, end) in drawn {
    text.add(match line {
      // With nothing between them, a CR and an LF would be one line end.
      :blank => if text.ends_with("\r") and end == :lf { " " } else { "" }
      :comment => "# system hidden read-only"
      :system => "system s{index} read-only"
      :commented_system => "system s{index} read-only # new"
      :mistake => "system"
    })

    text.add(end.text)
    if line is :system | :commented_system { systems["s{index}"] = :read_only }
    if line == :mistake { mistakes.push(index + 1) }
  }

  if mistakes.first() is some(first) {
    expect parse(text) fails InvalidLine { number, .. } and number == first
  } else {
    expect parse(text) == Scenario { systems }
  }
}

// Every character that Unicode calls white space, apart from the two that end a line.
const spaces = "\t\u{b}\u{c} \u{85}\u{a0}\u{1680}\u{2000}\u{2001}\u{2002}\u{2003}\u{2004}\u{2005}"
  + "\u{2006}\u{2007}\u{2008}\u{2009}\u{200a}\u{2028}\u{2029}\u{202f}\u{205f}\u{3000}"

fn accepted(text: Str) -> Scenario? {
  parse(text) catch _ { none }
}

test "wherever a space is put, it parts words, or is refused, or is in a comment" {
  (line, space) = ("change pay a r # or r", each(spaces.char_list()))
  for at in 0..=line.size {
    text = "{start}{line[..at]}{space}{line[at..]}"
    if at > line.find_or_end('#') {
      expect parse(text) == parse("{start}{line}")
    } else if space is not ' ' | '\t' | '\u{c}' {
      expect parse(text) fails InvalidLine { number: 4, .. }
    } else {
      expect accepted(text) == accepted("{start}{line[..at]} {line[at..]}")
    }
  }
}

test "a zero-width space is part of a name" {
  expect parse("{start}change pay\u{200b}a r").changes.keys() == ["hire", "pay\u{200b}a"]
}
