import ./fixtures { servers }

const sample = """
  # Three schools.
  servers north east south

  roster math on north=2 south: Ana Zoë  # a comment
  roster art on east
  network lose 10% delay 5%
  at 90 heal
  at 30 on south: read math; write art Bo Cy; write art
  at 20 on east : add math Di;remove math Ana
  at 20 split south north
  """

test "a scenario with every kind of line" {
  scenario = parse(sample)
  holders = [Holder { server: ServerId(0), votes: 2 }, Holder { server: ServerId(2), votes: 1 }]
  expect scenario.district.servers == ["north", "east", "south"]
  expect scenario.district.rosters[0] == Roster { name: "math", holders, initial: ["Ana", "Zoë"] }
  expect scenario.district.rosters[1].initial == []
  expect scenario.faults == Faults { lose: 10, delay: 5 }

  expect scenario.schedule.map(timed => timed.at_ms) == [20, 20, 30, 90]
  expect scenario.schedule[0].order is :begin(Transaction { number: 2, home, steps, .. })
    and home == ServerId(1)
    and steps.map(step => step.change) == [:add("Di"), :remove("Ana")]
  expect scenario.schedule[1].order == :split([servers([0, 2]), servers([1])])
  expect scenario.schedule[2].order is :begin(Transaction { number: 1, steps, .. })
    and steps.map(step => step.change) == [:read, :write(["Bo", "Cy"]), :write([])]
    and steps.map(step => Int(step.roster)) == [0, 1, 1]
  expect scenario.schedule[3].order == :split([servers([0, 1, 2])])
}

// Returns how the message begins, for a mistake on the third line.
fn complaint(line: Str) -> Text {
  _ = parse("servers a b\nroster r on a\n{line}") catch mistake {
    expect mistake.line_number == 3
    return mistake.message.cut(',').0
  }

  "none"
}

test complaint {
  "servers c"                   => "there's already a `servers` line"
  "view 3"                      => "expected `servers`"
  "roster r on b"               => "there's already a roster `r`"
  "roster s on"                 => "expected `roster NAME on SERVER...`"
  "roster s on c"               => "there's no server `c`"
  "roster s on a a=2"           => "`a` is listed twice"
  "roster s on a=0"             => "votes are from 1 to 4294967295"
  "roster s on a=4294967296"    => "votes are from 1 to 4294967295"
  "roster s on a: Bo Bo"        => "`Bo` is listed twice"
  "roster s|t on a"             => "`s|t` can't be a name"
  "network lose 101%"           => "expected 0% to 100%"
  "network lose"                => "expected a percentage after `lose`"
  "network lose 1% lose 2%"     => "`lose` is listed twice"
  "network drop 1%"             => "expected `lose`"
  "at -1 heal"                  => "expected a time in milliseconds after `at`"
  "at 9223372036854775807 heal" => "expected a time in milliseconds after `at`"
  "at 1 heal a"                 => "expected `heal`"
  "at 1 show r"                 => "expected nothing after `show`"
  "at 1 show  # a comment"      => "none"
  "at 1 split a | a"            => "`a` is listed twice"
  "at 1 split a |"              => "a group needs at least one server"
  "at 1 on a read r"            => "expected `on SERVER: STEP; ...`"
  "at 1 on a:"                  => "expected `read ROSTER`"
  "at 1 on a: add r"            => "expected `read ROSTER`"
  "at 1 on a: read s"           => "there's no roster `s`"
  "at 1 on a: if r has"         => "expected `if ROSTER has NAME` or `if ROSTER lacks NAME`"
  "at 1 on a: if r is Bo"       => "expected `if ROSTER has NAME` or `if ROSTER lacks NAME`"
  "at 1 on a: if r has Bo Cy"   => "expected `if ROSTER has NAME` or `if ROSTER lacks NAME`"
  "at 1 on a: if s has Bo"      => "there's no roster `s`"
  "at 1 on a: if r lacks B=o"   => "`B=o` can't be a name"
}

test "a deadline is a time that's later than its `at`" {
  expect parse("servers until\nroster r on until\nat 5 on until until 6 : read r").schedule[0].order
    is :begin(Transaction { deadline: some(6), .. })
  expect complaint("at 5 on a until {each(0, 4, 5)}: read r")
    == "the deadline has to be later than 5"
  expect complaint(
    "at 5 on a until {each("", "-9", "+9", "9.5", "soon", "9 10", "9223372036854775807")}: read r"
  ) == "expected a time in milliseconds after `until`"
  expect complaint("at 5 on a till 9: read r") == "there's no server `a till 9`"
}

test "conditions come before all other steps, and may be the only ones" {
  expect complaint("at 1 on a: if r has Bo; if r lacks Cy{each("", "; read r")}") == "none"

  start = each("", "if r has Bo; ")
  other = each("read r", "write r", "add r Bo", "remove r Bo")
  expect complaint("at 1 on a: {start}{other}; if r {each("has", "lacks")} Bo; read r")
    == "a condition can't come after another kind of step"
}

test "a name can't have any kind of space in it" {
  name = "Ana{each("\u{a0}", "\u{2009}", "\u{3000}")}Bo"
  line = each("roster s on a: {name}", "roster {name} on a", "at 1 on a: add r {name}")
  expect complaint(line) == "`{name}` can't be a name"
}

test "a `#` anywhere either starts a comment, or is a mistake on its line" {
  lines = sample.lines().map(line => "{line.cut('#').0}")
  index = each(0..lines.size)
  chars = lines[index].char_list()
  at = each(0..chars.size + 1)
  (start, rest) = (chars[..at].map(char => "{char}"), chars[at..].map(char => "{char}"))
  lead = start.join("") + each("", " ", "\t", "\r", "\u{a0}", "\u{c}", "é")
  marked = reading_with(lines, index, "{lead}#{rest.join("")}{each("", " # more", "#")}")
  if lead.is_empty() or lead.ends_with(" ") or lead.ends_with("\t") {
    expect marked == reading_with(lines, index, lead)
  } else {
    expect marked == :refused(index + 1)
  }
}

type Reading = accepted(Scenario) | refused(line_number: Int?)

// Reads the lines, with another in place of one of them.
fn reading_with(take lines: List<Text>, index: Int, line: Str) -> Reading {
  lines[index] = line
  :accepted(parse(lines.join("\n")) catch mistake { return :refused(mistake.line_number) })
}

test "the servers come first, and there's at least one" {
  expect parse("# nothing") fails Mistake { line_number: none, .. }
  expect parse("servers") fails Mistake { line_number: some(1), .. }
  expect parse("at 1 heal\nservers a") fails Mistake { line_number: some(1), .. }
}

test "there's only one network line" {
  expect parse("servers a\nnetwork\nnetwork") fails Mistake { line_number: some(3), .. }
}

test "a file that was saved on Windows" {
  expect parse("\u{feff}servers a b\r\nat 1 heal\r\n").district.servers == ["a", "b"]
}
