// Reads a scenario: the district, its network's faults, and what happens when. README.md has the
// format.
import ./district { District, Holder, Names, Roster, RosterId, ServerId, Votes, server_ids }
import ./network { Faults, Group, Percent }
import ./transaction { Change, Step, Steps, Transaction }

const byte_order_mark = "\u{feff}"

pub type Order =
  | begin(Transaction)
  | split(List<Group>)  // with just one group, this heals the district
  | show

pub data Timed { at_ms: Size, order: Order }

// The schedule is in order of time, and then of lines.
pub data Scenario { district: District, faults: Faults, schedule: List<Timed> }

pub data Mistake { line_number: Int?, message: Text }

// What's wrong with the line that's being read.
type Problem { message: Text }

type Parser {
  district: District = District { servers: [], rosters: [] },
  faults: Faults? = none,
  schedule: List<Timed> = [],
  transaction_count: Int = 0,
}

pub fn parse(text: Str) -> Scenario {
  var parser = Parser {}
  for index, line in text.trim_prefix(byte_order_mark).lines() {
    parser.read_line(without_comment(line)) catch problem {
      fail Mistake { line_number: index + 1, message: problem.message }
    }
  }

  if parser.district.servers.is_empty() {
    fail Mistake { line_number: none, message: "the scenario has no `servers` line" }
  }

  schedule = parser.schedule.sorted_by(timed => timed.at_ms)
  Scenario { district: parser.district, faults: parser.faults else Faults {}, schedule }
}

fn problem(take message: Text) -> Problem { Problem { message } }

fn without_comment(line: Str) -> Str {
  (before, comment) = line.cut('#')
  if comment is not none and before.bytes.last() is some(last) and last is not ' ' | '\t' {
    fail problem("a `#` starts a comment only at the start of a line, or after a space or a tab")
  }

  before
}

// Splits text at each separator, and each part into its words.
fn word_lists(text: Str, separator: u8) -> List<List<Str>> {
  require separator < 128

  text.split(separator).map(part => part.words().list())
}

fn Parser.read_line(edit self, line: Str) {
  (keyword, rest) = first_word(line)
  if keyword.is_empty() { return }
  if keyword == "servers" { return @read_servers(rest) }
  if @district.servers.is_empty() { fail problem("the `servers` line has to come first") }

  match keyword {
    "roster" => @read_roster(rest)
    "network" => @read_faults(rest)
    "at" => @read_timed(rest)
    else => fail problem("expected `servers`, `roster`, `network` or `at`, but found `{keyword}`")
  }
}

fn first_word(text: Str) -> (Str, Str) {
  word = text.words().first() else return ("", "")
  (word, text.trim_start().trim_prefix(word))
}

fn checked_name(word: Str) -> Text {
  // Words are split only at ASCII spaces, and any other kind would make one name look like two.
  if word.chars.any(char => char.is_space()) {
    fail problem("`{word}` can't be a name, as it has a special space in it")
  }

  if word.chars.any(char => char is ':' | ';' | ',' | '|' | '=' or char.is_unsafe_to_print()) {
    fail problem("`{word}` can't be a name, as it has one of : ; , | = or a control character")
  }

  word
}

fn distinct_names(words: [Str]) -> Names {
  var names = Set<Text>()
  for word in words {
    if not names.add(checked_name(word)) { fail problem("`{word}` is listed twice") }
  }

  names.into_list()
}

fn Parser.server_named(self, name: Str) -> ServerId {
  index = @district.servers.find_where(server => server == name)
  ServerId(index else fail problem("there's no server `{name}`"))
}

fn Parser.roster_named(self, name: Str) -> RosterId? {
  RosterId(try @district.rosters.find_where(roster => roster.name == name))
}

// servers NAME...
fn Parser.read_servers(edit self, text: Str) {
  if not @district.servers.is_empty() { fail problem("there's already a `servers` line") }
  @district.servers = distinct_names(text.words().list())
  if @district.servers.is_empty() { fail problem("a district needs at least one server") }
}

// roster NAME on SERVER[=VOTES]... [: SUBSTITUTE...]
fn Parser.read_roster(edit self, text: Str) {
  (placement, substitutes) = text.cut(':')
  words = placement.words().list()
  [name, "on", _, ..] = words else fail problem("expected `roster NAME on SERVER...`")
  if @roster_named(name) is not none { fail problem("there's already a roster `{name}`") }

  var holders = List<Holder>()
  for word in words[2..] {
    (server_name, count) = word.cut('=')
    server = @server_named(server_name)
    if holders.any(holder => holder.server == server) {
      fail problem("`{server_name}` is listed twice")
    }

    votes = parse_votes(count else "1") else fail problem("votes are from 1 to {u32.max_value()}")
    holders.push(Holder { server, votes })
  }

  initial = distinct_names((substitutes else "").words().list())
  @district.rosters.push(Roster { name: checked_name(name), holders, initial })
}

fn parse_votes(digits: Str) -> Votes? { Votes.of(try digits.parse_digits(10)) }

// network [lose N%] [repeat N%] [delay N%]
fn Parser.read_faults(edit self, text: Str) {
  if @faults is not none { fail problem("there's already a `network` line") }

  var faults = Faults {}, seen = Set<Text>()
  words = text.words().list()
  for pair in words.chunks(2) {
    [fault, amount] = pair else fail problem("expected a percentage after `{pair[0]}`")
    if not seen.add(fault) { fail problem("`{fault}` is listed twice") }
    percent = parse_percent(amount) else fail problem("expected 0% to 100%, but found `{amount}`")
    match fault {
      "lose" => faults.lose = percent
      "repeat" => faults.repeat = percent
      "delay" => faults.delay = percent
      else => fail problem("expected `lose`, `repeat` or `delay`, but found `{fault}`")
    }
  }

  @faults = faults
}

fn parse_percent(word: Str) -> Percent? {
  digits = try word.strip_suffix("%")
  Percent.of(try digits.parse_digits(10))
}

// at MS heal, at MS show, at MS split GROUPS, or at MS on SERVER [until MS]: STEPS
fn Parser.read_timed(edit self, text: Str) {
  (time, after_time) = first_word(text)
  at_ms = parse_time(time) else fail problem("expected a time in milliseconds after `at`")
  (keyword, rest) = first_word(after_time)
  order = match keyword {
    "heal" if rest.is_blank() => Order.split([server_ids(@district.servers.size)])
    "show" if rest.is_blank() => :show
    "show" => fail problem("expected nothing after `show`")
    "split" => @read_split(rest)
    "on" => @read_transaction(rest, at_ms)
    else => fail problem(
      "expected `heal`, `show`, `split SERVER... | SERVER...` or `on SERVER: STEP; ...`"
    )
  }

  @schedule.push(Timed { at_ms, order })
}

fn parse_time(digits: Str) -> Size? { Size.of(try digits.parse_digits(10)) }

// The servers that aren't named form one more group.
fn Parser.read_split(self, text: Str) -> Order {
  var groups = List<Group>(), placed = Set<ServerId>()
  for names in word_lists(text, '|') {
    if names.is_empty() { fail problem("a group needs at least one server") }
    for name in names {
      if not placed.add(@server_named(name)) { fail problem("`{name}` is listed twice") }
    }

    groups.push(names.map(name => @server_named(name)).sorted())
  }

  others = server_ids(@district.servers.size).filter(server => not placed.has(server))
  if not others.is_empty() { groups.push(others) }
  :split(groups)
}

fn Parser.read_transaction(edit self, text: Str, at_ms: Size) -> Order {
  (heading, some(rest)) = text.cut(':') else fail problem("expected `on SERVER: STEP; ...`")
  (home, deadline) = @read_heading(heading, at_ms)
  steps = Steps.of(word_lists(rest, ';').map(words => @read_step(words)))
    else fail problem("a condition can't come after another kind of step")
  @transaction_count += 1
  :begin(Transaction { number: @transaction_count, home, steps: Frozen.of(steps), deadline })
}

// SERVER [until MS]
fn Parser.read_heading(self, heading: Str, at_ms: Size) -> (ServerId, Size?) {
  (name, after_name) = first_word(heading)
  (keyword, time) = first_word(after_name)
  if keyword == "until" {
    return (@server_named(name), read_deadline(time.trim(), at_ms))
  }

  // No server's name has a space, so this refuses a slip such as `north till 900`, and quotes all
  // of it. Looking up just the first word would drop that deadline in silence.
  (@server_named(heading.trim()), none)
}

fn read_deadline(digits: Str, at_ms: Size) -> Size {
  deadline = parse_time(digits) else fail problem("expected a time in milliseconds after `until`")
  if deadline <= at_ms { fail problem("the deadline has to be later than {at_ms}") }
  deadline
}

fn Parser.read_step(self, words: [Str]) -> Step {
  change = match words {
    ["read", _] => Change.read
    ["write", _, ..] => :write(distinct_names(words[2..]))
    ["add", _, name] => :add(checked_name(name))
    ["remove", _, name] => :remove(checked_name(name))
    ["if", _, "has", name] => :has(checked_name(name))
    ["if", _, "lacks", name] => :lacks(checked_name(name))
    ["if", ..] => fail problem("expected `if ROSTER has NAME` or `if ROSTER lacks NAME`")
    else => fail problem(
      "expected `read ROSTER`, `write ROSTER NAME...`, `add ROSTER NAME`, `remove ROSTER NAME`, "
        + "`if ROSTER has NAME` or `if ROSTER lacks NAME`"
    )
  }

  Step {
    roster: @roster_named(words[1]) else fail problem("there's no roster `{words[1]}`"),
    change,
  }
}
