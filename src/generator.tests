import ./district { RosterId, ServerId, Votes, server_ids }
import ./membership { View }
import ./models/runs { has_most_votes, run_alone, steps_of }
import ./network { Faults }
import ./operations { Commit, TransactionId }
import ./report
import ./scenario { Scenario }
import ./simulation { Entry, Run }
import ./summary { RosterState }
import ./transaction { Step }

// Gives most of a generated scenario's transactions a deadline, and some of them conditions.
pub fn with_bookings(seed: u64) -> Text {
  var rng = random.new(seed)
  lines = generate(seed).lines().map(line => {
    ["at", time, "on", ..] = line.words().list() else return "{line}\n"
    (heading, some(rest)) = line.cut(':') else panic("a transaction has steps")
    longest = rng.choice([60, 300, 3_000, 1_000_000_000_000]) else panic("it has choices")
    deadline = (time.to_int() else panic("a time is a number")) + rng.between(1, longest)
    conditions = List.filled_by(rng.below(3), _ => {
      verb = if rng.below(4) == 0 { "has" } else { "lacks" }
      " if {pick(edit rng, subjects[..2])} {verb} {pick(edit rng, substitutes)};"
    })

    "{heading}{if rng.below(5) > 0 { " until {deadline}" } else { "" }}:{conditions.join("")}{rest}\n"
  })

  lines.join("")
}

// Every class wants each of Ana, Bo and Cy from the first roster at about the same time, while the
// district splits again and again. It heals long before the deadlines.
pub fn competing_bookings(seed: u64) -> Text {
  var rng = random.new(seed)
  (servers, names) = (schools[..4], substitutes[..3])
  var text = "servers {servers.join(" ")}\nnetwork lose 10% repeat 10% delay 5%\nat 1000 heal\n"
  text.add("roster free on north east south: {names.join(" ")}\n")
  for subject in subjects {
    text.add("roster {subject} on east south west\n")
    text.add("at {rng.below(300)} split {groups(edit rng, servers)}\n")
    for name in names {
      text.add("at {rng.below(40)} on {pick(edit rng, servers)} until 1000000: ")
      text.add("if free has {name}; remove free {name}; add {subject} {name}\n")
    }
  }

  text
}

// Transactions that mostly have the same steps pile up during an outage, and all wake at its end.
pub fn backlog(edit rng: Rng, count: Int) -> Text {
  homes = schools[..rng.between(1, 3)]
  (usual, other) = (steps(edit rng, subjects[..2]), steps(edit rng, subjects[..2]))
  var text = "servers north east south\nat 0 split north | east\nat 60000 heal\n"
  for roster in subjects[..2] { text.add("roster {roster} on north east south\n") }
  for _ in 0..count {
    text.add("at {rng.below(60_000)} on {pick(edit rng, homes)} until 9000000: ")
    text.add("{if rng.below(20) > 0 { usual } else { other }}\n")
  }

  text
}

// Makes up a stream of transactions that all want the same two rosters, with no split or fault.
// They come at even or at random times, and their numbers needn't be in the order of their times.
fn busy_rosters(edit rng: Rng, count: Int, until: Str) -> Text {
  servers = schools[..rng.between(2, 4)]
  rosters = subjects[..rng.between(1, 2)]
  homes = rng.sample(servers, rng.between(1, servers.size))
  (gap_ms, is_even, reads_percent) = (rng.below(13), rng.below(2) == 0, rng.below(101))
  var now = rng.below(100)
  var lines = List.filled_by(count, _ => {
    now += if is_even { gap_ms } else { rng.below(2 * gap_ms + 1) }
    wanted = if rng.below(100) < reads_percent {
      rosters.map(roster => "read {roster}").join("; ")
    } else {
      steps(edit rng, rosters)
    }

    "at {now} on {pick(edit rng, homes)}{until}: {wanted}\n"
  })

  if rng.below(3) == 0 { rng.shuffle(edit lines) }
  declared = rosters.map(roster => roster_line(edit rng, roster, servers))
  "servers {servers.join(" ")}\n{declared.join("\n")}\n{lines.join("")}"
}

// Whether the two want the same roster, and one of them writes it.
fn are_rivals(one: [Step], other: [Step]) -> Bool {
  one.any(mine => other.any(theirs => {
    mine.roster == theirs.roster
      and [mine, theirs].any(step => step.change is :write(_) | :add(_) | :remove(_))
  }))
}

// Expects that each abort is for a rival with a lower number. A try that waited too long has to
// have had one running almost to the end, as it takes only a few ticks to get a copy from the
// others.
fn expect_only_fair_aborts(parsed: Scenario, timeline: [Entry]) {
  var running_until = Map<Int, Int>()  // by number
  for entry in timeline {
    if entry.happening is :began(id, _) { running_until[id.number] = Int.max_value() }
    :seen(_, :ended(id, ending)) = entry.happening else continue
    running_until[id.number] = entry.at_ms
    :aborted(reason) = ending else continue
    suspects: List<Int> = match reason {
      :gave_way(other) => [other.number]
      :timed_out => running_until.keys().filter(number => running_until[number] > entry.at_ms - 50)
      :view_changed | :no_majority(_) => []
    }

    expect suspects.any(number => {
      number < id.number and are_rivals(steps_of(parsed, number), steps_of(parsed, id.number))
    })
  }
}

test "with no split or fault, a try aborts only if a lower number was in its way" (seed: u64) {
  var rng = random.new(seed)
  parsed = scenario.parse(busy_rosters(edit rng, each(5, 40, 120), each("", " until 3000")))
  expect_only_fair_aborts(parsed, simulation.play(parsed, seed).timeline)
}

test "letting others go first is never counted as waiting too long" (seed: u64) {
  var rng = random.new(seed)
  parsed = scenario.parse(busy_rosters(edit rng, 150, each("", " until 9000000")))
  timeline = simulation.play(parsed, seed).timeline
  expect not timeline.any(entry => entry.happening is :seen(_, :ended(_, :aborted(:timed_out))))
}

test "a report writes every number in plain digits" (inside: Votes, outside: Votes, at_ms: u32) {
  text = """
    servers a b
    roster m on a={inside} b={outside}
    at {at_ms} split a
    at {at_ms} show
    """
  parsed = scenario.parse(text)
  output = printed(parsed, simulation.play(parsed, 1))
  expect not output.split_text(", ").any(part => part.contains(","))
  expect output.contains("group a\n  m ({inside} of {Int(inside) + outside} votes): ")
}

// Adds shows anywhere among a scenario's lines. Most are within a few milliseconds of something
// that happens, and others are in its waits or after its end.
fn with_shows(text: Str, seed: u64) -> Text {
  var rng = random.new(seed)
  timeline = simulation.play(scenario.parse(text), seed).timeline
  var lines = text.lines().map(line => "{line}\n")
  for _ in 0..40 {
    offset = rng.choice([0, 0, -1, 1, rng.below(12), rng.below(600), rng.below(100_000)])
      else panic("it has choices")
    at_ms = max(0, timeline[rng.below(timeline.size)].at_ms + offset)
    lines.insert(rng.between(1, lines.size), "at {at_ms} show\n")
  }

  lines.join("")
}

// Returns how much of the timeline comes before a show that follows this many other `at` lines.
fn entries_before(timeline: [Entry], at_ms: Int, earlier_lines: Int) -> Int {
  var lines = 0
  for at, entry in timeline {
    if entry.happening is :split(_) | :began(TransactionId { attempt: 1, .. }, _) { lines += 1 }
    if entry.at_ms > at_ms or lines > earlier_lines { return at }
  }

  timeline.size
}

// How things stand after the start of a timeline.
data Standing {
  groups: List<List<ServerId>>,
  views: List<View>,  // by server
  doubts: Map<(ServerId, RosterId), TransactionId> = Map(),
  commits: List<Commit> = [],
  last_news_ms: Int = 0,  // when a server last entered a view or came out of doubt
}

fn standing_after(parsed: Scenario, past: [Entry]) -> Standing {
  everyone = server_ids(parsed.district.servers.size)
  views = everyone.map(_ => View { number: 1, members: everyone })
  var standing = Standing { groups: [everyone], views }
  for entry in past {
    match entry.happening {
      :split(groups) => standing.groups = groups
      :seen(server, :entered(view)) => standing.views[Int(server)] = view
      :seen(server, :in_doubt(roster, id)) => standing.doubts[(server, roster)] = id
      :seen(server, :out_of_doubt(roster, _, _)) =>
        _ = standing.doubts.swap_remove((server, roster))
      :seen(_, :ended(_, :committed(commit))) => standing.commits.push(commit)
      else => {}
    }

    if entry.happening is :seen(_, :entered(_) | :out_of_doubt(_, _, _)) {
      standing.last_news_ms = entry.at_ms
    }
  }

  standing
}

// Returns what a show may say of a roster. The timeline doesn't tell when every refresh ends, so
// there are two answers while one may be under way.
fn right_states(
  parsed: Scenario,
  standing: Standing,
  at_ms: Int,
  future: [Entry],
  group: [ServerId],
  roster: RosterId,
) -> List<RosterState> {
  if not has_most_votes(parsed.district.roster(roster), group) { return [:no_majority] }

  var doubts = List<TransactionId>()
  for member in group {
    if standing.doubts.get((member, roster)) is some(id) { doubts.push_unique(id) }
  }

  if not doubts.is_empty() { return [:in_doubt(doubts)] }

  view = standing.views[Int(group[0])]
  if view.members != group or group.any(member => standing.views[Int(member)] != view) {
    return [:not_ready]
  }

  for member in group {
    next = future.first_where(entry => match entry.happening {
      :seen(server, :entered(_)) => server == member
      :seen(server, :caught_up(id, _)) => server == member and id == roster
      else => false
    })

    if next?.happening is some(:seen(_, :caught_up(_, _))) { return [:not_ready] }
  }

  var rosters = parsed.district.rosters.map(declared => declared.initial)
  var is_written_in_view = false
  for commit in standing.commits.sorted_by(commit => commit.view_number) {
    run_alone(edit rosters, steps_of(parsed, commit.transaction.number), commit)
    if commit.view_number == view.number
        and commit.operations.any(done => done.kind == :write and done.roster == roster) {
      is_written_in_view = true
    }
  }

  usable = RosterState.usable(rosters[Int(roster)])
  has_had_time = parsed.faults == Faults {} and at_ms >= standing.last_news_ms + 20
  if view.number == 1 or is_written_in_view or has_had_time {
    [usable]
  } else {
    [usable, :not_ready]
  }
}

fn printed(parsed: Scenario, run: Run) -> Text {
  checked = summary.summarize(parsed.district, run)
  report.render(parsed.district, run.timeline, run.snapshots, checked)
}

// Takes a scenario that has no shows, and returns every state that they give once they're added.
fn check_shows(text: Str, seed: u64) -> List<RosterState> {
  (plain, parsed) = (scenario.parse(text), scenario.parse(with_shows(text, seed)))
  (plain_run, run) = (simulation.play(plain, seed), simulation.play(parsed, seed))

  // Rule 10 of NOTES.md: nothing else changes.
  sections = printed(parsed, run).split_text("\n\n").filter(part => not part.starts_with("At "))
  expect sections.join("\n\n") == printed(plain, plain_run)
  expect run.timeline == plain_run.timeline and run.results == plain_run.results

  var left = Deque.of(run.snapshots)
  for at, timed in parsed.schedule {
    if timed.order is not :show { continue }
    earlier_lines = parsed.schedule[..at].count(other => other.order is not :show)
    cut = entries_before(run.timeline, timed.at_ms, earlier_lines)
    standing = standing_after(parsed, run.timeline[..cut])
    for group in standing.groups {
      snapshot = left.pop_front() else panic("a section is missing")
      expect snapshot.at_ms == timed.at_ms and snapshot.group == group
      expect snapshot.rosters.size == parsed.district.rosters.size
      for index, state in snapshot.rosters {
        expect right_states(
          parsed,
          standing,
          timed.at_ms,
          run.timeline[cut..],
          group,
          RosterId(index),
        ).has(state)
      }
    }
  }

  expect left.is_empty()
  run.snapshots.flat_map(snapshot => snapshot.rosters)
}

test "shows agree with the timeline, and change nothing else" (
  scenario_seed: u64,
  network_seed: u64,
) {
  _ = check_shows(with_bookings(scenario_seed) + each("", "at 90007 heal"), network_seed)
}

test "those shows find rosters in every state" {
  states = List.filled_by(20, seed => check_shows(generate(u64(seed)), 1)).flat_map(found => found)
  expect states.has(:no_majority) and states.has(:not_ready)
  expect states.any(state => state is :usable(_)) and states.any(state => state is :in_doubt(_))
}

test "however bad the network, shows only look" (seed: u64) {
  var rng = random.new(seed)
  text = """
    servers a b c
    roster math on a b c
    network lose {rng.below(101)}% repeat {rng.below(101)}% delay {rng.below(101)}%
    at 10 on a until 45003: add math Ana
    at 20 split a
    at 3600000 on b: add math Bo
    """
  _ = check_shows(text, seed)
}

test "a show after the end has the final groups' rosters" (scenario_seed: u64, network_seed: u64) {
  parsed = scenario.parse(generate(scenario_seed) + "at 70000000000000000 show")
  run = simulation.play(parsed, network_seed)
  expect run.snapshots.map(snapshot => (snapshot.group, snapshot.rosters))
    == summary.summarize(parsed.district, run).groups.map(last => (last.view.members, last.rosters))
}
