// Plays generated scenarios, and checks each run against the spec in a slow and plain way, with
// none of the program's own checks.
import ./district { Names, Roster, RosterId, ServerId, Votes, server_ids }
import ./ledger { Job, Result }
import ./membership { View }
import ./network { Faults }
import ./operations { Commit, Finding, TransactionId }
import ./report
import ./scenario { Scenario }
import ./simulation { Entry, Run }
import ./summary { RosterState }
import ./transaction { Step }

fn has_most_votes(roster: Roster, group: [ServerId]) -> Bool {
  var lead = 0
  for holder in roster.holders {
    if group.has(holder.server) { lead += holder.votes } else { lead -= holder.votes }
  }

  lead > 0
}

fn steps_of(parsed: Scenario, number: Int) -> List<Step> {
  for timed in parsed.schedule {
    if timed.order is :begin(job) and job.number == number { return job.steps }
  }

  panic("a transaction committed that nobody began")
}

// Runs the scenario's own steps on single copies, and expects just what the commit recorded.
fn run_alone(edit rosters: List<Names>, steps: [Step], commit: Commit) {
  var expected = List<Text>(), declined_for: Finding? = none
  for step in steps {
    edit names = rosters[Int(step.roster)]
    if step.change is not :write(_) { expected.push("read {Int(step.roster)} {names}") }
    match step.change {
      :read => continue
      :has(name) | :lacks(name) => {
        if names.has(name) == (step.change is :has(_)) { continue }
        declined_for = Finding { roster: step.roster, name, is_listed: names.has(name) }
        break
      }
      :write(written) => names = written
      :add(name) => names.push_unique(name)
      :remove(name) => names.retain(listed => listed != name)
    }

    expected.push("write {Int(step.roster)} {names}")
  }

  expect commit.operations.map(done => "{done.kind} {Int(done.roster)} {done.names}") == expected
  expect commit.declined_for == declined_for
}

// Expects that the timeline tells of just the tries that the ticket calls for, each at its time and
// with one ending, and of giving up only when that's due. Returns what the result should be.
fn follow_tries(job: Job, first_ms: Int, timeline: [Entry]) -> Result {
  told = List.filled_by(timeline.size, at => at).filter(at => match timeline[at].happening {
    :began(id, _) | :seen(_, :ended(id, _)) => id.number == job.number
    :gave_up(number) => number == job.number
    else => false
  })

  var begins_ms = first_ms, attempt = 0, counted = 0
  loop {
    attempt += 1
    id = TransactionId { number: job.number, home: job.home, attempt }
    [begin_at, end_at, ..] =
      told[2 * (attempt - 1)..] else panic("a try is missing, or never ended")
    rest = told[2 * attempt..].map(at => timeline[at])
    expect timeline[begin_at] == Entry { at_ms: begins_ms, happening: :began(id, job.steps) }
    :seen(server, :ended(ended, ending)) =
      timeline[end_at].happening else panic("a try never ended")
    expect server == job.home and ended == id

    if ending is not :aborted(_) or job.deadline is none { expect rest == [] }
    reason = match ending {
      :committed(commit) =>
        return commit.declined_for.map(found => Result.declined(found)) else :committed
      :aborted(why) => why
    }

    deadline = job.deadline else return :failed(reason)
    aborted_ms = timeline[end_at].at_ms
    next_view = timeline[end_at..].first_where(entry => {
      entry.happening is :seen(at, :entered(_)) and at == job.home
    })

    begins_ms = 50
      + if reason is :no_majority(_) { next_view?.at_ms else deadline } else { aborted_ms }
    if reason is not :gave_way(_) { counted += 1 }
    if counted == 100 or begins_ms >= deadline {
      at_ms = if counted == 100 { aborted_ms } else { max(aborted_ms, deadline) }
      expect rest == [Entry { at_ms, happening: :gave_up(job.number) }]
      return :failed(reason)
    }
  }
}

fn check_run(text: Str, seed: u64) -> summary.Summary {
  parsed = scenario.parse(text)
  run = simulation.play(parsed, seed)
  result = summary.summarize(parsed.district, run)

  // Every transaction ends, and just once.
  jobs = parsed.schedule.count(timed => timed.order is :begin(_))
  expect run.results.keys().sorted() == List.filled_by(jobs, index => index + 1)
  for timed in parsed.schedule {
    :begin(job) = timed.order else continue
    expect run.results[job.number] == follow_tries(job, timed.at_ms, run.timeline)

    // It's in the serial history once, unless it failed.
    expect result.history.commits.count(commit => commit.transaction.number == job.number)
      == if run.results[job.number] is :failed(_) { 0 } else { 1 }
  }

  var views = Map.of_pairs([(1, server_ids(parsed.district.servers.size))])
  for entry in run.timeline {
    if entry.happening is :seen(_, :entered(view)) {
      expect views.get_or_insert(view.number, view.members) == view.members
    }
  }

  var rosters = parsed.district.rosters.map(roster => roster.initial)
  for commit in result.history.commits {
    steps = steps_of(parsed, commit.transaction.number)
    run_alone(edit rosters, steps, commit)
    members = views[commit.view_number]
    expect commit.operations.all(
      done => has_most_votes(parsed.district.roster(done.roster), members)
    )
  }

  for at, group in result.groups {
    expect group.view.members == run.groups[at]
    for index, state in group.rosters {
      expect (state != :no_majority)
        == has_most_votes(parsed.district.rosters[index], run.groups[at])
      if state is :usable(names) { expect names == rosters[index] }

      // A doubt lasts only while the transaction's home is out of reach.
      if state is :in_doubt(doubts) { expect doubts.all(id => not run.groups[at].has(id.home)) }
    }
  }

  result
}

test "a generated scenario keeps every rule" (scenario_seed: u64, network_seed: u64) {
  _ = check_run(generate(scenario_seed), network_seed)
}

test "after a last heal, every roster is usable" (scenario_seed: u64, network_seed: u64) {
  result = check_run(generate(scenario_seed) + "at 2000 heal", network_seed)
  expect result.groups[0].rosters.all(state => state is :usable(_))
}

// Gives most of a generated scenario's transactions a deadline, and some of them conditions.
fn with_bookings(seed: u64) -> Text {
  var rng = random.new(seed)
  lines = generate(seed).lines().map(line => {
    ["at", time, "on", ..] = line.words().list() else return "{line}\n"
    (heading, some(rest)) = line.cut(':') else panic("a transaction has steps")
    longest = rng.choice([60, 300, 3_000, 1_000_000_000_000]) else panic("it has choices")
    deadline = (time.to_int() else panic("a time is a number")) + rng.between(1, longest)
    conditions = List.filled_by(rng.below(3), _ => {
      verb = if rng.below(4) == 0 { "has" } else { "lacks" }
      " if {pick(edit rng, subjects[..2])} {verb} {pick(edit rng, substitutes)};"
    })

    "{heading}{if rng.below(5) > 0 { " until {deadline}" } else { "" }}:{conditions.join("")}{rest}\n"
  })

  lines.join("")
}

test "a generated scenario with conditions and deadlines keeps every rule" (
  scenario_seed: u64,
  network_seed: u64,
) {
  _ = check_run(with_bookings(scenario_seed) + each("", "at 2000 heal"), network_seed)
}

test "those scenarios have later tries that commit, and others that are declined" {
  var later = List<Commit>()
  for seed in 0..20 {
    commits = check_run(with_bookings(u64(seed)), 1).history.commits
    later.append(commits.filter(commit => commit.transaction.attempt > 1))
  }

  declined = later.count(commit => commit.declined_for is not none)
  expect declined >= 10 and later.size - declined >= 10
}

test "however bad the network, tries keep to their times" (seed: u64) {
  var rng = random.new(seed)
  text = """
    servers a b c
    roster math on a b c
    network lose {rng.below(101)}% repeat {rng.below(101)}% delay {rng.below(101)}%
    at 10 on a until 45003: add math Ana
    at 10 on b until 70000000000000000: add math Bo
    at 20 split a
    at 200 on a until 70000000000000000: if math lacks Bo; add math Cy
    at 3600000 heal
    """
  _ = check_run(text, seed)
}

test "bookings at the same time, through outages, put each substitute in just one class" (
  seed: u64,
) {
  var rng = random.new(seed)
  (servers, names) = (schools[..4], substitutes[..3])
  var text = "servers {servers.join(" ")}\nnetwork lose 10% repeat 10% delay 5%\nat 1000 heal\n"
  text.add("roster free on north east south: {names.join(" ")}\n")
  for subject in subjects {
    text.add("roster {subject} on east south west\n")
    text.add("at {rng.below(300)} split {groups(edit rng, servers)}\n")
    for name in names {
      text.add("at {rng.below(40)} on {pick(edit rng, servers)} until 1000000: ")
      text.add("if free has {name}; remove free {name}; add {subject} {name}\n")
    }
  }

  rosters = check_run(text, seed).history.rosters
  expect rosters[RosterId(0)] == []
    and rosters.values().flat_map(listed => listed).sorted() == names
}

// Makes up a stream of transactions that all want the same two rosters, with no split or fault.
// They come at even or at random times, and their numbers needn't be in the order of their times.
fn busy_rosters(edit rng: Rng, count: Int, until: Str) -> Text {
  servers = schools[..rng.between(2, 4)]
  rosters = subjects[..rng.between(1, 2)]
  homes = rng.sample(servers, rng.between(1, servers.size))
  (gap_ms, is_even, reads_percent) = (rng.below(13), rng.below(2) == 0, rng.below(101))
  var now = rng.below(100)
  var lines = List.filled_by(count, _ => {
    now += if is_even { gap_ms } else { rng.below(2 * gap_ms + 1) }
    wanted = if rng.below(100) < reads_percent {
      rosters.map(roster => "read {roster}").join("; ")
    } else {
      steps(edit rng, rosters)
    }

    "at {now} on {pick(edit rng, homes)}{until}: {wanted}\n"
  })

  if rng.below(3) == 0 { rng.shuffle(edit lines) }
  declared = rosters.map(roster => roster_line(edit rng, roster, servers))
  "servers {servers.join(" ")}\n{declared.join("\n")}\n{lines.join("")}"
}

// Whether the two want the same roster, and one of them writes it.
fn are_rivals(one: [Step], other: [Step]) -> Bool {
  one.any(mine => other.any(theirs => {
    mine.roster == theirs.roster
      and [mine, theirs].any(step => step.change is :write(_) | :add(_) | :remove(_))
  }))
}

// Expects that each abort is for a rival with a lower number. A try that waited too long has to
// have had one running almost to the end, as it takes only a few ticks to get a copy from the
// others.
fn expect_only_fair_aborts(parsed: Scenario, timeline: [Entry]) {
  var running_until = Map<Int, Int>()  // by number
  for entry in timeline {
    if entry.happening is :began(id, _) { running_until[id.number] = Int.max_value() }
    :seen(_, :ended(id, ending)) = entry.happening else continue
    running_until[id.number] = entry.at_ms
    :aborted(reason) = ending else continue
    suspects: List<Int> = match reason {
      :gave_way(other) => [other.number]
      :timed_out => running_until.keys().filter(number => running_until[number] > entry.at_ms - 50)
      :view_changed | :no_majority(_) => []
    }

    expect suspects.any(number => {
      number < id.number and are_rivals(steps_of(parsed, number), steps_of(parsed, id.number))
    })
  }
}

test "with no split or fault, a try aborts only if a lower number was in its way" (seed: u64) {
  var rng = random.new(seed)
  parsed = scenario.parse(busy_rosters(edit rng, each(5, 40, 120), each("", " until 3000")))
  expect_only_fair_aborts(parsed, simulation.play(parsed, seed).timeline)
}

test "a backlog all commits after the heal, however often its tries give way" (seed: u64) {
  set_time_limit(120s)
  var rng = random.new(seed)
  (count, homes) = (rng.between(101, 130), schools[..rng.between(1, 3)])
  (usual, other) = (steps(edit rng, subjects[..2]), steps(edit rng, subjects[..2]))
  var text = "servers north east south\nat 0 split north | east\nat 60000 heal\n"
  for roster in subjects[..2] { text.add("roster {roster} on north east south\n") }
  for _ in 0..count {
    text.add("at {rng.below(60_000)} on {pick(edit rng, homes)} until 9000000: ")
    text.add("{if rng.below(20) > 0 { usual } else { other }}\n")
  }

  expect check_run(text, seed).history.commits.size == count
}

test "letting others go first is never counted as waiting too long" (seed: u64) {
  var rng = random.new(seed)
  parsed = scenario.parse(busy_rosters(edit rng, 150, each("", " until 9000000")))
  timeline = simulation.play(parsed, seed).timeline
  expect not timeline.any(entry => entry.happening is :seen(_, :ended(_, :aborted(:timed_out))))
}

type Few = Int where 0 <= it <= 11

test "a long transaction on a long roster does all of its steps" (picks: List<(Few, Few)>) {
  kinds: List<Text> = ["read", "add", "remove", "add", "remove", "write"]
  steps = picks.map(((kind, name)) => {
    roster = if kind < kinds.size { "math" } else { "art" }
    verb = kinds[kind % kinds.size]
    if verb == "read" { "read {roster}" } else { "{verb} {roster} {name}" }
  })

  text = """
    servers a b c
    roster math on a b: 0 1 2 3 4 5 6 7 8 9 10
    roster art on b c
    at 20 on a: {(steps + ["read math"]).join("; ")}
    """
  expect check_run(text, 1).history.commits.size == 1
}

test "a report writes every number in plain digits" (inside: Votes, outside: Votes, at_ms: u32) {
  text = """
    servers a b
    roster m on a={inside} b={outside}
    at {at_ms} split a
    at {at_ms} show
    """
  parsed = scenario.parse(text)
  output = printed(parsed, simulation.play(parsed, 1))
  expect not output.split_text(", ").any(part => part.contains(","))
  expect output.contains("group a\n  m ({inside} of {Int(inside) + outside} votes): ")
}

test "generated scenarios commit in many views, and some end in doubt" {
  var later_commits = 0, doubts = 0
  for seed in 0..100 {
    result = check_run(generate(u64(seed)), 1)
    later_commits += result.history.commits.count(commit => commit.view_number > 1)
    doubts += result.groups.count(group => group.rosters.any(state => state is :in_doubt(_)))
  }

  expect later_commits >= 200 and doubts >= 1
}

// Adds shows anywhere among a scenario's lines. Most are within a few milliseconds of something
// that happens, and others are in its waits or after its end.
fn with_shows(text: Str, seed: u64) -> Text {
  var rng = random.new(seed)
  timeline = simulation.play(scenario.parse(text), seed).timeline
  var lines = text.lines().map(line => "{line}\n")
  for _ in 0..40 {
    offset = rng.choice([0, 0, -1, 1, rng.below(12), rng.below(600), rng.below(100_000)])
      else panic("it has choices")
    at_ms = max(0, timeline[rng.below(timeline.size)].at_ms + offset)
    lines.insert(rng.between(1, lines.size), "at {at_ms} show\n")
  }

  lines.join("")
}

// Returns how much of the timeline comes before a show that follows this many other `at` lines.
fn entries_before(timeline: [Entry], at_ms: Int, earlier_lines: Int) -> Int {
  var lines = 0
  for at, entry in timeline {
    if entry.happening is :split(_) | :began(TransactionId { attempt: 1, .. }, _) { lines += 1 }
    if entry.at_ms > at_ms or lines > earlier_lines { return at }
  }

  timeline.size
}

// How things stand after the start of a timeline.
data Standing {
  groups: List<List<ServerId>>,
  views: List<View>,  // by server
  doubts: Map<(ServerId, RosterId), TransactionId> = Map(),
  commits: List<Commit> = [],
  last_news_ms: Int = 0,  // when a server last entered a view or came out of doubt
}

fn standing_after(parsed: Scenario, past: [Entry]) -> Standing {
  everyone = server_ids(parsed.district.servers.size)
  views = everyone.map(_ => View { number: 1, members: everyone })
  var standing = Standing { groups: [everyone], views }
  for entry in past {
    match entry.happening {
      :split(groups) => standing.groups = groups
      :seen(server, :entered(view)) => standing.views[Int(server)] = view
      :seen(server, :in_doubt(roster, id)) => standing.doubts[(server, roster)] = id
      :seen(server, :out_of_doubt(roster, _, _)) =>
        _ = standing.doubts.swap_remove((server, roster))
      :seen(_, :ended(_, :committed(commit))) => standing.commits.push(commit)
      else => {}
    }

    if entry.happening is :seen(_, :entered(_) | :out_of_doubt(_, _, _)) {
      standing.last_news_ms = entry.at_ms
    }
  }

  standing
}

// Returns what a show may say of a roster. The timeline doesn't tell when every refresh ends, so
// there are two answers while one may be under way.
fn right_states(
  parsed: Scenario,
  standing: Standing,
  at_ms: Int,
  future: [Entry],
  group: [ServerId],
  roster: RosterId,
) -> List<RosterState> {
  if not has_most_votes(parsed.district.roster(roster), group) { return [:no_majority] }

  var doubts = List<TransactionId>()
  for member in group {
    if standing.doubts.get((member, roster)) is some(id) { doubts.push_unique(id) }
  }

  if not doubts.is_empty() { return [:in_doubt(doubts)] }

  view = standing.views[Int(group[0])]
  if view.members != group or group.any(member => standing.views[Int(member)] != view) {
    return [:not_ready]
  }

  for member in group {
    next = future.first_where(entry => match entry.happening {
      :seen(server, :entered(_)) => server == member
      :seen(server, :caught_up(id, _)) => server == member and id == roster
      else => false
    })

    if next?.happening is some(:seen(_, :caught_up(_, _))) { return [:not_ready] }
  }

  var rosters = parsed.district.rosters.map(declared => declared.initial)
  var is_written_in_view = false
  for commit in standing.commits.sorted_by(commit => commit.view_number) {
    run_alone(edit rosters, steps_of(parsed, commit.transaction.number), commit)
    if commit.view_number == view.number
        and commit.operations.any(done => done.kind == :write and done.roster == roster) {
      is_written_in_view = true
    }
  }

  usable = RosterState.usable(rosters[Int(roster)])
  has_had_time = parsed.faults == Faults {} and at_ms >= standing.last_news_ms + 20
  if view.number == 1 or is_written_in_view or has_had_time {
    [usable]
  } else {
    [usable, :not_ready]
  }
}

fn printed(parsed: Scenario, run: Run) -> Text {
  checked = summary.summarize(parsed.district, run)
  report.render(parsed.district, run.timeline, run.snapshots, checked)
}

// Takes a scenario that has no shows, and returns every state that they give once they're added.
fn check_shows(text: Str, seed: u64) -> List<RosterState> {
  (plain, parsed) = (scenario.parse(text), scenario.parse(with_shows(text, seed)))
  (plain_run, run) = (simulation.play(plain, seed), simulation.play(parsed, seed))

  // Rule 10 of NOTES.md: nothing else changes.
  sections = printed(parsed, run).split_text("\n\n").filter(part => not part.starts_with("At "))
  expect sections.join("\n\n") == printed(plain, plain_run)
  expect run.timeline == plain_run.timeline and run.results == plain_run.results

  var left = Deque.of(run.snapshots)
  for at, timed in parsed.schedule {
    if timed.order is not :show { continue }
    earlier_lines = parsed.schedule[..at].count(other => other.order is not :show)
    cut = entries_before(run.timeline, timed.at_ms, earlier_lines)
    standing = standing_after(parsed, run.timeline[..cut])
    for group in standing.groups {
      snapshot = left.pop_front() else panic("a section is missing")
      expect snapshot.at_ms == timed.at_ms and snapshot.group == group
      expect snapshot.rosters.size == parsed.district.rosters.size
      for index, state in snapshot.rosters {
        expect right_states(
          parsed,
          standing,
          timed.at_ms,
          run.timeline[cut..],
          group,
          RosterId(index),
        ).has(state)
      }
    }
  }

  expect left.is_empty()
  run.snapshots.flat_map(snapshot => snapshot.rosters)
}

test "shows agree with the timeline, and change nothing else" (
  scenario_seed: u64,
  network_seed: u64,
) {
  _ = check_shows(with_bookings(scenario_seed) + each("", "at 90007 heal"), network_seed)
}

test "those shows find rosters in every state" {
  states = List.filled_by(20, seed => check_shows(generate(u64(seed)), 1)).flat_map(found => found)
  expect states.has(:no_majority) and states.has(:not_ready)
  expect states.any(state => state is :usable(_)) and states.any(state => state is :in_doubt(_))
}

test "however bad the network, shows only look" (seed: u64) {
  var rng = random.new(seed)
  text = """
    servers a b c
    roster math on a b c
    network lose {rng.below(101)}% repeat {rng.below(101)}% delay {rng.below(101)}%
    at 10 on a until 45003: add math Ana
    at 20 split a
    at 3600000 on b: add math Bo
    """
  _ = check_shows(text, seed)
}

test "a show after the end has the final groups' rosters" (scenario_seed: u64, network_seed: u64) {
  parsed = scenario.parse(generate(scenario_seed) + "at 70000000000000000 show")
  run = simulation.play(parsed, network_seed)
  expect run.snapshots.map(snapshot => (snapshot.group, snapshot.rosters))
    == summary.summarize(parsed.district, run).groups.map(last => (last.view.members, last.rosters))
}
