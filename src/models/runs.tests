// A slow, plain model of a whole run, and the generated scenarios that are held to it.
//
// `check_run` gets the serial history and the final groups from `summarize`, so the program's own
// checks run too. But it doesn't rely on them: it counts votes and replays the steps for itself.
import random
import ../district { Names, Roster, RosterId, ServerId, server_ids }
import ../generator { backlog, competing_bookings, generate, with_bookings }
import ../operations { Commit, Finding }
import ../scenario { Scenario }
import ../simulation
import ../summary
import ../transaction { Step }
import ./tries { follow_tries }

pub fn has_most_votes(roster: Roster, group: [ServerId]) -> Bool {
  var lead = 0
  for holder in roster.holders {
    if group.has(holder.server) { lead += holder.votes } else { lead -= holder.votes }
  }

  lead > 0
}

pub fn steps_of(parsed: Scenario, number: Int) -> List<Step> {
  for timed in parsed.schedule {
    if timed.order is :begin(transaction) and transaction.number == number {
      return transaction.steps
    }
  }

  panic("a transaction committed that nobody began")
}

// Runs the scenario's own steps on single copies, and expects just what the commit recorded.
pub fn run_alone(edit rosters: List<Names>, steps: [Step], commit: Commit) {
  var expected = List<Text>(), declined_for: Finding? = none
  for step in steps {
    edit names = rosters[Int(step.roster)]
    if step.change is not :write(_) { expected.push("read {Int(step.roster)} {names}") }
    match step.change {
      :read => continue
      :has(name) | :lacks(name) => {
        if names.has(name) == (step.change is :has(_)) { continue }
        declined_for = Finding { roster: step.roster, name, is_listed: names.has(name) }
        break
      }
      :write(written) => names = written
      :add(name) => names.push_unique(name)
      :remove(name) => names.retain(listed => listed != name)
    }

    expected.push("write {Int(step.roster)} {names}")
  }

  expect commit.operations.map(done => "{done.kind} {Int(done.roster)} {done.names}") == expected
  expect commit.declined_for == declined_for
}

fn check_run(text: Str, seed: u64) -> summary.Summary {
  parsed = scenario.parse(text)
  run = simulation.play(parsed, seed)
  checked = summary.summarize(parsed.district, run)

  // Every transaction ends, and just once.
  count = parsed.schedule.count(timed => timed.order is :begin(_))
  expect run.results.keys().sorted() == List.filled_by(count, index => index + 1)
  for timed in parsed.schedule {
    :begin(transaction) = timed.order else continue
    number = transaction.number
    expect run.results[number] == follow_tries(transaction, timed.at_ms, run.timeline)

    // It's in the serial history once, unless it failed.
    expect checked.history.commits.count(commit => commit.try_id.transaction_number == number)
      == if run.results[number] is :failed(_) { 0 } else { 1 }
  }

  var views = Map.of_pairs([(1, server_ids(parsed.district.servers.size))])
  for entry in run.timeline {
    if entry.happening is :seen(_, :entered(view)) {
      expect views.get_or_insert(view.number, view.members) == view.members
    }
  }

  var rosters = parsed.district.rosters.map(roster => roster.initial)
  for commit in checked.history.commits {
    steps = steps_of(parsed, commit.try_id.transaction_number)
    run_alone(edit rosters, steps, commit)
    members = views[commit.view_number]
    expect commit.operations.all(
      done => has_most_votes(parsed.district.roster(done.roster), members)
    )
  }

  for at, group in checked.groups {
    expect group.view.members == run.groups[at]
    for index, state in group.rosters {
      expect (state != :no_majority)
        == has_most_votes(parsed.district.rosters[index], run.groups[at])
      if state is :usable(names) { expect names == rosters[index] }

      // A doubt lasts only while the transaction's home is out of reach.
      if state is :in_doubt(doubts) { expect doubts.all(id => not run.groups[at].has(id.home)) }
    }
  }

  checked
}

test "a generated scenario keeps every rule" (scenario_seed: u64, network_seed: u64) {
  _ = check_run(generate(scenario_seed), network_seed)
}

test "after a last heal, every roster is usable" (scenario_seed: u64, network_seed: u64) {
  checked = check_run(generate(scenario_seed) + "at 2000 heal", network_seed)
  expect checked.groups[0].rosters.all(state => state is :usable(_))
}

test "generated scenarios commit in many views, and some end in doubt" {
  var later_commits = 0, doubts = 0
  for seed in 0..100 {
    checked = check_run(generate(u64(seed)), 1)
    later_commits += checked.history.commits.count(commit => commit.view_number > 1)
    doubts += checked.groups.count(group => group.rosters.any(state => state is :in_doubt(_)))
  }

  expect later_commits >= 200 and doubts >= 1
}

test "a generated scenario with conditions and deadlines keeps every rule" (
  scenario_seed: u64,
  network_seed: u64,
) {
  _ = check_run(with_bookings(scenario_seed) + each("", "at 2000 heal"), network_seed)
}

test "those scenarios have later tries that commit, and others that are declined" {
  var later = List<Commit>()
  for seed in 0..20 {
    commits = check_run(with_bookings(u64(seed)), 1).history.commits
    later.append(commits.filter(commit => commit.try_id.try_number > 1))
  }

  declined = later.count(commit => commit.declined_for is not none)
  expect declined >= 10 and later.size - declined >= 10
}

test "however bad the network, tries keep to their times" (seed: u64) {
  var rng = random.new(seed)
  text = """
    servers a b c
    roster math on a b c
    network lose {rng.below(101)}% repeat {rng.below(101)}% delay {rng.below(101)}%
    at 10 on a until 45003: add math Ana
    at 10 on b until 70000000000000000: add math Bo
    at 20 split a
    at 200 on a until 70000000000000000: if math lacks Bo; add math Cy
    at 3600000 heal
    """
  _ = check_run(text, seed)
}

test "bookings at the same time, through outages, put each substitute in just one class" (
  seed: u64,
) {
  rosters = check_run(competing_bookings(seed), seed).history.rosters
  expect rosters[RosterId(0)] == []
    and rosters.values().flat_map(listed => listed).sorted() == ["Ana", "Bo", "Cy"]
}

test "a backlog all commits after the heal, however often its tries give way" (seed: u64) {
  set_time_limit(120s)
  var rng = random.new(seed)
  count = rng.between(101, 130)
  expect check_run(backlog(edit rng, count), seed).history.commits.size == count
}

type Few = Int where 0 <= it <= 11

test "a long transaction on a long roster does all of its steps" (picks: List<(Few, Few)>) {
  kinds: List<Text> = ["read", "add", "remove", "add", "remove", "write"]
  steps = picks.map(((kind, name)) => {
    roster = if kind < kinds.size { "math" } else { "art" }
    verb = kinds[kind % kinds.size]
    if verb == "read" { "read {roster}" } else { "{verb} {roster} {name}" }
  })

  text = """
    servers a b c
    roster math on a b: 0 1 2 3 4 5 6 7 8 9 10
    roster art on b c
    at 20 on a: {(steps + ["read math"]).join("; ")}
    """
  expect check_run(text, 1).history.commits.size == 1
}
