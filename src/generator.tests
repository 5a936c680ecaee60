// Plays generated scenarios, and checks each run against the spec in a slow and plain way, with
// none of the program's own checks.
import ./district { Names, Roster, ServerId, server_ids }
import ./operations { Commit, Finding }
import ./scenario { Scenario }
import ./simulation
import ./summary
import ./transaction { Step }

fn has_most_votes(roster: Roster, group: [ServerId]) -> Bool {
  var lead = 0
  for holder in roster.holders {
    if group.has(holder.server) { lead += holder.votes } else { lead -= holder.votes }
  }

  lead > 0
}

fn steps_of(parsed: Scenario, number: Int) -> List<Step> {
  for timed in parsed.schedule {
    if timed.order is :begin(job) and job.number == number { return job.steps }
  }

  panic("a transaction committed that nobody began")
}

// Runs the scenario's own steps on single copies, and expects just what the commit recorded.
fn run_alone(edit rosters: List<Names>, steps: [Step], commit: Commit) {
  var expected = List<Text>(), declined_for: Finding? = none
  for step in steps {
    edit names = rosters[Int(step.roster)]
    if step.change is not :write(_) { expected.push("read {Int(step.roster)} {names}") }
    match step.change {
      :read => continue
      :has(name) | :lacks(name) => {
        if names.has(name) == (step.change is :has(_)) { continue }
        declined_for = Finding { roster: step.roster, name, is_listed: names.has(name) }
        break
      }
      :write(written) => names = written
      :add(name) => names.push_unique(name)
      :remove(name) => names.retain(listed => listed != name)
    }

    expected.push("write {Int(step.roster)} {names}")
  }

  expect commit.operations.map(done => "{done.kind} {Int(done.roster)} {done.names}") == expected
  expect commit.declined_for == declined_for
}

fn check_run(text: Str, seed: u64) -> summary.Summary {
  parsed = scenario.parse(text)
  run = simulation.play(parsed, seed)
  result = summary.summarize(parsed.district, run)

  // Every transaction ends, and just once.
  endings = run.timeline.filter_map(entry => {
    if entry.happening is :seen(_, :ended(id, _)) { id.number } else { none }
  })

  begun = parsed.schedule.count(timed => timed.order is :begin(_))
  expect endings.sorted() == List.filled_by(begun, index => index + 1)

  var views = Map.of_pairs([(1, server_ids(parsed.district.servers.size))])
  for entry in run.timeline {
    if entry.happening is :seen(_, :entered(view)) {
      expect views.get_or_insert(view.number, view.members) == view.members
    }
  }

  var rosters = parsed.district.rosters.map(roster => roster.initial)
  for commit in result.history.commits {
    steps = steps_of(parsed, commit.transaction.number)
    run_alone(edit rosters, steps, commit)
    members = views[commit.view_number]
    expect steps.all(step => has_most_votes(parsed.district.roster(step.roster), members))
  }

  for at, group in result.groups {
    expect group.view.members == run.groups[at]
    for index, state in group.rosters {
      expect (state != :no_majority)
        == has_most_votes(parsed.district.rosters[index], run.groups[at])
      if state is :usable(names) { expect names == rosters[index] }

      // A doubt lasts only while the transaction's home is out of reach.
      if state is :in_doubt(doubts) { expect doubts.all(id => not run.groups[at].has(id.home)) }
    }
  }

  result
}

test "a generated scenario keeps every rule" (scenario_seed: u64, network_seed: u64) {
  _ = check_run(generate(scenario_seed), network_seed)
}

test "after a last heal, every roster is usable" (scenario_seed: u64, network_seed: u64) {
  result = check_run(generate(scenario_seed) + "at 2000 heal", network_seed)
  expect result.groups[0].rosters.all(state => state is :usable(_))
}

type Few = Int where 0 <= it <= 11

test "a long transaction on a long roster does all of its steps" (picks: List<(Few, Few)>) {
  kinds: List<Text> = ["read", "add", "remove", "add", "remove", "write"]
  steps = picks.map(((kind, name)) => {
    roster = if kind < kinds.size { "math" } else { "art" }
    verb = kinds[kind % kinds.size]
    if verb == "read" { "read {roster}" } else { "{verb} {roster} {name}" }
  })

  text = """
    servers a b c
    roster math on a b: 0 1 2 3 4 5 6 7 8 9 10
    roster art on b c
    at 20 on a: {(steps + ["read math"]).join("; ")}
    """
  expect check_run(text, 1).history.commits.size == 1
}

test "generated scenarios commit in many views, and some end in doubt" {
  var later_commits = 0, doubts = 0
  for seed in 0..100 {
    result = check_run(generate(u64(seed)), 1)
    later_commits += result.history.commits.count(commit => commit.view_number > 1)
    doubts += result.groups.count(group => group.rosters.any(state => state is :in_doubt(_)))
  }

  expect later_commits >= 200 and doubts >= 1
}
