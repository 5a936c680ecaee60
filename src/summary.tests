import runtime
import sim
import tasks
import ./fixtures { cut_off_office, play_text, servers }
import ./operations { TryId }
import ./scenario

fn summary_of(text: Str, seed: u64) -> Summary {
  parsed = scenario.parse(text)
  summarize(parsed.district, simulation.play(parsed, seed))
}

fn Summary.states(self) -> List<List<RosterState>> { @groups.map(group => group.rosters) }

test "each group gets the rosters that it has most of the votes for" (seed: u64) {
  text = """
    servers a b c d
    roster math on a b c: Ana
    roster art on a b d=3: Bo
    roster even on a c
    roster own on d
    at 0 split a b | c d
    """
  expect summary_of(text, seed).states() == [
    [:usable(["Ana"]), :no_majority, :no_majority, :no_majority],
    [:no_majority, :usable(["Bo"]), :no_majority, :usable([])],
  ]
}

// The office is cut off at each moment of its write, from before it to well after.
test "a split during a commit leaves the old roster, the new one, or a doubt" {
  var seen = Set<Text>()
  for at_ms in 50..80 {
    for seed in 0..5 {
      summary = summary_of(cut_off_office(at_ms), u64(seed))
      has_committed = not summary.history.commits.is_empty()
      state = summary.groups[1].rosters[0]
      if state is :usable(names) {
        expect names == [if has_committed { "Bo" } else { "Ana" }]
      }

      if state is not :usable(_) {
        expect state is :in_doubt([TryId { transaction_number: 1, .. }])
      }

      seen.add("{state is :usable(_)} {has_committed}")
    }
  }

  expect seen.size == 4  // It may be usable or in doubt, after either outcome.
}

test "healing ends every doubt" (seed: u64) {
  for at_ms in 50..70 {
    summary = summary_of(cut_off_office(at_ms) + "at 500 heal", seed)
    name = if summary.history.commits.is_empty() { "Ana" } else { "Bo" }
    expect summary.groups[0].rosters[0] is :usable(names) and names == [name]
  }
}

// No scenario makes a check fail, so these tests spoil a run's result by hand.
const pair = "servers a b\nroster math on a b: Ana\n"

// Returns the message of the panic that the run causes, if it causes one.
fn objection_to(run: Run) -> Text? {
  district = scenario.parse(pair).district
  sim.allow_panics(1)
  _ = tasks.isolated(() => summarize(district, run).groups.size) catch _ {
    return runtime.last_stop()?.message
  }

  none
}

test "a group is refused if its view has others in it" {
  var run = play_text(pair)
  expect objection_to(run) is none

  run.groups = [servers([0]), servers([1])]
  expect objection_to(run) == "a group didn't agree on a view of its own"
}

test "a group is refused if one of its servers is in an earlier view of the same members" {
  var run = play_text(pair + "at 0 split a\nat 200 heal")
  expect objection_to(run) is none

  behind = each(0, 1)
  run.servers[behind] = play_text(pair).servers[behind]
  expect objection_to(run) == "a group didn't agree on a view of its own"
}

test "a refresh that stalls with no copy in doubt is refused" {
  var run = play_text(pair)
  run.servers[1] = Server(ServerId(1), Frozen.of(scenario.parse(pair).district))
  expect objection_to(run) == "a refresh stalled, though no copy is in doubt"
}

test "a usable copy that missed a write is refused" {
  var run = play_text(pair + "at 50 on a: write math Bo")
  expect objection_to(run) is none

  stale = each(0, 1)
  run.servers[stale] = play_text(pair).servers[stale]
  expect objection_to(run) == "a usable copy differs from the serial history"
}

test "commits with no serial history are refused" {
  var run = play_text(pair + "at 50 on a: write math Bo\nat 150 on b: read math")
  expect objection_to(run) is none

  run.commits.reverse()
  expect objection_to(run) == "the committed transactions have no serial history"
}
