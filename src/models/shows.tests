// A slow, plain model of what a show says, worked out from the timeline and not from the servers,
// and the generated scenarios that are held to it.
import random
import ../district { RosterId, ServerId, server_ids }
import ../fixtures { play_text, printed }
import ../generator { generate, with_bookings }
import ../groups { RosterState }
import ../membership { View }
import ../network { Faults }
import ../operations { Commit, TryId }
import ../scenario { Scenario }
import ../simulation { Entry }
import ../summary
import ./runs { has_most_votes, run_alone, steps_of }

// Adds shows anywhere among a scenario's lines. Most are within a few milliseconds of something
// that happens, and others are in its waits or after its end.
fn with_shows(text: Str, seed: u64) -> Text {
  var rng = random.new(seed)
  timeline = play_text(text, seed).timeline
  var lines = text.lines().map(line => "{line}\n")
  for _ in 0..40 {
    offset = rng.choice([0, 0, -1, 1, rng.below(12), rng.below(600), rng.below(100_000)])
      else panic("it has choices")
    at_ms = max(0, timeline[rng.below(timeline.size)].at_ms + offset)
    lines.insert(rng.between(1, lines.size), "at {at_ms} show\n")
  }

  lines.join("")
}

// Returns how much of the timeline comes before a show that follows this many other `at` lines.
fn entries_before(timeline: [Entry], at_ms: Int, earlier_lines: Int) -> Int {
  var lines = 0
  for at, entry in timeline {
    if entry.happening is :split(_) | :began(TryId { try_number: 1, .. }, _) { lines += 1 }
    if entry.at_ms > at_ms or lines > earlier_lines { return at }
  }

  timeline.size
}

// How things stand after the start of a timeline.
data Standing {
  groups: List<List<ServerId>>,
  views: List<View>,  // by server
  doubts: Map<(ServerId, RosterId), TryId> = Map(),
  commits: List<Commit> = [],
  last_news_ms: Int = 0,  // when a server last entered a view or came out of doubt
}

fn standing_after(parsed: Scenario, past: [Entry]) -> Standing {
  everyone = server_ids(parsed.district.servers.size)
  views = everyone.map(_ => View { number: 1, members: everyone })
  var standing = Standing { groups: [everyone], views }
  for entry in past {
    match entry.happening {
      :split(groups) => standing.groups = groups
      :seen(server, :entered(view)) => standing.views[Int(server)] = view
      :seen(server, :in_doubt(roster, id)) => standing.doubts[(server, roster)] = id
      :seen(server, :out_of_doubt(roster, _, _)) =>
        _ = standing.doubts.swap_remove((server, roster))
      :seen(_, :ended(_, :committed(commit))) => standing.commits.push(commit)
      else => {}
    }

    if entry.happening is :seen(_, :entered(_) | :out_of_doubt(_, _, _)) {
      standing.last_news_ms = entry.at_ms
    }
  }

  standing
}

// Returns what a show may say of a roster. The timeline doesn't tell when every refresh ends, so
// there are two answers while one may be under way.
fn right_states(
  parsed: Scenario,
  standing: Standing,
  at_ms: Int,
  future: [Entry],
  group: [ServerId],
  roster: RosterId,
) -> List<RosterState> {
  if not has_most_votes(parsed.district.roster(roster), group) { return [:no_majority] }

  var doubts = List<TryId>()
  for member in group {
    if standing.doubts.get((member, roster)) is some(id) { doubts.push_unique(id) }
  }

  if not doubts.is_empty() { return [:in_doubt(doubts)] }

  view = standing.views[Int(group[0])]
  if view.members != group or group.any(member => standing.views[Int(member)] != view) {
    return [:not_ready]
  }

  for member in group {
    next = future.first_where(entry => match entry.happening {
      :seen(server, :entered(_)) => server == member
      :seen(server, :caught_up(id, _)) => server == member and id == roster
      else => false
    })

    if next?.happening is some(:seen(_, :caught_up(_, _))) { return [:not_ready] }
  }

  var rosters = parsed.district.rosters.map(declared => declared.initial)
  var is_written_in_view = false
  for commit in standing.commits.sorted_by(commit => commit.view_number) {
    run_alone(edit rosters, steps_of(parsed, commit.try_id.transaction_number), commit)
    if commit.view_number == view.number
        and commit.operations.any(done => done.kind == :write and done.roster == roster) {
      is_written_in_view = true
    }
  }

  usable = RosterState.usable(rosters[Int(roster)])
  has_had_time = parsed.faults == Faults {} and at_ms >= standing.last_news_ms + 20
  if view.number == 1 or is_written_in_view or has_had_time {
    [usable]
  } else {
    [usable, :not_ready]
  }
}

// Takes a scenario that has no shows, and returns every state that they give once they're added.
fn check_shows(text: Str, seed: u64) -> List<RosterState> {
  (plain, parsed) = (scenario.parse(text), scenario.parse(with_shows(text, seed)))
  (plain_run, run) = (simulation.play(plain, seed), simulation.play(parsed, seed))

  // Rule 10 of NOTES.md: nothing else changes.
  sections = printed(parsed, run).split_text("\n\n").filter(part => not part.starts_with("At "))
  expect sections.join("\n\n") == printed(plain, plain_run)
  expect run.timeline == plain_run.timeline and run.results == plain_run.results

  var left = Deque.of(run.snapshots)
  for at, timed in parsed.schedule {
    if timed.order is not :show { continue }
    earlier_lines = parsed.schedule[..at].count(other => other.order is not :show)
    cut = entries_before(run.timeline, timed.at_ms, earlier_lines)
    standing = standing_after(parsed, run.timeline[..cut])
    for group in standing.groups {
      snapshot = left.pop_front() else panic("a section is missing")
      expect snapshot.at_ms == timed.at_ms and snapshot.group == group
      expect snapshot.rosters.size == parsed.district.rosters.size
      for index, state in snapshot.rosters {
        expect right_states(
          parsed,
          standing,
          timed.at_ms,
          run.timeline[cut..],
          group,
          RosterId(index),
        ).has(state)
      }
    }
  }

  expect left.is_empty()
  run.snapshots.flat_map(snapshot => snapshot.rosters)
}

test "shows agree with the timeline, and change nothing else" (
  scenario_seed: u64,
  network_seed: u64,
) {
  _ = check_shows(with_bookings(scenario_seed) + each("", "at 90007 heal"), network_seed)
}

test "those shows find rosters in every state" {
  states = List.filled_by(20, seed => check_shows(generate(u64(seed)), 1)).flat_map(found => found)
  expect states.has(:no_majority) and states.has(:not_ready)
  expect states.any(state => state is :usable(_)) and states.any(state => state is :in_doubt(_))
}

test "however bad the network, shows only look" (seed: u64) {
  var rng = random.new(seed)
  text = """
    servers a b c
    roster math on a b c
    network lose {rng.below(101)}% repeat {rng.below(101)}% delay {rng.below(101)}%
    at 10 on a until 45003: add math Ana
    at 20 split a
    at 3600000 on b: add math Bo
    """
  _ = check_shows(text, seed)
}

test "a show after the end has the final groups' rosters" (scenario_seed: u64, network_seed: u64) {
  parsed = scenario.parse(generate(scenario_seed) + "at 70000000000000000 show")
  run = simulation.play(parsed, network_seed)
  expect run.snapshots.map(snapshot => (snapshot.group, snapshot.rosters))
    == summary.summarize(parsed.district, run).groups.map(last => (last.view.members, last.rosters))
}
