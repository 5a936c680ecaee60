// Words a run for people: its timeline, each group's rosters at each show and at the end, and the
// serial history. Or else just each transaction's result.
import ./district { District, Names, RosterId, ServerId }
import ./groups { RosterState }
import ./ledger { Result }
import ./membership { View }
import ./messages { Event }
import ./onlooker { Snapshot }
import ./operations { Commit, Finding, TryId }
import ./simulation { Entry, Happening }
import ./summary { GroupState, Summary }
import ./transaction { Step }
import ./tries { AbortReason }

pub fn render(
  district: District,
  timeline: [Entry],
  snapshots: [Snapshot],
  summary: Summary,
) -> Text {
  lines = timeline.filter_map(entry => {
    "{"{entry.at_ms}".pad_start(4)} ms  {try describe(district, entry.happening)}"
  })

  var sections: List<Text> = [section("Timeline", lines)]
  for snapshot in snapshots { sections.push(show_section(district, snapshot)) }
  for group in summary.groups { sections.push(group_section(district, group)) }
  commits = summary.history.commits.map(commit => describe_commit(district, commit))
  sections.push(section("Equivalent serial history", commits))
  sections.join("\n")
}

pub fn render_results(district: District, results: Map<Int, Result>) -> Text {
  results.keys()
    .sorted()
    .map(number => "T{number} {describe_result(district, results[number])}\n")
    .join("")
}

fn describe_result(district: District, result: Result) -> Text {
  match result {
    :committed => "committed"
    :declined(finding) => "declined: {describe_finding(district, finding)}"
    :failed(reason) => "failed: {describe_abort(district, reason)}"
  }
}

fn section(title: Str, lines: [Text]) -> Text {
  if lines.is_empty() { return "{title}\n  (nothing)\n" }
  "{title}\n{lines.map(line => "  {line}\n").join("")}"
}

fn label(try_id: TryId) -> Text {
  TryId { transaction_number, try_number, .. } = try_id
  if try_number == 1 { "T{transaction_number}" } else { "T{transaction_number}.{try_number}" }
}

fn listed(names: Names) -> Text { "[{names.join(" ")}]" }

fn server_list(district: District, servers: [ServerId]) -> Text {
  servers.map(server => district.server_name(server)).join(" ")
}

// Returns none for what isn't worth a line.
fn describe(district: District, happening: Happening) -> Text? {
  match happening {
    :began(id, steps) => {
      described = steps.map(step => describe_step(district, step))
      "{label(id)} begins on {district.server_name(id.home)}: {described.join("; ")}"
    }
    :gave_up(number) => "T{number} gives up"
    :split([_]) => "the district heals"
    :split(groups) => {
      "the district splits: {groups.map(group => server_list(district, group)).join(" | ")}"
    }
    :seen(server, event) => describe_event(district, server, event)
    :wait_cut_short => "the servers haven't settled, but the rest of the wait is skipped"
    :faults_stopped => "the network stops losing, repeating and delaying messages"
  }
}

fn describe_step(district: District, step: Step) -> Text {
  roster = district.roster(step.roster).name
  match step.change {
    :read => "read {roster}"
    :write(names) => "write {roster} {listed(names)}"
    :add(name) => "add {roster} {name}"
    :remove(name) => "remove {roster} {name}"
    :has(name) => "if {roster} has {name}"
    :lacks(name) => "if {roster} lacks {name}"
  }
}

fn describe_event(district: District, server: ServerId, event: Event) -> Text? {
  match event {
    // A view is shown once, when its leader enters it.
    :entered(view) if view.members[0] != server => none
    :entered(view) => describe_view(district, view)
    :caught_up(roster, names) => {
      "{copy_name(district, server, roster)} is refreshed to {listed(names)}"
    }
    :in_doubt(roster, try_id) => {
      "{copy_name(district, server, roster)} needs the outcome of {label(try_id)}"
    }
    :out_of_doubt(roster, try_id, outcome) => {
      "{copy_name(district, server, roster)} learns that {label(try_id)} {outcome.name}"
    }
    :ended(id, :committed(commit)) => if commit.declined_for is some(finding) {
      "{label(id)} is declined in view {commit.view_number}: {describe_finding(district, finding)}"
    } else {
      "{label(id)} commits in view {commit.view_number}"
    }
    :ended(id, :aborted(reason)) => "{label(id)} aborts: {describe_abort(district, reason)}"
  }
}

fn copy_name(district: District, server: ServerId, roster: RosterId) -> Text {
  "{district.server_name(server)}'s copy of {district.roster(roster).name}"
}

fn describe_view(district: District, view: View) -> Text {
  held = district.rosters.filter(roster => roster.has_majority(view.members))
  majorities = if held.is_empty() {
    "no roster"
  } else {
    held.map(roster => roster.name).join(", ")
  }

  "view {view.number} forms: {server_list(district, view.members)}, with a majority of {majorities}"
}

fn describe_finding(district: District, finding: Finding) -> Text {
  verb = if finding.is_listed { "has" } else { "lacks" }
  "{district.roster(finding.roster).name} {verb} {finding.name}"
}

fn describe_abort(district: District, reason: AbortReason) -> Text {
  match reason {
    :view_changed => "its view changed"
    :no_majority(roster) => "its view has no majority of {district.roster(roster).name}"
    :gave_way(other) => "it gave way to {label(other)}"
    :timed_out => "it waited too long for a copy"
  }
}

fn show_section(district: District, snapshot: Snapshot) -> Text {
  lines = roster_lines(district, snapshot.group, snapshot.rosters)
  section("At {snapshot.at_ms} ms, group {server_list(district, snapshot.group)}", lines)
}

fn group_section(district: District, group: GroupState) -> Text {
  lines = roster_lines(district, group.view.members, group.rosters)
  section("Group {server_list(district, group.view.members)}, in view {group.view.number}", lines)
}

fn roster_lines(district: District, group: [ServerId], states: [RosterState]) -> List<Text> {
  var lines = List<Text>()
  for index, roster in district.rosters {
    total = roster.total_votes()
    votes = "{roster.votes_in(group)} of {total} {if total == 1 { "vote" } else { "votes" }}"
    lines.push("{roster.name} ({votes}): {describe_state(states[index])}")
  }

  lines
}

fn describe_state(state: RosterState) -> Text {
  match state {
    :usable(names) => "usable {listed(names)}"
    :no_majority => "no majority"
    :in_doubt(doubts) => "waiting for the outcome of {doubts.map(id => label(id)).join(" and ")}"
    :not_ready => "not ready"
  }
}

fn describe_commit(district: District, commit: Commit) -> Text {
  var parts = commit.operations.map(operation => {
    "{operation.kind.name} {district.roster(operation.roster).name} {listed(operation.names)}"
  })

  if commit.declined_for is not none { parts.push("declined") }
  "{label(commit.try_id)} in view {commit.view_number}: {parts.join("; ")}"
}
