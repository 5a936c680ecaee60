import random
import ./fixtures { lone_server, math_in_doubt, play_text, servers, three_copies }
import ./tries { AbortReason }

fn Run.committed(self) -> List<Int> { @commits.map(commit => commit.try_id.transaction_number) }

fn Run.abort_reasons(self) -> List<AbortReason> {
  @timeline.filter_map(entry => {
    :seen(_, :ended(_, :aborted(reason))) = entry.happening else return none
    reason
  })
}

test "with no orders, nothing happens" {
  run = play_text(three_copies)
  expect run.timeline == [] and run.groups == [servers([0, 1, 2])]
}

test "a split aborts the try that it interrupts, and the majority goes on" (seed: u64) {
  run = play_text(
    three_copies + "at 50 on a: add math Bo\nat 51 split c\nat 300 on a: add math Cy",
    seed,
  )
  expect run.abort_reasons() == [:view_changed] and run.committed() == [2]
  expect run.commits[0].operations[1].names == ["Ana", "Cy"]
}

test "after a heal, the server that was cut off reads what it missed" (seed: u64) {
  lines = "at 0 split c\nat 200 on a: write math Bo\nat 300 heal\nat 400 on c: read math"
  run = play_text(three_copies + lines, seed)
  expect run.committed() == [1, 2] and run.commits[1].operations[0].names == ["Bo"]
}

test "a time far in the future takes no time to reach" {
  run = play_text(three_copies + "at 0 split c\nat 70000000000000000 on a: read math")
  expect run.committed() == [1] and run.commits[0].operations[0].names == ["Ana"]
}

const seven_servers = "servers a b c d e f g\nroster math on a b c: Ana\n"

test "a time far in the future is reached even if losses keep changing the views" {
  text = seven_servers + "network lose 97%\nat 70000000000000000 on a: read math"
  expect play_text(text).abort_reasons() is [:no_majority(_)]
}

test "however bad the network, a long wait ends, and its timeline covers less than a minute" (
  faults: Faults,
  seed: u64,
) {
  lines = "at 0 split a\nat 86400000 on b: read math"
  run = play(Scenario { ..scenario.parse(seven_servers + lines), faults }, seed)

  // Only whole ticks are skipped.
  expect run.timeline.all(entry => entry.at_ms < 60_000 or entry.at_ms > 86_400_000 - tick_ms)
}

const ten_servers = "servers a b c d e f g h i j\nroster math on a f g: Ana\n"

test "an hour after a split on a lossy network, the minority can't still read" {
  text = ten_servers + "network lose 70%\nat 400 split a b c d e\nat 3600000 on a: read math"
  run = play_text(text)
  expect run.committed() == [] and run.abort_reasons() is [:no_majority(_)]
}

test "a wait is cut short if losses and delays keep the views from forming" {
  lines = "network lose 70% repeat 28% delay 84%\nat 400 split a b c d e\nat 3600000 heal"
  run = play_text(ten_servers + lines, 7)
  expect run.timeline.has(Entry { at_ms: 30_400, happening: :wait_cut_short })
}

test "after a long wait no view reaches across a split, or else the timeline warns of it" (
  seed: u64,
) {
  // Views are slowest to form at middling losses, which a generated Faults seldom has.
  var rng = random.new(seed)
  faults = Faults { lose: rng.below(101), repeat: rng.below(101), delay: rng.below(101) }
  lines = "at 400 split a b c d e\nat 3600000 split a b c d e"
  run = play(Scenario { ..scenario.parse(ten_servers + lines), faults }, seed)

  waited = run.timeline.filter(entry => entry.at_ms < 3_600_000)
  if waited.last() is some(Entry { at_ms, happening: :wait_cut_short }) {
    expect at_ms == 400 + longest_wait_ms
    return
  }

  // Each server has entered a view that's all on one side.
  for server in server_ids(10) {
    expect waited.any(entry => {
      entry.happening is :seen(at, :entered(view))
        and at == server
        and run.groups.any(group => view.members.all(member => group.has(member)))
    })
  }
}

test "a network that loses everything leaves each server alone, until the faults stop" {
  run = play_text(three_copies + "network lose 100%\nat 200 on a: read math")
  expect run.abort_reasons() is [:no_majority(_)]
  expect run.servers.all(server => server.membership.view.members == servers([0, 1, 2]))
}

test "the same seed gives the same run" (seed: u64) {
  lines = "network lose 30% repeat 10% delay 10%\nat 9 on a: add math Bo\nat 9 on b: add math Cy"
  text = three_copies + lines
  expect play_text(text, seed).timeline == play_text(text, seed).timeline
}

// Returns when each of a transaction's tries began.
fn Run.tries_of(self, number: Int) -> List<Int> {
  @timeline.filter_map(entry => {
    if entry.happening is :began(id, _) and id.transaction_number == number {
      entry.at_ms
    } else {
      none
    }
  })
}

fn Run.gave_up_at(self, number: Int) -> Int? {
  @timeline.first_where(entry => entry.happening == :gave_up(number))?.at_ms
}

// T1 leaves math in doubt, so each of T2's tries waits for a second and aborts.
fn play_in_doubt(deadline: Int, lines: Str = "") -> Run {
  play_text(math_in_doubt + "at 200 on east until {deadline}: add math Cy\n{lines}")
}

// Returns when T2's tries began, and when it gave up.
fn times_in_doubt(deadline: Int) -> (List<Int>, Int?) {
  run = play_in_doubt(deadline)
  (run.tries_of(2), run.gave_up_at(2))
}

test times_in_doubt {
  201  => ([200], 1200)
  1200 => ([200], 1200)
  1201 => ([200], 1201)
  1250 => ([200], 1250)
  1251 => ([200, 1250], 2250)
}

test "a transaction gives up as its 100th try aborts" {
  run = play_in_doubt(9_999_999_999_999)
  expect run.tries_of(2) == List.filled_by(100, index => 200 + 1050 * index)
  expect run.gave_up_at(2) == 105_150 and run.results[2] == :failed(:timed_out)
}

test "the 100th try is the last, even if it had no majority" {
  splits = List.filled_by(
    120,
    index => "at {index * 1000} split a{if index % 2 == 0 { "" } else { " d" }}\n",
  )
  text = "servers a b c d\nroster math on a b c\nat 500 on a until 999999: read math\n"
  run = play_text(text + splits.join(""))
  expect run.tries_of(1).size == 100 and run.gave_up_at(1) == run.tries_of(1).last()
}

test "a try that's running at its deadline can still commit" {
  run = play_text(three_copies + "at 50 on a until 51: add math Bo")
  expect run.results[1] == :committed and run.gave_up_at(1) is none
}

test "a failure has its last try's reason" {
  run = play_in_doubt(9_000, "at 1500 split east")
  expect run.abort_reasons() is [:timed_out, :view_changed, :no_majority(_)]
  expect run.results[2] is :failed(:no_majority(_)) and run.gave_up_at(2) == 9_000
}

test "the faults go on while a transaction is between tries" {
  run = play_text(
    three_copies + "network lose 1%\nat 0 split a\nat 300 on a until 3600007: read math"
  )
  expect run.timeline.has(Entry { at_ms: 3_600_007, happening: :faults_stopped })
}

// Returns when waits were cut short, among a hundred deadlines that are this far apart.
fn waits_cut_short(network_line: Str, gap_ms: Int) -> List<Int> {
  lines = List.filled_by(100, index => "at 200 on a until {(index + 1) * gap_ms}: read math\n")
  run = play_text(three_copies + "{network_line}\nat 0 split a\n{lines.join("")}")
  expect run.gave_up_at(100) == 100 * gap_ms
  run.timeline.filter(entry => entry.happening == :wait_cut_short).map(entry => entry.at_ms)
}

test "giving up doesn't make settled servers look unsettled" {
  expect waits_cut_short("", each(400, 3_600_000)) == []
}

test "servers that can't settle get 30 seconds before each distant deadline" {
  expect waits_cut_short("network lose 100%", 3_600_000)
    == List.filled_by(100, index => max(200, index * 3_600_000) + 30_000)
}

test "a try goes before an `at` line of the same time" {
  timeline = play_in_doubt(9_000, "at 1250 heal").timeline.filter(entry => entry.at_ms == 1250)
  expect timeline.map(entry => entry.happening) is [:began(_, _), :split(_)]
}

// Each of the writers holds math while it does this many reads of art.
fn play_slow_writers(count: Int, reads: Int, until: Str) -> Run {
  line = "at 50 on a{until}: write math Bo{"; read art".repeat(reads)}\n"
  play_text(lone_server + line.repeat(count))
}

test "a backlog loses nothing, even if it takes longer to clear than 100 waits do" {
  run = play_slow_writers(160, 400, " until 9000000")
  expect run.commits.size == 160
}

test "those that wait a second for the same holder have waited too long" {
  run = play_slow_writers(4, 600, "")
  expect run.committed() == [1] and run.abort_reasons() == [:timed_out, :timed_out, :timed_out]
}
