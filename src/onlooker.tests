import ./fixtures { math_in_doubt, play_text, servers, three_copies }
import ./operations { TryId }
import ./simulation { Entry, Run }

// Returns the first roster's state in each section.
fn Run.shown(self) -> List<RosterState> { @snapshots.map(snapshot => snapshot.rosters[0]) }

fn shows(first_ms: Int, last_ms: Int) -> Text {
  List.filled_by(last_ms - first_ms + 1, index => "at {first_ms + index} show\n").join("")
}

test "shows take their turns among the lines of their own time" {
  run = play_text(three_copies + "at 90 show\nat 90 split a\nat 90 show\nat 90 heal\nat 90 show")
  expect run.snapshots.map(snapshot => snapshot.group)
    == [servers([0, 1, 2]), servers([0]), servers([1, 2]), servers([0, 1, 2])]
  expect run.shown() == [:usable(["Ana"]), :no_majority, :not_ready, :usable(["Ana"])]
}

test "a write is listed from the millisecond that it commits, and not before" (seed: u64) {
  run = play_text(three_copies + "at 50 on a: write math Bo\n" + shows(0, 100), seed)
  [_, Entry { at_ms, happening: :seen(_, :ended(_, :committed(_))) }] =
    run.timeline else panic("it commits")
  expect run.shown()
    == List.filled_by(101, now => RosterState.usable([if now < at_ms { "Ana" } else { "Bo" }]))
}

test "after a heal, a roster isn't ready until its last copy is refreshed" (seed: u64) {
  lines = """
    servers a b
    roster math on a=2 b: Ana
    at 0 split a
    at 200 on a: write math Bo
    at 300 heal

    """
  run = play_text(lines + shows(300, 400), seed)
  refreshed = run.timeline.first_where(entry => entry.happening is :seen(_, :caught_up(_, _)))
    else panic("b's copy is behind")
  var states = run.shown()
  expect states[refreshed.at_ms - 301] == :not_ready
  states.dedup()
  expect states == [:not_ready, :usable(["Bo"])]
}

test "a doubt lasts past the heal, until the copies learn the outcome" {
  doubt = TryId { transaction_number: 1, home: servers([0])[0] }
  var states = play_text(math_in_doubt + "at 900 heal\n" + shows(900, 999)).shown()
  states.dedup()
  expect states == [:in_doubt([doubt]), :not_ready, :usable(["Bo"])]
}

test "a show doesn't put off cutting a wait short, and sees the servers as they were left" {
  lines = "network lose 100%\nat 20000 show\nat 50003 show\nat 90000 heal\nat 999999 show"
  run = play_text(three_copies + lines)
  expect run.timeline.filter(entry => entry.happening == :wait_cut_short)
    == [Entry { at_ms: 30_000, happening: :wait_cut_short }]
  expect run.shown() == [:not_ready, :not_ready, :usable(["Ana"])]
}
