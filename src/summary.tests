import ./scenario

fn summary_of(text: Str, seed: u64) -> Summary {
  parsed = scenario.parse(text)
  summarize(parsed.district, simulation.play(parsed, seed))
}

fn Summary.states(self) -> List<List<RosterState>> { @groups.map(group => group.rosters) }

test "each group gets the rosters that it has most of the votes for" (seed: u64) {
  text = """
    servers a b c d
    roster math on a b c: Ana
    roster art on a b d=3: Bo
    roster even on a c
    roster own on d
    at 0 split a b | c d
    """
  expect summary_of(text, seed).states() == [
    [:usable(["Ana"]), :no_majority, :no_majority, :no_majority],
    [:no_majority, :usable(["Bo"]), :no_majority, :usable([])],
  ]
}

// The home has no copy. It's cut off at each moment of its write, from before it to well after.
fn cut_off_home(at_ms: Int) -> Text {
  "servers a b c\nroster math on b c: Ana\nat 50 on a: write math Bo\nat {at_ms} split a\n"
}

test "a split during a commit leaves the old roster, the new one, or a doubt" {
  var seen = Set<Text>()
  for at_ms in 50..80 {
    for seed in 0..5 {
      summary = summary_of(cut_off_home(at_ms), u64(seed))
      has_committed = not summary.history.commits.is_empty()
      state = summary.groups[1].rosters[0]
      if state is :usable(names) {
        expect names == [if has_committed { "Bo" } else { "Ana" }]
      }

      if state is not :usable(_) { expect state is :in_doubt([TransactionId { number: 1, .. }]) }
      seen.add("{state is :usable(_)} {has_committed}")
    }
  }

  expect seen.size == 4  // It may be usable or in doubt, after either outcome.
}

test "healing ends every doubt" (seed: u64) {
  for at_ms in 50..70 {
    summary = summary_of(cut_off_home(at_ms) + "at 500 heal", seed)
    name = if summary.history.commits.is_empty() { "Ana" } else { "Bo" }
    expect summary.groups[0].rosters[0] is :usable(names) and names == [name]
  }
}
