// A slow, plain model of which aborts are fair, for rule 11 of NOTES.md, and the busy scenarios
// that are held to it.
import ../fixtures { play_text }
import ../generator { busy_rosters }
import ../scenario { Scenario }
import ../simulation { Entry }
import ../transaction { Step }
import ./runs { steps_of }

// Whether the two want the same roster, and one of them writes it.
fn are_rivals(one: [Step], other: [Step]) -> Bool {
  one.any(mine => other.any(theirs => {
    mine.roster == theirs.roster
      and [mine, theirs].any(step => step.change is :write(_) | :add(_) | :remove(_))
  }))
}

// Expects that each abort is for a rival with a lower number. A try that waited too long has to
// have had one running almost to the end, as it takes only a few ticks to get a copy from the
// others.
fn expect_only_fair_aborts(parsed: Scenario, timeline: [Entry]) {
  var running_until = Map<Int, Int>()  // by number
  for entry in timeline {
    if entry.happening is :began(id, _) { running_until[id.transaction_number] = Int.max_value() }
    :seen(_, :ended(id, ending)) = entry.happening else continue
    running_until[id.transaction_number] = entry.at_ms
    :aborted(reason) = ending else continue
    suspects: List<Int> = match reason {
      :gave_way(other) => [other.transaction_number]
      :timed_out => running_until.keys().filter(number => running_until[number] > entry.at_ms - 50)
      :view_changed | :no_majority(_) => []
    }

    expect suspects.any(number => {
      number < id.transaction_number
        and are_rivals(steps_of(parsed, number), steps_of(parsed, id.transaction_number))
    })
  }
}

test "with no split or fault, a try aborts only if a lower number was in its way" (seed: u64) {
  parsed = scenario.parse(busy_rosters(seed, each(5, 40, 120), each("", " until 3000")))
  expect_only_fair_aborts(parsed, simulation.play(parsed, seed).timeline)
}

test "letting others go first is never counted as waiting too long" (seed: u64) {
  timeline = play_text(busy_rosters(seed, 150, each("", " until 9000000")), seed).timeline
  expect not timeline.any(entry => entry.happening is :seen(_, :ended(_, :aborted(:timed_out))))
}
