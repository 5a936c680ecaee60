// Short ways to write the values and scenarios that several modules' tests need.
import ./district { Holder, Roster, RosterId, ServerId, Votes }
import ./membership { View }
import ./report
import ./scenario { Scenario }
import ./simulation { Run }
import ./summary

pub const math = RosterId(0)

pub fn servers(numbers: [Size]) -> List<ServerId> { numbers.map(number => ServerId(number)) }

pub fn view_of(number: Int, members: [Size]) -> View { View { number, members: servers(members) } }

// Returns a roster that lists Ana, and has a copy on each of the first servers, with these votes.
pub fn roster_with(votes: [Votes]) -> Roster {
  holders = List.filled_by(votes.size, at => Holder { server: ServerId(at), votes: votes[at] })
  Roster { name: "math", holders, initial: ["Ana"] }
}

pub fn play_text(text: Str, seed: u64 = 1) -> Run { simulation.play(scenario.parse(text), seed) }

pub fn printed(parsed: Scenario, run: Run) -> Text {
  checked = summary.summarize(parsed.district, run)
  report.render(parsed.district, run.timeline, run.snapshots, checked)
}

// Each of the scenarios below ends with a newline, so that a test can add its own lines.
pub const three_copies = "servers a b c\nroster math on a b c: Ana\n"

// Every message here takes 1 ms, so a try that has written math holds it for 2 ms more with each
// `read art`.
pub const lone_server = "servers a\nroster math on a\nroster art on a\n"

// Ana is free, and either class may book her.
pub const booking_district = """
  servers north east south
  roster free on north east south: Ana
  roster art on north east south
  roster gym on north east south

  """

// The office has no copy of math. It begins a write at 50 ms, and is cut off at the given time.
pub fn cut_off_office(at_ms: Int) -> Text {
  """
    servers office east west
    roster math on east west: Ana
    at 50 on office: write math Bo
    at {at_ms} split office

    """
}

// With seed 1, the office gets its last vote and commits T1 at 64 ms. A split in that same
// millisecond loses the outcome on its way, which leaves both copies of math in doubt.
pub const math_in_doubt = cut_off_office(64)
