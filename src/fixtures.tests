// Short ways to write the values that several modules' tests need.
import ./district { Holder, Roster, ServerId, Votes }

pub fn servers(numbers: [Size]) -> List<ServerId> { numbers.map(number => ServerId(number)) }

// Returns a roster that lists Ana, and has a copy on each of the first servers, with these votes.
pub fn roster_with(votes: [Votes]) -> Roster {
  holders = List.filled_by(votes.size, at => Holder { server: ServerId(at), votes: votes[at] })
  Roster { name: "math", holders, initial: ["Ana"] }
}
