// Puts committed transactions in a serial order, and checks it by running them on single copies.
import ./district { Names, RosterId }
import ./operations { Commit, Operation }

pub type SerialHistory {
  pub readonly commits: List<Commit>,
  pub readonly rosters: Map<RosterId, Names>,  // what each roster says at the end
}

// What a lone copy of the roster says after these operations.
pub spec fn latest(
  initial: Map<RosterId, Names>,
  operations: [Operation],
  roster: RosterId,
) -> Names? {
  last = operations.last() else return initial.get(roster)
  if last.kind == :write and last.roster == roster { return last.names }
  latest(initial, operations[..operations.size - 1], roster)
}

pub spec fn reads_see_latest(initial: Map<RosterId, Names>, operations: [Operation]) -> Bool {
  every at, operation in operations {
    if operation.kind == :read {
      latest(initial, operations[..at], operation.roster) == operation.names
    }
  }
}

// Returns the rosters after the operations, or none if a read would have seen something else.
fn replay(initial: Map<RosterId, Names>, operations: [Operation]) -> Map<RosterId, Names>? {
  claim (result is not none) == reads_see_latest(initial, operations)
  claim if result is some(rosters) {
    every roster: RosterId { rosters.get(roster) == latest(initial, operations, roster) }
  }

  var rosters = copy initial
  for at, operation in operations {
    invariant every roster: RosterId {
      rosters.get(roster) == latest(initial, operations[..at], roster)
    }

    match operation.kind {
      :read => if rosters.get(operation.roster) != operation.names { return none }
      :write => rosters[operation.roster] = operation.names
    }
  }

  rosters
}

// Takes the commits in the order that they happened, and returns none if the protocol went wrong.
//
// Within a view, locks make the order of the commits a serial one. A view sees all that earlier
// views ever commit, and nothing of later ones, so the views go in order of their numbers.
pub fn serial_history(initial: Map<RosterId, Names>, commits: [Commit]) -> SerialHistory? {
  // Rule 4: the history has just these transactions, and running them in turn changes no read.
  claim if result is some(history) {
    operations = history.commits.flat_map(commit => commit.operations)
    is_permutation(history.commits, commits)
      and reads_see_latest(initial, operations)
      and every roster: RosterId {
        history.rosters.get(roster) == latest(initial, operations, roster)
      }
  }

  // Earlier views come first, and within a view, the transactions that committed first.
  claim if result is some(history) {
    (every later in 0..history.commits.size {
      every earlier in 0..later {
        history.commits[earlier].view_number <= history.commits[later].view_number
      }
    }) and keeps_ties(history.commits, commits, (one, other) => one.view_number < other.view_number)
  }

  ordered = commits.sorted_by(commit => commit.view_number)
  rosters = try replay(initial, ordered.flat_map(commit => commit.operations))
  SerialHistory { commits: ordered, rosters }
}
