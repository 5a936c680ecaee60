// Puts committed transactions in a serial order, and checks it by running them on single copies.
part proofs/ordering

import ./district { District, Names, RosterId }
import ./operations { Commit, Operation, last_written }

pub type SerialHistory {
  pub readonly commits: List<Commit>,
  pub readonly rosters: Map<RosterId, Names>,  // what each roster says at the end
}

// What a lone copy of the roster says after these operations.
pub spec fn latest(
  initial: Map<RosterId, Names>,
  operations: [Operation],
  roster: RosterId,
) -> Names? {
  last = operations.last() else return initial.get(roster)
  if last.kind == :write and last.roster == roster { return last.names }
  latest(initial, operations[..operations.size - 1], roster)
}

pub spec fn reads_see_latest(initial: Map<RosterId, Names>, operations: [Operation]) -> Bool {
  every at, operation in operations {
    if operation.kind == :read {
      latest(initial, operations[..at], operation.roster) == operation.names
    }
  }
}

// What a roster says after those of the commits that are from this view or an earlier one.
pub spec fn as_of(
  district: District,
  commits: [Commit],
  view_number: Int,
  roster: RosterId,
) -> Names? {
  last = commits.last_where(
    commit => commit.view_number <= view_number and commit.written(roster) is not none
  )
  last?.written(roster) else district.rosters.get(Int(roster))?.initial
}

// A commit can go after the earlier ones of its own view, and before any of a later view. Its reads
// are right for that place, and it writes no roster that those later views have used.
pub spec fn fits_among(district: District, earlier: [Commit], commit: Commit) -> Bool {
  (every position, operation in commit.operations {
    if operation.kind == :read {
      own = last_written(commit.operations[..position], operation.roster)
      (own else as_of(district, earlier, commit.view_number, operation.roster)) == operation.names
    }
  })
    and every other in earlier {
      every operation in other.operations {
        other.view_number <= commit.view_number or commit.written(operation.roster) is none
      }
    }
}

// Takes the commits in the order that they happened.
pub spec fn is_serializable(district: District, commits: [Commit]) -> Bool {
  (every at, commit in commits { fits_among(district, commits[..at], commit) })
    and every at in 0..commits.size {
      every earlier in 0..at { commits[earlier].try_id != commits[at].try_id }
    }
}

// Earlier views come first, and within a view, the transactions that committed first.
spec fn is_in_view_order(ordered: [Commit], commits: [Commit]) -> Bool {
  (every later in 0..ordered.size {
    every earlier in 0..later { ordered[earlier].view_number <= ordered[later].view_number }
  }) and keeps_ties(ordered, commits, (one, other) => one.view_number < other.view_number)
}

pub spec fn starts_as(initial: Map<RosterId, Names>, district: District) -> Bool {
  every roster: RosterId {
    initial.get(roster) == district.rosters.get(Int(roster))?.initial
  }
}

// Returns the rosters after the operations, or none if a read would have seen something else.
fn replay(initial: Map<RosterId, Names>, operations: [Operation]) -> Map<RosterId, Names>? {
  claim (result is not none) == reads_see_latest(initial, operations)
  claim if result is some(rosters) {
    every roster: RosterId { rosters.get(roster) == latest(initial, operations, roster) }
  }

  var rosters = copy initial
  for at, operation in operations {
    invariant every roster: RosterId {
      rosters.get(roster) == latest(initial, operations[..at], roster)
    }

    match operation.kind {
      :read => if rosters.get(operation.roster) != operation.names { return none }
      :write => rosters[operation.roster] = operation.names
    }
  }

  rosters
}

// Takes the commits in the order that they happened, and returns none if the protocol went wrong.
//
// Within a view, locks make the order of the commits a serial one. A view sees all that earlier
// views ever commit, and nothing of later ones, so the views go in order of their numbers.
pub fn serial_history(initial: Map<RosterId, Names>, commits: [Commit]) -> SerialHistory? {
  // Rule 4 of NOTES.md: the history has just these transactions, and running them in turn changes
  // no read.
  claim if result is some(history) {
    operations = history.commits.flat_map(commit => commit.operations)
    is_permutation(history.commits, commits)
      and reads_see_latest(initial, operations)
      and every roster: RosterId {
        history.rosters.get(roster) == latest(initial, operations, roster)
      }
  }

  claim if result is some(history) { is_in_view_order(history.commits, commits) }
  claim every district: District {
    if starts_as(initial, district) and is_serializable(district, commits) { result is not none }
  }

  ordered = commits.sorted_by(commit => commit.view_number)
  prove every district: District {
    if starts_as(initial, district) and is_serializable(district, commits) {
      reads_see_latest(initial, operations_of(ordered))
    }
  } by {
    commits_replay(initial, district, commits, ordered, ordered.size)
  }

  rosters = try replay(initial, ordered.flat_map(commit => commit.operations))
  SerialHistory { commits: ordered, rosters }
}
