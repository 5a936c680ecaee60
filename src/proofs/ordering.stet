// Why commits that each fit among the earlier ones can be replayed in the order of their views.
part of history

pub spec fn operations_of(commits: [Commit]) -> [Operation] {
  commits.flat_map(commit => commit.operations)
}

spec fn place_of(commit: Commit, commits: [Commit]) -> Int { commits.find(commit) else 0 }

// A write goes before another use of its roster just if it committed first, in no later view.
proof fn order_of_write(
  district: District,
  commits: [Commit],
  ordered: [Commit],
  write_at: Int,
  use_at: Int,
  roster: RosterId,
) {
  spec writer = ordered[write_at]
  spec user = ordered[use_at]

  require is_serializable(district, commits), is_in_view_order(ordered, commits)
  require 0 <= write_at < ordered.size, 0 <= use_at < ordered.size
  require writer.written(roster) is not none,
    user.operations.any(operation => operation.roster == roster)

  claim (write_at < use_at)
    == (place_of(writer, commits) < place_of(user, commits)
      and writer.view_number <= user.view_number)

  // This rules out a write from an earlier view that committed after the use.
  prove fits_among(district, commits[..place_of(writer, commits)], writer)
}

proof fn latest_after_more(
  initial: Map<RosterId, Names>,
  first: [Operation],
  more: [Operation],
  roster: RosterId,
) {
  claim latest(initial, first + more, roster)
    == (last_written(more, roster) else latest(initial, first, roster))

  if more.size > 0 {
    latest_after_more(initial, first, more[..more.size - 1], roster)
  }
}

proof fn latest_after_commits(initial: Map<RosterId, Names>, commits: [Commit], roster: RosterId) {
  claim latest(initial, operations_of(commits), roster)
    == (commits.last_where(commit => commit.written(roster) is not none)?.written(roster)
      else initial.get(roster))

  if commits.last() is some(last) {
    rest = commits[..commits.size - 1]
    latest_after_commits(initial, rest, roster)
    latest_after_more(initial, operations_of(rest), last.operations, roster)
  }
}

// The last write before a commit is the same one in both orders.
proof fn same_last_write(
  district: District,
  commits: [Commit],
  ordered: [Commit],
  at: Int,
  roster: RosterId,
) {
  spec user = ordered[at]
  spec earlier = commits[..place_of(user, commits)]

  require is_serializable(district, commits), is_in_view_order(ordered, commits)
  require 0 <= at < ordered.size, user.operations.any(operation => operation.roster == roster)

  claim ordered[..at].last_where(commit => commit.written(roster) is not none)
    == earlier.last_where(
      commit => commit.view_number <= user.view_number and commit.written(roster) is not none
    )

  in_order = ordered[..at].find_last_where(commit => commit.written(roster) is not none)
  in_time = earlier.find_last_where(
    commit => commit.view_number <= user.view_number and commit.written(roster) is not none
  )
  if in_order is some(index) {
    order_of_write(district, commits, ordered, index, at, roster)
  }

  if in_time is some(place) {
    moved_to = place_of(commits[place], ordered)
    order_of_write(district, commits, ordered, moved_to, at, roster)
    if in_order is some(index) {
      order_of_write(district, commits, ordered, moved_to, index, roster)
    }
  }
}

proof fn read_replays(
  initial: Map<RosterId, Names>,
  district: District,
  commits: [Commit],
  ordered: [Commit],
  at: Int,
  position: Int,
) {
  spec operations = ordered[at].operations

  require starts_as(initial, district),
    is_serializable(district, commits),
    is_in_view_order(ordered, commits)
  require 0 <= at < ordered.size, 0 <= position < operations.size

  claim if operations[position].kind == :read {
    latest(
      initial,
      operations_of(ordered[..at]) + operations[..position],
      operations[position].roster,
    ) == operations[position].names
  }

  roster = operations[position].roster
  latest_after_more(initial, operations_of(ordered[..at]), operations[..position], roster)
  latest_after_commits(initial, ordered[..at], roster)
  same_last_write(district, commits, ordered, at, roster)
}

proof fn more_reads_see_latest(
  initial: Map<RosterId, Names>,
  first: [Operation],
  more: [Operation],
) {
  require reads_see_latest(initial, first)
  require every at, operation in more {
    if operation.kind == :read {
      latest(initial, first + more[..at], operation.roster) == operation.names
    }
  }

  claim reads_see_latest(initial, first + more)
}

proof fn commits_replay(
  initial: Map<RosterId, Names>,
  district: District,
  commits: [Commit],
  ordered: [Commit],
  count: Int,
) {
  require starts_as(initial, district),
    is_serializable(district, commits),
    is_in_view_order(ordered, commits)
  require 0 <= count <= ordered.size
  decreases count
  claim reads_see_latest(initial, operations_of(ordered[..count]))

  if count > 0 {
    at = count - 1
    commits_replay(initial, district, commits, ordered, at)
    prove every position, operation in ordered[at].operations {
      if operation.kind == :read {
        latest(
          initial,
          operations_of(ordered[..at]) + ordered[at].operations[..position],
          operation.roster,
        ) == operation.names
      }
    } by {
      read_replays(initial, district, commits, ordered, at, position)
    }

    more_reads_see_latest(initial, operations_of(ordered[..at]), ordered[at].operations)
  }
}

// Until a commit has written anything, it reads what the commits before it left.
pub proof fn first_reads_see_earlier_commits(
  initial: Map<RosterId, Names>,
  serial: [Commit],
  place: Int,
  position: Int,
) {
  spec operations = serial[place].operations
  spec before = operations_of(serial[..place])

  require 0 <= place < serial.size, 0 <= position < operations.size
  require reads_see_latest(initial, operations_of(serial))
  require every at in 0..position + 1 { operations[at].kind == :read }

  claim latest(initial, before, operations[position].roster) == operations[position].names

  latest_after_more(initial, before, operations[..position], operations[position].roster)
}
