import ./district { ServerId }
import ./fixtures { math }
import ./operations { Kind, TryId }

fn initial() -> Map<RosterId, Names> { Map.of_pairs([(math, ["Ana"])]) }

fn commit(number: Int, view_number: Int, steps: [(Kind, Str)]) -> Commit {
  done = steps.map(((kind, name)) => Operation { view_number, roster: math, kind, names: [name] })
  Commit(TryId { transaction_number: number, home: ServerId(0) }, view_number, done)
}

fn serial_order(commits: [Commit]) -> List<Int>? {
  history = try serial_history(initial(), commits)
  history.commits.map(each_commit => each_commit.try_id.transaction_number)
}

test "with no commits, the rosters are as they began" {
  expect serial_history(initial(), [])?.rosters == initial()
}

test "within a view, transactions go in the order that they committed" {
  commits = [commit(2, 1, [(:write, "Bo"), (:read, "Bo")]), commit(1, 1, [(:read, "Bo")])]
  expect serial_order(commits) == [2, 1]
}

test "a late read in an old view goes before a newer view's write" {
  commits = [commit(1, 4, [(:write, "Bo")]), commit(2, 1, [(:read, "Ana")])]
  expect serial_order(commits) == [2, 1]
}

test "a stale read in a newer view has no serial history" {
  expect serial_order([commit(1, 1, [(:write, "Bo")]), commit(2, 4, [(:read, "Ana")])]) is none
}

test "a lost update has no serial history" {
  first = commit(1, 1, [(:read, "Ana"), (:write, "Bo")])
  second = commit(2, 1, [(:read, "Ana"), (:write, "Cy")])
  expect serial_order([first, second]) is none
}
