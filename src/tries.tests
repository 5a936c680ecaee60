import ./fixtures { math, roster_with, servers, view_of }
import ./operations { Kind }

fn district() -> District {
  District { servers: ["a", "b", "c", "d"], rosters: [roster_with([1, 1, 1])] }
}

// Begins a try on math, in view 4.
fn begin(home: Int, members: [Size], changes: [Change]) -> Try {
  id = TryId { transaction_number: 1, home: ServerId(home) }
  steps = changes.map(change => Step { roster: math, change })
  Try(id, steps, view_of(4, members), district())
}

fn operation(kind: Kind, names: Names, view_number: Int = 4) -> Operation {
  Operation { view_number, roster: math, kind, names }
}

fn Try.answer(edit self, from: Int, position: Int, done: Operation) -> ignorable Bool {
  @acknowledge(ServerId(from), position, done, district())
}

fn Try.awaits(self, numbers: [Size]) -> Bool {
  @phase is :performing(_, awaiting) and awaiting == servers(numbers)
}

test "a read goes to the home's own copy, or else to one in the view" {
  expect begin(2, [1, 2, 3], [:read]).awaits([2])
  expect begin(3, [1, 2, 3], [:read]).awaits([1])
}

test "a try that only reads commits without a vote" {
  var running = begin(2, [1, 2], [:read])
  expect running.answer(2, 0, operation(:read, ["Ana"]))
  expect running.phase is :ended(:committed(commit))
    and commit.operations == [operation(:read, ["Ana"])]
}

test "an add reads, writes every copy in the view, and commits when they have all voted" {
  var running = begin(2, [1, 2, 3], [:add("Bo")])
  running.answer(2, 0, operation(:read, ["Ana"]))
  expect running.phase is :performing(request, _) and request.action == :write(["Ana", "Bo"])
  expect running.awaits([1, 2])

  for server in [1, 1, 2] { running.answer(server, 1, operation(:write, ["Ana", "Bo"])) }

  for _ in 0..2 {
    running.count_vote(CopyId { server: ServerId(1), roster: math })
  }

  expect running.phase is :voting(_)

  running.count_vote(CopyId { server: ServerId(2), roster: math })
  running.abort(:view_changed)
  expect running.phase is :ended(:committed(commit)) and commit.operations.size == 2
}

test "a try goes on past true conditions" {
  var running = begin(2, [1, 2], [:has("Ana"), :lacks("Bo"), :write(["Bo"])])
  for position in 0..2 { running.answer(2, position, operation(:read, ["Ana"])) }
  expect running.phase is :performing(request, _) and request.action == :write(["Bo"])
}

test "a try is declined at its first false condition, with no vote" {
  var running = begin(2, [1, 2], [:has("Ana"), :lacks("Ana"), :has("Bo"), :write(["Bo"])])
  seen = operation(:read, ["Ana"])
  for position in 0..3 { running.answer(2, position, seen) }
  running.abort(:view_changed)
  expect running.phase is :ended(:committed(commit))
    and commit.operations == [seen, seen]
    and commit.declined_for == Finding { roster: math, name: "Ana", is_listed: true }
}

test "an answer from another view doesn't decline a try" {
  var running = begin(2, [1, 2], [:has("Bo")])
  expect not running.answer(2, 0, operation(:read, ["Ana"], view_number: 7))
  expect running.awaits([2])
}

test "an answer doesn't count if it's from another view, or to an earlier request" {
  var running = begin(2, [1, 2], [:read, :read])
  expect not running.answer(2, 0, operation(:read, ["Bo"], view_number: 7))
  expect running.answer(2, 0, operation(:read, ["Ana"]))
  expect not running.answer(2, 0, operation(:read, ["Ana"]))
}

test "an answer doesn't count if it's to another request, or from a copy that wasn't asked" {
  var running = begin(2, [1, 2], [:write(["Bo"])])
  written = operation(:write, ["Bo"])
  running.answer(1, 0, each(operation(:read, ["Bo"]), operation(:write, ["Cy"]), Operation {
    ..written,
    roster: RosterId(1),
  }))

  running.answer(0, 0, written)
  expect running.awaits([1, 2])

  expect not running.answer(1, 0, written) and running.awaits([2])
  expect running.answer(2, 0, written)
}

test "a try aborts if its view has no majority of a roster" {
  expect begin(2, [2, 3], [:read]).phase == :ended(:aborted(:no_majority(math)))
}

test "a try times out when it has stopped moving on" {
  var running = begin(2, [1, 2], [:read, :read])
  for _ in 1..idle_limit { running.tick() }
  running.answer(2, 0, operation(:read, ["Ana"]))
  for _ in 1..idle_limit { running.tick() }
  expect running.awaits([2])

  running.tick()
  expect running.phase == :ended(:aborted(:timed_out))
}

test names_to_write {
  :add("Bo"), ["Ana"]           => ["Ana", "Bo"]
  :add("Ana"), ["Ana"]          => ["Ana"]
  :remove("Ana"), ["Ana", "Bo"] => ["Bo"]
  :remove("Cy"), ["Ana"]        => ["Ana"]
  :read, ["Ana"]                => none
}
