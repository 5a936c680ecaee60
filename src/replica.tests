import ./district { Votes }
import ./fixtures { math, roster_with, servers, view_of }
import ./operations { Action }

// Server 0's copy of a roster that's on three servers.
fn copy_in(view: View) -> Replica { Replica(ServerId(0), roster_with([1, 1, 1]), view) }

fn report_of(server: Int, view_number: Int, version: Int, name: Str) -> Report {
  Report { server: ServerId(server), view_number, content: Content { version, names: [name] } }
}

test "a copy is usable once every copy in the view has reported, and holds the newest" {
  var replica = copy_in(view_of(4, [0, 1, 2, 9]))
  replica.refresh_from(report_of(1, 4, 2, "Cy"))
  replica.refresh_from(report_of(2, 4, 1, "Bo"))
  replica.refresh_from(report_of(2, 4, 1, "Bo"))
  expect replica.status == :refreshing and replica.awaited_reports == servers([0])

  replica.refresh_from(report_of(0, 4, 0, "Ana"))
  expect replica.status == :usable and replica.content == Content { version: 2, names: ["Cy"] }
}

test "a copy isn't refreshed in a view with no majority" {
  var replica = copy_in(view_of(4, [0, 8, 9]))
  replica.refresh_from(report_of(0, 4, 0, "Ana"))
  expect replica.status == :no_majority and replica.awaited_reports == []
}

test "a new view needs a new refresh, and reports from other views don't count" {
  var replica = copy_in(view_of(4, [0, 1]))
  for server in 0..2 { replica.refresh_from(report_of(server, 4, 0, "Ana")) }
  expect replica.status == :usable

  replica.enter(view_of(7, [0, 1]))
  for server in 0..2 {
    replica.refresh_from(report_of(server, each(4, 10), 5, "Bo"))
  }

  expect replica.awaited_reports == servers([0, 1]) and replica.content.names == ["Ana"]
}

test "a copy that was behind says so once, when it's usable, even if that's in a later view" {
  var replica = copy_in(view_of(4, [0, 1]))
  expect not replica.refresh_from(report_of(1, 4, 1, "Bo"))

  for number in [7, 10] {
    replica.enter(view_of(number, [0, 1]))
    expect not replica.refresh_from(report_of(0, number, 1, "Bo"))
    expect replica.refresh_from(report_of(1, number, 1, "Bo")) == (number == 7)
  }
}

test "a copy reports only for the view that it's in" {
  replica = copy_in(view_of(4, [0, 1]))
  expect replica.report(4) == report_of(0, 4, 0, "Ana")
  expect replica.report(1) is none and replica.report(7) is none
}

const first = TryId { transaction_number: 1, home: ServerId(1) }
const second = TryId { transaction_number: 2, home: ServerId(1) }

fn usable_copy() -> Replica {
  var replica = copy_in(view_of(4, [0, 1]))
  for server in 0..2 { replica.refresh_from(report_of(server, 4, 0, "Ana")) }
  replica
}

fn request(try_id: TryId, action: Action, position: Int = 0) -> Request {
  Request { try_id, view_number: 4, position, roster: math, action }
}

fn Replica.names_read_by(edit self, try_id: TryId) -> Names? {
  :done(operation) = @perform(request(try_id, :read)) else return none
  operation.names
}

test "a copy isn't read before its refresh, or for another view" {
  var stale = copy_in(view_of(4, [0, 1])), fresh = usable_copy()
  expect stale.perform(request(first, :read)) == :not_ready
  expect fresh.perform(Request { ..request(first, :read), view_number: 1 }) == :not_ready
  expect fresh.names_read_by(first) == ["Ana"]
}

test "readers share a copy, and keep a writer out until they end" {
  var replica = usable_copy()
  expect replica.names_read_by(first) == ["Ana"] and replica.names_read_by(second) == ["Ana"]
  expect replica.perform(request(first, :write(["Bo"]))) == :locked_by([second])
  replica.finish(second, :committed)
  expect replica.perform(request(first, :write(["Bo"]))) is :done(_)
}

const third = TryId { transaction_number: 3, home: ServerId(1) }

test "while a writer waits, an earlier reader gets in and a later one doesn't" {
  var replica = usable_copy()
  _ = replica.perform(request(third, :read))
  expect replica.perform(request(second, :write(["Bo"]))) == :locked_by([third])
  replica.finish(third, :aborted)
  expect replica.perform(request(TryId { ..third, try_number: 2 }, :read)) == :held_back
  expect replica.names_read_by(first) == ["Ana"]
}

test "while a reader waits, a later reader gets in and a later writer doesn't" {
  var replica = usable_copy()
  _ = replica.perform(request(first, :write(["Bo"])))
  expect replica.perform(request(second, :read)) == :locked_by([first])
  replica.finish(first, :aborted)
  expect replica.perform(request(third, :write(["Cy"]))) == :held_back
  expect replica.names_read_by(TryId { ..third, transaction_number: 4 }) is none
  replica.finish(third, :aborted)
  expect replica.names_read_by(TryId { ..third, transaction_number: 4 }) == ["Ana"]
}

// The copy is free, and the second try is in line to write it.
fn awaited_copy() -> Replica {
  var replica = usable_copy()
  _ = replica.perform(request(first, :read))
  _ = replica.perform(request(second, :write(["Bo"])))
  replica.finish(first, :committed)
  replica
}

test "a place in line ends with its turn, its outcome or its view" {
  var replica = awaited_copy()
  expect replica.line.places.size == 1
  match each(0..3) {
    0 => expect replica.perform(request(second, :write(["Bo"]))) is :done(_)
    1 => replica.finish(second, :aborted)
    else => replica.enter(view_of(7, [0, 1]))
  }

  expect replica.line.places == []
}

test "a try isn't held back by a place that its earlier try left behind" {
  var replica = awaited_copy()
  expect replica.names_read_by(TryId { ..second, try_number: 2 }) == ["Ana"]
}

test "a place lasts while its request keeps coming, and for five ticks more" {
  var replica = usable_copy()
  _ = replica.perform(request(first, :read))
  for _ in 0..3 {
    _ = replica.perform(request(second, :write(["Bo"])))
    for _ in 0..5 { replica.tick() }
    expect replica.perform(request(third, :read)) == :held_back
  }

  replica.tick()
  expect replica.names_read_by(third) == ["Ana"]
}

// Asks on each tick, and returns the first answer that isn't the same as at first.
fn Replica.ask_until_changed(edit self, asked: Request) -> (Int, Answer)? {
  at_first = @perform(asked)
  for ticks in 1..=100 {
    @tick()
    answer = @perform(asked)
    if answer != at_first { return (ticks, answer) }
  }

  none
}

test "after 90 ticks in line, a try gives way to one that took the copy meanwhile" {
  var replica = usable_copy()
  waiting = request(third, each(Action.read, :write(["Cy"])))
  _ = replica.perform(request(first, :write(["Bo"])))
  _ = replica.perform(waiting)
  replica.finish(first, :aborted)
  _ = replica.perform(request(second, :write(["Di"])))
  expect replica.ask_until_changed(waiting) == (90, :give_way(second))
}

test "a try doesn't give way to a holder that was there before it, however much that one does" {
  var replica = usable_copy()
  (waiting, action) = (request(third, :write(["Cy"])), each(Action.read, :write(["Bo"])))
  _ = replica.perform(request(first, action))
  _ = replica.perform(waiting)
  _ = replica.perform(request(first, action, position: 1))
  expect replica.ask_until_changed(waiting) is none
}

test "only its own try sees a write before it commits" {
  var replica = usable_copy()
  _ = replica.perform(request(first, :write(["Bo"])))
  expect replica.names_read_by(first) == ["Bo"]
  expect replica.perform(request(second, :read)) == :locked_by([first])

  expect replica.prepare(first) and not replica.prepare(second)
  outcome = each(Outcome.all)
  replica.finish(first, outcome)
  expect replica.names_read_by(second) == [if outcome == :committed { "Bo" } else { "Ana" }]
}

test "a late write doesn't undo the try's next one" {
  var replica = usable_copy()
  _ = replica.perform(request(first, :write(["Cy"]), position: 1))
  _ = replica.perform(request(first, :write(["Bo"]), position: 0))
  expect replica.names_read_by(first) == ["Cy"]
}

test "a copy that has voted answers its write again, but takes no further one" {
  var replica = usable_copy()
  _ = replica.perform(request(first, :write(["Bo"])))
  expect replica.prepare(first)
  expect replica.perform(request(first, :write(["Bo"]))) is :done(_)
  expect replica.perform(request(first, :write(["Cy"]), position: 1)) == :already_voted
  expect replica.names_read_by(first) == ["Bo"]
}

test "a new view drops a write that isn't prepared, and then it can't be" {
  var replica = usable_copy()
  _ = replica.perform(request(first, :write(["Bo"])))
  expect replica.report(4) is not none
  expect replica.enter(view_of(7, [0, 2])) == first
  expect not replica.prepare(first) and replica.lock_holders() == []
}

test "a prepared write outlasts its view, and holds up the refresh until its outcome is known" {
  var replica = usable_copy()
  _ = replica.perform(request(first, :write(["Bo"])))
  expect replica.prepare(first)
  replica.enter(view_of(7, [0, 2]))
  replica.refresh_from(report_of(2, 7, 1, "Bo"))
  expect replica.doubt() == first and replica.report(7) is none

  replica.finish(first, :committed)
  expect replica.doubt() is none and replica.report(7) == report_of(0, 7, 1, "Bo")
}

test "a refresh among thousands of copies doesn't search all of them for each report" {
  count = 4_000
  view = View { number: 4, members: district.server_ids(count) }
  var replica = Replica(ServerId(0), roster_with(List.filled(count, Votes(1))), view)
  for server in 0..count { replica.refresh_from(report_of(server, 4, 0, "Ana")) }
  expect replica.status == :usable
}
