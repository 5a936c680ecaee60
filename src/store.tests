import ./fixtures { math, roster_with, view_of }
import ./messages { Envelope }

const home = ServerId(2)
const first = TryId { transaction_number: 1, home }
const second = TryId { transaction_number: 2, home }

fn Store.handle(edit self, message: CopyMessage) -> ignorable Outbox {
  var out = Outbox {}
  @receive(home, math, message, edit out)
  out
}

// Server 0's store, whose copy has a majority by itself, and is refreshed for view 4.
fn refreshed_store() -> Store {
  district = District { servers: ["a", "b", "c"], rosters: [roster_with([2, 1])] }
  var store = Store(ServerId(0), district, view_of(4, [0, 2]))
  store.handle(:report(store.replicas[math].report(4) else panic("nothing is prepared")))
  store
}

fn write_by(try_id: TryId) -> CopyMessage {
  :perform(Request { try_id, view_number: 4, position: 0, roster: math, action: :write(["Bo"]) })
}

test "a higher number waits for a lower one" {
  var store = refreshed_store()
  store.handle(write_by(first))
  expect store.handle(write_by(second)) == Outbox {}
}

test "a higher number is told to give way to a lower one" {
  var store = refreshed_store()
  store.handle(write_by(second))
  expect store.handle(write_by(first)).envelopes
    == [Envelope { to: home, message: :for_home(second, :give_way(first)) }]
}

test "every try ranks by its transaction's number" {
  var store = refreshed_store()
  (first_again, second_again) =
    (TryId { ..first, try_number: 9 }, TryId { ..second, try_number: 2 })
  store.handle(write_by(second_again))
  expect store.handle(write_by(second)) == Outbox {}
  expect store.handle(write_by(first_again)).envelopes
    == [Envelope { to: home, message: :for_home(second_again, :give_way(first_again)) }]
}

test "a try waits for its earlier try's lock, and that one's late messages leave it alone" {
  var store = refreshed_store()
  again = TryId { ..first, try_number: 2 }
  store.handle(write_by(first))
  expect store.handle(write_by(again)) == Outbox {}

  store.handle(:outcome(first, :aborted))
  store.handle(write_by(again))
  for late in [write_by(first), :prepare(first), :outcome(first, :aborted)] {
    expect store.handle(late) == Outbox {}
  }

  expect store.replicas[math].lock_holders() == [again] and not store.replicas[math].is_prepared()
}

test "a copy is free again soon after a waiting try falls silent, with no message about it" {
  var store = refreshed_store(), out = Outbox {}
  third = TryId { transaction_number: 3, home }
  store.handle(write_by(first))
  store.handle(write_by(second))
  store.handle(:outcome(first, :aborted))
  expect store.handle(write_by(third)) == Outbox {}

  for _ in 0..6 { store.tick(edit out) }
  expect out == Outbox {}
  expect store.handle(write_by(third)).envelopes
    is [Envelope { message: :for_home(_, :done(_, _)), .. }]
}

test "a write is applied once, even if all of its messages come again" {
  var store = refreshed_store()
  for _ in 0..2 {
    store.handle(write_by(first))
    store.handle(:prepare(first))
    store.handle(:outcome(first, :committed))
  }

  expect store.replicas[math].content.version == 1
}

test "a write that's dropped before its vote is known to have aborted" {
  var store = refreshed_store(), out = Outbox {}
  store.handle(write_by(first))
  store.enter(view_of(7, [0, 1]), edit out)
  expect store.outcome_of(first) == :aborted and store.handle(:prepare(first)) == Outbox {}
}

test "a copy that's in doubt asks everyone in its new view" {
  var store = refreshed_store(), out = Outbox {}
  store.handle(write_by(first))
  store.handle(:prepare(first))
  store.enter(view_of(7, [0, 1]), edit out)
  expect out.events == [:in_doubt(math, first)] and store.outcome_of(first) is none
  expect out.envelopes.has(Envelope { to: ServerId(1), message: :ask_outcome(first, math) })
  expect store.handle(:outcome(first, :aborted)).events == [:out_of_doubt(math, first, :aborted)]
}
