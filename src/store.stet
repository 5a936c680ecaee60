// All of one server's copies, and the messages that they send and answer.
import ./district { District, RosterId, ServerId }
import ./facts { adds_only }
import ./membership { View }
import ./messages { CopyMessage, Outbox }
import ./operations { Outcome, Request, TransactionId }
import ./replica { Replica }

pub type Store {
  pub readonly view: View,
  pub readonly replicas: Map<RosterId, Replica>,
  outcomes: Map<TransactionId, Outcome> = Map(),  // of every transaction that's known to have ended
}
  // No copy stays behind in an earlier view.
  claim every _, replica in @replicas { replica.view == @view }

  // The store knows of every transaction that a copy is done with, and so never runs one again.
  claim every _, replica in @replicas {
    every id, _ in replica.diary.outcomes { @outcomes.has(id) }
  }

pub fn Store.new(me: ServerId, district: District, view: View) -> Store {
  claim result.view == view

  var replicas = Map<RosterId, Replica>()
  for index, roster in district.rosters {
    if roster.holders.any(holder => holder.server == me) {
      replicas[RosterId(index)] = Replica(me, roster, view)
    }
  }

  Store { view, replicas }
}

pub fn Store.enter(edit self, view: View, edit out: Outbox) {
  proved require view.number > @view.number
  claim @view == view
  claim every sender: ServerId {
    adds_only(sender, out.envelopes, old out.envelopes, _ => false)
  }

  @view = view
  for roster, edit replica in @replicas {
    if replica.enter(view) is some(dropped) { @outcomes[dropped] = :aborted }
    if replica.doubt() is some(transaction) { out.events.push(:in_doubt(roster, transaction)) }
  }

  @ask_for_what_is_missing(edit out)
}

// Has each copy ask for the reports and the outcomes that it's waiting for.
pub fn Store.ask_for_what_is_missing(self, edit out: Outbox) {
  claim every sender: ServerId {
    adds_only(sender, out.envelopes, old out.envelopes, _ => false)
  }

  for roster, replica in @replicas {
    for server in replica.awaited_reports() {
      out.send(server, :for_copy(roster, :ask_report(@view.number)))
    }

    // The home of a doubtful transaction may be out of reach, but anyone else may know its outcome.
    if replica.doubt() is some(transaction) {
      for member in @view.members { out.send(member, :ask_outcome(transaction, roster)) }
    } else {
      for holder in replica.lock_holders() { out.send(holder.home, :ask_outcome(holder, roster)) }
    }
  }
}

pub fn Store.outcome_of(self, transaction: TransactionId) -> Outcome? { @outcomes.get(transaction) }

pub fn Store.record(edit self, transaction: TransactionId, outcome: Outcome) {
  claim @view == old @view

  @outcomes[transaction] = outcome
}

pub fn Store.receive(
  edit self,
  from: ServerId,
  roster: RosterId,
  message: CopyMessage,
  edit out: Outbox,
) {
  claim @view == old @view
  claim every sender: ServerId {
    adds_only(sender, out.envelopes, old out.envelopes, _ => false)
  }

  edit replica = @replicas.get(roster) else panic("only a roster's holders get messages about it")
  match message {
    :ask_report(view_number) => if replica.report(view_number) is some(report) {
      out.send(from, :for_copy(roster, :report(report)))
    }
    :report(report) => {
      version = replica.content.version
      replica.refresh_from(report)
      if replica.content.version > version {
        out.events.push(:caught_up(roster, replica.content.names))
      }
    }

    // A request that comes after its transaction's outcome could apply a write for a second time.
    :perform(request) => if not @outcomes.has(request.transaction) {
      perform(edit replica, request, edit out)
    }
    :prepare(transaction) => if replica.prepare(transaction) {
      out.send(transaction.home, :for_home(transaction, :vote(roster)))
    }
    :outcome(transaction, outcome) => {
      if replica.doubt() == transaction {
        out.events.push(:out_of_doubt(roster, transaction, outcome))
      }

      @outcomes[transaction] = outcome
      replica.finish(transaction, outcome)
    }
  }
}

// A request that has to wait gets no answer, and its home sends it again. So that two transactions
// never wait for each other, the one with the higher number is told to give way ("wound-wait").
fn perform(edit replica: Replica, request: Request, edit out: Outbox) {
  proved require not replica.diary.outcomes.has(request.transaction)
  claim replica.view == old replica.view and replica.diary.outcomes == old replica.diary.outcomes

  asker = request.transaction
  match replica.perform(request) {
    :done(operation) => out.send(asker.home, :for_home(asker, :done(request.position, operation)))
    :not_ready => {}
    :locked_by(holders) => for holder in holders {
      if holder.number > asker.number { out.send(holder.home, :for_home(holder, :give_way(asker))) }
    }
  }
}
