// All of one server's copies, and the messages that they send and answer.
part facts/store

import ./district { District, RosterId, ServerId }
import ./facts { Fact, adds_only, states }
import ./membership { View }
import ./messages { CopyMessage, Outbox, commits_in, ended_in }
import ./operations { Outcome, Request, TryId }
import ./replica { Replica }

pub type Store {
  pub readonly view: View,
  pub readonly replicas: Map<RosterId, Replica>,
  outcomes: Map<TryId, Outcome> = Map(),  // of every try that's known to have ended
  has_lines: Bool = false,                // if not, a tick needn't visit each copy's line
  pub readonly me: ProofOnly<ServerId>,
  pub readonly district: ProofOnly<District>,
}
  // Each copy is this server's, of the roster that it's filed under, and none is missing.
  claim every id, replica in @replicas {
    replica.server == @me
      and @district.rosters.get(Int(id)) == replica.roster
      and replica.roster.holders.any(holder => holder.server == @me)
  }
  claim every index, roster in @district.rosters {
    if roster.holders.any(holder => holder.server == @me) { @replicas.has(RosterId(index)) }
  }
  claim every method {
    @me == old @me
      and @district == old @district
      and every id, _ in old @outcomes { @outcomes.has(id) }
  }

  // No copy stays behind in an earlier view.
  claim every _, replica in @replicas { replica.view == @view }

  // No line is overlooked.
  claim @has_lines or every _, replica in @replicas { replica.line.places.is_empty() }

  // The store knows of every try that a copy is done with, and so never runs one again.
  claim every _, replica in @replicas {
    every id, _ in replica.diary.outcomes { @outcomes.has(id) }
  }

pub fn Store.new(me: ServerId, district: District, view: View) -> Store {
  claim result.view == view and result.me == me and result.district == district
  claim every index, roster in district.rosters {
    result.replicas.has(RosterId(index)) == roster.holders.any(holder => holder.server == me)
  }

  claim every fact: Fact {
    if result.vouches_for(fact) { fact is :applied(_, _, _) | :reported(_, _) }
  }

  claim every fact: Fact {
    if result.relies_on(fact) { result.vouches_for(fact) }
  }

  var replicas = Map<RosterId, Replica>()
  for index, roster in district.rosters {
    if roster.holders.any(holder => holder.server == me) {
      replicas[RosterId(index)] = Replica(me, roster, view)
    }
  }

  Store { view, replicas, me: proof_only(me), district: proof_only(district) }
}

pub fn Store.enter(edit self, view: View, edit out: Outbox) {
  proved require view.number > @view.number
  claim @view == view
  claim @follows(old self, _ => false)
  claim commits_in(out.events) == commits_in(old out.events)
  claim ended_in(out.events) == ended_in(old out.events)
  claim adds_only(@me, out.envelopes, old out.envelopes, _ => false)

  @view = view
  for roster, edit replica in @replicas {
    if replica.enter(view) is some(dropped) { @outcomes[dropped] = :aborted }
    if replica.doubt() is some(try_id) { out.events.push(:in_doubt(roster, try_id)) }
  }

  @ask_for_what_is_missing(edit out)
}

pub fn Store.tick(edit self, edit out: Outbox) {
  claim @view == old @view and identical(out.events, old out.events)
  claim @follows(old self, _ => false)
  claim adds_only(@me, out.envelopes, old out.envelopes, _ => false)

  if @has_lines {
    for _, edit replica in @replicas { replica.tick() }
    @has_lines = @replicas.any((_, replica) => not replica.line.places.is_empty())
  }

  @ask_for_what_is_missing(edit out)
}

// Has each copy ask for the reports and the outcomes that it's waiting for.
fn Store.ask_for_what_is_missing(self, edit out: Outbox) {
  claim adds_only(@me, out.envelopes, old out.envelopes, _ => false)

  for roster, replica in @replicas {
    // No other copy awaits reports, and a tick is quicker if it doesn't look.
    if replica.status == :refreshing {
      for server in replica.awaited_reports {
        out.send(server, :for_copy(roster, :ask_report(@view.number)))
      }
    }

    // The home of a doubtful try may be out of reach, but anyone else may know its outcome.
    if replica.doubt() is some(try_id) {
      for member in @view.members { out.send(member, :ask_outcome(try_id, roster)) }
    } else {
      for holder in replica.lock_holders() { out.send(holder.home, :ask_outcome(holder, roster)) }
    }
  }
}

pub fn Store.outcome_of(self, try_id: TryId) -> Outcome? { @outcomes.get(try_id) }

pub fn Store.record(edit self, try_id: TryId, outcome: Outcome) {
  claim @view == old @view
    and identical(@replicas, old @replicas)
    and @outcome_of(try_id) == outcome
  claim @follows(old self, fact => fact == :ended(try_id, outcome))

  @outcomes[try_id] = outcome
}

pub fn Store.receive(
  edit self,
  from: ServerId,
  roster: RosterId,
  message: CopyMessage,
  edit out: Outbox,
) {
  claim @view == old @view
  claim commits_in(out.events) == commits_in(old out.events)
  claim ended_in(out.events) == ended_in(old out.events)
  claim @follows(old self, fact => states(from, @me, :for_copy(roster, message), fact))
  claim adds_only(
    @me,
    out.envelopes,
    old out.envelopes,
    fact => @vouches_for(fact)
      or (old self).relies_on(fact)
      or states(from, @me, :for_copy(roster, message), fact),
  )

  // A copy is called refreshed only when it's usable, and with the roster that it then holds.
  claim every event in out.events {
    if event is :caught_up(id, names) and not (old out.events).has(event) {
      @replicas.get(id) is some(fresh) and fresh.status == :usable and fresh.content.names == names
    }
  }

  edit replica = @replicas.get(roster) else panic("only a roster's holders get messages about it")
  match message {
    :ask_report(view_number) => if replica.report(view_number) is some(report) {
      out.send(from, :for_copy(roster, :report(report)))
    }
    :report(report) => if replica.refresh_from(report) {
      out.events.push(:caught_up(roster, replica.content.names))
    }

    // A request that comes after its try's outcome could apply a write for a second time.
    :perform(request) => if not @outcomes.has(request.try_id) {
      perform(edit replica, request, edit out)
      if not replica.line.places.is_empty() { @has_lines = true }
    }
    :prepare(try_id) => if replica.prepare(try_id) {
      out.send(try_id.home, :for_home(try_id, :vote(roster)))
    }
    :outcome(try_id, outcome) => {
      if replica.doubt() == try_id { out.events.push(:out_of_doubt(roster, try_id, outcome)) }

      @outcomes[try_id] = outcome
      replica.finish(try_id, outcome)
    }
  }
}

// A request that has to wait gets no answer, and its home sends it again, until it's done or has
// let others go first for so long that it's told to give way. So that two tries never wait for each
// other, a holder with a higher number is told to give way at once ("wound-wait"). Every try has
// its transaction's number, so a transaction doesn't lose its rank by being tried again.
fn perform(edit replica: Replica, request: Request, edit out: Outbox) {
  proved require not replica.diary.outcomes.has(request.try_id)
  claim replica.view == old replica.view and replica.diary.outcomes == old replica.diary.outcomes
  claim replica.server == old replica.server and replica.roster == old replica.roster
  claim every roster: RosterId {
    replica.follows(
      old replica,
      roster,
      fact => roster != request.roster or fact == :requested(replica.server, request),
    )
  }

  claim adds_only(
    replica.server,
    out.envelopes,
    old out.envelopes,
    fact => replica.vouches_for(request.roster, fact),
  )

  asker = request.try_id
  match replica.perform(request) {
    :done(operation) => out.send(asker.home, :for_home(asker, :done(request.position, operation)))
    :not_ready | :already_voted | :held_back => {}
    :give_way(earlier) => out.send(asker.home, :for_home(asker, :give_way(earlier)))
    :locked_by(holders) => for holder in holders {
      if holder.transaction_number > asker.transaction_number {
        out.send(holder.home, :for_home(holder, :give_way(asker)))
      }
    }
  }
}
