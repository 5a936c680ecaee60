// The rules that each school server follows. It learns of the others only through messages, and of
// time only through ticks.
part facts/server

import ./district { District, ServerId }
import ./facts { Fact, adds_only, any_states, states }
import ./membership { Membership }
import ./messages { HomeMessage, Message, Outbox, commits_in, ended_in, ends_each_once }
import ./operations { Commit, Outcome, TryId }
import ./store { Store }
import ./transaction { Steps }
import ./tries { CopyId, Try }

pub type Server {
  pub readonly district: Frozen<District>,
  pub readonly membership: Membership,
  pub readonly store: Store,
  pub readonly running: List<Try> = [],
  pub readonly finished: ProofOnly<List<Try>> = proof_only([]),  // all that ran here
}
  // The copies are always in the view that the server has agreed to.
  claim @store.view == @membership.view
  claim @store.me == @membership.me and @store.district == @district

  // Each try is run just once, here, and stays as it was when it ended.
  claim every running in @running {
    running.district == @district and running.id.home == @membership.me
  }
  claim every done in @finished {
    done.district == @district
      and done.id.home == @membership.me
      and done.phase is :ended(_)
      and @store.outcome_of(done.id) is not none
  }
  claim every at in 0..@running.size {
    every earlier in 0..at { @running[earlier].id != @running[at].id }
  }
  claim every done in @finished {
    (every other in @running { other.id != done.id })
      and every other in @finished { other.id != done.id or identical(other, done) }
  }
  claim @membership.server_count() == @district.servers.size
  claim every method {
    @membership.me == old @membership.me and @district == old @district
  }

pub fn Server.new(me: ServerId, district: Frozen<District>) -> Server {
  proved require 0 <= Int(me) < district.servers.size
  claim result.membership.me == me and result.district == district and result.running.is_empty()
  claim every fact: Fact {
    if result.vouches_for(fact) { fact is :proposed(_) | :applied(_, _, _) | :reported(_, _) }
  }

  claim every fact: Fact {
    if result.relies_on(fact) { result.vouches_for(fact) }
  }

  membership = Membership(me, district.servers.size)
  Server { district, membership, store: Store(me, district, membership.view) }
}

// Starts a try here. Each has to have a new id, or an earlier one's outcome would count for it.
pub fn Server.begin(
  edit self,
  transaction_number: Int,
  try_number: Int,
  steps: Steps,
  edit out: Outbox,
) {
  claim @announces(out, old self, old out)
  claim @accounts_for_tries(out, old self, old out, TryId {
    transaction_number,
    home: @membership.me,
    try_number,
  })

  claim @follows(out, old self, old out, _ => false)

  id = TryId { transaction_number, home: @membership.me, try_number }
  is_repeat = @store.outcome_of(id) is not none or @running.any(other => other.id == id)
  if is_repeat { panic("a server was given the same try twice") }

  started = Try(id, steps, @membership.view, @district)
  send_requests(started, edit out)
  @running.push(started)
  @announce_endings(edit out)
}

pub fn Server.tick(edit self, edit out: Outbox) {
  claim @announces(out, old self, old out)
  claim @accounts_for_tries(out, old self, old out, none)
  claim @follows(out, old self, old out, _ => false)

  for outgoing in @membership.tick() { out.send(outgoing.to, :membership(outgoing.message)) }
  @store.tick(edit out)
  prove adds_only(
    @membership.me,
    out.envelopes,
    old out.envelopes,
    fact => fact is :proposed(view) and @membership.has_proposed(view),
  )

  spec sent = out.envelopes
  for edit running in @running {
    invariant adds_only(
      @membership.me,
      out.envelopes,
      sent,
      fact => @running.any(other => other.vouches_for(fact)),
    )

    running.tick()
    send_requests(running, edit out)
  }

  @announce_endings(edit out)
}

pub fn Server.receive(edit self, from: ServerId, message: Message, edit out: Outbox) {
  claim @announces(out, old self, old out)
  claim @accounts_for_tries(out, old self, old out, none)
  claim @follows(out, old self, old out, fact => states(from, @membership.me, message, fact))

  match message {
    :membership(news) => @follow_view(from, news, edit out)
    :for_copy(roster, request) => @store.receive(from, roster, request, edit out)
    :for_home(id, answer) => @advance(id, from, answer, edit out)
    :ask_outcome(id, roster) => if @store.outcome_of(id) is some(outcome) {
      out.send(from, :for_copy(roster, :outcome(id, outcome)))
    }
  }
}

fn Server.follow_view(edit self, from: ServerId, news: membership.Message, edit out: Outbox) {
  claim @announces(out, old self, old out)
  claim @accounts_for_tries(out, old self, old out, none)
  claim @follows(
    out,
    old self,
    old out,
    fact => states(from, @membership.me, :membership(news), fact),
  )

  replies = @membership.receive(from, news)
  for outgoing in replies { out.send(outgoing.to, :membership(outgoing.message)) }
  if @membership.view.number == @store.view.number { return }

  out.events.push(:entered(@membership.view))
  @store.enter(@membership.view, edit out)
  for edit running in @running { running.abort(:view_changed) }
  @announce_endings(edit out)
}

fn Server.advance(edit self, id: TryId, from: ServerId, answer: HomeMessage, edit out: Outbox) {
  claim @announces(out, old self, old out)
  claim @accounts_for_tries(out, old self, old out, none)
  claim @follows(
    out,
    old self,
    old out,
    fact => states(from, @membership.me, :for_home(id, answer), fact),
  )

  edit running = @running.first_where(candidate => candidate.id == id) else return
  match answer {
    :done(position, operation) => if running.acknowledge(from, position, operation, @district) {
      send_requests(running, edit out)
    }
    :vote(roster) => running.count_vote(CopyId { server: from, roster })
    :give_way(earlier) => running.abort(:gave_way(earlier))
  }

  prove if (old self).has_announced_all() {
    every other in @running { other.id == id or other.commit() is none }
  }

  prove if (old self).has_announced_all() {
    @running.count(other => other.commit() is not none) <= 1
  }

  prove if (old self).has_announced_all() { @running.filter_map(other => other.commit()).size <= 1 }
  prove every commit: Commit {
    if (old self).has_announced_all() {
      @running.filter_map(other => other.commit()).has(commit)
        == (@vouches_for(:committed(commit)) and not (old self).vouches_for(:committed(commit)))
    }
  }

  @announce_endings(edit out)
}

// Asks each copy that the try is still waiting for.
fn send_requests(running: Try, edit out: Outbox) {
  claim identical(out.events, old out.events)
  claim every from: ServerId {
    adds_only(from, out.envelopes, old out.envelopes, fact => running.vouches_for(fact))
  }

  match running.phase {
    :performing(request, awaiting) => for server in awaiting {
      out.send(server, :for_copy(request.roster, :perform(request)))
    }
    :voting(awaiting) => for voter in awaiting {
      out.send(voter.server, :for_copy(voter.roster, :prepare(running.id)))
    }
    :between_steps | :ended(_) => {}
  }
}

// The outcome is sent just once. A copy that misses it will ask, so it's kept in the store.
fn Server.announce_endings(edit self, edit out: Outbox) {
  claim @has_announced_all() and identical(@store.replicas, old @store.replicas)
  claim every fact: Fact { @vouches_for(fact) == (old self).vouches_for(fact) }
  claim commits_in(out.events)
    == commits_in(old out.events) + (old @running).filter_map(running => running.commit())
  claim @accounts_for_tries(out, old self, old out, none)
  claim @follows(out, old self, old out, _ => false)

  for at, running in @running {
    invariant if ended_in(old out.events).is_empty() {
      ends_each_once(out.events) and every id: TryId {
        ended_in(out.events).has(id)
          == any other in @running[..at] { other.id == id and other.phase is :ended(_) }
      }
    }

    invariant @store.follows(old @store, fact => @running.any(other => other.vouches_for(fact)))
    invariant adds_only(
      @membership.me,
      out.envelopes,
      old out.envelopes,
      fact => @running.any(other => other.vouches_for(fact)),
    )

    :ended(ending) = running.phase else continue
    outcome = if ending is :committed(_) { Outcome.committed } else { Outcome.aborted }
    @store.record(running.id, outcome)
    for locked in running.locked {
      out.send(locked.server, :for_copy(locked.roster, :outcome(running.id, outcome)))
    }

    out.events.push(:ended(running.id, ending))
  }

  @finished = proof_only(@finished + @running.filter(running => running.phase is :ended(_)))
  @running.retain(running => running.phase is not :ended(_))
  prove every fact: Fact { @vouches_for(fact) == (old self).vouches_for(fact) }
  prove every fact: Fact {
    if @relies_on(fact) { (old self).relies_on(fact) or (old self).vouches_for(fact) }
  }
}
