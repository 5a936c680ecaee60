// What a server vouches for and relies on. facts.stet explains those words.
part of server

pub spec fn Server.vouches_for(self, fact: Fact) -> Bool {
  opaque
  (fact is :proposed(view) and @membership.has_proposed(view))
    or @store.vouches_for(fact)
    or (any running in @running { running.vouches_for(fact) })
    or any done in @finished { done.vouches_for(fact) }
}

pub spec fn Server.relies_on(self, fact: Fact) -> Bool {
  opaque
  fact == :proposed(@membership.view)
    or fact == :proposed(@membership.accepted)
    or @store.relies_on(fact)
    or (any running in @running { running.relies_on(fact) })
    or any done in @finished { done.relies_on(fact) }
}

// The server takes back nothing that it vouched for. It relies on and sends only what it vouches
// for, has been told, or was relying on or sending already. It answers a read from a copy's current
// state, and takes an answer only while it's waiting for that one.
pub spec fn Server.follows(
  self,
  out: Outbox,
  before: Server,
  out_before: Outbox,
  is_told: fn(Fact) -> Bool,
) -> Bool {
  me = @membership.me
  (every fact: Fact {
    if before.vouches_for(fact) { @vouches_for(fact) }
  })
    and (every fact: Fact {
      if @vouches_for(fact) and not before.vouches_for(fact) {
        @store.is_current(fact)
          and if fact is :performed(id, position, operation) and operation.kind == :read {
            is_told(:answered(id, position, operation))
              and not before.vouches_for(:moved_past(id, position))
          }
      }
    })
    and every fact: Fact {
      if @relies_on(fact) or any_states(me, out.envelopes, fact) {
        @vouches_for(fact)
          or is_told(fact)
          or before.relies_on(fact)
          or any_states(me, out_before.envelopes, fact)
      }
    }
}

pub spec fn Server.has_announced_all(self) -> Bool {
  every running in @running { running.phase is not :ended(_) }
}

// A step commits at most one try, tells of just that one, and then changes no copy.
pub spec fn Server.announces(self, out: Outbox, before: Server, out_before: Outbox) -> Bool {
  commits = commits_in(out.events)
  if before.has_announced_all() and commits_in(out_before.events).is_empty() {
    @has_announced_all()
      and commits.size <= 1
      and (commits.is_empty() or identical(@store.replicas, before.store.replicas))
      and every commit: Commit {
        commits.has(commit)
          == (@vouches_for(:committed(commit)) and not before.vouches_for(:committed(commit)))
      }
  } else {
    true
  }
}

pub spec fn Server.runs(self, id: TryId) -> Bool {
  any running in @running { running.id == id }
}

// Each try that was running or has just begun is either still running or is told of as ended.
pub spec fn Server.accounts_for_tries(
  self,
  out: Outbox,
  before: Server,
  out_before: Outbox,
  begun: TryId?,
) -> Bool {
  ended = ended_in(out.events)
  if ended_in(out_before.events).is_empty() {
    ends_each_once(out.events) and every id: TryId {
      (@runs(id) or ended.has(id)) == (before.runs(id) or begun == id)
        and not (@runs(id) and ended.has(id))
    }
  } else {
    true
  }
}
