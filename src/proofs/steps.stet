// Why no step leaves a server relying on something untrue, and how the lemmas in the other files
// add up to rule 4 of NOTES.md.
part of cluster

pub spec fn is_district(servers: [Server], district: District) -> Bool {
  every at, server in servers {
    Int(server.membership.me) == at and server.district == district
  }
}

spec fn is_true(fact: Fact, servers: [Server]) -> Bool {
  any server in servers { server.vouches_for(fact) }
}

spec fn relies_on_truth(servers: [Server]) -> Bool {
  every server in servers {
    every fact: Fact {
      if server.relies_on(fact) { is_true(fact, servers) }
    }
  }
}

spec fn Input.states(self, to: ServerId, fact: Fact) -> Bool {
  self is :receive(from, message) and states(from, to, message, fact)
}

spec fn keeps_truths(before: [Server], after: [Server]) -> Bool {
  every fact: Fact {
    if is_true(fact, before) { is_true(fact, after) }
  }
}

// One server has taken an input that states only what's true, and the others are as they were.
spec fn is_step(
  before: [Server],
  after: [Server],
  id: ServerId,
  input: Input,
  out: Outbox,
) -> Bool {
  at = Int(id)
  0 <= at < before.size
    and after.size == before.size
    and after[at].membership.me == id
    and (every other in 0..before.size { other == at or identical(after[other], before[other]) })
    and after[at].follows(out, before[at], Outbox {}, fact => input.states(id, fact))
    and after[at].announces(out, before[at], Outbox {})
    and every fact: Fact {
      if input.states(id, fact) { is_true(fact, before) }
    }
}

proof fn step_keeps_truth(
  before: [Server],
  after: [Server],
  id: ServerId,
  input: Input,
  out: Outbox,
) {
  require is_step(before, after, id, input, out), relies_on_truth(before)
  claim keeps_truths(before, after), relies_on_truth(after)
  claim every envelope in out.envelopes {
    every fact: Fact {
      if states(id, envelope.to, envelope.message, fact) { is_true(fact, after) }
    }
  }
}

proof fn step_keeps_rule_4(
  before: [Server],
  after: [Server],
  district: District,
  earlier: [Commit],
  id: ServerId,
  input: Input,
  out: Outbox,
) {
  spec commits = earlier + commits_in(out.events)

  require is_step(before, after, id, input, out), before[Int(id)].has_announced_all()
  require is_up_to(before, district, earlier),
    is_sound(after, district),
    keeps_truths(before, after)
  require lists_commits(earlier, before), has_fair_reads(before), is_serializable(district, earlier)

  claim lists_commits(commits, after), has_right_outcomes(after, commits)
  claim numbers_writes(after, commits), has_fair_reads(after)
  claim is_serializable(district, commits), have_their_writes(after, district, commits)

  step_lists_commits(before, after, district, id, out, earlier)
  outcomes_agree(after, district, commits)
  step_keeps_numbers(before, after, district, earlier)
  step_keeps_reads_fair(before, after, district, id, input, out)
  if commits_in(out.events) is [fresh] {
    // No copy has heard of this commit yet, so each still holds its locks.
    prove every at: CopyId { identical(replica_at(after, at), replica_at(before, at)) }
    commit_takes_next_numbers(after, district, earlier, fresh)
    commit_fits(after, district, earlier, fresh)
  }

  copies_have_their_writes(after, district, commits)
}
