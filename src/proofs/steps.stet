// Why no step leaves a server relying on something untrue.
part of cluster

spec fn Input.states(self, to: ServerId, fact: Fact) -> Bool {
  self is :receive(from, message) and states(from, to, message, fact)
}

spec fn keeps_truths(before: [Server], after: [Server]) -> Bool {
  every fact: Fact {
    if is_true(fact, before) { is_true(fact, after) }
  }
}

// One server has taken an input that states only what's true, and the others are as they were.
spec fn is_step(
  before: [Server],
  after: [Server],
  id: ServerId,
  input: Input,
  out: Outbox,
) -> Bool {
  at = Int(id)
  0 <= at < before.size
    and after.size == before.size
    and after[at].membership.me == id
    and (every other in 0..before.size { other == at or identical(after[other], before[other]) })
    and after[at].follows(out, before[at], Outbox {}, fact => input.states(id, fact))
    and after[at].announces(out, before[at], Outbox {})
    and every fact: Fact {
      if input.states(id, fact) { is_true(fact, before) }
    }
}

proof fn step_keeps_truth(
  before: [Server],
  after: [Server],
  id: ServerId,
  input: Input,
  out: Outbox,
) {
  require is_step(before, after, id, input, out), relies_on_truth(before)
  claim keeps_truths(before, after), relies_on_truth(after)
  claim every envelope in out.envelopes {
    every fact: Fact {
      if states(id, envelope.to, envelope.message, fact) { is_true(fact, after) }
    }
  }
}
