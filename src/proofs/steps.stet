// Why no step leaves a server relying on something untrue.
part of cluster

spec fn Input.states(self, to: ServerId, fact: Fact) -> Bool {
  self is :receive(from, message) and states(from, to, message, fact)
}

spec fn keeps_truths(before: [Server], after: [Server]) -> Bool {
  every fact: Fact {
    if is_true(fact, before) { is_true(fact, after) }
  }
}

proof fn step_keeps_truth(
  before: [Server],
  after: [Server],
  id: ServerId,
  input: Input,
  out: Outbox,
) {
  spec at = Int(id)

  require 0 <= at < before.size, after.size == before.size, after[at].membership.me == id
  require every other in 0..before.size { other == at or identical(after[other], before[other]) }
  require after[at].follows(out, before[at], Outbox {}, fact => input.states(id, fact))
  require relies_on_truth(before),
    every fact: Fact {
      if input.states(id, fact) { is_true(fact, before) }
    }

  claim keeps_truths(before, after), relies_on_truth(after)
  claim every envelope in out.envelopes {
    every fact: Fact {
      if states(id, envelope.to, envelope.message, fact) { is_true(fact, after) }
    }
  }
}
