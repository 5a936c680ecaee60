// What servers take each other's word for. The proofs about several servers are built on these.
//
// A server *vouches for* a fact when its own state makes that true, and then it always will. It
// *relies on* a fact that it was told and has acted on. A message *states* the facts that its
// receiver may come to rely on. cluster.stet proves that each of those has a server that vouches
// for it, and works out the district's rules from there.
import ./district { ServerId }
import ./membership { View }
import ./messages { Envelope, Message }

// A view is proposed by the one leader that may use its number.
pub spec type Fact = proposed(View)

pub spec fn states(_from: ServerId, _to: ServerId, message: Message, fact: Fact) -> Bool {
  match message {
    :membership(:invite(view)) => fact == :proposed(view)
    else => false
  }
}

pub spec fn any_states(from: ServerId, envelopes: [Envelope], fact: Fact) -> Bool {
  opaque
  any envelope in envelopes { states(from, envelope.to, envelope.message, fact) }
}

// The envelopes state nothing more than they did before, except for facts that are backed.
pub spec fn adds_only(
  from: ServerId,
  envelopes: [Envelope],
  before: [Envelope],
  is_backed: fn(Fact) -> Bool,
) -> Bool {
  every fact: Fact {
    if any_states(from, envelopes, fact) { any_states(from, before, fact) or is_backed(fact) }
  }
}
