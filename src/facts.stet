// What servers take each other's word for. The proofs about several servers are built on these.
//
// A server *vouches for* a fact when its own state makes that true, and then it always will. It
// *relies on* a fact that it was told and has acted on. A message *states* the facts that its
// receiver may come to rely on. cluster.stet proves that each of those has a server that vouches
// for it, and works out the district's rules from there.
import ./district { Names, RosterId, ServerId }
import ./membership { View }
import ./messages { Envelope, Message }
import ./operations { Commit, Operation, Outcome, Request, TryId }
import ./replica { Content, Report }
import ./tries { CopyId }

pub spec type Fact =
  | proposed(View)                             // by the one leader that may use its number
  | requested(ServerId, Request)               // of that server, by the try's home
  | answered(TryId, position: Int, Operation)  // a read, by some copy
  | locked(TryId, position: Int, Operation)    // the same, from that copy's committed content
  | staged(CopyId, TryId, position: Int)       // that write, or a later one of the try's
  | based_on(CopyId, TryId, version: Int)      // which that try's write would replace
  | voted(CopyId, TryId)
  | performed(TryId, position: Int, Operation)  // as its home has it
  | wrote_before(TryId, position: Int, RosterId, Names?)
  | moved_past(TryId, position: Int)  // or has aborted
  | committed(Commit)
  | ended(TryId, Outcome)  // or, for an abort, can no longer commit
  | applied(RosterId, Content, view_number: Int)  // by some copy, from that view or an earlier one
  | reported(RosterId, Report)  // and it lacks no write that its copy voted for in an earlier view

pub spec fn states(from: ServerId, to: ServerId, message: Message, fact: Fact) -> Bool {
  match message {
    :membership(:invite(view)) => fact == :proposed(view)
    // No server can vouch for everything, so none sends a request to another roster's copy.
    :for_copy(roster, :perform(request)) =>
      roster != request.roster or fact == :requested(to, request)
    :for_copy(_, :outcome(id, outcome)) => fact == :ended(id, outcome)
    :for_copy(roster, :report(report)) => fact == :reported(roster, report)
      or is_applied_by(fact, roster, report.content, report.view_number)
    :for_home(id, :done(position, operation)) => fact == answer(from, id, position, operation)
    :for_home(id, :vote(roster)) => fact == :voted(CopyId { server: from, roster }, id)
    else => false
  }
}

pub spec fn answer(from: ServerId, id: TryId, position: Int, operation: Operation) -> Fact {
  match operation.kind {
    :read => :answered(id, position, operation)
    :write => :staged(CopyId { server: from, roster: operation.roster }, id, position)
  }
}

// The fact follows from the content's having been applied by this view.
pub spec fn is_applied_by(
  fact: Fact,
  roster: RosterId,
  content: Content,
  view_number: Int,
) -> Bool {
  fact is :applied(its_roster, its_content, its_view_number)
    and its_roster == roster
    and its_content == content
    and its_view_number >= view_number
}

pub spec fn any_states(from: ServerId, envelopes: [Envelope], fact: Fact) -> Bool {
  opaque
  any envelope in envelopes { states(from, envelope.to, envelope.message, fact) }
}

// The envelopes state nothing more than they did before, except for facts that are backed.
pub spec fn adds_only(
  from: ServerId,
  envelopes: [Envelope],
  before: [Envelope],
  is_backed: fn(Fact) -> Bool,
) -> Bool {
  every fact: Fact {
    if any_states(from, envelopes, fact) { any_states(from, before, fact) or is_backed(fact) }
  }
}
