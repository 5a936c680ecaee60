// What servers send to each other, and what they tell whoever is watching.
//
// The network may lose, repeat or reorder any message, so every question is asked again on each
// tick until it's answered, and it's safe to answer one twice.
import ./district { Names, RosterId, ServerId }
import ./facts { Fact, any_states, states }
import ./membership { View }
import ./operations { Commit, Operation, Outcome, Request, TryId }
import ./replica { Report }
import ./tries { AbortReason, Ending }

pub type Message =
  | membership(membership.Message)
  | for_copy(RosterId, CopyMessage)
  | for_home(TryId, HomeMessage)
  | ask_outcome(TryId, RosterId)  // from a copy that the try has locked

pub type CopyMessage =
  | ask_report(view_number: Int)
  | report(Report)
  | perform(Request)
  | prepare(TryId)
  | outcome(TryId, Outcome)

pub type HomeMessage = done(position: Int, Operation) | vote(RosterId) | give_way(to: TryId)

pub data Envelope { to: ServerId, message: Message }
pub data Packet { from: ServerId, to: ServerId, message: Message }

pub spec fn Envelope.sent_by(self, from: ServerId) -> Packet {
  Packet { from, to: @to, message: @message }
}

pub type Event =
  | entered(View)
  | caught_up(RosterId, Names)
  | in_doubt(RosterId, TryId)
  | out_of_doubt(RosterId, TryId, Outcome)
  | ended(TryId, Ending)

pub data Outbox { envelopes: List<Envelope> = [], events: List<Event> = [] }

pub spec fn commits_in(events: [Event]) -> [Commit] {
  events.filter_map(event => if event is :ended(_, :committed(commit)) { commit } else { none })
}

pub data Abort { try_id: TryId, reason: AbortReason }

pub spec fn aborts_in(events: [Event]) -> [Abort] {
  events.filter_map(event => {
    if event is :ended(try_id, :aborted(reason)) { Abort { try_id, reason } } else { none }
  })
}

pub spec fn ended_in(events: [Event]) -> [TryId] {
  events.filter_map(event => if event is :ended(id, _) { id } else { none })
}

// No try ends twice, and a commit is told of under its own try's id.
pub spec fn ends_each_once(events: [Event]) -> Bool {
  ended = ended_in(events)
  (every at in 0..ended.size {
    every earlier in 0..at { ended[earlier] != ended[at] }
  })
    and every event in events {
      if event is :ended(id, :committed(commit)) { commit.try_id == id }
    }
}

pub fn Outbox.send(edit self, to: ServerId, take message: Message) {
  claim every from: ServerId {
    every fact: Fact {
      any_states(from, @envelopes, fact)
        == (any_states(from, old @envelopes, fact) or states(from, to, message, fact))
    }
  }

  @envelopes.push(Envelope { to, message })
}
