// How servers agree on a view.
//
// Every server sends heartbeats. The first server of those that it can hear is their leader. When
// the leader's view is out of date, it invites everyone that it hears to a view with a higher
// number. Once all have accepted, it enters that view, and its heartbeats tell the rest to follow.
import ./district { ServerId, server_ids }

// A server counts as unreachable after this many ticks without a word from it.
const silence_limit = 6

pub data View { number: Int, members: List<ServerId> }

pub type Message =
  | heartbeat(view_number: Int, highest_number: Int)
  | invite(View)
  | accept(view_number: Int)

pub data Outgoing { to: ServerId, message: Message }

// A view that this server has invited others to, and the members that have accepted so far.
type Proposal { view: View, accepted_by: List<ServerId> = [] }

pub type Membership {
  pub readonly me: ServerId,
  pub readonly view: View,
  pub readonly accepted: View,  // the latest invitation that this server accepted
  highest_number: Int,          // the highest view number that it has heard of
  proposal: Proposal? = none,
  patience: List<Int>,  // for each server, the ticks left until it counts as unreachable
  proposed: ProofOnly<List<View>> = proof_only([]),  // every view that it has led
}
  claim @view.number <= @accepted.number

  // A leader uses only its own numbers, and none for two different views.
  claim 0 <= Int(@me) < @patience.size and @highest_number >= 1
  claim every view in @proposed {
    1 < view.number <= @highest_number and (view.number - 1).floor_mod(@patience.size) == Int(@me)
  }
  claim every one in @proposed {
    every other in @proposed { one.number != other.number or one == other }
  }
  claim if @proposal is some(proposal) { @proposed.has(proposal.view) }
  claim every method {
    @me == old @me
      and @patience.size == old @patience.size
      and (old @proposed).is_prefix_of(@proposed)
  }

pub spec fn Membership.server_count(self) -> Int { @patience.size }

// Every server counts as having proposed the first view.
pub spec fn Membership.has_proposed(self, view: View) -> Bool {
  is_first =
    view.number == 1 and view.members == range_list(0, @patience.size).map(at => ServerId(at))
  is_first or @proposed.has(view)
}

pub proof fn one_view_for_each_number(
  leader: Membership,
  one: View,
  rival: Membership,
  other: View,
) {
  require leader.has_proposed(one), rival.has_proposed(other), one.number == other.number
  require leader.server_count() == rival.server_count()
  require leader.me != rival.me or identical(leader, rival)
  claim one == other
}

// The whole district starts out in view 1.
pub fn first_view(server_count: Size) -> View {
  View { number: 1, members: server_ids(server_count) }
}

pub fn Membership.new(me: ServerId, server_count: Size) -> Membership {
  proved require 0 <= Int(me) < server_count

  view = first_view(server_count)
  patience = List.filled(server_count, silence_limit)
  Membership { me, view, accepted: view, highest_number: 1, patience }
}

// Returns the leader's next view number above `highest`. The servers take turns at the numbers, so
// two leaders that can't hear each other never choose the same one.
fn next_view_number(highest: Int, leader: ServerId, server_count: Size) -> Int {
  require 0 <= Int(leader) < server_count
  claim highest < result <= highest + server_count
  claim (result - 1).floor_mod(server_count) == Int(leader)

  highest + 1 + (Int(leader) - highest).floor_mod(server_count)
}

fn Membership.reachable(self) -> List<ServerId> {
  server_ids(@patience.size).filter(server => server == @me or @patience[Int(server)] > 0)
}

fn Membership.heartbeats(self, servers: [ServerId]) -> List<Outgoing> {
  message = Message.heartbeat(@view.number, @highest_number)
  servers.filter(server => server != @me).map(to => Outgoing { to, message })
}

// Lets one tick pass, and returns what to send. Anything that went unanswered is sent again.
pub fn Membership.tick(edit self) -> List<Outgoing> {
  claim @view == old @view and @accepted == old @accepted
  claim every outgoing in result {
    if outgoing.message is :invite(view) { @has_proposed(view) }
  }

  for edit ticks_left in @patience {
    if ticks_left > 0 { ticks_left -= 1 }
  }

  reachable = @reachable()
  if reachable[0] != @me {
    @proposal = none
  } else if @needs_new_view(reachable) {
    @highest_number = next_view_number(@highest_number, @me, @patience.size)
    view = View { number: @highest_number, members: reachable }
    @proposed = proof_only(@proposed + [view])
    @proposal = Proposal { view }
  }

  @heartbeats(server_ids(@patience.size)) + @invitations()
}

fn Membership.needs_new_view(self, reachable: [ServerId]) -> Bool {
  latest = if @proposal is some(proposal) { proposal.view } else { @view }
  latest.members != reachable or latest.number < @highest_number
}

fn Membership.invitations(self) -> List<Outgoing> {
  proposal = @proposal else return []
  proposal.view.members
    .filter(member => not proposal.accepted_by.has(member))
    .map(to => Outgoing { to, message: :invite(proposal.view) })
}

// Handles a message, and returns what to send.
pub fn Membership.receive(edit self, from: ServerId, message: Message) -> List<Outgoing> {
  // A server only moves to a later view, and only to one whose invitation it has accepted.
  claim @view == old @view or (@view == old @accepted and @view.number > old @view.number)
  claim @accepted == old @accepted or message == :invite(@accepted)
  claim every outgoing in result { outgoing.message is not :invite(_) }

  @patience[Int(from)] = silence_limit
  match message {
    :heartbeat(view_number, highest_number) => {
      @highest_number = max(@highest_number, highest_number)
      @enter(view_number)
      []
    }
    :invite(view) => @consider(from, view)
    :accept(view_number) => @count_acceptance(from, view_number)
  }
}

// Enters the view with this number, which all of its members are known to have accepted.
fn Membership.enter(edit self, number: Int) {
  if number == @accepted.number and number > @view.number { @view = @accepted }
}

// A server accepts a view only if it can hear every member itself.
fn Membership.consider(edit self, leader: ServerId, view: View) -> List<Outgoing> {
  reachable = @reachable()
  if view.number > @accepted.number and view.members.all(member => reachable.has(member)) {
    @accepted = view
    @highest_number = max(@highest_number, view.number)
  }

  if view.number != @accepted.number { return [] }
  [Outgoing { to: leader, message: :accept(view.number) }]
}

fn Membership.count_acceptance(edit self, from: ServerId, view_number: Int) -> List<Outgoing> {
  // A leader enters its view only once every member has accepted it.
  claim if @view != old @view {
    old @proposal is some(proposed)
      and proposed.view.number == @view.number
      and proposed.view.members.all(member => member == from or proposed.accepted_by.has(member))
  }

  edit proposal = @proposal else return []
  if proposal.view.number != view_number { return [] }
  proposal.accepted_by.push_unique(from)
  if not proposal.view.members.all(member => proposal.accepted_by.has(member)) { return [] }

  @proposal = none
  @enter(view_number)
  @heartbeats(@view.members)
}
