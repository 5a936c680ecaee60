// What every server knows from the start: who has a copy of each roster, and with how many votes.

// Servers and rosters are numbered from 0, in the order that they were declared.
pub type ServerId = distinct Int
pub type RosterId = distinct Int

// What a roster says: the names of its substitutes.
pub type Names = List<Text>

pub type Votes = u32 where it >= 1
pub data Holder { server: ServerId, votes: Votes }
pub data Roster { name: Text, holders: List<Holder>, initial: Names }
pub data District { servers: List<Text>, rosters: List<Roster> }

pub fn server_ids(count: Size) -> List<ServerId> { List.filled_by(count, index => ServerId(index)) }

pub fn District.server_name(self, server: ServerId) -> Str { @servers[Int(server)] }
pub fn District.roster(self, roster: RosterId) -> read Roster { @rosters[Int(roster)] }

// The copies of a roster, which has none if it's not in the district.
pub spec fn District.holders_of(self, roster: RosterId) -> [Holder] {
  if @rosters.get(Int(roster)) is some(found) { found.holders } else { [] }
}

pub fn Roster.total_votes(self) -> Int { @holders.sum(holder => Int(holder.votes)) }

pub fn Roster.votes_in(self, group: [ServerId]) -> Int {
  @holders.sum(holder => if group.has(holder.server) { Int(holder.votes) } else { 0 })
}

// The group's copies outvote all of the other copies together.
pub spec fn outvotes_the_rest(group: [ServerId], holders: [Holder]) -> Bool {
  inside = holders.sum(holder => if group.has(holder.server) { Int(holder.votes) } else { 0 })
  outside = holders.sum(holder => if group.has(holder.server) { 0 } else { Int(holder.votes) })
  inside > outside
}

pub fn Roster.has_majority(self, group: [ServerId]) -> Bool {
  claim result == outvotes_the_rest(group, @holders)

  inside = @votes_in(group)
  inside > @total_votes() - inside
}

// Two groups with no copy in common never both have a majority. `refresh_gets_write`, in
// proofs/writes.stet, goes on from this to show that a refresh can't miss a write.
pub proof fn majorities_share_a_copy(holders: [Holder], one: [ServerId], other: [ServerId]) {
  require outvotes_the_rest(one, holders), outvotes_the_rest(other, holders)
  claim any holder in holders { one.has(holder.server) and other.has(holder.server) }
}

// Returns the servers in the group that have a copy.
pub fn Roster.holders_in(self, group: [ServerId]) -> List<ServerId> {
  claim every server: ServerId {
    result.has(server) == (group.has(server) and any holder in @holders { holder.server == server })
  }

  @holders.map(holder => holder.server).filter(server => group.has(server))
}
