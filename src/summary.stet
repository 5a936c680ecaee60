// Works out what each group can use at the end of a run, and checks it against the serial history.
//
// A panic here means that the protocol has a bug. No scenario should be able to cause one.
import ./cluster { is_district }
import ./district { District, Names, RosterId, ServerId, outvotes_the_rest }
import ./history { SerialHistory, is_serializable, starts_as }
import ./membership { View }
import ./network { Group }
import ./operations { TryId }
import ./replica { Replica }
import ./server { Server }
import ./simulation { Run }

// Only a show can find a roster that's not ready, since the servers have settled by the end.
pub type RosterState = usable(Names) | no_majority | in_doubt(List<TryId>) | not_ready

// It has a state for each of the district's rosters, in order.
pub data GroupState { view: View, rosters: List<RosterState> }

// Only `summarize` can make one, so no report is printed without its checks.
pub type Summary { pub readonly groups: List<GroupState>, pub readonly history: SerialHistory }

// The view has just this group's servers in it, and each of them is in that view.
pub spec fn has_agreed_on(view: View, group: [ServerId], servers: [Server]) -> Bool {
  view.members == group and every member in group {
    servers.get(Int(member)) is some(server) and server.membership.view == view
  }
}

// Each of the group's usable copies says what the serial history leaves in its roster.
spec fn matches_history(group: [ServerId], servers: [Server], serial: SerialHistory) -> Bool {
  every member in group {
    every roster, latest in serial.rosters {
      if servers.get(Int(member))?.store.replicas.get(roster) is some(replica)
          and replica.status == :usable {
        replica.content.names == latest
      }
    }
  }
}

// A roster is called usable only if the group has a majority of its votes, and each of the group's
// copies is usable. A group with a majority is otherwise waiting for a copy that's in doubt.
spec fn describes_rosters(
  states: [RosterState],
  group: [ServerId],
  servers: [Server],
  district: District,
  serial: SerialHistory,
) -> Bool {
  states.size == district.rosters.size and every index, roster in district.rosters {
    id = RosterId(index)
    has_majority = outvotes_the_rest(group, roster.holders)
    match states[index] {
      :no_majority => not has_majority
      :usable(names) => has_majority and serial.rosters.get(id) == names and every member in group {
        if copy_at(servers, member, id) is some(replica) { replica.status == :usable }
      }
      :in_doubt(doubts) => has_majority and not doubts.is_empty() and every doubt in doubts {
        any member in group { copy_at(servers, member, id)?.doubt() == doubt }
      }
      :not_ready => false
    }
  }
}

pub spec fn copy_at(servers: [Server], server: ServerId, roster: RosterId) -> Replica? {
  servers.get(Int(server))?.store.replicas.get(roster)
}

pub fn summarize(district: District, run: Run) -> Summary {
  proved require is_district(run.servers, district)
  claim if is_serializable(district, run.commits) { history.serial_history never returned none }
  claim is_permutation(result.history.commits, run.commits)
  claim result.groups.size == run.groups.size
  claim every at, group in run.groups { has_agreed_on(result.groups[at].view, group, run.servers) }
  claim every group in run.groups { matches_history(group, run.servers, result.history) }
  claim every at, group in run.groups {
    describes_rosters(result.groups[at].rosters, group, run.servers, district, result.history)
  }

  var initial = Map<RosterId, Names>()
  for index, roster in district.rosters { initial[RosterId(index)] = roster.initial }
  prove starts_as(initial, district)
  serial = history.serial_history(initial, run.commits)
    else panic("the committed transactions have no serial history")

  groups = run.groups.map(group => group_state(group, run.servers, district, serial))
  Summary { groups, history: serial }
}

fn group_state(
  group: Group,
  servers: [Server],
  district: District,
  serial: SerialHistory,
) -> GroupState {
  proved require is_district(servers, district)
  claim has_agreed_on(result.view, group, servers), matches_history(group, servers, serial)
  claim describes_rosters(result.rosters, group, servers, district, serial)

  view = servers[Int(group[0])].store.view
  if view.members != group or group.any(member => servers[Int(member)].store.view != view) {
    panic("a group didn't agree on a view of its own")
  }

  rosters = List.filled_by(district.rosters.size, index => {
    roster_state(copies_in(group, servers, RosterId(index)), serial.rosters[RosterId(index)])
  })

  GroupState { view, rosters }
}

pub fn copies_in(group: Group, servers: [Server], roster: RosterId) -> List<Replica> {
  claim every member in group {
    if copy_at(servers, member, roster) is some(replica) {
      any found in result { identical(found, replica) }
    }
  }

  claim every found in result {
    any member in group {
      copy_at(servers, member, roster) is some(replica) and identical(found, replica)
    }
  }

  group.filter_map(member => servers[Int(member)].store.replicas.get(roster))
}

// Takes one group's copies of a roster, and what the serial history leaves in it.
fn roster_state(copies: [Replica], latest: Names) -> RosterState {
  claim if result is :usable(names) {
    names == latest and not copies.is_empty() and every replica in copies {
      replica.status == :usable
        and outvotes_the_rest(replica.view.members, replica.roster.holders)
        and replica.content.names == names
    }
  }

  claim (result is :no_majority) == every replica in copies {
    not outvotes_the_rest(replica.view.members, replica.roster.holders)
  }

  claim every replica in copies {
    if replica.status == :usable { replica.content.names == latest }
  }

  // Only a commit with an unknown outcome keeps a majority from using its roster.
  claim if result is :in_doubt(doubts) {
    not doubts.is_empty() and every id in doubts { copies.any(replica => replica.doubt() == id) }
  }

  if copies.any(replica => replica.status == :usable and replica.content.names != latest) {
    panic("a usable copy differs from the serial history")
  }

  if copies.all(replica => replica.status == :no_majority) { return :no_majority }
  if copies.all(replica => replica.status == :usable) { return :usable(latest) }

  doubts = doubts_of(copies)
  if doubts.is_empty() { panic("a refresh stalled, though no copy is in doubt") }
  :in_doubt(doubts)
}

pub fn doubts_of(copies: [Replica]) -> List<TryId> {
  claim every id: TryId {
    result.has(id) == copies.any(replica => replica.doubt() == id)
  }

  Set.of(copies.filter_map(replica => replica.doubt())).into_list()
}
