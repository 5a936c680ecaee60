// Works out what each group can use at the end of a run, and checks it against the serial history.
//
// A panic here means that the protocol has a bug. No scenario should be able to cause one.
import ./district { District, Names, RosterId, ServerId, outvotes_the_rest }
import ./history { SerialHistory, is_serializable, starts_as }
import ./membership { View }
import ./network { Group }
import ./operations { TransactionId }
import ./replica { Replica }
import ./server { Server }
import ./simulation { Run }

pub type RosterState = usable(Names) | no_majority | in_doubt(List<TransactionId>)

// It has a state for each of the district's rosters, in order.
pub data GroupState { view: View, rosters: List<RosterState> }

// Only `summarize` can make one, so no report is printed without its checks.
pub type Summary { pub readonly groups: List<GroupState>, pub readonly history: SerialHistory }

// The view has just this group's servers in it, and each of them is in that view.
spec fn has_agreed_on(view: View, group: [ServerId], servers: [Server]) -> Bool {
  view.members == group and every member in group {
    servers.get(Int(member)) is some(server) and server.membership.view == view
  }
}

// Each of the group's usable copies says what the serial history leaves in its roster.
spec fn matches_history(group: [ServerId], servers: [Server], serial: SerialHistory) -> Bool {
  every member in group {
    every roster, latest in serial.rosters {
      if servers.get(Int(member))?.store.replicas.get(roster) is some(replica)
          and replica.status == :usable {
        replica.content.names == latest
      }
    }
  }
}

pub fn summarize(district: District, run: Run) -> Summary {
  claim if is_serializable(district, run.commits) { history.serial_history never returned none }
  claim is_permutation(result.history.commits, run.commits)
  claim result.groups.size == run.groups.size
  claim every at, group in run.groups { has_agreed_on(result.groups[at].view, group, run.servers) }
  claim every group in run.groups { matches_history(group, run.servers, result.history) }

  var initial = Map<RosterId, Names>()
  for index, roster in district.rosters { initial[RosterId(index)] = roster.initial }
  prove starts_as(initial, district)
  serial = history.serial_history(initial, run.commits)
    else panic("the committed transactions have no serial history")

  groups = run.groups.map(group => group_state(group, run.servers, serial))
  Summary { groups, history: serial }
}

fn group_state(group: Group, servers: [Server], serial: SerialHistory) -> GroupState {
  claim has_agreed_on(result.view, group, servers), matches_history(group, servers, serial)

  view = servers[Int(group[0])].store.view
  if view.members != group or group.any(member => servers[Int(member)].store.view != view) {
    panic("a group didn't agree on a view of its own")
  }

  rosters = serial.rosters.map((roster, latest) => {
    copies = group.filter_map(member => servers[Int(member)].store.replicas.get(roster))
    roster_state(copies, latest)
  })

  GroupState { view, rosters }
}

// Takes one group's copies of a roster, and what the serial history leaves in it.
fn roster_state(copies: [Replica], latest: Names) -> RosterState {
  claim if result is :usable(names) {
    names == latest and not copies.is_empty() and every replica in copies {
      outvotes_the_rest(replica.view.members, replica.roster.holders)
        and replica.content.names == names
    }
  }

  claim (result is :no_majority) == every replica in copies {
    not outvotes_the_rest(replica.view.members, replica.roster.holders)
  }

  claim every replica in copies {
    if replica.status == :usable { replica.content.names == latest }
  }

  // Only a commit with an unknown outcome keeps a majority from using its roster.
  claim if result is :in_doubt(doubts) {
    not doubts.is_empty() and every id in doubts { copies.any(replica => replica.doubt() == id) }
  }

  if copies.any(replica => replica.status == :usable and replica.content.names != latest) {
    panic("a usable copy differs from the serial history")
  }

  if copies.all(replica => replica.status == :no_majority) { return :no_majority }
  if copies.all(replica => replica.status == :usable) { return :usable(latest) }

  doubts = Set.of(copies.filter_map(replica => replica.doubt())).into_list()
  if doubts.is_empty() { panic("a refresh stalled, though no copy is in doubt") }
  :in_doubt(doubts)
}
