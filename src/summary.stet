// Works out what each group can use at the end of a run, and checks it against the serial history.
//
// A panic here means that the protocol has a bug. No scenario should be able to cause one.
import ./district { District, Names, RosterId, outvotes_the_rest }
import ./history { SerialHistory }
import ./membership { View }
import ./network { Group }
import ./operations { TransactionId }
import ./replica { Replica }
import ./server { Server }
import ./simulation { Run }

pub type RosterState = usable(Names) | no_majority | in_doubt(List<TransactionId>)

// It has a state for each of the district's rosters, in order.
pub data GroupState { view: View, rosters: List<RosterState> }

pub data Summary { groups: List<GroupState>, history: SerialHistory }

pub fn summarize(district: District, run: Run) -> Summary {
  var initial = Map<RosterId, Names>()
  for index, roster in district.rosters { initial[RosterId(index)] = roster.initial }
  serial = history.serial_history(initial, run.commits)
    else panic("the committed transactions have no serial history")

  groups = run.groups.map(group => group_state(group, run.servers, serial))
  Summary { groups, history: serial }
}

fn group_state(group: Group, servers: [Server], serial: SerialHistory) -> GroupState {
  view = servers[Int(group[0])].store.view
  if view.members != group or group.any(member => servers[Int(member)].store.view != view) {
    panic("a group didn't agree on a view of its own")
  }

  rosters = serial.rosters.map((roster, latest) => {
    copies = group.filter_map(member => servers[Int(member)].store.replicas.get(roster))
    roster_state(copies, latest)
  })

  GroupState { view, rosters }
}

// Takes one group's copies of a roster, and what the serial history leaves in it.
fn roster_state(copies: [Replica], latest: Names) -> RosterState {
  claim if result is :usable(names) {
    names == latest and not copies.is_empty() and every replica in copies {
      outvotes_the_rest(replica.view.members, replica.roster.holders)
        and replica.content.names == names
    }
  }

  if copies.all(replica => replica.status == :no_majority) { return :no_majority }
  if copies.all(replica => replica.status == :usable) {
    if copies.any(replica => replica.content.names != latest) {
      panic("a usable copy differs from the serial history")
    }

    return :usable(latest)
  }

  doubts = Set.of(copies.filter_map(replica => replica.doubt())).into_list()
  if doubts.is_empty() { panic("a refresh stalled, though no copy is in doubt") }
  :in_doubt(doubts)
}
