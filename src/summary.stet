// Works out what each group can use at the end of a run, and checks it against the serial history.
//
// A panic here means that the protocol has a bug. No scenario should be able to cause one.
import ./cluster { is_district, replica_at }
import ./district { District, Names, RosterId, ServerId, outvotes_the_rest }
import ./groups { RosterState, copies_in, doubts_of, has_agreed_on, has_own_view }
import ./history { SerialHistory, is_serializable, starts_as }
import ./membership { View }
import ./network { Group }
import ./replica { Replica }
import ./server { Server }
import ./simulation { Run }
import ./tries { CopyId }

// It has a state for each of the district's rosters, in order.
pub data GroupState { view: View, rosters: List<RosterState> }

// Only `summarize` can make one, so no report is printed without its checks.
pub type Summary { pub readonly groups: List<GroupState>, pub readonly history: SerialHistory }

// Each of the group's usable copies says what the serial history leaves in its roster.
spec fn matches_history(group: [ServerId], servers: [Server], serial: SerialHistory) -> Bool {
  every member in group {
    every roster, latest in serial.rosters {
      if replica_at(servers, CopyId { server: member, roster }) is some(replica)
          and replica.status == :usable {
        replica.content.names == latest
      }
    }
  }
}

// A roster is called usable only if the group has a majority of its votes, and each of the group's
// copies is usable. A group with a majority is otherwise waiting for a copy that's in doubt.
spec fn describes_rosters(
  states: [RosterState],
  group: [ServerId],
  servers: [Server],
  district: District,
  serial: SerialHistory,
) -> Bool {
  states.size == district.rosters.size and every index, roster in district.rosters {
    id = RosterId(index)
    has_majority = outvotes_the_rest(group, roster.holders)
    match states[index] {
      :no_majority => not has_majority
      :usable(names) => has_majority and serial.rosters.get(id) == names and every member in group {
        if replica_at(servers, CopyId { server: member, roster: id }) is some(replica) {
          replica.status == :usable
        }
      }
      :in_doubt(doubts) => has_majority and not doubts.is_empty() and every doubt in doubts {
        any member in group {
          replica_at(servers, CopyId { server: member, roster: id })?.doubt() == doubt
        }
      }
      :not_ready => false
    }
  }
}

pub fn summarize(district: District, run: Run) -> Summary {
  proved require is_district(run.servers, district)
  claim if is_serializable(district, run.commits) { history.serial_history never returned none }
  claim is_permutation(result.history.commits, run.commits)
  claim result.groups.size == run.groups.size
  claim every at, group in run.groups { has_agreed_on(result.groups[at].view, group, run.servers) }
  claim every group in run.groups { matches_history(group, run.servers, result.history) }
  claim every at, group in run.groups {
    describes_rosters(result.groups[at].rosters, group, run.servers, district, result.history)
  }

  var initial = Map<RosterId, Names>()
  for index, roster in district.rosters { initial[RosterId(index)] = roster.initial }
  prove starts_as(initial, district)
  serial = history.serial_history(initial, run.commits)
    else panic("the committed transactions have no serial history")

  states = run.groups.map(group => group_state(group, run.servers, district, serial))
  Summary { groups: states, history: serial }
}

fn group_state(
  group: Group,
  servers: [Server],
  district: District,
  serial: SerialHistory,
) -> GroupState {
  proved require is_district(servers, district)
  claim has_agreed_on(result.view, group, servers), matches_history(group, servers, serial)
  claim describes_rosters(result.rosters, group, servers, district, serial)

  if not has_own_view(group, servers) { panic("a group didn't agree on a view of its own") }

  rosters = List.filled_by(district.rosters.size, index => {
    roster_state(copies_in(group, servers, RosterId(index)), serial.rosters[RosterId(index)])
  })

  GroupState { view: servers[Int(group[0])].membership.view, rosters }
}

// Takes one group's copies of a roster, and what the serial history leaves in it.
fn roster_state(copies: [Replica], latest: Names) -> RosterState {
  claim if result is :usable(names) {
    names == latest and not copies.is_empty() and every replica in copies {
      replica.status == :usable
        and outvotes_the_rest(replica.view.members, replica.roster.holders)
        and replica.content.names == names
    }
  }

  claim (result is :no_majority) == every replica in copies {
    not outvotes_the_rest(replica.view.members, replica.roster.holders)
  }

  claim every replica in copies {
    if replica.status == :usable { replica.content.names == latest }
  }

  // Only a commit with an unknown outcome keeps a majority from using its roster.
  claim if result is :in_doubt(doubts) {
    not doubts.is_empty() and every id in doubts { copies.any(replica => replica.doubt() == id) }
  }

  if copies.any(replica => replica.status == :usable and replica.content.names != latest) {
    panic("a usable copy differs from the serial history")
  }

  if copies.all(replica => replica.status == :no_majority) { return :no_majority }
  if copies.all(replica => replica.status == :usable) { return :usable(latest) }

  doubts = doubts_of(copies)
  if doubts.is_empty() { panic("a refresh stalled, though no copy is in doubt") }
  :in_doubt(doubts)
}
