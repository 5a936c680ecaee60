// What a group of servers has to work with, as seen from outside. Both the shows and the summary at
// the end of a run go by this.
import ./cluster { replica_at }
import ./district { Names, RosterId, ServerId }
import ./membership { View }
import ./network { Group }
import ./operations { TryId }
import ./replica { Replica }
import ./server { Server }
import ./tries { CopyId }

// Only a show can find a roster that's not ready, since the servers have settled by the end.
pub type RosterState = usable(Names) | no_majority | in_doubt(List<TryId>) | not_ready

// The view has just this group's servers in it, and each of them is in that view.
pub spec fn has_agreed_on(view: View, group: [ServerId], servers: [Server]) -> Bool {
  view.members == group and every member in group {
    servers.get(Int(member)) is some(server) and server.membership.view == view
  }
}

// All of the group's servers are in the same view, which has just them in it.
pub fn has_own_view(group: Group, servers: [Server]) -> Bool {
  view = servers[Int(group[0])].membership.view
  view.members == group and group.all(member => servers[Int(member)].membership.view == view)
}

pub fn copies_in(group: Group, servers: [Server], roster: RosterId) -> List<Replica> {
  claim every member in group {
    if replica_at(servers, CopyId { server: member, roster }) is some(replica) {
      any found in result { identical(found, replica) }
    }
  }

  claim every found in result {
    any member in group {
      replica_at(servers, CopyId { server: member, roster }) is some(replica)
        and identical(found, replica)
    }
  }

  group.filter_map(member => servers[Int(member)].store.replicas.get(roster))
}

pub fn doubts_of(copies: [Replica]) -> List<TryId> {
  claim every id: TryId {
    result.has(id) == copies.any(replica => replica.doubt() == id)
  }

  Set.of(copies.filter_map(replica => replica.doubt())).into_list()
}
