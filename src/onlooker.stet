// Answers a scenario's `show` lines, with what each group has to work with at that moment.
//
// It never edits the servers or the network, and nothing that it works out goes back to them.
import ./cluster { Cluster, has_own_view }
import ./district { District, Names, RosterId }
import ./network { Group }
import ./operations { Commit }
import ./replica { Replica }
import ./server { Server }
import ./summary { RosterState, copies_in, doubts_of }

// It has a state for each of the district's rosters, in order.
pub data Snapshot { at_ms: Int, group: Group, rosters: List<RosterState> }

pub type Onlooker {
  pub readonly snapshots: List<Snapshot> = [],
  district: Frozen<District>,
  waiting: Deque<Int> = Deque(),  // the times of the shows that it has yet to answer, in order
  commits_seen: Size = 0,
  written: Map<RosterId, Names> = Map(),  // what those commits last wrote in each roster
}

pub fn Onlooker.new(district: Frozen<District>) -> Onlooker { Onlooker { district } }

// The times have to come in order.
pub fn Onlooker.add_show(edit self, at_ms: Int) { @waiting.push_back(at_ms) }

// Answers the shows up to and including this time, with things as they stand.
pub fn Onlooker.look_through(edit self, last_ms: Int, cluster: Cluster, groups: [Group]) {
  while @waiting.first() is some(at_ms) and at_ms <= last_ms {
    @waiting.pop_front()
    @catch_up(cluster.commits)
    for group in groups {
      rosters = roster_states(group, cluster.servers, @district, @written)
      @snapshots.push(Snapshot { at_ms, group, rosters })
    }
  }
}

// The names come from the commits, since a copy may not have heard of the latest one yet.
fn Onlooker.catch_up(edit self, commits: [Commit]) {
  for commit in commits[@commits_seen..] {
    for operation in commit.operations {
      if operation.kind == :write { @written[operation.roster] = operation.names }
    }
  }

  @commits_seen = commits.size
}

fn roster_states(
  group: Group,
  servers: [Server],
  district: District,
  written: Map<RosterId, Names>,
) -> List<RosterState> {
  has_view = has_own_view(group, servers)
  List.filled_by(district.rosters.size, index => {
    roster = district.rosters[index]
    if not roster.has_majority(group) { return :no_majority }

    copies = copies_in(group, servers, RosterId(index))
    doubts = doubts_of(copies)
    if not doubts.is_empty() { return :in_doubt(doubts) }
    if not has_view or not copies.all(is_up_to_date) { return :not_ready }
    :usable(written.get(RosterId(index)) else roster.initial)
  })
}

// All of a roster's copies start out alike, so the refresh for view 1 can't change one.
fn is_up_to_date(replica: Replica) -> Bool { replica.status == :usable or replica.view.number == 1 }
