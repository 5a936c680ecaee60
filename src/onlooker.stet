// Answers a scenario's `show` lines, with what each group has to work with at that moment.
//
// It never edits the servers or the network, and nothing that it works out goes back to them.
import ./cluster { Cluster, replica_at }
import ./district {
  District, Names, RosterId, ServerId, majorities_share_a_copy, outvotes_the_rest,
}
import ./groups { RosterState, copies_in, doubts_of, has_agreed_on, has_own_view }
import ./network { Group }
import ./operations { Commit, TryId, last_written }
import ./replica { Replica }
import ./server { Server }
import ./tries { CopyId }

// It has a state for each of the district's rosters, in order.
pub data Snapshot { at_ms: Int, group: Group, rosters: List<RosterState> }

pub type Onlooker {
  pub readonly snapshots: List<Snapshot> = [],
  pub readonly district: Frozen<District>,
  waiting: Deque<Int> = Deque(),  // the times of the shows that it has yet to answer, in order
  commits_seen: Size = 0,
  written: Map<RosterId, Names> = Map(),  // what those commits last wrote in each roster
  pub readonly seen: ProofOnly<List<Commit>> = proof_only([]),
}
  claim @seen.size == @commits_seen and has_last_writes(@written, @seen)
  claim every method { @district == old @district }

spec fn last_committed(commits: [Commit], roster: RosterId) -> Names? {
  commits.last_where(commit => commit.written(roster) is not none)?.written(roster)
}

spec fn has_last_writes(written: Map<RosterId, Names>, commits: [Commit]) -> Bool {
  every roster: RosterId { written.get(roster) == last_committed(commits, roster) }
}

spec fn waits_for(id: TryId, group: [ServerId], servers: [Server], roster: RosterId) -> Bool {
  any member in group {
    replica_at(servers, CopyId { server: member, roster })?.doubt() == id
  }
}

spec fn is_in_own_view(group: [ServerId], servers: [Server]) -> Bool {
  group.first() is some(first)
    and servers.get(Int(first)) is some(leader)
    and has_agreed_on(leader.membership.view, group, servers)
}

// The group is in a view of its own, and unless that's the first, its copies are refreshed for it.
spec fn is_ready(group: [ServerId], servers: [Server], roster: RosterId) -> Bool {
  is_in_own_view(group, servers) and every member in group {
    if replica_at(servers, CopyId { server: member, roster }) is some(replica) {
      replica.status == :usable or replica.view.number == 1
    }
  }
}

// Just one state fits a roster, and if it's usable, it has the names that were last committed.
spec fn fits(state: RosterState, group: [ServerId], cluster: Cluster, roster: RosterId) -> Bool {
  has_majority = outvotes_the_rest(group, cluster.district.holders_of(roster))
  is_waiting = any id: TryId { waits_for(id, group, cluster.servers, roster) }
  match state {
    :no_majority => not has_majority
    :in_doubt(doubts) => has_majority and not doubts.is_empty() and every id: TryId {
      doubts.has(id) == waits_for(id, group, cluster.servers, roster)
    }
    :not_ready => has_majority and not is_waiting and not is_ready(group, cluster.servers, roster)
    :usable(names) => has_majority
      and not is_waiting
      and is_ready(group, cluster.servers, roster)
      and (last_committed(cluster.commits, roster)
          else cluster.district.rosters.get(Int(roster))?.initial)
        == names
  }
}

spec fn describes(snapshot: Snapshot, cluster: Cluster) -> Bool {
  snapshot.rosters.size == cluster.district.rosters.size
    and every index, state in snapshot.rosters {
      fits(state, snapshot.group, cluster, RosterId(index))
    }
}

// Rule 1 of NOTES.md: a show never tells two separate groups that they can both use a roster, even
// before the servers have noticed the split.
pub proof fn usable_in_one_group(one: Snapshot, other: Snapshot, cluster: Cluster, index: Int) {
  require describes(one, cluster), describes(other, cluster)
  require one.rosters.get(index) is some(:usable(_)), other.rosters.get(index) is some(:usable(_))
  claim any server in one.group { other.group.has(server) }

  majorities_share_a_copy(cluster.district.holders_of(RosterId(index)), one.group, other.group)
}

pub fn Onlooker.new(district: Frozen<District>) -> Onlooker { Onlooker { district } }

// The times have to come in order.
pub fn Onlooker.add_show(edit self, at_ms: Int) { @waiting.push_back(at_ms) }

// Answers the shows up to and including this time, with things as they stand.
pub fn Onlooker.look_through(edit self, last_ms: Int, cluster: Cluster, groups: [Group]) {
  proved require @district == cluster.district, @seen.is_prefix_of(cluster.commits)
  claim @seen.is_prefix_of(cluster.commits), (old @snapshots).is_prefix_of(@snapshots)
  claim every snapshot in @snapshots[(old @snapshots).size..] {
    groups.has(snapshot.group) and describes(snapshot, cluster)
  }

  while @waiting.first() is some(at_ms) and at_ms <= last_ms {
    @waiting.pop_front()
    @catch_up(cluster.commits)
    for group in groups { @snapshots.push(@snapshot(at_ms, group, cluster)) }
  }
}

// The names come from the commits, since a copy may not have heard of the latest one yet.
fn Onlooker.catch_up(edit self, commits: [Commit]) {
  proved require @seen.is_prefix_of(commits)
  claim @seen == commits and @snapshots == old @snapshots

  for at in @commits_seen..commits.size {
    invariant has_last_writes(@written, commits[..at])

    record_writes(edit @written, commits[at])
  }

  @commits_seen = commits.size
  @seen = proof_only(commits)
}

fn record_writes(edit written: Map<RosterId, Names>, commit: Commit) {
  claim every roster: RosterId {
    written.get(roster) == (commit.written(roster) else (old written).get(roster))
  }

  for at, operation in commit.operations {
    invariant every roster: RosterId {
      written.get(roster)
        == (last_written(commit.operations[..at], roster) else (old written).get(roster))
    }

    if operation.kind == :write { written[operation.roster] = operation.names }
  }
}

fn Onlooker.snapshot(self, at_ms: Int, group: Group, cluster: Cluster) -> Snapshot {
  proved require @district == cluster.district, @seen == cluster.commits
  claim result.group == group and describes(result, cluster)

  has_view = has_own_view(group, cluster.servers)
  rosters = List.filled_by(
    @district.rosters.size,
    index => @state_of(RosterId(index), group, has_view, cluster),
  )
  Snapshot { at_ms, group, rosters }
}

fn Onlooker.state_of(
  self,
  id: RosterId,
  group: Group,
  has_view: Bool,
  cluster: Cluster,
) -> RosterState {
  proved require @district == cluster.district, @seen == cluster.commits
  proved require has_view == is_in_own_view(group, cluster.servers)
  claim fits(result, group, cluster, id)

  roster = @district.roster(id)
  if not roster.has_majority(group) { return :no_majority }

  copies = copies_in(group, cluster.servers, id)
  doubts = doubts_of(copies)
  if not doubts.is_empty() { return :in_doubt(doubts) }
  if not has_view or not copies.all(is_up_to_date) { return :not_ready }
  :usable(@written.get(id) else roster.initial)
}

// All of a roster's copies start out alike, so the refresh for view 1 can't change one.
fn is_up_to_date(replica: Replica) -> Bool { replica.status == :usable or replica.view.number == 1 }
