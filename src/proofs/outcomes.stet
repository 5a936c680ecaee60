// Why every copy has the same outcome for a try as its home.
part of cluster

spec fn is_sound(servers: [Server], district: District) -> Bool {
  is_district(servers, district) and relies_on_truth(servers)
}

spec fn try_at_home(servers: [Server], id: TryId) -> Try? {
  home = try servers.get(Int(id.home))
  home.finished.first_where(done => done.id == id)
    else home.running.first_where(other => other.id == id)
}

// What's true of a try can be read off its record at its home.
proof fn look_at_home(servers: [Server], district: District, id: TryId, fact: Fact) {
  require is_sound(servers, district), is_true(fact, servers)
  require match fact {
    :requested(_, request) => request.try_id == id
    :committed(commit) => commit.try_id == id
    :performed(subject, _, _) | :wrote_before(subject, _, _, _) | :moved_past(subject, _) =>
      subject == id
    else => fact is :ended(ended, :committed) and ended == id
  }

  claim try_at_home(servers, id) is some(found) and found.vouches_for(fact)
}

proof fn home_relies_on_truth(servers: [Server], district: District, id: TryId) {
  require is_sound(servers, district)
  claim if try_at_home(servers, id) is some(found) {
    found.id == id and found.district == district and every fact: Fact {
      if found.relies_on(fact) or found.vouches_for(fact) { is_true(fact, servers) }
    }
  }
}

// What's true of a copy can be read off the copy.
proof fn look_at_copy(servers: [Server], district: District, at: CopyId, fact: Fact) {
  require is_sound(servers, district), is_true(fact, servers)
  require match fact {
    :staged(subject, _, _) | :based_on(subject, _, _) | :voted(subject, _) => subject == at
    else => fact is :reported(roster, report) and at == CopyId { server: report.server, roster }
  }

  claim replica_at(servers, at) is some(replica) and replica.vouches_for(at.roster, fact)
}

proof fn copy_relies_on_truth(servers: [Server], district: District, at: CopyId) {
  require is_sound(servers, district)
  claim if replica_at(servers, at) is some(replica) {
    replica.server == at.server
      and district.rosters.get(Int(at.roster)) == replica.roster
      and (any holder in replica.roster.holders { holder.server == at.server })
      and every fact: Fact {
        if replica.relies_on(at.roster, fact) or replica.vouches_for(at.roster, fact) {
          is_true(fact, servers)
        }
      }
  }
}

// A copy that staged any write of a committed try went on to vote for it.
proof fn staged_means_voted(servers: [Server], district: District, commit: Commit, at: CopyId) {
  require is_sound(servers, district), is_true(:committed(commit), servers)
  claim if replica_at(servers, at)?.diary.writes.get(commit.try_id) is some(write) {
    write.staged.is_prepared
  }

  id = commit.try_id
  if replica_at(servers, at)?.diary.writes.get(id) is some(write) {
    copy_relies_on_truth(servers, district, at)
    home_relies_on_truth(servers, district, id)
    look_at_home(servers, district, id, :committed(commit))
    look_at_home(servers, district, id, :requested(at.server, write.staged.request(at.roster)))
    look_at_copy(servers, district, at, :voted(at, id))
  }
}

proof fn commit_is_final(servers: [Server], district: District, commit: Commit) {
  require is_sound(servers, district), is_true(:committed(commit), servers)
  claim not is_true(:ended(commit.try_id, :aborted), servers)

  prove every server in servers {
    every roster, replica in server.store.replicas {
      not replica.vouches_for(roster, :ended(commit.try_id, :aborted))
    }
  } by {
    staged_means_voted(servers, district, commit, CopyId { server: server.membership.me, roster })
  }
}

proof fn outcomes_agree(servers: [Server], district: District, commits: [Commit]) {
  require is_sound(servers, district), lists_commits(commits, servers)
  claim has_right_outcomes(servers, commits)

  prove every at: CopyId {
    every id: TryId {
      if replica_at(servers, at)?.diary.outcomes.get(id) is some(outcome) {
        (outcome == :committed) == commits.any(commit => commit.try_id == id)
      }
    }
  } by {
    outcome_agrees(servers, district, commits, at, id)
  }
}

proof fn outcome_agrees(
  servers: [Server],
  district: District,
  commits: [Commit],
  at: CopyId,
  id: TryId,
) {
  require is_sound(servers, district), lists_commits(commits, servers)
  claim if replica_at(servers, at)?.diary.outcomes.get(id) is some(outcome) {
    (outcome == :committed) == commits.any(commit => commit.try_id == id)
  }

  home_relies_on_truth(servers, district, id)
  if commits.first_where(commit => commit.try_id == id) is some(commit) {
    commit_is_final(servers, district, commit)
  }

  if replica_at(servers, at)?.diary.outcomes.get(id) is some(:committed) {
    look_at_home(servers, district, id, :ended(id, :committed))
    if try_at_home(servers, id)?.commit() is some(commit) {
      prove is_true(:committed(commit), servers)
    }
  }
}

proof fn step_lists_commits(
  before: [Server],
  after: [Server],
  district: District,
  id: ServerId,
  out: Outbox,
  commits: [Commit],
) {
  spec at = Int(id)

  require 0 <= at < before.size, after.size == before.size
  require every other in 0..before.size { other == at or identical(after[other], before[other]) }
  require is_sound(before, district), is_sound(after, district), keeps_truths(before, after)
  require before[at].has_announced_all(), after[at].announces(out, before[at], Outbox {})
  require lists_commits(commits, before)

  claim lists_commits(commits + commits_in(out.events), after)

  if commits_in(out.events) is [fresh] {
    prove is_true(:committed(fresh), after)
    look_at_home(after, district, fresh.try_id, :committed(fresh))
    prove not is_true(:committed(fresh), before)
    prove every commit in commits { commit.try_id != fresh.try_id } by {
      look_at_home(after, district, commit.try_id, :committed(commit))
    }
  }
}
