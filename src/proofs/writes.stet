// Why a roster's committed writes form one sequence, and a refresh gets all that came before it.
part of cluster

spec fn write_at(servers: [Server], at: CopyId, id: TryId) -> Write? {
  replica_at(servers, at)?.diary.writes.get(id)
}

// Who was in the view that the try ran in.
spec fn members_for(servers: [Server], commit: Commit) -> List<ServerId> {
  try_at_home(servers, commit.try_id)?.view.members else []
}

proof fn view_was_proposed(servers: [Server], district: District, commit: Commit) {
  require is_sound(servers, district), is_true(:committed(commit), servers)
  claim is_true(
    :proposed(View { number: commit.view_number, members: members_for(servers, commit) }),
    servers,
  )
  claim every operation in commit.operations {
    outvotes_the_rest(members_for(servers, commit), district.holders_of(operation.roster))
  }

  look_at_home(servers, district, commit.try_id, :committed(commit))
}

// Every copy in a committed try's view has staged its write, or a later one.
proof fn write_reached(
  servers: [Server],
  district: District,
  commit: Commit,
  position: Int,
  at: CopyId,
) {
  require is_sound(servers, district), is_true(:committed(commit), servers)
  require commit.operations.get(position) is some(operation)
    and operation.kind == :write
    and operation.roster == at.roster
  require members_for(servers, commit).has(at.server)
  require any holder in district.holders_of(at.roster) { holder.server == at.server }
  claim write_at(servers, at, commit.try_id) is some(write) and write.staged.position >= position

  look_at_home(servers, district, commit.try_id, :committed(commit))
  look_at_copy(servers, district, at, :staged(at, commit.try_id, position))
}

// A copy has a committed try's last write to its roster, and has voted for it, just if it was in
// that try's view.
proof fn write_is_final(servers: [Server], district: District, commit: Commit, at: CopyId) {
  require is_sound(servers, district), is_true(:committed(commit), servers)
  claim (write_at(servers, at, commit.try_id) is not none)
    == (commit.written(at.roster) is not none
      and members_for(servers, commit).has(at.server)
      and any holder in district.holders_of(at.roster) { holder.server == at.server })
  claim if write_at(servers, at, commit.try_id) is some(write) {
    write.staged.is_prepared
      and write.staged.view_number == commit.view_number
      and commit.written(at.roster) == write.staged.names
  }

  id = commit.try_id
  staged_means_voted(servers, district, commit, at)
  copy_relies_on_truth(servers, district, at)
  look_at_home(servers, district, id, :committed(commit))
  if write_at(servers, at, id) is some(write) {
    look_at_home(servers, district, id, :requested(at.server, write.staged.request(at.roster)))
  }

  if commit.operations.find_last_where(
    operation => operation.kind == :write and operation.roster == at.roster
  ) is some(position) {
    if members_for(servers, commit).has(at.server)
        and district.holders_of(at.roster).any(holder => holder.server == at.server) {
      write_reached(servers, district, commit, position, at)
    }
  }
}

// The copies all staged a roster's nth committed write on top of version n - 1, counting from 1.
spec fn numbers_writes(servers: [Server], commits: [Commit]) -> Bool {
  every at: CopyId {
    every index, commit in writers(commits, at.roster) {
      if write_at(servers, at, commit.try_id) is some(write) { write.base_version == index }
    }
  }
}

// The commits have all happened, and no copy has acted on any other.
spec fn is_up_to(servers: [Server], district: District, commits: [Commit]) -> Bool {
  is_sound(servers, district)
    and (every commit in commits { is_true(:committed(commit), servers) })
    and has_right_outcomes(servers, commits)
    and numbers_writes(servers, commits)
}

// A try has just committed, after these, and no copy has heard yet.
spec fn is_new(servers: [Server], district: District, commits: [Commit], fresh: Commit) -> Bool {
  is_up_to(servers, district, commits)
    and is_true(:committed(fresh), servers)
    and every commit in commits { commit.try_id != fresh.try_id }
}

spec fn shared_copy(
  district: District,
  roster: RosterId,
  one: [ServerId],
  other: [ServerId],
) -> CopyId? {
  holder = try district.holders_of(roster)
    .first_where(holder => one.has(holder.server) and other.has(holder.server))
  CopyId { server: holder.server, roster }
}

// Some copy was both in the view that wrote and in the view that refreshed. It made no report until
// it had applied the write, and the refresh took the newest report.
proof fn refresh_gets_write(
  servers: [Server],
  district: District,
  commits: [Commit],
  commit: Commit,
  at: CopyId,
  view_number: Int,
) {
  spec refreshed = replica_at(servers, at)?.diary.refreshes.get(view_number)

  require is_up_to(servers, district, commits), is_true(:committed(commit), servers)
  require commit.written(at.roster) is not none, commit.view_number < view_number

  claim if refreshed is some(refresh) {
    commits.any(listed => listed.try_id == commit.try_id)
      and every index, writer in writers(commits, at.roster) {
        writer != commit or index < refresh.version
      }
  }

  if refreshed is some(refresh) {
    members = members_for(servers, commit)
    view_was_proposed(servers, district, commit)
    copy_relies_on_truth(servers, district, at)
    majorities_share_a_copy(district.holders_of(at.roster), members, refresh.members)
    if shared_copy(district, at.roster, members, refresh.members) is some(shared) {
      write_is_final(servers, district, commit, shared)
      if refresh.reports.first_where(
        report => report.server == shared.server
          and report.view_number == view_number
          and report.content.version <= refresh.version
      ) is some(report) {
        look_at_copy(servers, district, shared, :reported(at.roster, report))
        commit_is_final(servers, district, commit)
        copy_relies_on_truth(servers, district, shared)
        prove replica_at(servers, shared)?.diary.outcomes.get(commit.try_id) == :committed
      }
    }
  }
}

// Whatever a copy holds was left by a commit.
proof fn content_was_committed(
  servers: [Server],
  district: District,
  commits: [Commit],
  roster: RosterId,
  content: Content,
  view_number: Int,
) {
  require is_up_to(servers, district, commits),
    is_true(:applied(roster, content, view_number), servers)
  claim is_committed(content, roster, district, commits)
  claim content.version == 0
    or writers(commits, roster)[content.version - 1].view_number <= view_number

  if servers.first_where(server => server.vouches_for(:applied(roster, content, view_number)))
      is some(server) {
    at = CopyId { server: server.membership.me, roster }
    prove replica_at(servers, at) is some(replica) and replica.has_applied(content, view_number)
    copy_relies_on_truth(servers, district, at)
    prove every commit in commits {
      if write_at(servers, at, commit.try_id) is some(write) {
        write.staged.view_number == commit.view_number
          and writers(commits, roster).has(commit)
          and commit.written(roster) == write.staged.names
      }
    } by {
      write_is_final(servers, district, commit, at)
    }
  }
}

// A try that has just committed was staged on top of every earlier write.
proof fn commit_is_next(
  servers: [Server],
  district: District,
  commits: [Commit],
  fresh: Commit,
  at: CopyId,
) {
  spec earlier = writers(commits, at.roster)

  require is_new(servers, district, commits, fresh)

  claim if write_at(servers, at, fresh.try_id) is some(write) { write.base_version == earlier.size }

  if replica_at(servers, at) is some(replica)
      and write_at(servers, at, fresh.try_id) is some(write) {
    write_is_final(servers, district, fresh, at)
    commit_is_final(servers, district, fresh)
    copy_relies_on_truth(servers, district, at)
    prove replica.staged == write.staged and replica.content.version == write.base_version
    content_was_committed(
      servers, district, commits, at.roster, replica.content, replica.view.number,
    )
    if earlier.last() is some(last) {
      no_later_view_wrote(servers, district, commits, fresh, last, at.roster)
      if last.view_number < fresh.view_number {
        refresh_gets_write(servers, district, commits, last, at, fresh.view_number)
      } else {
        same_view_same_members(servers, district, last, fresh)
        write_is_final(servers, district, last, at)
        commit_is_final(servers, district, last)
        prove replica.diary.outcomes.get(last.try_id) == :committed
      }
    }
  }
}

proof fn same_view_same_members(servers: [Server], district: District, one: Commit, other: Commit) {
  require is_sound(servers, district), one.view_number == other.view_number
  require is_true(:committed(one), servers), is_true(:committed(other), servers)
  claim members_for(servers, one) == members_for(servers, other)

  view_was_proposed(servers, district, one)
  view_was_proposed(servers, district, other)
  views_agree(
    servers,
    district,
    View { number: one.view_number, members: members_for(servers, one) },
    View { number: other.view_number, members: members_for(servers, other) },
  )
}

// A later view can't have refreshed a roster, and so written it, while a write to it was pending.
proof fn no_later_view_wrote(
  servers: [Server],
  district: District,
  commits: [Commit],
  fresh: Commit,
  other: Commit,
  roster: RosterId,
) {
  require is_new(servers, district, commits, fresh), commits.has(other)
  require fresh.written(roster) is not none, other.written(roster) is not none
  claim other.view_number <= fresh.view_number

  members = members_for(servers, other)
  view_was_proposed(servers, district, other)
  majorities_share_a_copy(district.holders_of(roster), members, members)
  if shared_copy(district, roster, members, members) is some(at)
      and other.view_number > fresh.view_number {
    write_is_final(servers, district, other, at)
    refresh_gets_write(servers, district, commits, fresh, at, other.view_number)
  }
}

// No copy stages a write, or changes the version under one, once its try has committed.
proof fn write_keeps_number(
  before: [Server],
  after: [Server],
  district: District,
  commit: Commit,
  at: CopyId,
) {
  require is_sound(before, district), is_sound(after, district), keeps_truths(before, after)
  require is_true(:committed(commit), before)
  claim write_at(after, at, commit.try_id)?.base_version
    == write_at(before, at, commit.try_id)?.base_version

  view_was_proposed(before, district, commit)
  view_was_proposed(after, district, commit)
  views_agree(
    after,
    district,
    View { number: commit.view_number, members: members_for(before, commit) },
    View { number: commit.view_number, members: members_for(after, commit) },
  )
  write_is_final(before, district, commit, at)
  write_is_final(after, district, commit, at)
  if write_at(before, at, commit.try_id) is some(write) {
    copy_relies_on_truth(before, district, at)
    look_at_copy(after, district, at, :based_on(at, commit.try_id, write.base_version))
  }
}

proof fn step_keeps_numbers(
  before: [Server],
  after: [Server],
  district: District,
  commits: [Commit],
) {
  require is_up_to(before, district, commits),
    is_sound(after, district),
    keeps_truths(before, after)
  claim numbers_writes(after, commits)

  prove every at: CopyId {
    every index, commit in writers(commits, at.roster) {
      if write_at(after, at, commit.try_id) is some(write) { write.base_version == index }
    }
  } by {
    write_keeps_number(before, after, district, commit, at)
  }
}

proof fn commit_takes_next_numbers(
  servers: [Server],
  district: District,
  commits: [Commit],
  fresh: Commit,
) {
  require is_new(servers, district, commits, fresh)
  claim numbers_writes(servers, commits + [fresh])

  prove every at: CopyId {
    every index, commit in writers(commits + [fresh], at.roster) {
      if write_at(servers, at, commit.try_id) is some(write) { write.base_version == index }
    }
  } by {
    commit_is_next(servers, district, commits, fresh, at)
  }
}

proof fn copy_has_its_writes(servers: [Server], district: District, commits: [Commit], at: CopyId) {
  require is_up_to(servers, district, commits)
  claim if replica_at(servers, at) is some(replica) {
    has_its_writes(replica, at.roster, district, commits)
  }

  if replica_at(servers, at) is some(replica) {
    content_was_committed(
      servers, district, commits, at.roster, replica.content, replica.view.number,
    )
    prove every index, commit in writers(commits, at.roster) {
      if replica.status == :usable and commit.view_number < replica.view.number {
        index < replica.content.version
      }
    } by {
      refresh_gets_write(servers, district, commits, commit, at, replica.view.number)
    }
  }
}

proof fn copies_have_their_writes(servers: [Server], district: District, commits: [Commit]) {
  require is_up_to(servers, district, commits)
  claim have_their_writes(servers, district, commits)

  prove every at: CopyId {
    if replica_at(servers, at) is some(replica) {
      has_its_writes(replica, at.roster, district, commits)
    }
  } by {
    copy_has_its_writes(servers, district, commits, at)
  }
}
