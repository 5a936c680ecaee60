// Why a try that has just committed has a place in the serial history.
part of cluster

// Returns the copy that locked its content for a read, and its record of that.
spec fn locker_of(
  servers: [Server],
  id: TryId,
  position: Int,
  operation: Operation,
) -> (CopyId, Read)? {
  server = try servers.first_where(server => server.vouches_for(:locked(id, position, operation)))
  replica = try server.store.replicas.get(operation.roster)
  seen = try replica.diary.reads.first_where(
    seen => seen.gave(id, position, operation) and seen.staged is none
  )
  (CopyId { server: server.membership.me, roster: operation.roster }, seen)
}

// A committed read saw its try's own write, or else a copy in its view locked it.
proof fn read_has_source(
  servers: [Server],
  district: District,
  commit: Commit,
  position: Int,
  operation: Operation,
) {
  spec id = commit.try_id

  require is_sound(servers, district), has_fair_reads(servers), is_true(:committed(commit), servers)
  require commit.operations.get(position) == operation, operation.kind == :read

  claim if last_written(commit.operations[..position], operation.roster) is some(names) {
    names == operation.names and commit.written(operation.roster) is not none
  } else {
    locker_of(servers, id, position, operation) is some((at, seen))
      and at.roster == operation.roster
      and members_for(servers, commit).has(at.server)
      and replica_at(servers, at) is some(replica)
      and replica.diary.reads.has(seen)
      and seen.gave(id, position, operation)
      and seen.staged is none
  }

  look_at_home(servers, district, id, :committed(commit))
  home_relies_on_truth(servers, district, id)
  prove is_true(:performed(id, position, operation), servers)
  prove is_fair_read(servers, id, position, operation)
  if is_true(:wrote_before(id, position, operation.roster, operation.names), servers) {
    look_at_home(
      servers,
      district,
      id,
      :wrote_before(id, position, operation.roster, operation.names),
    )
  } else {
    look_at_home(servers, district, id, :wrote_before(id, position, operation.roster, none))
    prove locker_of(servers, id, position, operation) is not none
    if locker_of(servers, id, position, operation) is some((at, seen)) {
      prove replica_at(servers, at) is some(replica) and replica.diary.reads.has(seen)
      copy_relies_on_truth(servers, district, at)
      look_at_home(servers, district, id, :requested(at.server, seen.request))
    }
  }
}

// The lock was held until now, so the read saw every write of its own view. The refresh before it
// got those of the earlier views.
proof fn locked_read_misses_nothing(
  servers: [Server],
  district: District,
  commits: [Commit],
  fresh: Commit,
  at: CopyId,
  seen: Read,
  index: Int,
) {
  spec writer = writers(commits, at.roster)[index]

  require is_new(servers, district, commits, fresh), members_for(servers, fresh).has(at.server)
  require replica_at(servers, at) is some(replica) and replica.diary.reads.has(seen)
  require seen.staged is none,
    seen.request.try_id == fresh.try_id,
    seen.request.view_number == fresh.view_number
  require 0 <= index < writers(commits, at.roster).size

  claim if writer.view_number <= fresh.view_number { index < seen.content.version }

  copy_relies_on_truth(servers, district, at)
  if writer.view_number < fresh.view_number {
    refresh_gets_write(servers, district, commits, writer, at, fresh.view_number)
  }

  if writer.view_number == fresh.view_number {
    prove replica_at(servers, at)?.diary.outcomes.get(fresh.try_id) is none by {
      commit_is_final(servers, district, fresh)
    }

    same_view_same_members(servers, district, writer, fresh)
    write_is_final(servers, district, writer, at)
    prove replica_at(servers, at)?.diary.outcomes.get(writer.try_id) == :committed
  }
}

proof fn last_writer(commits: [Commit], view_number: Int, roster: RosterId) {
  claim commits.last_where(
    commit => commit.view_number <= view_number and commit.written(roster) is not none
  ) == writers(commits, roster).last_where(commit => commit.view_number <= view_number)

  if commits.size > 0 {
    last_writer(commits[..commits.size - 1], view_number, roster)
  }
}

proof fn read_is_right(
  servers: [Server],
  district: District,
  commits: [Commit],
  fresh: Commit,
  position: Int,
  operation: Operation,
) {
  spec own = last_written(fresh.operations[..position], operation.roster)

  require is_new(servers, district, commits, fresh), has_fair_reads(servers)
  require fresh.operations.get(position) == operation, operation.kind == :read

  claim (own else as_of(district, commits, fresh.view_number, operation.roster)) == operation.names

  read_has_source(servers, district, fresh, position, operation)
  if own is none and locker_of(servers, fresh.try_id, position, operation) is some((at, seen)) {
    copy_relies_on_truth(servers, district, at)
    content_was_committed(servers, district, commits, at.roster, seen.content, fresh.view_number)
    prove every index, writer in writers(commits, at.roster) {
      if writer.view_number <= fresh.view_number { index < seen.content.version }
    } by {
      locked_read_misses_nothing(servers, district, commits, fresh, at, seen, index)
    }

    last_writer(commits, fresh.view_number, at.roster)
  }
}

// A later view can't have refreshed a roster, and so used it, while a write to it was pending.
proof fn no_later_view_used(
  servers: [Server],
  district: District,
  commits: [Commit],
  fresh: Commit,
  other: Commit,
  position: Int,
  operation: Operation,
) {
  require is_new(servers, district, commits, fresh), has_fair_reads(servers), commits.has(other)
  require other.operations.get(position) == operation
  claim other.view_number <= fresh.view_number or fresh.written(operation.roster) is none

  if other.view_number > fresh.view_number and fresh.written(operation.roster) is not none {
    if other.written(operation.roster) is not none {
      no_later_view_wrote(servers, district, commits, fresh, other, operation.roster)
    } else {
      read_has_source(servers, district, other, position, operation)
      if locker_of(servers, other.try_id, position, operation) is some((at, _)) {
        refresh_gets_write(servers, district, commits, fresh, at, other.view_number)
      }
    }
  }
}

proof fn commit_fits(servers: [Server], district: District, commits: [Commit], fresh: Commit) {
  require is_new(servers, district, commits, fresh), has_fair_reads(servers)
  require is_serializable(district, commits)
  claim is_serializable(district, commits + [fresh])

  prove every position, operation in fresh.operations {
    if operation.kind == :read {
      (last_written(fresh.operations[..position], operation.roster)
          else as_of(district, commits, fresh.view_number, operation.roster))
        == operation.names
    }
  } by {
    read_is_right(servers, district, commits, fresh, position, operation)
  }

  prove every other in commits {
    every position, operation in other.operations {
      other.view_number <= fresh.view_number or fresh.written(operation.roster) is none
    }
  } by {
    no_later_view_used(servers, district, commits, fresh, other, position, operation)
  }
}
