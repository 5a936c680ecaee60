// Why the answer that a home takes for a read is the right one, though a repeated request may be
// answered again after the try has written more.
part of cluster

// The read saw its try's last write to the roster, or if there's none, it took a lock and saw a
// copy's committed content.
spec fn is_fair_read(servers: [Server], id: TryId, position: Int, operation: Operation) -> Bool {
  is_true(:wrote_before(id, position, operation.roster, operation.names), servers)
    or (is_true(:wrote_before(id, position, operation.roster, none), servers)
      and is_true(:locked(id, position, operation), servers))
}

// Every read that a home has taken is fair, and so is any that it might still take.
spec fn is_fair(fact: Fact, servers: [Server]) -> Bool {
  match fact {
    :performed(id, position, operation) =>
      operation.kind == :write or is_fair_read(servers, id, position, operation)
    :answered(id, position, operation) =>
      is_true(:moved_past(id, position), servers) or is_fair_read(servers, id, position, operation)
    else => true
  }
}

spec fn has_fair_reads(servers: [Server]) -> Bool {
  every fact: Fact {
    if is_true(fact, servers) { is_fair(fact, servers) }
  }
}

// While its home waits for a read, a copy in the view has just the try's last write staged.
proof fn staged_is_latest(servers: [Server], district: District, at: CopyId, request: Request) {
  spec id = request.try_id

  require is_sound(servers, district), replica_at(servers, at) is not none
  require request.action is :read, is_true(:requested(at.server, request), servers)
  require not is_true(:moved_past(id, request.position), servers)

  claim is_true(
    :wrote_before(id, request.position, at.roster, write_at(servers, at, id)?.staged.names),
    servers,
  )

  look_at_home(servers, district, id, :requested(at.server, request))
  home_relies_on_truth(servers, district, id)
  copy_relies_on_truth(servers, district, at)
  if try_at_home(servers, id) is some(found) {
    prove not found.vouches_for(:moved_past(id, request.position))
    prove found.operations.size == request.position
    if write_at(servers, at, id) is some(write) {
      look_at_home(servers, district, id, :requested(at.server, write.staged.request(at.roster)))
      prove found.operations.get(write.staged.position) is some(operation)
        and operation.answers(write.staged.request(at.roster))
    }

    if found.operations.find_last_where(
      operation => operation.kind == :write and operation.roster == at.roster
    ) is some(position) {
      look_at_copy(servers, district, at, :staged(at, id, position))
    }

    prove found.vouches_for(
      :wrote_before(id, request.position, at.roster, write_at(servers, at, id)?.staged.names)
    )
  }
}

proof fn current_answer_is_fair(
  servers: [Server],
  district: District,
  server: ServerId,
  fact: Fact,
) {
  require is_sound(servers, district), fact is :answered(_, _, _)
  require servers.get(Int(server)) is some(answerer) and answerer.store.is_current(fact)
  claim is_fair(fact, servers)

  if fact is :answered(id, position, operation)
      and not is_true(:moved_past(id, position), servers) {
    at = CopyId { server, roster: operation.roster }
    copy_relies_on_truth(servers, district, at)
    if replica_at(servers, at) is some(replica) {
      if replica.diary.reads.first_where(
        seen => seen.gave(id, position, operation)
          and seen.staged == replica.diary.writes.get(id)?.staged
      ) is some(seen) {
        staged_is_latest(servers, district, at, seen.request)
      }
    }
  }
}

proof fn step_keeps_reads_fair(
  before: [Server],
  after: [Server],
  district: District,
  id: ServerId,
  input: Input,
  out: Outbox,
) {
  require is_step(before, after, id, input, out)
  require is_sound(before, district), is_sound(after, district), keeps_truths(before, after)
  require has_fair_reads(before)
  claim has_fair_reads(after)

  prove every fact: Fact {
    if is_true(fact, after) { is_fair(fact, after) }
  } by {
    if not is_true(fact, before) {
      prove after[Int(id)].vouches_for(fact) and not before[Int(id)].vouches_for(fact)
      if fact is :answered(_, _, _) { current_answer_is_fair(after, district, id, fact) }
      if fact is :performed(reader, position, operation) and operation.kind == :read {
        if is_true(:moved_past(reader, position), before) {
          look_at_home(before, district, reader, :moved_past(reader, position))
        }

        prove not is_true(:moved_past(reader, position), before)
        prove is_fair(:answered(reader, position, operation), before)
      }
    }
  }
}
