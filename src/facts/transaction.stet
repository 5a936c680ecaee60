// What a transaction vouches for and relies on. facts.stet explains those words.
part of transaction

pub spec fn Transaction.commit(self) -> Commit? {
  if @phase is :ended(:committed(commit)) { commit } else { none }
}

// The request is the current one, or was carried out, or else the transaction has aborted.
pub spec fn Transaction.has_made(self, request: Request) -> Bool {
  is_current = @phase is :performing(current, awaiting) and current == request and awaiting != []
  is_done = @operations.get(request.position) is some(operation) and operation.answers(request)
  request.transaction == @id
    and request.view_number == @view.number
    and (is_current or is_done or @phase is :ended(:aborted(_)))
}

pub spec fn Transaction.vouches_for(self, fact: Fact) -> Bool {
  match fact {
    :requested(server, request) => @view.members.has(server) and @has_made(request)
    :performed(id, position, operation) => id == @id and @operations.get(position) == operation
    :wrote_before(id, position, roster, names) => id == @id
      and 0 <= position <= @operations.size
      and last_written(@operations[..position], roster) == names
    :moved_past(id, position) =>
      id == @id and (position < @operations.size or @phase is :ended(:aborted(_)))
    :committed(commit) => @commit() == commit
    :ended(id, outcome) => id == @id
      and @phase is :ended(ending)
      and (outcome == :committed) == (ending is :committed(_))
    else => false
  }
}

pub spec fn Transaction.relies_on(self, fact: Fact) -> Bool {
  match fact {
    :proposed(view) => view == @view
    :staged(at, id, position) => id == @id and @answers.has((at, position, :write))
    :voted(voter, id) => id == @id and @votes.has(voter)
    else => false
  }
}

// The transaction takes back nothing, and comes to rely only on what it's told. It takes a read's
// answer only while it's waiting for that one.
pub spec fn Transaction.follows(self, before: Transaction, is_told: fn(Fact) -> Bool) -> Bool {
  every fact: Fact {
    (if before.vouches_for(fact) { @vouches_for(fact) })
      and (if @relies_on(fact) { before.relies_on(fact) or is_told(fact) })
      and if fact is :performed(id, position, operation)
          and operation.kind == :read
          and @vouches_for(fact) {
            before.vouches_for(fact)
              or (is_told(:answered(id, position, operation))
                and not before.vouches_for(:moved_past(id, position)))
          }
  }
}
