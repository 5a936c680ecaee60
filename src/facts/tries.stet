// What a try vouches for and relies on. facts.stet explains those words.
part of tries

pub spec fn Try.commit(self) -> Commit? {
  if @phase is :ended(:committed(commit)) { commit } else { none }
}

// The operations carry out the steps that aren't left. The current one may be halfway through, with
// its read done and only its write left.
spec fn has_got_to(steps_left: [Step], steps: [Step], operations: [Operation]) -> Bool {
  current = steps_left.last() else return carries_out(operations, steps)
  done = steps.size - steps_left.size
  if done < 0 { return false }

  is_halfway = operations.last() is some(seen)
    and seen.kind == :read
    and seen.roster == steps[done].roster
    and current.roster == seen.roster
    and current.change is :write(names)
    and is_change_of(steps[done].change, seen.names, names)
    and carries_out(operations[..operations.size - 1], steps[..done])

  (every at in 0..steps_left.size - 1 { steps_left[at] == steps[steps.size - 1 - at] })
    and (is_halfway or (current == steps[done] and carries_out(operations, steps[..done])))
}

// The request is the current one, or was carried out, or else the try has aborted.
pub spec fn Try.has_made(self, request: Request) -> Bool {
  is_current = @phase is :performing(current, _) and current == request
  is_done = @operations.get(request.position) is some(operation) and operation.answers(request)
  request.try_id == @id
    and request.view_number == @view.number
    and (is_current or is_done or @phase is :ended(:aborted(_)))
}

pub spec fn Try.vouches_for(self, fact: Fact) -> Bool {
  match fact {
    :requested(server, request) => @view.members.has(server) and @has_made(request)
    :performed(id, position, operation) => id == @id and @operations.get(position) == operation
    :wrote_before(id, position, roster, names) => id == @id
      and 0 <= position <= @operations.size
      and last_written(@operations[..position], roster) == names
    :moved_past(id, position) =>
      id == @id and (position < @operations.size or @phase is :ended(:aborted(_)))
    :committed(commit) => @commit() == commit
    :ended(id, outcome) => id == @id
      and @phase is :ended(ending)
      and (outcome == :committed) == (ending is :committed(_))
    else => false
  }
}

pub spec fn Try.relies_on(self, fact: Fact) -> Bool {
  match fact {
    :proposed(view) => view == @view
    :staged(at, id, position) => id == @id and @answers.has((at, position, :write))
    :voted(voter, id) => id == @id and @votes.has(voter)
    else => false
  }
}

// The try takes back nothing, and comes to rely only on what it's told. It takes a read's answer
// only while it's waiting for that one.
pub spec fn Try.follows(self, before: Try, is_told: fn(Fact) -> Bool) -> Bool {
  every fact: Fact {
    (if before.vouches_for(fact) { @vouches_for(fact) })
      and (if @relies_on(fact) { before.relies_on(fact) or is_told(fact) })
      and if fact is :performed(id, position, operation)
          and operation.kind == :read
          and @vouches_for(fact) {
            before.vouches_for(fact)
              or (is_told(:answered(id, position, operation))
                and not before.vouches_for(:moved_past(id, position)))
          }
  }
}
