// How a home server runs one try of a transaction, all in the view that it began in.
//
// It takes one step at a time, reading one copy or writing every copy in the view. Then it asks the
// copies that it wrote for their votes, and commits once it has them all. At a false condition it's
// declined, and commits just what it has read.
part facts/tries, proofs/conditions

import ./district { District, Names, Roster, RosterId, ServerId, outvotes_the_rest }
import ./facts { Fact }
import ./history { first_reads_see_earlier_commits, latest, operations_of, reads_see_latest }
import ./membership { View }
import ./operations { Action, Commit, Finding, Kind, Operation, Request, TryId, last_written }
import ./transaction { Change, Step, Steps }

// A try times out after this many ticks without moving on, so that its locks are freed.
pub const idle_limit = 100

// An `add` or a `remove` changes whether its own name is listed, and no other.
spec fn is_change_of(change: Change, before: Names, after: Names) -> Bool {
  match change {
    :read | :write(_) | :has(_) | :lacks(_) => false
    :add(name) => every other: Text { after.has(other) == (before.has(other) or other == name) }
    :remove(name) => every other: Text { after.has(other) == (before.has(other) and other != name) }
  }
}

// The operations are just what the steps ask for: all of them, in order, and nothing more. Each
// condition is true of what was read for it.
spec fn carries_out(operations: [Operation], steps: [Step]) -> Bool {
  Step { roster, change } = steps.last() else return operations.is_empty()
  last = operations.last() else return false
  earlier = operations[..operations.size - 1]
  earlier_steps = steps[..steps.size - 1]
  last.roster == roster and match change {
    :read => last.kind == :read and carries_out(earlier, earlier_steps)
    :has(name) =>
      last.kind == :read and last.names.has(name) and carries_out(earlier, earlier_steps)
    :lacks(name) =>
      last.kind == :read and not last.names.has(name) and carries_out(earlier, earlier_steps)
    :write(names) =>
      last.kind == :write and last.names == names and carries_out(earlier, earlier_steps)
    :add(_) | :remove(_) => last.kind == :write
      and earlier.last() is some(seen)
      and seen.kind == :read
      and seen.roster == roster
      and is_change_of(change, seen.names, last.names)
      and carries_out(earlier[..earlier.size - 1], earlier_steps)
  }
}

// The last operation is for a condition that the finding makes false, and the earlier ones carry
// out the steps before that.
spec fn stops_at(finding: Finding, operations: [Operation], steps: [Step]) -> Bool {
  at = operations.size - 1
  steps.get(at) is some(step)
    and step.roster == finding.roster
    and step.change
      == (if finding.is_listed { Change.lacks(finding.name) } else { Change.has(finding.name) })
    and carries_out(operations[..at], steps[..at])
}

pub type AbortReason = view_changed | no_majority(RosterId) | gave_way(TryId) | timed_out
pub type Ending = committed(Commit) | aborted(AbortReason)

pub data CopyId { server: ServerId, roster: RosterId }

pub type Phase =
  | between_steps  // only for a moment, until `start_next_step` has chosen what comes next
  | performing(Request, awaiting: List<ServerId>)
  | voting(awaiting: List<CopyId>)
  | ended(Ending)

pub type Try {
  pub readonly id: TryId,
  pub readonly view: View,
  pub readonly phase: Phase,
  pub readonly locked: List<CopyId> = [],  // every copy that it has sent a request to
  written: List<CopyId> = [],
  steps_left: List<Step>,  // in reverse, so that the current step is the last
  pub readonly operations: List<Operation> = [],
  idle_ticks: Int = 0,
  pub readonly district: ProofOnly<District>,
  pub readonly steps: ProofOnly<Steps>,  // all that it was given

  // Who has answered the request at which position, and which copies have voted.
  answers: ProofOnly<SpecSet<(CopyId, Int, Kind)>> = proof_only(SpecSet()),
  votes: ProofOnly<SpecSet<CopyId>> = proof_only(SpecSet()),
}
  // Rules 1 and 3 of NOTES.md: every operation is from the try's view, on a roster that it may use.
  claim every operation in @operations {
    operation.view_number == @view.number
      and outvotes_the_rest(@view.members, @district.holders_of(operation.roster))
  }

  // A write is over only when every copy in the view has answered it.
  claim every position, operation in @operations {
    if operation.kind == :write {
      every holder in @district.holders_of(operation.roster) {
        if @view.members.has(holder.server) {
          at = CopyId { server: holder.server, roster: operation.roster }
          @answers.has((at, position, :write)) and @written.has(at)
        }
      }
    }
  }
  claim if @phase is :performing(request, awaiting) {
    request.try_id == @id
      and request.view_number == @view.number
      and request.position == @operations.size
      and (every server in awaiting { @view.members.has(server) })
      and outvotes_the_rest(@view.members, @district.holders_of(request.roster))
      and if request.action is :write(_) {
        every holder in @district.holders_of(request.roster) {
          if @view.members.has(holder.server) {
            at = CopyId { server: holder.server, roster: request.roster }
            (awaiting.has(holder.server) or @answers.has((at, request.position, :write)))
              and @written.has(at)
          }
        }
      }
  }

  // A commit has the vote of every copy that was written, and reports just what was done.
  claim if @phase is :voting(awaiting) {
    every voter in @written { awaiting.has(voter) or @votes.has(voter) }
  }
  claim if @phase is :ended(:committed(commit)) {
    commit.try_id == @id
      and commit.view_number == @view.number
      and commit.operations == @operations
      and every voter in @written { @votes.has(voter) }
  }

  // A try commits only when it has done all of its steps, and just those. It's declined only at its
  // first false condition.
  claim if @phase is :ended(:committed(commit)) {
    match commit.declined_for {
      none => carries_out(commit.operations, @steps)
      some(finding) => stops_at(finding, commit.operations, @steps)
    }
  }
  claim @phase is :ended(_) or has_got_to(@steps_left, @steps, @operations)
  claim if @phase is not :ended(_) and @steps_left.last() is some(step) and step.is_condition() {
    @operations.size == @steps.size - @steps_left.size
      and @written.is_empty()
      and every operation in @operations { operation.kind == :read }
  }
  claim if @phase is :performing(request, _) {
    @steps_left.last() is some(step)
      and request.roster == step.roster
      and request.action
        == if step.change is :write(names) { Action.write(names) } else { Action.read }
  }
  claim if @phase is :voting(_) { @steps_left.is_empty() }

  claim every method { @phase != :between_steps or old @phase == :between_steps }
  claim every method except [acknowledge] { @answers == old @answers }
  claim every method except [count_vote] { @votes == old @votes }
  claim every method {
    @id == old @id and @view == old @view and @district == old @district and @steps == old @steps
  }

pub fn Try.new(id: TryId, steps: Steps, view: View, district: District) -> Try {
  claim result.operations.is_empty() and result.phase != :between_steps
  claim result.id == id and result.district == district and result.steps == steps
  claim every fact: Fact { result.relies_on(fact) == (fact == :proposed(view)) }

  var started = Try {
    id,
    view,
    phase: :between_steps,
    steps_left: steps.reversed(),
    district: proof_only(district),
    steps: proof_only(steps),
  }

  started.start_next_step(district)
  started
}

// Returns the servers that an action goes to, or none if the view may not use the roster.
fn servers_for(action: Action, roster: Roster, view: View, home: ServerId) -> List<ServerId>? {
  claim (result is not none) == outvotes_the_rest(view.members, roster.holders)

  // Read one copy, and write all of the copies in the view.
  claim if result is some(servers) {
    reachable = roster.holders_in(view.members)
    if action is :read {
      servers.size == 1 and reachable.has(servers[0])
    } else {
      servers == reachable
    }
  }

  if not roster.has_majority(view.members) { return none }
  holders = roster.holders_in(view.members)
  if action is not :read { holders } else if holders.has(home) { [home] } else { [holders[0]] }
}

fn Try.start_next_step(edit self, district: District) {
  proved require district == @district, @phase == :between_steps
  claim @phase != :between_steps

  @idle_ticks = 0
  Step { roster, change } = @steps_left.last() else return @await_votes(copy @written)
  action = if change is :write(names) { Action.write(names) } else { Action.read }
  servers = servers_for(action, district.roster(roster), @view, @id.home)
    else return @abort(:no_majority(roster))

  for at, server in servers {
    invariant if action is :write(_) {
      every done in servers[..at] { @written.has(CopyId { server: done, roster }) }
    }

    @locked.push_unique(CopyId { server, roster })
    if action is :write(_) { @written.push_unique(CopyId { server, roster }) }
  }

  position = @operations.size
  request = Request { try_id: @id, view_number: @view.number, position, roster, action }
  @phase = :performing(request, servers)
}

// Takes a copy's answer to a request. Returns whether that was the last one for this operation.
pub fn Try.acknowledge(
  edit self,
  from: ServerId,
  position: Int,
  operation: Operation,
  district: District,
) -> Bool {
  spec answerer = CopyId { server: from, roster: operation.roster }
  proved require district == @district
  claim @follows(old self, fact => fact == facts.answer(from, @id, position, operation))

  // An answer from another view never counts, even as one of a write's several.
  claim if operation.view_number != old @view.number { self == old self }
  claim @answers == old @answers
    or @answers == (old @answers).with_key((answerer, position, operation.kind))

  :performing(request, awaiting) = edit @phase else return false
  if position != request.position or not operation.answers(request) { return false }
  if not awaiting.has(from) { return false }

  @answers = proof_only(@answers.with_key((answerer, position, operation.kind)))
  awaiting.retain(server => server != from)
  if not awaiting.is_empty() { return false }

  @phase = :between_steps
  @operations.push(operation)
  step = @steps_left.pop() else panic("a request is always for the current step")
  if finding_against(step, operation.names) is some(finding) {
    @phase = :ended(:committed(Commit(@id, @view.number, @operations, finding)))
    return true
  }

  if names_to_write(step.change, operation.names) is some(names) {
    @steps_left.push(Step { roster: step.roster, change: :write(names) })
  }

  @start_next_step(district)
  true
}

// Returns what was found, if the step is a condition that's false of these names.
fn finding_against(step: Step, names: Names) -> Finding? {
  match step.change {
    :has(name) if not names.has(name) => Finding { roster: step.roster, name, is_listed: false }
    :lacks(name) if names.has(name) => Finding { roster: step.roster, name, is_listed: true }
    else => none
  }
}

// Returns what a step still has to write, now that it has read these names.
fn names_to_write(change: Change, names: Names) -> Names? {
  match change {
    :read | :write(_) | :has(_) | :lacks(_) => none
    :add(name) => if names.has(name) { names } else { names + [name] }
    :remove(name) => names.filter(listed => listed != name)
  }
}

pub fn Try.count_vote(edit self, voter: CopyId) {
  // A vote commits the try only if it was the last one missing.
  claim if @phase is :ended(_) and @phase != old @phase {
    old @phase is :voting(awaiting) and awaiting.all(other => other == voter)
  }

  claim @votes == (old @votes).with_key(voter)
  claim @follows(old self, fact => fact == :voted(voter, @id))

  @votes = proof_only(@votes.with_key(voter))
  if @phase is :voting(awaiting) and awaiting.has(voter) {
    @await_votes(awaiting.filter(other => other != voter))
  }
}

fn Try.await_votes(edit self, take awaiting: List<CopyId>) {
  proved require every voter in @written { awaiting.has(voter) or @votes.has(voter) }
  proved require @steps_left.is_empty(), @phase is not :ended(_)

  @phase = if awaiting.is_empty() {
    :ended(:committed(Commit(@id, @view.number, @operations)))
  } else {
    :voting(awaiting)
  }
}

pub fn Try.abort(edit self, reason: AbortReason) {
  claim @follows(old self, _ => false)
  claim if old @phase is :ended(_) { @phase == old @phase } else { @phase is :ended(:aborted(_)) }

  if @phase is not :ended(_) { @phase = :ended(:aborted(reason)) }
}

pub fn Try.tick(edit self) {
  claim @follows(old self, _ => false) and @commit() == (old self).commit()

  @idle_ticks += 1
  if @idle_ticks >= idle_limit { @abort(:timed_out) }
}
