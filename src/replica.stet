// One server's copy of one roster.
//
// In each new view, a copy starts out unusable. If the view has a majority of the roster's votes,
// the copy collects a report from every copy in the view, itself included, and keeps the newest.
//
// Tries lock a copy until they end. A write is staged, then prepared, which is a vote to commit,
// and only then applied. A new view frees every lock but a prepared write's, since that may have
// committed elsewhere. Such a copy is in doubt, and holds up the refresh until it finds out.
//
// A request that can't have its lock waits in line, and no higher number gets in ahead of it.
// turns.stet has that part.
part turns, facts/replica

import ./district { Names, Roster, RosterId, ServerId, outvotes_the_rest }
import ./facts { Fact, is_applied_by }
import ./line { Line, Place }
import ./membership { View }
import ./operations { Operation, Outcome, Request, TryId }
import ./tries { CopyId }

// The version is the number of committed tries that have written the roster.
pub data Content { version: Int, names: Names }

// What a server's copy held once it had entered a view.
pub data Report { server: ServerId, view_number: Int, content: Content }

pub type Status = no_majority | refreshing | usable

pub data StagedWrite {
  try_id: TryId,
  view_number: Int,
  position: Int,
  names: Names,
  is_prepared: Bool = false,
}

pub type Answer =
  | done(Operation)
  | not_ready
  | already_voted           // for an earlier write of this try's, which can't change now
  | locked_by(List<TryId>)  // by other tries
  | held_back               // by a lower number that's in line
  | give_way(to: TryId)     // after long enough in line

pub type Replica {
  pub readonly server: ServerId,
  pub readonly roster: Roster,
  pub readonly view: View,
  pub readonly status: Status,
  pub readonly content: Content,
  pub readonly reports: List<Report> = [],
  pub readonly awaited_reports: List<ServerId>,  // the servers whose reports it still needs
  was_behind: Bool = false,  // whether it has taken a newer report since it was last usable
  pub readonly readers: List<TryId> = [],
  pub readonly staged: StagedWrite? = none,
  pub readonly line: Line = Line(),
  pub readonly diary: ProofOnly<Diary> = proof_only(Diary {}),
}
  // Rule 1 of NOTES.md: a copy is usable only in a view that holds a majority of the roster's
  // votes.
  claim (@status != :no_majority) == outvotes_the_rest(@view.members, @roster.holders)

  // Rule 2 of NOTES.md: a usable copy has heard, in this view, from every copy that's in it, and
  // none is newer.
  claim if @status == :usable {
    every holder in @roster.holders {
      if @view.members.has(holder.server) { @reports.any(report => report.server == holder.server) }
    }
  }
  claim every report in @reports {
    report.view_number == @view.number and report.content.version <= @content.version
  }

  // A refresh waits for just those copies in the view that haven't reported.
  claim every server: ServerId {
    @awaited_reports.has(server)
      == (@status == :refreshing
        and @view.members.has(server)
        and @roster.holders.any(holder => holder.server == server)
        and not @reports.any(report => report.server == server))
  }

  // A copy that's being written is locked by nobody else.
  claim if @staged is some(write) { @readers.all(reader => reader == write.try_id) }

  // A copy that's in doubt about a write from an earlier view isn't usable.
  claim if @staged is some(write) and @status == :usable { write.view_number == @view.number }

  // What a try has read stays as it was for as long as it holds the lock.
  claim @status == :usable or @readers.is_empty()
  claim every method {
    if (old @readers).any(reader => @readers.has(reader)) { @content == old @content }
  }

  // Only a new view or the try's own outcome frees a lock.
  claim every method except [enter, finish] {
    (every reader in old @readers { @readers.has(reader) })
      and if old @staged is some(write) { @staged?.try_id == write.try_id }
  }

  // Each refresh heard from all of the copies in a majority, and took the newest.
  claim if @status == :usable {
    @diary.refreshes.get(@view.number) is some(refresh) and refresh.version <= @content.version
  }
  claim every number, refresh in @diary.refreshes {
    (number < @view.number or (number == @view.number and @status == :usable))
      and outvotes_the_rest(refresh.members, @roster.holders)
      and every holder in @roster.holders {
        if refresh.members.has(holder.server) {
          any report in refresh.reports {
            report.server == holder.server
              and report.view_number == number
              and report.content.version <= refresh.version
          }
        }
      }
  }

  // A write builds on its view's refresh. It stays staged until it has an outcome, and if that's a
  // commit, the copy is newer from then on.
  claim if @staged is some(staged) {
    @diary.writes.get(staged.try_id) == Write { staged, base_version: @content.version }
      and not @diary.outcomes.has(staged.try_id)
      and (staged.is_prepared or @status == :usable)
  }
  claim every id, write in @diary.writes {
    write.staged.try_id == id
      and @diary.refreshes.get(write.staged.view_number) is some(refresh)
      and refresh.version <= write.base_version
      and match @diary.outcomes.get(id) {
        none => @staged == write.staged
        some(:committed) => write.base_version < @content.version
        some(:aborted) => true
      }
  }
  claim every method { @server == old @server and @roster == old @roster }

  // A read comes after its view's refresh. Until its try has an outcome, the copy takes no other
  // try's write in that view, so it has seen all of those that committed.
  claim every seen in @diary.reads {
    reader = seen.request.try_id
    view_number = seen.request.view_number
    @diary.refreshes.get(view_number) is some(refresh)
      and refresh.version <= seen.content.version
      and if seen.staged is none and not @diary.outcomes.has(reader) {
        (view_number != @view.number or @readers.has(reader)) and every id, write in @diary.writes {
          if id != reader and write.staged.view_number == view_number {
            @diary.outcomes.get(id) is some(outcome)
              and (outcome == :aborted or write.base_version < seen.content.version)
          }
        }
      }
  }

// Returns a copy's status as it enters a view, and the servers whose reports it needs there.
fn on_entering(view: View, roster: Roster) -> (Status, List<ServerId>) {
  if not roster.has_majority(view.members) { return (:no_majority, []) }
  (:refreshing, roster.holders_in(view.members))
}

pub fn Replica.new(server: ServerId, roster: Roster, view: View) -> Replica {
  content = Content { version: 0, names: roster.initial }
  (status, awaited_reports) = on_entering(view, roster)
  Replica { server, roster, view, status, content, awaited_reports }
}

// Returns the try whose write this drops, if any. That one can no longer get this copy's vote, so
// it's as good as aborted.
pub fn Replica.enter(edit self, view: View) -> ignorable TryId? {
  proved require view.number > @view.number
  claim @view == view and @status != :usable and @content == old @content
  claim if (old self).is_prepared() { @staged == old @staged and result is none }

  claim every roster: RosterId { @follows(old self, roster, _ => false) }
  claim if result is some(id) {
    every roster: RosterId { @vouches_for(roster, :ended(id, :aborted)) }
  }

  claim every id, _ in @diary.outcomes { (old @diary.outcomes).has(id) or result == id }

  is_prepared = @is_prepared()
  @view = view
  (status, awaited_reports) = on_entering(view, @roster)
  @status = status
  @awaited_reports = awaited_reports
  @reports.clear()
  @readers.clear()
  @line = Line()
  if is_prepared { return none }
  dropped = try @staged.take()
  @diary = proof_only(@diary.with_outcome(dropped.try_id, :aborted))
  dropped.try_id
}

pub fn Replica.is_prepared(self) -> Bool { @staged is some(write) and write.is_prepared }

// Returns the try from an earlier view whose outcome this copy is waiting for.
pub fn Replica.doubt(self) -> TryId? {
  claim if @staged is some(write) and write.is_prepared and write.view_number < @view.number {
    result == write.try_id
  } else {
    result is none
  }

  if @status == :usable { none } else { @staged?.try_id }
}

// Returns this copy's report for a view, or none if it isn't in that view or may be missing a
// commit. A write that's only staged doesn't stop it, since that may be waiting for the same
// refresh.
pub fn Replica.report(self, view_number: Int) -> Report? {
  claim (result is not none) == (view_number == @view.number and not @is_prepared())
  claim if result is some(report) {
    report.content == @content and report.view_number == view_number and @stands_by(report)
  }

  if view_number != @view.number or @is_prepared() { return none }
  Report { server: @server, view_number, content: @content }
}

// Returns whether this completes the refresh of a copy that was behind.
pub fn Replica.refresh_from(edit self, report: Report) -> ignorable Bool {
  claim @view == old @view and @staged == old @staged

  // A refresh never invents a roster, or goes back to an older one.
  claim @content == old @content
    or (@content == report.content and @content.version > old @content.version)

  claim every roster: RosterId {
    @follows(
      old self,
      roster,
      fact => fact == :reported(roster, report)
        or is_applied_by(fact, roster, report.content, report.view_number),
    )
  }

  if report.view_number != @view.number or @staged is not none { return false }
  if not @awaited_reports.has(report.server) { return false }

  if report.content.version > @content.version {
    @content = report.content
    @was_behind = true
  }

  @reports.push(report)
  @awaited_reports.retain(server => server != report.server)
  if not @awaited_reports.is_empty() { return false }

  @status = :usable
  spec refresh = Refresh { members: @view.members, reports: @reports, version: @content.version }
  @diary =
    proof_only(Diary { ..@diary, refreshes: @diary.refreshes.with_entry(@view.number, refresh) })
  replace(edit @was_behind, false)
}

pub fn Replica.lock_holders(self) -> List<TryId> {
  if @staged is some(write) { [write.try_id] } else { @readers }
}

// Reads the copy or stages a write. A request may be repeated, or overtaken by a later one.
pub fn Replica.perform(edit self, request: Request) -> Answer {
  proved require not @diary.outcomes.has(request.try_id)
  claim @view == old @view and @content == old @content and @status == old @status
  claim if (old self).is_prepared() { @staged == old @staged }

  // Rule 2 of NOTES.md: a copy is read or written only once it's been refreshed for the request's
  // view.
  claim (result is :not_ready) == (@status != :usable or request.view_number != @view.number)

  claim @is_fair_answer(old self, request, result), @keeps_places(old self, request, result)
  claim if result is :done(operation) { @has_done(request, operation) }
  claim if result is :already_voted {
    request.action is :write(_) and @is_prepared() and @staged?.try_id == request.try_id
  }

  claim every roster: RosterId {
    @follows(
      old self,
      roster,
      fact => roster != request.roster or fact == :requested(@server, request),
    )
  }

  if @status != :usable or request.view_number != @view.number { return :not_ready }
  if @wait_in_line(request) is some(answer) { return answer }

  @take_turn(request)
  match request.action {
    :read => @read(request)
    :write(names) => @stage(request, names)
  }
}

// The operation is from this view, and the request has its lock. A read sees the committed roster,
// or else its own try's write, and never another's.
pub spec fn Replica.has_done(self, request: Request, operation: Operation) -> Bool {
  operation.view_number == @view.number and operation.answers(request) and match request.action {
    :read => @readers.has(request.try_id)
      and if @staged is some(write) {
        write.try_id == request.try_id and operation.names == write.names
      } else {
        operation.names == @content.names
      }
    :write(_) => @staged is some(write)
      and write.try_id == request.try_id
      and write.position >= request.position
  }
}

// The copy is ready for the request, whose try hasn't ended, and no other try's lock is in its way.
spec fn Replica.is_open_to(self, request: Request) -> Bool {
  @status == :usable
    and request.view_number == @view.number
    and not @diary.outcomes.has(request.try_id)
    and not @locks_out(request)
}

fn Replica.read(edit self, request: Request) -> Answer {
  proved require @is_open_to(request), request.action is :read

  @readers.push_unique(request.try_id)
  spec seen = Read { request, staged: @staged, content: @content }
  @diary = proof_only(Diary { ..@diary, reads: @diary.reads + [seen] })
  names = if @staged is some(write) { write.names } else { @content.names }
  :done(Operation { view_number: @view.number, roster: request.roster, kind: :read, names })
}

fn Replica.stage(edit self, request: Request, names: Names) -> Answer {
  proved require @is_open_to(request), request.action == :write(names)

  Request { try_id, view_number, position, roster, .. } = request
  is_repeat = @staged is some(write) and write.position >= position
  if not is_repeat {
    if @is_prepared() { return :already_voted }
    staged = StagedWrite { try_id, view_number, position, names }
    @diary = proof_only(@diary.with_write(staged, @content.version))
    @staged = staged
  }

  :done(Operation { view_number, roster, kind: :write, names })
}

pub fn Replica.tick(edit self) {
  claim identical(self, Replica { ..old self, line: @line })
  claim every roster: RosterId { @follows(old self, roster, _ => false) }

  @line.tick()
}

// Returns whether this copy votes to commit the try.
pub fn Replica.prepare(edit self, try_id: TryId) -> Bool {
  claim @view == old @view and @content == old @content
  claim result == (@staged is some(write) and write.try_id == try_id and write.is_prepared)

  claim every roster: RosterId { @follows(old self, roster, _ => false) }

  edit write = @staged else return false
  if write.try_id != try_id { return false }
  write.is_prepared = true
  @diary = proof_only(@diary.with_write(write, @content.version))
  true
}

// Frees the try's locks, and applies its write if it committed.
pub fn Replica.finish(edit self, try_id: TryId, outcome: Outcome) {
  claim @view == old @view
  claim if old @staged?.try_id != try_id { @staged == old @staged }
  claim @staged?.try_id != try_id
  claim every reader: TryId {
    @readers.has(reader) == ((old @readers).has(reader) and reader != try_id)
  }

  claim if old @staged is some(write) and write.try_id == try_id and outcome == :committed {
    @content.names == write.names and @content.version == old @content.version + 1
  } else {
    @content == old @content
  }

  claim every roster: RosterId {
    @follows(old self, roster, fact => fact == :ended(try_id, outcome))
  }

  @diary = proof_only(@diary.with_outcome(try_id, outcome))
  @line.forget(try_id)
  @readers.retain(reader => reader != try_id)
  write = @staged else return
  if write.try_id != try_id { return }
  if outcome == :committed {
    @content = Content { version: @content.version + 1, names: write.names }
  }

  @staged = none
}
