// What a copy vouches for and relies on. facts.stet explains those words.
part of replica

// What a copy remembers for the proofs. None of it is kept when the program runs.
pub spec data Diary {
  refreshes: SpecMap<Int, Refresh> = SpecMap(),  // by the view's number
  writes: SpecMap<TryId, Write> = SpecMap(),
  reads: List<Read> = [],
  outcomes: SpecMap<TryId, Outcome> = SpecMap(),  // the first that it had for each
}

// How a copy became usable in a view, and the version that it had then.
pub data Refresh { members: List<ServerId>, reports: List<Report>, version: Int }

// The last write that a try staged here, and the version that it would replace.
pub data Write { staged: StagedWrite, base_version: Int }

// A read that the copy answered, and what it held at the time.
pub data Read { request: Request, staged: StagedWrite?, content: Content }

pub spec fn Read.gave(self, id: TryId, position: Int, operation: Operation) -> Bool {
  @request.try_id == id
    and @request.position == position
    and operation.kind == :read
    and operation.answers(@request)
    and operation.names == (@staged?.names else @content.names)
}

spec fn Diary.with_write(self, staged: StagedWrite, base_version: Int) -> Diary {
  Diary { ..self, writes: @writes.with_entry(staged.try_id, Write { staged, base_version }) }
}

spec fn Diary.with_outcome(self, id: TryId, outcome: Outcome) -> Diary {
  if @outcomes.has(id) {
    self
  } else {
    Diary { ..self, outcomes: @outcomes.with_entry(id, outcome) }
  }
}

pub spec fn Replica.vouches_for(self, roster: RosterId, fact: Fact) -> Bool {
  me = CopyId { server: @server, roster }
  match fact {
    :answered(id, position, operation) => operation.roster == roster
      and any seen in @diary.reads { seen.gave(id, position, operation) }
    :locked(id, position, operation) => operation.roster == roster
      and any seen in @diary.reads { seen.gave(id, position, operation) and seen.staged is none }
    :staged(at, id, position) =>
      at == me and @diary.writes.get(id) is some(write) and write.staged.position >= position
    :based_on(at, id, version) => at == me and @diary.writes.get(id)?.base_version == version
    :voted(at, id) => at == me and @diary.writes.get(id)?.staged.is_prepared == true
    // Its write is gone, and it never voted, so the try can't commit.
    :ended(id, :aborted) =>
      @diary.outcomes.has(id) and @diary.writes.get(id)?.staged.is_prepared == false
    :applied(its_roster, content, view_number) =>
      its_roster == roster and @has_applied(content, view_number)
    :reported(its_roster, report) => its_roster == roster and @stands_by(report)
    else => false
  }
}

// The copy began with this content, or got it by committing a write from that view or an earlier
// one.
pub spec fn Replica.has_applied(self, content: Content, view_number: Int) -> Bool {
  (content.version == 0 and content.names == @roster.initial) or any id, write in @diary.writes {
    @diary.outcomes.get(id) == :committed
      and write.staged.view_number <= view_number
      and content.version == write.base_version + 1
      and content.names == write.staged.names
  }
}

// Every write that this copy voted for in an earlier view has an outcome, and if it committed, the
// report is at least as new. That stays true, since a copy takes no write from a view that it has
// left.
pub spec fn Replica.stands_by(self, report: Report) -> Bool {
  report.server == @server
    and report.view_number <= @view.number
    and every id, write in @diary.writes {
      if write.staged.is_prepared and write.staged.view_number < report.view_number {
        @diary.outcomes.get(id) is some(outcome)
          and (outcome == :aborted or write.base_version < report.content.version)
      }
    }
}

pub spec fn Replica.relies_on(self, roster: RosterId, fact: Fact) -> Bool {
  match fact {
    :requested(server, request) => server == @server and @has_carried_out(roster, request)
    :ended(id, outcome) => @diary.outcomes.get(id) == outcome
    :reported(its_roster, report) => its_roster == roster
      and (@reports.has(report)
        or @diary.refreshes.get(report.view_number)?.reports.has(report) == true)
    else => is_applied_by(fact, roster, @content, @view.number) or any seen in @diary.reads {
      is_applied_by(fact, roster, seen.content, seen.request.view_number)
    }
  }
}

// If the fact is a read's answer, that was given with the reader's write staged as it is now.
pub spec fn Replica.is_current(self, roster: RosterId, fact: Fact) -> Bool {
  if fact is :answered(id, position, operation) {
    operation.roster == roster and any seen in @diary.reads {
      seen.gave(id, position, operation) and seen.staged == @diary.writes.get(id)?.staged
    }
  } else {
    true
  }
}

pub spec fn Replica.has_carried_out(self, roster: RosterId, request: Request) -> Bool {
  (@diary.writes.get(request.try_id) is some(write) and request == write.staged.request(roster))
    or any seen in @diary.reads { seen.request == request }
}

pub spec fn StagedWrite.request(self, roster: RosterId) -> Request {
  Request {
    try_id: @try_id,
    view_number: @view_number,
    position: @position,
    roster,
    action: :write(@names),
  }
}

// The copy takes back nothing, answers a read from its current state, and comes to rely only on
// what it vouches for or is told.
pub spec fn Replica.follows(
  self,
  before: Replica,
  roster: RosterId,
  is_told: fn(Fact) -> Bool,
) -> Bool {
  every fact: Fact {
    (if before.vouches_for(roster, fact) { @vouches_for(roster, fact) })
      and (if @vouches_for(roster, fact) {
        before.vouches_for(roster, fact) or @is_current(roster, fact)
      })
      and if @relies_on(roster, fact) {
        before.relies_on(roster, fact) or @vouches_for(roster, fact) or is_told(fact)
      }
  }
}
