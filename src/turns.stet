// Whose turn it is at a copy, going by who holds its locks and who is in its line.
part of replica

// Returns why a request has to wait for others, if it does.
fn Replica.obstacle_to(self, request: Request) -> Answer? {
  if @line.holds_back(request) { return :held_back }
  if request.action is :read and @staged is none { return none }
  rivals = @lock_holders().filter(holder => holder != request.try_id)
  if rivals.is_empty() { none } else { :locked_by(rivals) }
}

// Keeps a place in line for a request that has to wait, and returns its answer. Returns none if
// it's the request's turn.
fn Replica.wait_in_line(edit self, request: Request) -> Answer? {
  claim identical(self, Replica { ..old self, line: @line })

  obstacle = try @obstacle_to(request)
  if @line.wait(request) is some(earlier) { :give_way(earlier) } else { obstacle }
}

// A try passes those in line only by taking a lock that it didn't have. If each of its later
// requests passed them too, those behind one slow holder would give way, and never time out.
fn Replica.take_turn(edit self, request: Request) {
  claim identical(self, Replica { ..old self, line: @line })

  @line.leave(request)
  if not @has_lock_for(request) { @line.note_passing(request) }
}

// A write's lock covers reading too, but a reader that goes on to write needs a new one.
fn Replica.has_lock_for(self, request: Request) -> Bool {
  @staged?.try_id == request.try_id or (request.action is :read and @readers.has(request.try_id))
}

// Another try holds a lock that the request can't share.
spec fn Replica.locks_out(self, request: Request) -> Bool {
  (@staged is some(write) and write.try_id != request.try_id)
    or (request.action is :write(_) and @readers.any(reader => reader != request.try_id))
}

// Nobody gets in ahead of a lower number, unless both only read. A request waits only if such a
// number is in line, or another try's lock is in the way.
pub spec fn Replica.is_fair_answer(
  self,
  before: Replica,
  request: Request,
  answer: Answer,
) -> Bool {
  asker = request.try_id
  is_behind = any place in before.line.places {
    place.try_id.transaction_number < asker.transaction_number
      and (place.is_write or request.action is :write(_))
  }

  match answer {
    :not_ready => true
    :done(_) | :already_voted => not is_behind
    :locked_by(_) => @locks_out(request) and not is_behind
    :held_back => is_behind
    :give_way(earlier) =>
      earlier.transaction_number < asker.transaction_number and (is_behind or @locks_out(request))
  }
}

// A request that's kept out by others has a place in line, and nobody else loses theirs.
pub spec fn Replica.keeps_places(self, before: Replica, request: Request, answer: Answer) -> Bool {
  has_place = any place in @line.places {
    place.try_id == request.try_id
      and place.is_write == (request.action is :write(_))
      and place.silent_ticks == 0
  }

  (has_place or answer is :done(_) | :not_ready | :already_voted)
    and every place in before.line.places {
      place.try_id == request.try_id
        or any kept in @line.places { kept == Place { ..place, passed_by: kept.passed_by } }
    }
}
