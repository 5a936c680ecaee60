// The requests that are waiting for one copy, in order of their transactions' numbers.
//
// A request that has to wait is sent again on each tick. Its place keeps higher numbers from taking
// the copy in between.
import ./operations { Request, TryId }
import ./tries { idle_limit }

// A place expires after this many ticks without its request, as its try may have ended and the
// outcome been lost.
const place_expiry_ticks = 6

// A try that has let another go first gives way after this many ticks in line, which is just before
// it would time out. So a long line uses up none of its transaction's tries.
const give_way_ticks = idle_limit - 10

pub data Place {
  try_id: TryId,
  position: Int,
  is_write: Bool,
  silent_ticks: Int = 0,
  waited_ticks: Int = 0,
  passed_by: TryId? = none,  // the last rival that took the copy while this one waited
}

fn place_for(request: Request) -> Place {
  Request { try_id, position, .. } = request
  Place { try_id, position, is_write: request.action is :write(_) }
}

fn Place.rank(self) -> (Int, Int, Int) {
  (@try_id.transaction_number, @try_id.try_number, @position)
}

fn Place.is_for(self, request: Request) -> Bool {
  @try_id == request.try_id
    and @position == request.position
    and @is_write == (request.action is :write(_))
}

// Two that only read can share the copy, so neither waits for the other.
fn Place.goes_before(self, other: Place) -> Bool {
  @try_id.transaction_number < other.try_id.transaction_number and (@is_write or other.is_write)
}

pub type Line { pub readonly places: List<Place> = [] }
  claim every place in @places {
    if place.passed_by is some(earlier) {
      earlier.transaction_number < place.try_id.transaction_number
    }
  }

pub fn Line.new() -> Line { Line {} }

pub fn Line.holds_back(self, request: Request) -> Bool {
  asker = place_for(request)
  @places.any(place => place.goes_before(asker))
}

// Gives the request a place, or keeps the one that it has. Returns the try that it should give way
// to, if it's time for that.
pub fn Line.wait(edit self, request: Request) -> TryId? {
  place = place_for(request)
  at = @places.partition_point(other => other.rank() < place.rank())
  if at == @places.size or not @places[at].is_for(request) { @places.insert(at, place) }

  edit kept = @places[at]
  kept.silent_ticks = 0
  if kept.waited_ticks >= give_way_ticks { kept.passed_by } else { none }
}

// The request's turn has come.
pub fn Line.leave(edit self, request: Request) {
  @places.retain(place => not place.is_for(request))
}

// The request has taken the copy, ahead of the rivals that are still waiting.
pub fn Line.note_passing(edit self, request: Request) {
  served = place_for(request)
  for edit place in @places {
    if served.goes_before(place) { place.passed_by = request.try_id }
  }
}

pub fn Line.forget(edit self, try_id: TryId) { @places.retain(place => place.try_id != try_id) }

pub fn Line.tick(edit self) {
  for edit place in @places {
    place.silent_ticks += 1
    place.waited_ticks += 1
  }

  @places.retain(place => place.silent_ticks < place_expiry_ticks)
}
