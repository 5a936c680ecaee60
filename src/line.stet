// The requests that are waiting for one copy, in order of their transactions' numbers.
//
// A request that has to wait is sent again on each tick. Its place keeps later transactions from
// taking the copy in between.
import ./operations { Request, TransactionId }

// A place is given up after this many ticks without its request, as its try may have ended and the
// outcome been lost.
const silence_limit = 6

pub data Place { transaction: TransactionId, position: Int, is_write: Bool, silent_ticks: Int = 0 }

fn place_for(request: Request) -> Place {
  Request { transaction, position, .. } = request
  Place { transaction, position, is_write: request.action is :write(_) }
}

fn Place.rank(self) -> (Int, Int, Int) { (@transaction.number, @transaction.attempt, @position) }

fn Place.is_for(self, request: Request) -> Bool {
  @transaction == request.transaction
    and @position == request.position
    and @is_write == (request.action is :write(_))
}

pub type Line { pub readonly places: List<Place> = [] }

pub fn Line.new() -> Line { Line {} }

// Whether a transaction with a lower number is waiting, and one of the two would write.
pub fn Line.holds_back(self, request: Request) -> Bool {
  is_write = request.action is :write(_)
  @places.any(place => {
    place.transaction.number < request.transaction.number and (is_write or place.is_write)
  })
}

// Gives the request a place, or keeps the one that it has.
pub fn Line.wait(edit self, request: Request) {
  place = place_for(request)
  at = @places.partition_point(other => other.rank() < place.rank())
  if at < @places.size and @places[at].is_for(request) {
    @places[at].silent_ticks = 0
  } else {
    @places.insert(at, place)
  }
}

// The copy has carried out this request.
pub fn Line.serve(edit self, request: Request) {
  @places.retain(place => not place.is_for(request))
}

pub fn Line.forget(edit self, transaction: TransactionId) {
  @places.retain(place => place.transaction != transaction)
}

pub fn Line.tick(edit self) {
  for edit place in @places { place.silent_ticks += 1 }
  @places.retain(place => place.silent_ticks < silence_limit)
}
