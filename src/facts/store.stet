// What a store vouches for and relies on. facts.stet explains those words.
part of store

pub spec fn Store.vouches_for(self, fact: Fact) -> Bool {
  any roster, replica in @replicas { replica.vouches_for(roster, fact) }
}

pub spec fn Store.relies_on(self, fact: Fact) -> Bool {
  (fact is :ended(id, outcome) and @outcomes.get(id) == outcome)
    or any roster, replica in @replicas { replica.relies_on(roster, fact) }
}

pub spec fn Store.is_current(self, fact: Fact) -> Bool {
  fact is not :answered(_, _, _)
    or any roster, replica in @replicas { replica.is_current(roster, fact) }
}

// As `Replica.follows`, for all of the copies.
pub spec fn Store.follows(self, before: Store, is_told: fn(Fact) -> Bool) -> Bool {
  every fact: Fact {
    (if before.vouches_for(fact) { @vouches_for(fact) })
      and (if @vouches_for(fact) { before.vouches_for(fact) or @is_current(fact) })
      and if @relies_on(fact) {
        before.relies_on(fact) or @vouches_for(fact) or is_told(fact)
      }
  }
}
