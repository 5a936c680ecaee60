// A transaction, as its line of the scenario gives it.
//
// The servers run it as one or more *tries*. A try has an `Ending`, of which the copies hear only
// the `Outcome`. The transaction has one `Result`, which the ledger works out from those endings.
import ./district { Names, RosterId, ServerId }

// `add` and `remove` read the roster, and then write it. `has` and `lacks` are conditions, and read
// it.
pub type Change = read | write(Names) | add(Text) | remove(Text) | has(Text) | lacks(Text)
pub data Step { roster: RosterId, change: Change }

pub fn Step.is_condition(self) -> Bool { @change is :has(_) | :lacks(_) }

// The conditions come first, so a transaction that's declined has written nothing.
pub type Steps = List<Step>
  where every at in 1..it.size { it[at - 1].is_condition() or not it[at].is_condition() }

// All of its tries share the steps.
pub data Transaction { number: Int, home: ServerId, steps: Frozen<Steps>, deadline: Size? }
