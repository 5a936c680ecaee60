// What a transaction asks of a copy, and what it gets back.
import ./district { Names, RosterId, ServerId }

// The home is the server that runs the transaction, and the only one that can commit it.
pub data TransactionId { number: Int, home: ServerId }

pub type Outcome = committed | aborted
pub type Action = read | write(Names)

pub data Request {
  transaction: TransactionId,
  view_number: Int,
  position: Int,  // how many of the transaction's operations come before this one
  roster: RosterId,
  action: Action,
}

pub type Kind = read | write

// A read or a write that a copy has carried out, with the view that the copy was in.
pub data Operation { view_number: Int, roster: RosterId, kind: Kind, names: Names }
