// What a try asks of a copy, and what it gets back.
import ./district { Names, RosterId, ServerId }

// One try of a transaction, so T2.3 has transaction number 2 and try number 3. Nothing that's left
// over from one try counts for the next. The home is the server that runs it, and the only one that
// can commit it.
pub data TryId { transaction_number: Int, home: ServerId, try_number: Int = 1 }

pub type Outcome = committed | aborted
pub type Action = read | write(Names)

pub data Request {
  try_id: TryId,
  view_number: Int,
  position: Int,  // how many of the try's operations come before this one
  roster: RosterId,
  action: Action,
}

pub type Kind = read | write

// A read or a write that a copy has carried out, with the view that the copy was in.
pub data Operation { view_number: Int, roster: RosterId, kind: Kind, names: Names }

pub fn Operation.answers(self, request: Request) -> Bool {
  is_same_action = match request.action {
    :read => @kind == :read
    :write(names) => @kind == :write and @names == names
  }

  is_same_action and @roster == request.roster and @view_number == request.view_number
}

// Whether a roster listed a name when it was read.
pub data Finding { roster: RosterId, name: Text, is_listed: Bool }

// Nothing was written, and the last read saw what the finding says.
pub spec fn only_finds(operations: [Operation], finding: Finding) -> Bool {
  (every operation in operations { operation.kind == :read })
    and operations.last() is some(last)
    and last.roster == finding.roster
    and last.names.has(finding.name) == finding.is_listed
}

// A try that's declined commits the reads that it has done, so every rule for a commit covers it
// too.
pub type Commit {
  pub readonly try_id: TryId,
  pub readonly view_number: Int,
  pub readonly operations: List<Operation>,
  pub readonly declined_for: Finding?,
}
  // Rule 3 of NOTES.md: a try never commits with operations from two different views.
  claim every operation in @operations { operation.view_number == @view_number }

  // Rules 7 and 8 of NOTES.md: a declined try has no effect, and its reason is what it read.
  claim if @declined_for is some(finding) { only_finds(@operations, finding) }

// What the operations leave in a roster, if they write it.
pub spec fn last_written(operations: [Operation], roster: RosterId) -> Names? {
  operations.last_where(operation => operation.kind == :write and operation.roster == roster)?.names
}

pub spec fn Commit.written(self, roster: RosterId) -> Names? { last_written(@operations, roster) }

pub fn Commit.new(
  try_id: TryId,
  view_number: Int,
  operations: [Operation],
  declined_for: Finding? = none,
) -> Commit {
  proved require every operation in operations { operation.view_number == view_number }
  proved require if declined_for is some(finding) { only_finds(operations, finding) }

  Commit { try_id, view_number, operations, declined_for }
}
