// Follows each transaction from its beginning to its result.
import ./district { ServerId }
import ./messages { Event }
import ./operations { Commit, Finding, TransactionId }
import ./transaction { AbortReason, Ending, Steps }

// A transaction as its line of the scenario gives it.
pub data Job { number: Int, home: ServerId, steps: Steps }

pub type Result = committed | declined(Finding) | failed(AbortReason)
pub type Stage = running | ended(Result)
pub data Progress { job: Job, stage: Stage }

pub type Ledger {
  pub readonly transactions: Map<Int, Progress> = Map(),  // by number
}

pub fn Ledger.new() -> Ledger { Ledger {} }

pub fn Ledger.open(edit self, job: Job) {
  if @transactions.has(job.number) { panic("two transactions have the same number") }
  @transactions[job.number] = Progress { job, stage: :running }
}

// Takes what a server has told of.
pub fn Ledger.observe(edit self, event: Event) {
  if event is :ended(id, ending) { @record_ending(id, ending) }
}

fn Ledger.record_ending(edit self, id: TransactionId, ending: Ending) {
  edit progress = @transactions[id.number]
  progress.stage = match ending {
    :committed(commit) => :ended(result_of(commit))
    :aborted(reason) => :ended(:failed(reason))
  }
}

fn result_of(commit: Commit) -> Result {
  if commit.declined_for is some(finding) { :declined(finding) } else { :committed }
}

// Returns each transaction's result, by its number.
pub fn Ledger.results(self) -> Map<Int, Result> {
  var results = Map<Int, Result>()
  for number, progress in @transactions {
    :ended(ending) = progress.stage else panic("a transaction never ended")
    results[number] = ending
  }

  results
}
