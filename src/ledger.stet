// Follows each transaction from its first try to its result, and decides when it's tried again.
import sorted { SortedSet }
import ./district { ServerId }
import ./messages { Event }
import ./operations { Commit, Finding, TransactionId }
import ./transaction { AbortReason, Ending, Steps }

const max_tries = 100
const pause_ms = 50

// A transaction as its line of the scenario gives it.
pub data Job { number: Int, home: ServerId, steps: Steps, deadline: Size? }

pub type Result = committed | declined(Finding) | failed(AbortReason)
pub type Stage = running | between_tries(AbortReason, deadline: Size) | ended(Result)

// The attempt is that of its latest try.
pub data Progress { job: Job, attempt: Int, stage: Stage }

pub fn Progress.id(self) -> TransactionId {
  TransactionId { number: @job.number, home: @job.home, attempt: @attempt }
}

pub type Decision = try_again(number: Int) | give_up(number: Int)

pub type Ledger {
  pub readonly transactions: Map<Int, Progress> = Map(),  // by number

  // For each transaction that's between tries, when it's tried again or given up, and its number.
  alarms: SortedSet<(Int, Int)> = SortedSet(),
}

pub fn Ledger.new() -> Ledger { Ledger {} }

// The caller begins the first try.
pub fn Ledger.open(edit self, job: Job) {
  if @transactions.has(job.number) { panic("two transactions have the same number") }
  @transactions[job.number] = Progress { job, attempt: 1, stage: :running }
}

// Takes what a server has just told of.
pub fn Ledger.observe(edit self, server: ServerId, event: Event, now: Int) {
  if event is :entered(_) { @wake_for_view(server, now) }
  if event is :ended(id, ending) { @record_ending(id, ending, now) }
}

fn Ledger.record_ending(edit self, id: TransactionId, ending: Ending, now: Int) {
  edit progress = @transactions[id.number]
  match ending {
    :committed(commit) => progress.stage = :ended(result_of(commit))
    :aborted(reason) => if progress.job.deadline is some(deadline) {
      progress.stage = :between_tries(reason, deadline)
      _ = @alarms.add((due_after_abort(reason, progress.attempt, deadline, now), id.number))
    } else {
      progress.stage = :ended(:failed(reason))
    }
  }
}

fn result_of(commit: Commit) -> Result {
  if commit.declined_for is some(finding) { :declined(finding) } else { :committed }
}

fn may_try_again(attempt: Int, deadline: Size, now: Int) -> Bool {
  attempt < max_tries and now < deadline
}

// With no majority, a transaction is due only at its deadline, unless a view wakes it sooner.
fn due_after_abort(reason: AbortReason, attempt: Int, deadline: Size, now: Int) -> Int {
  if not may_try_again(attempt, deadline, now) { return now }
  if reason is :no_majority(_) { deadline } else { min(now + pause_ms, deadline) }
}

// Only a wait for a majority can have more than a pause left, so no other is moved.
fn Ledger.wake_for_view(edit self, server: ServerId, now: Int) {
  for (due_ms, number) in @alarms.keys() {
    if due_ms > now + pause_ms and @transactions[number].job.home == server {
      _ = @alarms.remove((due_ms, number))
      _ = @alarms.add((now + pause_ms, number))
    }
  }
}

// Returns the time of the next try or deadline, or none if no transaction is between tries.
pub fn Ledger.next_due(self) -> Int? { @alarms.first()?.0 }

// Decides on the first transaction that's due, if any. The caller begins its next try.
pub fn Ledger.decide_next(edit self, now: Int) -> Decision? {
  if try @next_due() > now { return none }
  (_, number) = try @alarms.pop_first()
  edit progress = @transactions[number]
  :between_tries(reason, deadline) =
    progress.stage else panic("only a transaction that's between tries is due")
  if not may_try_again(progress.attempt, deadline, now) {
    progress.stage = :ended(:failed(reason))
    return :give_up(number)
  }

  progress.attempt += 1
  progress.stage = :running
  :try_again(number)
}

// Returns each transaction's result, by its number.
pub fn Ledger.results(self) -> Map<Int, Result> {
  var results = Map<Int, Result>()
  for number, progress in @transactions {
    :ended(ending) = progress.stage else panic("a transaction never ended")
    results[number] = ending
  }

  results
}
