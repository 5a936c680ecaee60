// Follows each transaction from its first try to its result, and decides when it's tried again.
import sorted { SortedSet }
import ./district { ServerId }
import ./messages { Abort, Event, aborts_in, commits_in, ended_in, ends_each_once }
import ./operations { Commit, Finding, TryId }
import ./transaction { Transaction }
import ./tries { AbortReason, Ending }

const max_setbacks = 100
const pause_ms = 50

pub type Result = committed | declined(Finding) | failed(AbortReason)
pub type Stage = running | between_tries(AbortReason) | ended(Result)

// `try_number` is that of its latest try. A setback is an abort for any reason but giving way.
pub data Progress { transaction: Transaction, try_number: Int, setbacks: Int = 0, stage: Stage }

pub fn Progress.id(self) -> TryId {
  TryId {
    transaction_number: @transaction.number,
    home: @transaction.home,
    try_number: @try_number,
  }
}

pub type Decision = try_again(number: Int) | give_up(number: Int)

pub type Ledger {
  pub readonly transactions: Map<Int, Progress> = Map(),  // by number

  // For each transaction that's between tries, when it's tried again or given up, and its number.
  alarms: SortedSet<(Int, Int)> = SortedSet(),

  // All that it has been told of.
  pub readonly commits: ProofOnly<List<Commit>> = proof_only([]),
  pub readonly aborts: ProofOnly<List<Abort>> = proof_only([]),
}
  claim every number, progress in @transactions {
    progress.transaction.number == number
      and progress.try_number >= 1
      and progress.setbacks == setbacks_in(@aborts, number)
  }
  claim every abort in @aborts { @transactions.has(abort.try_id.transaction_number) }

  // Rule 7 of NOTES.md: a commit ends its transaction, and nothing else gives it a result but a
  // failure.
  claim commits_each_once(@commits)
  claim every commit in @commits {
    @transactions.get(commit.try_id.transaction_number)?.stage is some(:ended(result))
      and result.is_that_of(commit)
  }
  claim every number, progress in @transactions {
    if progress.stage is :ended(result) and result is not :failed(_) {
      any commit in @commits { commit.try_id.transaction_number == number }
    }
  }

  // Rule 9 of NOTES.md: a result is final. Every try is of the same transaction.
  claim every method {
    every number, earlier in old @transactions {
      @transactions.get(number) is some(progress)
        and progress.transaction == earlier.transaction
        and (earlier.stage is not :ended(_) or progress == earlier)
    }
  }

  // Rule 11 of NOTES.md: a transaction that has a deadline fails only by a decision to give up.
  claim every method except [decide_next] {
    every number, progress in @transactions {
      if progress.transaction.deadline is not none and progress.stage is :ended(:failed(_)) {
        (old @transactions).get(number) == progress
      }
    }
  }

spec fn Result.is_that_of(self, commit: Commit) -> Bool {
  match self {
    :committed => commit.declined_for is none
    :declined(finding) => commit.declined_for == finding
    :failed(_) => false
  }
}

// How many of a transaction's tries have aborted for any reason but giving way.
spec fn setbacks_in(aborts: [Abort], number: Int) -> Int {
  aborts.count(
    abort => abort.try_id.transaction_number == number and abort.reason is not :gave_way(_)
  )
}

// No two tries of a transaction have both committed.
pub spec fn commits_each_once(commits: [Commit]) -> Bool {
  every at in 0..commits.size {
    every earlier in 0..at {
      commits[earlier].try_id.transaction_number != commits[at].try_id.transaction_number
    }
  }
}

// A transaction has failed just if it has no commit, and otherwise its result is that commit's.
pub spec fn matches_commits(results: Map<Int, Result>, commits: [Commit]) -> Bool {
  (every commit in commits {
    results.get(commit.try_id.transaction_number)?.is_that_of(commit) == true
  })
    and every number, result in results {
      result is :failed(_) or any commit in commits { commit.try_id.transaction_number == number }
    }
}

pub spec fn Ledger.runs(self, id: TryId) -> Bool {
  @transactions.get(id.transaction_number) is some(progress)
    and progress.stage == :running
    and progress.id() == id
}

pub fn Ledger.new() -> Ledger { Ledger {} }

// The caller begins the first try.
pub fn Ledger.open(edit self, transaction: Transaction) {
  claim @transactions.get(transaction.number)
    == Progress { transaction, try_number: 1, stage: :running }

  if @transactions.has(transaction.number) { panic("two transactions have the same number") }
  @transactions[transaction.number] = Progress { transaction, try_number: 1, stage: :running }
}

// Takes what a server has just told of.
pub fn Ledger.observe(edit self, server: ServerId, events: [Event], now: Int) {
  proved require ends_each_once(events), every id in ended_in(events) { @runs(id) }
  claim @commits == old @commits + commits_in(events)
  claim @aborts == old @aborts + aborts_in(events)
  claim every id: TryId {
    @runs(id) == ((old self).runs(id) and not ended_in(events).has(id))
  }

  for at, event in events {
    invariant @commits == old @commits + commits_in(events[..at])
    invariant @aborts == old @aborts + aborts_in(events[..at])

    // No try ends twice, so each is still running when its own ending is reached.
    invariant every id: TryId {
      @runs(id) == ((old self).runs(id) and not ended_in(events[..at]).has(id))
    }

    if event is :entered(_) { @wake_for_view(server, now) }
    if event is :ended(id, ending) {
      prove ended_in(events) == ended_in(events[..at]) + [id] + ended_in(events[at + 1..])
      prove ended_in(events)[ended_in(events[..at]).size] == id
      @record_ending(id, ending, now)
    }
  }
}

fn Ledger.record_ending(edit self, id: TryId, ending: Ending, now: Int) {
  proved require @runs(id), if ending is :committed(commit) { commit.try_id == id }

  edit progress = @transactions[id.transaction_number]
  match ending {
    :committed(commit) => {
      progress.stage = :ended(result_of(commit))
      @commits = proof_only(@commits + [commit])
    }
    :aborted(reason) => {
      @aborts = proof_only(@aborts + [Abort { try_id: id, reason }])
      if reason is not :gave_way(_) { progress.setbacks += 1 }
      if progress.transaction.deadline is some(deadline) {
        progress.stage = :between_tries(reason)
        _ = @alarms.add(
          (due_after_abort(reason, progress.setbacks, deadline, now), id.transaction_number)
        )
      } else {
        progress.stage = :ended(:failed(reason))
      }
    }
  }
}

fn result_of(commit: Commit) -> Result {
  if commit.declined_for is some(finding) { :declined(finding) } else { :committed }
}

// Giving way needs no limit. It's always to a lower number, and sooner or later those all end.
fn may_try_again(setbacks: Int, deadline: Size, now: Int) -> Bool {
  setbacks < max_setbacks and now < deadline
}

// With no majority, a transaction is due only at its deadline, unless a view wakes it sooner.
fn due_after_abort(reason: AbortReason, setbacks: Int, deadline: Size, now: Int) -> Int {
  if not may_try_again(setbacks, deadline, now) { return now }
  if reason is :no_majority(_) { deadline } else { min(now + pause_ms, deadline) }
}

// Only a wait for a majority can have more than a pause left, so no other is moved.
fn Ledger.wake_for_view(edit self, server: ServerId, now: Int) {
  for (due_ms, number) in @alarms.keys() {
    if due_ms > now + pause_ms and @transactions[number].transaction.home == server {
      _ = @alarms.remove((due_ms, number))
      _ = @alarms.add((now + pause_ms, number))
    }
  }
}

// Returns the time of the next try or deadline, or none if no transaction is between tries.
pub fn Ledger.next_due(self) -> Int? { @alarms.first()?.0 }

// Decides on the first transaction that's due, if any. The caller begins its next try.
pub fn Ledger.decide_next(edit self, now: Int) -> Decision? {
  claim every id: TryId {
    if (old self).runs(id) { @runs(id) }
  }

  // A try follows only an abort, and begins only before the deadline.
  claim if result is some(:try_again(number)) {
    (old @transactions).get(number)?.stage is some(:between_tries(_))
      and @transactions.get(number) is some(progress)
      and progress.stage == :running
      and progress.transaction.deadline is some(deadline)
      and now < deadline
      and setbacks_in(@aborts, number) < 100
  }

  // Rule 11 of NOTES.md: giving way, however often, never makes a transaction give up before its
  // deadline.
  claim if result is some(:give_up(number)) {
    @transactions.get(number)?.transaction.deadline is some(deadline)
      and (now >= deadline or setbacks_in(@aborts, number) >= 100)
  }

  claim every number, progress in @transactions {
    if progress.stage is :ended(_) {
      (old @transactions).get(number) == progress or result == :give_up(number)
    }
  }

  if try @next_due() > now { return none }
  (_, number) = try @alarms.pop_first()
  edit progress = @transactions[number]
  :between_tries(reason) =
    progress.stage else panic("only a transaction that's between tries is due")
  deadline = progress.transaction.deadline else panic("only a transaction with a deadline is due")
  if not may_try_again(progress.setbacks, deadline, now) {
    progress.stage = :ended(:failed(reason))
    return :give_up(number)
  }

  progress.try_number += 1
  progress.stage = :running
  :try_again(number)
}

// Returns each transaction's result, by its number.
pub fn Ledger.results(self) -> Map<Int, Result> {
  claim matches_commits(result, @commits)
  claim every number: Int { result.has(number) == @transactions.has(number) }

  var results = Map<Int, Result>()
  for number, progress in @transactions {
    :ended(result) = progress.stage else panic("a transaction never ended")
    results[number] = result
  }

  results
}
