// A slow, plain model of when a transaction is tried again and when it gives up, written from
// "Conditions and deadlines" in README.md. runs.tests holds every transaction that it plays to it.
import ../ledger { Result }
import ../operations { TryId }
import ../simulation { Entry }
import ../transaction { Transaction }

// Expects that the timeline tells of just the tries that the rules call for, each at its time and
// with one ending, and of giving up only when that's due. Returns what the result should be.
pub fn follow_tries(transaction: Transaction, first_ms: Int, timeline: [Entry]) -> Result {
  told = List.filled_by(timeline.size, at => at).filter(at => match timeline[at].happening {
    :began(id, _) | :seen(_, :ended(id, _)) => id.transaction_number == transaction.number
    :gave_up(number) => number == transaction.number
    else => false
  })

  var begins_ms = first_ms, try_number = 0, counted = 0
  loop {
    try_number += 1
    id = TryId { transaction_number: transaction.number, home: transaction.home, try_number }
    [begin_at, end_at, ..] =
      told[2 * (try_number - 1)..] else panic("a try is missing, or never ended")
    rest = told[2 * try_number..].map(at => timeline[at])
    expect timeline[begin_at]
      == Entry { at_ms: begins_ms, happening: :began(id, transaction.steps) }
    :seen(server, :ended(ended, ending)) =
      timeline[end_at].happening else panic("a try never ended")
    expect server == transaction.home and ended == id

    if ending is not :aborted(_) or transaction.deadline is none { expect rest == [] }
    reason = match ending {
      :committed(commit) =>
        return commit.declined_for.map(found => Result.declined(found)) else :committed
      :aborted(why) => why
    }

    deadline = transaction.deadline else return :failed(reason)
    aborted_ms = timeline[end_at].at_ms
    next_view = timeline[end_at..].first_where(entry => {
      entry.happening is :seen(at, :entered(_)) and at == transaction.home
    })

    begins_ms = 50
      + if reason is :no_majority(_) { next_view?.at_ms else deadline } else { aborted_ms }
    if reason is not :gave_way(_) { counted += 1 }
    if counted == 100 or begins_ms >= deadline {
      at_ms = if counted == 100 { aborted_ms } else { max(aborted_ms, deadline) }
      expect rest == [Entry { at_ms, happening: :gave_up(transaction.number) }]
      return :failed(reason)
    }
  }
}
