# Notes

## Open questions about the spec
- **What if a split hides a commit from a majority?** A copy may have voted to commit a write, and
  then lost touch with every server that knows the outcome. Either guess could be wrong, so the
  roster stays unusable until one of them is back, even in a view that has a majority of its votes.
  The spec says "only in a view holding a majority", and not "in every such view". It waits even if
  another copy in the view has got that very write by a refresh, since reports don't carry outcomes.
  If they did, that case could go on safely. To see it, put a roster on `a b c`, and run
  `at 0 split c`, a write on `a` at 200, `at 212 split b` and `at 500 split a`.
- **Must the serial history follow the clock?** I took it that it needn't. A server may read its own
  copy in the old view until it enters a new one, even once it has stopped hearing the others. That
  transaction goes before the newer view's, even if one of those committed sooner. On a reliable
  network that lasts about 60 ms, but with 70% of messages lost, ten servers can take many seconds.
  The alternative is to refuse reads whenever a server can't hear a majority, which would shorten
  that time, and abort more transactions on a lossy network.
- **Do servers crash?** The spec speaks only of connections, so they don't. A server that's split
  off by itself stands for one that's down and keeps all that it knew.

## Rules that must always hold
1. A roster is usable only in a view that holds a majority of its copies' votes, so two separate
   groups never both have the right to use it.
2. No copy is read before it has been refreshed for that view.
3. A transaction never commits with operations from two different views.
4. The committed transactions could have run one at a time on a single copy of each roster, in the
   order that's printed. No committed write is lost, and no aborted write is ever seen.
5. Servers that are in the same numbered view agree on who is in it.
6. Once the connections stop changing, each group ends up in a view of its own, and can use every
   roster that it has a majority for, unless it's waiting for the outcome of a commit.

## Other rules that a user would notice
- The district starts in view 1, with everyone in it. Later numbers rise but skip, since each server
  has its own to choose from.
- Exactly half of the votes isn't a majority. A copy has from 1 to 4,294,967,295 votes.
- A transaction aborts when its server enters a new view, even if that view could use its rosters.
  It isn't tried again.
- A transaction aborts when it reaches a roster that its view has no majority of, or when it has
  waited a second for one operation or for its votes.
- When two transactions want the same copy and one is writing, the one with the higher number waits,
  or aborts if it's holding the lock and hasn't committed yet.
- The timeline tells of a refresh once it's complete, and only if the copy was out of date.
- Adding a name that's listed, or removing one that isn't, writes the roster back unchanged.
- A name is one word with none of `: ; , | = #`, no control character and no space of any kind.
  Names are compared byte for byte, so case matters, and no list has a name twice.
- A roster is declared before the lines that use it.
- `at` lines may be in any order. Those with the same time run in the order of their lines.
- A split replaces the one before it, and loses the messages that were on their way across it.
- Once each group is in a view of its own, and half a second has passed in which nothing happens and
  no transaction runs, the simulator skips ahead to the next `at` line. So a lossy network causes no
  view changes in that stretch. If losses keep the servers from getting there, it skips ahead after
  30 seconds with no `at` line and no transaction. The timeline says so, and they resume as they
  were.
