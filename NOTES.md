# Notes

## Open questions about the spec
- **Does standing in line count as giving way?** The ticket counts a timeout toward the 100, but
  then a backlog that takes over 105 seconds to clear would lose its last bookings. So I took it
  that a try which lower numbers have passed in line gives way, and only one that has waited for the
  same holder throughout has waited too long.

## Rules that must always hold
1. A roster is usable only in a view that holds a majority of its copies' votes, so two separate
   groups never both have the right to use it.
2. No copy is read before it has been refreshed for that view.
3. A transaction never commits with operations from two different views.
4. The committed and declined transactions could have run one at a time on a single copy of each
   roster, in the order that's printed. No committed write is lost, and no aborted write is ever
   seen.
5. Servers that are in the same numbered view agree on who is in it.
6. Once the connections stop changing, each group ends up in a view of its own, and can use every
   roster that it has a majority for, unless it's waiting for the outcome of a commit.
7. However often it's tried, a transaction takes effect at most once, and never if it's declined or
   failed.
8. At its place in the serial history, all of a committed transaction's conditions are true, and a
   declined one's stated reason is true.
9. Every transaction ends, with exactly one result.
10. With its `show` lines taken out, a scenario prints just the same for the same seed, apart from
    their sections.
11. With no split or network fault, a transaction aborts only if one with a lower number was in its
    way.
12. Giving way, however often, never makes a transaction give up before its deadline.

## Other rules that a user would notice
- The district starts in view 1, with everyone in it. Later numbers rise but skip, since each server
  has its own to choose from.
- Exactly half of the votes isn't a majority. A copy has from 1 to 4,294,967,295 votes.
- A transaction aborts when its server enters a new view, even if that view could use its rosters.
  It's tried again only if it has a deadline.
- A transaction aborts when it reaches a roster that its view has no majority of, or when it has
  waited a second for one operation or for its votes.
- When two transactions want the same copy and one is writing, the one with the higher number waits,
  or aborts if it's holding the lock and hasn't committed yet. Every try ranks by its transaction's
  number, so a try waits for a lock that an earlier try of its own has left behind.
- One that's waiting for a copy has a place in line there, and a higher number waits behind it
  unless both only read, even if the copy is free. A place is lost after 60 ms in which the copy
  doesn't hear its request again.
- A try that has stood in line for 900 ms gives way, if a lower number has taken the copy in that
  time. With no deadline, that's a failure. If none has, it times out after its second.
- A transaction is declined at its first false condition, so it doesn't reach the rosters of its
  later steps, and needs no majority of them.
- After an abort for no majority, the next try is 50 ms after the first view that its server enters,
  whoever is in that view, and even if another follows in those 50 ms.
- If the next try would be at the deadline or after it, the transaction gives up at the deadline,
  and no sooner. One that has no deadline fails with no `gives up` line.
- A roster stays unusable while a copy in the view is waiting for the outcome of a write that it
  voted for, even in a view with a majority, and even if another copy there has got that write.
- The serial history follows views, and not the clock. A server reads in its old view until it
  enters another, even once it has stopped hearing the others.
- Servers don't crash. One that's split off by itself stands for one that's down.
- The timeline tells of a refresh once it's complete, and only if the copy was out of date.
- Adding a name that's listed, or removing one that isn't, writes the roster back unchanged.
- A name is one word with none of `: ; , | = #`, no control character and no space of any kind.
  Names are compared byte for byte, even if they look alike, and no list has a name twice.
- Every word after a `write`'s roster is a name, even one like `add`.
- A roster is declared before the lines that use it. A lone carriage return ends no line.
- `at` lines may be in any order. Those with the same time run in the order of their lines.
- Within one millisecond, messages and ticks go first, then the tries and deadlines that are due, in
  order of their transactions' numbers, and then the `at` lines, shows among them.
- A show's groups and votes are those of the last split or heal, whether or not the servers have
  noticed it. A group with a majority is waiting for an outcome if any of its copies is, even before
  it has a view of its own.
- A show doesn't wait for view 1's refresh, which can't change a copy, though transactions do.
- After a split or a heal, a group with a majority is `not ready` until it has a view of its own,
  even if some transactions could still commit in the old view.
- A show lists a write from the moment that it commits, even if a copy hasn't heard so yet, and
  never before. A write that's under way in the group's own view leaves the roster `usable`.
- A show in a stretch that's skipped sees the servers as they were when the skip began.
- A split replaces the one before it, and loses the messages that were on their way across it.
- Once each group is in a view of its own, and half a second has passed in which nothing happens and
  no try runs, the simulator skips ahead to the next `at` line, try or deadline. So a lossy network
  causes no view changes in that stretch. If losses keep the servers from getting there, it skips
  ahead after 30 seconds with no `at` line, try or deadline. The timeline says so, and they resume
  as they were. A show doesn't count as an `at` line here.
