# Notes

## Rules that must always hold
Comments in src/ cite these by number, so a new rule goes at the end.

1. A roster is usable only in a view that holds a majority of its copies' votes, so two separate
   groups never both have the right to use it.
2. No copy is read before it has been refreshed for that view.
3. A transaction never commits with operations from two different views.
4. The committed and declined transactions could have run one at a time on a single copy of each
   roster, in the order that's printed. No committed write is lost, and no aborted write is ever
   seen.
5. Servers that are in the same numbered view agree on who is in it.
6. Once the connections stop changing, each group ends up in a view of its own, and can use every
   roster that it has a majority for, unless it's waiting for the outcome of a commit.
7. However often it's tried, a transaction takes effect at most once, and never if it's declined or
   failed.
8. At its place in the serial history, all of a committed transaction's conditions are true, and a
   declined one's stated reason is true.
9. Every transaction ends, with exactly one result.
10. With its `show` lines taken out, a scenario prints just the same for the same seed, apart from
    their sections.
11. With no split or network fault, a try aborts only if a lower number was in its way. Giving way,
    however often, never makes a transaction give up before its deadline.

## Other rules that a user would notice
### Scenarios
- A name is one word with none of `: ; , | = #`, no control character and no space of any kind. No
  list has a name twice.
- A roster is declared before the lines that use it. A lone carriage return ends no line.
- A copy has from 1 to 4,294,967,295 votes, and exactly half of the votes isn't a majority.
- `at` lines may be in any order. Within one millisecond, messages and ticks go first, then the
  tries and deadlines that are due, in order of their transactions' numbers, and then the `at` lines
  as they were written.
- A split replaces the one before it, and loses the messages that were on their way across it.

### Views and copies
- The district starts in view 1, with everyone in it. Later numbers rise but skip, since each server
  has its own to choose from.
- A roster stays unusable while a copy in the view is in doubt, even in a view with a majority, and
  even if another copy there has got that write.
- The timeline tells of a refresh once it's complete, and only if the copy was out of date.

### Transactions and their tries
- Adding a name that's listed, or removing one that isn't, writes the roster back unchanged.
- A declined transaction needs no majority of the rosters after its false condition.
- A try aborts when its server enters a new view, even one that could use its rosters, when it
  reaches a roster that its view has no majority of, when it gives way, or when it has waited a
  second for one operation or for its votes.
- A try that's waiting for a copy has a place in line there, by its transaction's number. A higher
  number waits behind it unless both only read, even if the copy is free, and a try waits for a lock
  that an earlier try of its own has left behind. A place is lost after 60 ms in which the copy
  doesn't hear its request again. After 900 ms in line, a try gives way if a lower number has taken
  the copy in that time.
- After an abort for no majority, the 50 ms run from the first view that the server enters, whoever
  is in that view, and even if another follows.
- A transaction that has no deadline fails with no `gives up` line.

### Shows and skipped waits
- A show goes by the groups of the last split or heal, whether or not the servers have noticed it.
  So no roster is `usable` until its group has a view of its own, even if some tries could still
  commit in the old view. A write that's under way in the group's own view leaves the roster
  `usable`, and is listed from the moment that it commits.
- Once each group is in a view of its own, and half a second has passed in which nothing happens and
  no try runs, the simulator skips ahead to the next try, deadline or `at` line other than a show.
  If losses keep the servers from getting there, it skips after 30 seconds with none of those. The
  servers stand still during a skip, so no view changes in it, and a show sees them as they were
  when it began.
