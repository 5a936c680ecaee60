# Reading within a view

This program simulates a school district's servers, which keep copies of the rosters of substitute
teachers while their network splits and heals. You give it a scenario, and it tells you which
bookings went through and which rosters each group of servers could use. It shows how the servers
can go on working through an outage without booking anyone twice.

## A first run

This scenario is in scenarios/booking.txt. Three servers each have a copy of three rosters, and Ana
and Bo start out free. Each `on` line is a *transaction*, whose steps take effect together or not at
all. These two are *bookings*, which move a substitute to a class.

    servers north east south
    roster free on north east south: Ana Bo
    roster art on north east south
    roster gym on north east south

    # North is cut off for a second. Meanwhile, both art and gym try to book Ana.
    at 100 split north
    at 200 on north until 5000: if free has Ana; remove free Ana; add art Ana
    at 300 on east until 5000: if free has Ana; remove free Ana; add gym Ana
    at 1100 heal

Build the program, and run the scenario:

    stet build
    tmp/main scenarios/booking.txt

It prints a timeline, the rosters as they ended, and a serial history:

    Timeline
       100 ms  the district splits: north | east south
       152 ms  view 4 forms: north, with a majority of no roster
       156 ms  view 2 forms: east south, with a majority of free, art, gym
       200 ms  T1 begins on north: if free has Ana; remove free Ana; add art Ana
       200 ms  T1 aborts: its view has no majority of free
       300 ms  T2 begins on east: if free has Ana; remove free Ana; add gym Ana
       317 ms  T2 commits in view 2
      1100 ms  the district heals
      1126 ms  view 7 forms: north east south, with a majority of free, art, gym
      1132 ms  north's copy of free is refreshed to [Bo]
      1132 ms  north's copy of gym is refreshed to [Ana]
      1176 ms  T1.2 begins on north: if free has Ana; remove free Ana; add art Ana
      1178 ms  T1.2 is declined in view 7: free lacks Ana

    Group north east south, in view 7
      free (3 of 3 votes): usable [Bo]
      art (3 of 3 votes): usable []
      gym (3 of 3 votes): usable [Ana]

    Equivalent serial history
      T2 in view 2: read free [Ana Bo]; read free [Ana Bo]; write free [Bo]; read gym []; write gym [Ana]
      T1.2 in view 7: read free [Bo]; declined

After the split, each group of servers agrees on a numbered *view* of who can talk. A view may use a
roster only if it holds a majority of that roster's votes, and only after refreshing its copies. A
transaction then reads one copy, and writes every copy in the view.

North has no majority by itself, so the first *try* of its booking, T1, aborts. East's booking, T2,
commits. After the heal, north's copies are refreshed, and T1's second try, T1.2, finds that Ana is
taken. The *serial history* is an order in which the transactions could have run one at a time, on a
single copy of each roster, with the same answers.

## Other ways to run it

    tmp/main scenarios/booking.txt --results     # prints only each transaction's result
    tmp/main scenarios/booking.txt --seed 2      # runs it with other network timing
    tmp/main scenarios/split.txt                 # splits the district during a transaction
    tmp/main scenarios/doubt.txt                 # splits it during a commit
    tmp/main --generate --seed 7 | tmp/main      # makes up a scenario, and runs it

The same scenario and seed always give the same output. The program exits with 1 for a mistake in
the scenario, 2 for a bad option or a file that it can't read, and 3 if output was lost.

`--results` prints a line for each transaction, in order of number. A transaction has committed, has
been declined, or has failed, and a failure gives the reason that its last try aborted.

    T1 committed
    T2 declined: free lacks Ana
    T3 failed: its view has no majority of art

## Writing a scenario

    servers north east south west               # this line comes first
    roster math on north=2 east south: Ana Bo   # north's copy has 2 votes, and the others have 1
    network lose 10% repeat 5% delay 5%         # optional, as is each of the three

    at 20 on east: read math; add math Cy; remove math Bo
    at 30 split north | east                    # the servers that aren't named form one more group
    at 150 show                                 # prints each group's rosters at that moment
    at 200 heal
    at 400 on west: write math Di Eli           # a server needs no copy to run a transaction

Times are in milliseconds. Transactions are called T1, T2 and so on, in the order of their lines.
`add` and `remove` read the roster and then write it, and `write` replaces it. Servers never crash,
so to stand for one that's down, split it off by itself.

A `#` starts a comment only at the start of a line, or after a space or a tab. Any other `#` outside
a comment is a mistake, so `add math Room#2` is refused.

### Conditions and deadlines

`if ROSTER has NAME` and `if ROSTER lacks NAME` read their roster, and come before all other steps.
At the first that's false, the transaction is *declined*. It writes nothing, and its reads so far
have their place in the serial history.

A transaction with no deadline gets one try, and fails if that aborts. `until` gives it a deadline,
which has to be later than the `at`. It's then tried again whenever a try aborts, from its first
step and on the same server. Its tries are called T2, T2.2, T2.3 and so on. The next begins 50 ms
after the abort, or if there was no majority, 50 ms after its server next enters a view.

Tries begin only before the deadline, and one that's running then runs to its end. The transaction
gives up when its deadline has come and no try is running, or when 100 of its tries have aborted. A
try that gave way to a lower number doesn't count toward those, so there can be a T150.120.

### Busy rosters

When two tries want the same copy and one is writing, the transaction with the lower number goes
first. The other try waits in line. It gives way, which is an abort, if it has the copy already and
hasn't committed, or if it has let others go first for most of a second. So a backlog with distant
deadlines all commits, at about 20 to 50 bookings a simulated second. But a try that's kept out for
a whole second by one holder has `waited too long`, and that does count toward the 100.

### Shows

The line `at 900 show` prints a section for each group that the district is in at that moment, after
the timeline:

    At 900 ms, group east south
      math (2 of 3 votes): usable [Ana Bo]
      art (1 of 2 votes): no majority

A roster may also be `not ready`, while its group is still forming a view or refreshing its copies.
Or it may be `waiting for the outcome of T1`, while one of its copies is *in doubt*. That means that
the copy voted for a write in an earlier view, and hasn't heard whether the write committed.

The sections are in order of time, and a show takes its turn among the `at` lines of its own time.
One that's after the end shows things as they ended. A show only looks, so the rest of the output is
the same without it. With `--results` it prints nothing.

### The network

A message takes 1 to 4 ms, or up to 200 ms more if it's delayed. A server notices a split after
about 60 ms, though losses can hold up its new view for much longer. Once every transaction has
its result, and the last split or heal has come, the network stops losing, repeating and delaying
messages, and the servers settle within the groups of the last split.

## Limits

- Names are compared byte for byte. So names that look alike, such as two encodings of `Zoë`, are
  different.
- Every word after a `write`'s roster is a name, so a missing `;` turns the next step into names.
  `write m Bo add m Cy` commits, and leaves `[Bo add m Cy]`.
- The simulator skips long waits, and plays at most 30 seconds of each. With heavy losses, the
  servers may not have settled by then, so a skipped wait can cost a booking, or leave a show
  `not ready`. The timeline tells when a wait ran out its 30 seconds, but `--results` doesn't tell
  of a skip.

## Costs

A small scenario runs at once. These are the kinds that take real time or memory:

| Scenario | Time | Memory |
|-|-|-|
| Two simulated seconds of 500 servers | 10 seconds | |
| 8,000 `add`s to one roster at the same moment, with no deadline | 1 second | |
| A backlog of 150 `add`s | 0.1 seconds | 10 MB |
| A backlog of 1,000 `add`s | 25 seconds | 400 MB |
| A backlog of 2,000 `add`s | 4 minutes | 1.5 GB |
| A backlog of 6,000 `write`s | 50 seconds | 200 MB |
| 20,000 moves on a roster of 500 names | 8 seconds | 3.9 GB |
| With 30 servers, each booking with a distant deadline on a roster in doubt | 1 second | |
| 50,000 shows of 50 rosters, which print 190 MB | 5 seconds | 800 MB |

Every server sends heartbeats to every other, so a run's cost grows with the square of their number.
It also grows with the square of the transactions that run at once. A booking on a roster in doubt
is slow because it plays out all 100 of its tries, for a simulated second each.

The backlogs all woke after a heal, on one roster with three copies, and were run with `--results`.
Bookings that `add` all read the roster at once, and all but one give way, so the tries grow with
the square of their number, and each copies the roster. Plain writes stand in line, and cost less.

A run keeps every list of names that a commit read or wrote, even with `--results`, so a long roster
takes a lot of memory. The report is held in memory too, until it's printed.

## What's proved

The compiler proves these for every input. A try that's declined commits just its reads, so what the
first two lists say of a commit holds for a decline too.

These are about one server's rules, and hold whatever messages it gets, in whatever order.

- **A copy is usable only in a view that holds a majority of its roster's votes.** Any two such
  views share a copy, so two separate groups never both have a majority.
- **A copy answers a read or a write only once it's been refreshed for the request's view.** By then
  every copy in the view has told it what it holds, and it's at least as new as each. A copy doesn't
  tell while it's waiting for the outcome of a write that it voted for.
- **A try never commits with operations from two different views.** A copy marks each operation
  with the view that it's in, and an answer with another view's mark doesn't count.
- A read sees the copy's committed roster or its own try's write, and never another's.
- A read or a write takes its lock, which only a new view or its try's outcome frees. While a read
  holds its lock, the copy's committed roster doesn't change.
- **A copy lets nobody in ahead of a lower number that's in line for it,** unless both only read. A
  request that others keep out gets a place in that line, and no other try takes it away.
- The copies chosen for a write are all of those in the view, and for a read, one of them.
- A write is over only when every copy in the view has answered it. A try commits only with the vote
  of each of those copies, for every roster that it wrote.
- A try commits only when it has done every step on its line of the scenario, in order, and nothing
  else, or is declined at its first false condition, having written nothing. An `add` or a `remove`
  changes whether its own name is listed, and no other.
- A server only moves to a later view, and only to one that it accepted. Its copies move with it.

These are about the servers together, in a district of any size. They hold after every step, however
the servers tick, and whichever messages are lost, repeated or reordered. They rely on no message
being made up or changed. The simulated network is proved to do neither, and to carry no message
across a split that it's been given.

- **The committed transactions always have a serial history.** It has each of them once, in the
  order of their views, and within a view in the order that they committed. Run that way on a single
  copy of each roster, every read sees just what it saw in the run.
- **No committed write is lost.** A copy that's usable in a view holds every write that was
  committed in an earlier view, or a committed write that came after it.
- **No aborted write is kept.** A copy's committed roster is always the initial one, or one that a
  committed transaction left. A copy never applies a write that didn't commit, or drops one that
  did.
- **Servers that are, or ever were, in the same numbered view agree on who is in it.**

These are about a transaction with all of its tries, in any run of a scenario.

- **However often it's tried, a transaction takes effect at most once, and never if it's declined or
  failed.** At most one of its tries commits or is declined, and its result is that try's. It has
  failed only if there's no such try.
- **At its place in the serial history, all of a committed transaction's conditions are true, and a
  declined one's stated reason is true.**
- A result never changes, and a run that finishes has one for every transaction.
- A transaction is tried again only if it has a deadline that hasn't come, and fewer than 100 of its
  tries have aborted for reasons other than giving way. Each try is given the same steps.
- **Giving way, however often, never makes a transaction give up before its deadline.** Only 100
  aborts for other reasons do.

These are about what one show says, given the servers and groups that it looks at.

- **It never calls a roster usable in two separate groups,** even before they've noticed the split.
- **A usable roster is listed as its last committed write left it,** or as it began if it has none.
  The names come from the commits, so a copy may not have them yet.
- Each roster gets the first of these that fits:
  - "no majority", if the group has none.
  - "waiting", if any of the group's copies is in doubt. It names the tries that they wait for.
  - "usable", if the group is in a view of its own and its copies are refreshed for it. In view 1, a
    show doesn't wait for the refresh.
  - "not ready".
- Looking changes nothing in the servers, the network, the clock, the tries or the timeline.

### Where the proofs stop

- They say that nothing wrong happens, and not that anything does. Servers that never changed views
  or never committed would meet them, and so would a run that panics.
- They go by the view that a server is in, which lags behind a split. Until it enters a new one, a
  server that's cut off can still commit a read, even of a roster that the majority has since
  changed. The serial history puts that read before the change, whatever the clock says.
- They begin with a scenario that has been read, and end before the report is worded. They don't say
  that its lines are carried out at their times, or that the timeline tells what happened.
- Servers keep all that they know, and don't crash.

## What's checked on every run

Before it prints anything, the simulator stops with a panic unless all of these are so:

- The servers have settled, and each group has agreed on a view with just its own servers in it.
- Every usable copy ends up as the serial history says, which includes its own view's writes.
- A group that has a majority for a roster can use it, unless a copy is waiting for the outcome of a
  commit from an earlier view.
- The serial history replays on a single copy of each roster. This one is proved never to fail.
- No two transactions have the same number, and no server was given the same try twice.
- Every transaction has its result.

It's proved that a run which passes has agreed views and usable copies that match its history. For
each group and roster, it says "no majority" just when the group has none, "usable" only if all of
the group's copies are, and "waiting" only if one of them is in doubt. The replay is proved to
accept just those histories in which every read sees the latest write.

Tests spoil a run's views, copies, refreshes and history by hand, and give a server the same try
twice, and see that each is refused. No test makes the other checks fail.

## What's only tested

The tests check these, and no proof covers them:

- That the servers always pass the other checks: they settle after a split, and recover from a heal.
- That transactions do commit, that each one ends, and that two never wait for each other.
- That with no split or network fault, a try aborts only if a lower number was in its way.
- How long a place in line lasts, when a try gives way, and that a backlog all commits.
- The exact times at which a transaction is tried again or gives up, and that a failure has its last
  try's reason.
- That `add` and `remove` keep a roster's names in order, and never list one twice.
- That a scenario prints just the same without its shows, apart from their sections. Also that each
  show looks at the right moment, and has a section for each group.
- That a doubt lasts only while the server that ran the transaction is out of reach.
- Reading scenarios, carrying out each line at its time, the simulated network's timing and faults,
  when a wait is skipped, the timeline, and the wording of the report.

The tests compare generated scenarios with a plain model. They also run servers under an adversary
that cuts links in one direction, and holds, loses and repeats any message.

## The code

The rules that a server follows use only messages and ticks. They're in these files in src/:

| File | What it decides |
|-|-|
| district.stet | Which groups have a majority of a roster's votes |
| membership.stet | How servers agree on a view |
| replica.stet, store.stet | When a copy is refreshed, read, locked and written |
| turns.stet, line.stet | Whose turn it is, when several tries want a copy |
| tries.stet | Which copies a try uses, and when it commits |
| server.stet | How those fit together |

cluster.stet puts the servers together, and has the claims about all of them at once. network.stet
and simulation.stet play a scenario. transaction.stet says what a transaction is, and ledger.stet
decides when one is tried again, and keeps its result. onlooker.stet answers the shows, and
history.stet and summary.stet check the run. groups.stet has what the shows and the summary share,
and report.stet words the output.

facts.stet and the folders facts/ and proofs/ are only for the proofs, and none of their code runs.
To follow the argument, read facts.stet, the claims on `Cluster`, and then proofs/writes.stet.
Comments cite the numbered rules in NOTES.md, which also has the finer points of what the program
does.

A module's tests are beside it, and fixtures.tests has the helpers that they share. src/command/
tests the whole command, by topic, and src/models/ has the slow, plain models. The scripts in test/
run the built program on large scenarios. To check everything, run `stet prove --thorough` and then
`stet test --thorough --scripts`.
