# Reading within a view

A simulator for school servers that keep copies of substitute rosters while their network splits.
The servers agree on a numbered *view* of who can talk. A view may use a roster only if it holds a
majority of that roster's votes, and only after refreshing its copies. A transaction then reads one
copy, and writes every copy in the view.

    stet build                                   # writes tmp/main
    tmp/main scenarios/split.txt                 # splits the district during a transaction
    tmp/main scenarios/doubt.txt                 # splits it during a commit
    tmp/main scenarios/split.txt --seed 2        # the same scenario, with other network timing
    tmp/main --generate --seed 7 | tmp/main      # makes up a scenario, and runs it

It prints a timeline, then each group's rosters as they are at the end, and then a serial history.
The first scenario ends like this:

    Group north, in view 11
      math (1 of 3 votes): no majority
      art (1 of 4 votes): no majority

    Group east south west annex, in view 7
      math (2 of 3 votes): usable [Ana Bo Di Eli]
      art (3 of 4 votes): usable [Cy Flo]

    Equivalent serial history
      T1 in view 1: read math [Ana Bo]; write math [Ana Bo Di]
      T4 in view 3: read art [Cy]; write art [Cy Flo]
      T3 in view 6: read math [Ana Bo Di]; write math [Ana Bo Di Eli]
      T6 in view 7: read math [Ana Bo Di Eli]; read art [Cy Flo]

It exits with 1 for a mistake in the scenario, 2 for a bad option or a file that it can't read, and
3 if output was lost. Every server sends heartbeats to every other, so a run's cost grows with the
square of their number: two simulated seconds of 500 servers take about ten real ones.

## Scenarios

    servers north east south west               # this line comes first
    roster math on north=2 east south: Ana Bo   # north's copy has 2 votes, and the others have 1
    network lose 10% repeat 5% delay 5%         # optional, as is each of the three

    at 20 on east: read math; add math Cy; remove math Bo
    at 30 split north | east                    # the servers that aren't named form one more group
    at 200 heal
    at 400 on west: write math Di Eli           # a server needs no copy to run a transaction

Times are in milliseconds. Transactions are called T1, T2 and so on, in the order of their lines.
`add` and `remove` read the roster and then write it, and `write` replaces it.

A message takes 1 to 4 ms, or up to 200 ms more if it's delayed. A server notices a split after
about 60 ms. Once every transaction has ended, the network stops losing, repeating and delaying
messages, and the servers settle within the groups of the last split.

## The code

The rules that a server follows use only messages and ticks. They're in these files in src/:

| File | What it decides |
|-|-|
| district.stet | Which groups have a majority of a roster's votes |
| membership.stet | How servers agree on a view |
| replica.stet, store.stet | When a copy is refreshed, read, locked and written |
| transaction.stet | Which copies a transaction uses, and when it commits |
| server.stet | How those fit together |

network.stet and simulation.stet play a scenario, history.stet and summary.stet check the result,
and report.stet prints it.

## What's proved

These are about one server's rules, and hold whatever messages it gets, in whatever order.

- **A copy is usable only in a view that holds a majority of its roster's votes.** Any two such
  views share a copy, so two separate groups never both have a majority.
- **A copy answers a read or a write only once it's been refreshed for the request's view.** By then
  it has a report, marked with that view, from every copy in the view, and is at least as new as
  each. A copy makes no report while it's waiting for the outcome of a write that it voted for.
- **A transaction never commits with operations from two different views.** A copy marks each
  operation with the view that it's in, and an answer with another view's mark doesn't count.
- A read sees the copy's committed roster or its own transaction's write, and never another's.
- The copies chosen for a write are all of those in the view, and for a read, one of them.
- A server only moves to a later view, and only to one that it accepted. Its copies move with it.

## What's checked on every run

Before it prints anything, the simulator replays the serial history on a single copy of each roster.
It stops with a panic unless every read sees what it saw in the run, every usable copy ends up as
the history says, and each group has agreed on its view. The replay is proved to accept just those
histories in which every read sees the latest write.

## What's only tested

- That the servers together always produce a serial history, and so pass that check.
- That they agree on each view's members, settle after a split, and recover from a heal.
- That a server passes each message to the right copy or transaction, and waits for every written
  copy's answer and vote.
- Reading scenarios, the simulated network, and the wording of the report.

The tests compare generated scenarios with a plain model. They also run servers under an adversary
that cuts links in one direction, and holds, loses and repeats any message.
