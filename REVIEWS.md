# Reviews

## 2027-01-09, of 49abd2f

A second look at the same code, in places that the review below didn't go. One bug that matters,
and one in formatting. I saw no lost write, wrong roster or panic.

### Bug: a short burst of bookings stops all commits until most have failed

    {
      echo 'servers north east south'
      echo 'roster math on north east south'
      for t in $(seq 100 7 303); do echo "at $t on north until 3600000: add math N$t"; done
    } | tmp/main --results

**The right answer** is that all 30 commit. There's no split or network fault, and each has an hour.
NOTES.md says that the higher number waits or aborts, so the lowest that's left should always get
through. When the same 30 all begin at 100, they've all committed by 1700 ms.

**The program prints** 8 commits and 22 failures, such as `T9 failed: it gave way to T3.6`. Nothing
commits between 124 ms and 5989 ms, though no booking arrives after 303 ms. T3 has the lowest number
left, and times out five times while the others give way to it and come back. It commits only after
22 of them have used up their 100 tries. Each of seeds 1 to 20 fails from 22 to 26.

- Fifteen are enough. With the times 105 106 110 118 126 127 129 137 140 142 142 144 151 168 173,
  12 fail. Eight can make one time out: 102 102 109 112 127 129 137 141.
- It needs no reads. Of 50 lines with `write` in place of `add`, 10 ms apart and on each server in
  turn, from 13 to 24 fail with seeds 1 to 10.
- It depends on the timing. With 50 `add`s at random times within 50 ms, on random servers, 44 runs
  of 200 had a timeout, and 2 lost bookings. With 50 that were 30 ms apart, none did.

This breaks the same rule as the starved writer below, and may explain that review's first case for
the owner. But it needs no steady stream of readers, no outage and no backlog of hundreds, so try a
fix for that bug on these inputs too.

### Small bug: a count of votes is written in two ways on one line

    printf 'servers a b\nroster m on a=1200 b=800\n' | tmp/main

The two numbers are the same, so they should be written alike, as in `2000 of 2000 votes`. The
program prints `m (2000 of 2,000 votes): usable []`. It does so in shows too.

### For the owner to decide

1. **A long roster takes gigabytes, even with `--results`.** With 500 substitutes in `free`, 20,000
   transactions a second apart that move one to `art` and back take 8 seconds and 3.9 GB, to print
   330 KB. So do 5,000 that each add a new name to one roster, 100 ms apart, in 4 seconds. README.md
   warns of memory only for shows, and for transactions that run at once.
2. **Bookings on a roster that's in doubt are slow to simulate.** Take servers s0 to s29,
   `roster m on s1 s2`, `at 50 on s0: write m Bo` and `at 62 split s0`. Then 100 bookings on s1, two
   minutes apart and with far deadlines, take 73 seconds, as each plays out its 100 tries.
3. **A missing `;` after a `write` silently turns the next step into names.** `write m Bo add m Cy`
   commits, and leaves `[Bo add m Cy]`. After any other step, it's refused.

### What I tried

- Bursts of 3 to 50 conflicting transactions on a reliable network, at even and at random times.
- 30,000 random scenarios with splits timed to land in commits and view changes, against a checker
  of the timeline's own lines: views and their majorities, refreshes, doubts and what's learned of
  them, who gives way to whom, and timeouts. No doubt was left with its transaction's server in
  reach. All passed, except that with network faults a try can give way to one that had already
  ended, which a late message makes fair.
- 2,000 generated scenarios, against the program as it was before shows (e990103). Both the
  scenarios and their reports were the same.
- Files: a link, a loop of links, a pipe, a folder, a name that isn't UTF-8, closed input and
  output, and scenarios/split.txt cut short at every byte. Each was run or refused, with no panic.
- Size: one transaction over 4,000 rosters, 1,000 splits of 20 servers with 500 rosters, and 2,000
  transactions on 50 servers each took 20 seconds or less.

## 2027-01-09, of dcc69c7

One bug, and one wrong sentence in README.md. I saw no lost write, wrong roster or panic.

### Bug: later readers starve an earlier writer until it fails

    {
      echo 'servers north east south'
      echo 'roster math on north east south: Ana'
      echo 'at 100 on north: write math Bo'
      for t in $(seq 99 10 1099); do echo "at $t on north: read math"; done
    } | tmp/main --results

**The right answer** is `T1 committed`. NOTES.md says that when two transactions want the same copy
and one is writing, the one with the higher number waits or aborts. T1 has the lowest number, and
there's no split or network fault. Each read is over in 2 ms, and only T2's began before T1.

**The program prints** `T1 failed: it waited too long for a copy`. All 101 reads commit, and none
waits or gives way. Seeds 1 to 5 all do this.

- A deadline doesn't help. With `until 60000` on T1 and the reads continued to 61000, all 58 of its
  tries time out and it gives up.
- Those reads have to be at times ending in 9, but heavier traffic needs no such luck. With reads
  from a server that has no copy, at random times that average 1 ms apart, an `add` that was T1
  failed in 8 runs of 20. If each also read a second roster, it failed in all 20, and in 4 of 20 at
  2 ms apart.

### README.md says that the faults stop sooner than they do

It says that the network stops losing messages "once every transaction has its result". With
`network lose 50%`, `at 0 on a: read m` and `at 5000 heal`, the losses go on until 5000 ms. They
also wait for the last split or heal. The program's way seems right, so the sentence should change.

### For the owner to decide

Each of these follows the rules as they're written, but could hurt a user.

1. **A backlog of bookings uses up its tries just after a heal.** Split three servers apart, enter
   200 lines like `at 200 on a until 9000000: add m N1`, 200 ms apart, and heal at 100000. They all
   wake at once and abort each other. 101 of them give up at their 100th try within 6 seconds, with
   over two hours left. With the bookings spread over the three servers, 100 all commit, and 33 of
   200 fail.
2. **A `#` inside a word silently starts a comment.** `add m Room#2; remove m Ana` commits as
   `add m Room`, and Ana stays. The other characters that a name can't have are refused.
3. **Names that look alike are different people.** `Ana` followed by a zero-width space (U+200B) is
   accepted, so `if m lacks Ana` written that way passes, and the roster prints as `[Ana Ana]`.
   NOTES.md says that a name has "no space of any kind". The two ways to encode `Zoë` do the same.
4. **A show can say `not ready` for an hour, with no warning of a skip.** Take servers a to e, all
   with a copy of m, then `network lose 60%`, `at 100 split a`, `at 2000 heal`, `at 1800000 show`
   and `at 3600000 heal`, with `--seed 414`. The view forms at 3986 ms, and the wait is skipped
   before its refresh ends. That was 3 seeds in 1,000, and none at 55% or less.
5. **A wait that's cut short can cost a booking.** With 20 servers and `lose 60%`, a booking on a
   server that was cut off gave up in 20 runs of 20, though the heal came an hour before its
   deadline. Only 30 seconds of that hour are played. The timeline says so, but `--results` doesn't.
6. **A show can say `usable` of copies that were never refreshed** (the first open question in
   NOTES.md). With `network lose 100%` and `at 0 on a: read m`, `at 40 show` says `usable`, while
   that read is waiting for a refresh that never ends.
7. **A show and the timeline can disagree just after a split** (the second). With three copies,
   `at 100 split a` and `at 110 show`, a has `no majority` and the others are `not ready`, but a read
   at 110 commits on either side. With losses, the cut-off side can even read a roster that the
   other has already replaced. The owner has accepted such reads, and README.md now warns of them.

### What I tried

- 40,000 random scenarios against a checker of my own, with 1 to 8 servers, weighted votes, every
  kind of fault up to 100%, brief and repeated splits, conditions, deadlines, shows and unsorted
  lines. It replayed each serial history, and checked the results, the times of retries, each show,
  and that the output is the same without the shows. All passed.
- Odd text: keywords as names, CRLF, other kinds of space, brackets, empty steps, an empty or doubled
  scenario, bytes that aren't UTF-8, times up to 2^63, bad options, a full disk, and the program's
  report as its input. Each was run or refused sensibly, apart from 2 and 3 above.
- Size: 200,000 transactions, 20,000 rosters, 100,000 names, 20,000 steps, and 20,000 transactions
  waiting for a majority each took under 10 seconds. The slowest run was 40 seconds, for 200
  transactions a minute apart on 50 servers with `lose 30%`.
