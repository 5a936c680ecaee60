Timeline
    50 ms  T1 begins on office: write math [Bo]
    64 ms  T1 commits in view 1
    64 ms  the district splits: office | east west
   122 ms  view 4 forms: office, with a majority of no roster
   124 ms  view 2 forms: east west, with a majority of math
   124 ms  east's copy of math needs the outcome of T1
   127 ms  west's copy of math needs the outcome of T1
   200 ms  T2 begins on east: read math
  1200 ms  T2 aborts: it waited too long for a copy

Group office, in view 4
  math (0 of 2 votes): no majority

Group east west, in view 2
  math (2 of 2 votes): waiting for the outcome of T1

Equivalent serial history
  T1 in view 1: write math [Bo]
