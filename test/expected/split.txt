Timeline
    20 ms  T1 begins on north: add math Di
    32 ms  T1 commits in view 1
    60 ms  T2 begins on east: remove math Bo; add art Bo
    70 ms  the district splits: north east | south west annex
   125 ms  view 6 forms: north east, with a majority of math
   126 ms  T2 aborts: its view changed
   127 ms  view 3 forms: south west annex, with a majority of art
   200 ms  T3 begins on east: add math Eli
   200 ms  T4 begins on annex: add art Flo
   210 ms  T5 begins on south: read math
   210 ms  T5 aborts: its view has no majority of math
   213 ms  T3 commits in view 6
   213 ms  T4 commits in view 3
   300 ms  the district splits: north | east south west annex
   352 ms  view 11 forms: north, with a majority of no roster
   358 ms  view 7 forms: east south west annex, with a majority of math, art
   364 ms  south's copy of math is refreshed to [Ana Bo Di Eli]
   400 ms  T6 begins on south: read math; read art
   407 ms  T6 commits in view 7

Group north, in view 11
  math (1 of 3 votes): no majority
  art (1 of 4 votes): no majority

Group east south west annex, in view 7
  math (2 of 3 votes): usable [Ana Bo Di Eli]
  art (3 of 4 votes): usable [Cy Flo]

Equivalent serial history
  T1 in view 1: read math [Ana Bo]; write math [Ana Bo Di]
  T4 in view 3: read art [Cy]; write art [Cy Flo]
  T3 in view 6: read math [Ana Bo Di]; write math [Ana Bo Di Eli]
  T6 in view 7: read math [Ana Bo Di Eli]; read art [Cy Flo]
