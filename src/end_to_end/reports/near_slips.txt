Processing time in business days, 2026-01-01 to 2026-12-31
Left out: 1 request closed before the year or received after it

== All ==
Closed in the year     Count  Median  Average  Lowest  Highest  90th pct
  Simple                   3     4.0     3.67       3        4         4
  Complex                  1    17.0    17.00      17       17        17
  Expedited                0       -        -       -        -         -
Pending at year's end  Count  Median  Average  Lowest  Highest  90th pct
  Simple                   0       -        -       -        -         -
  Complex                  0       -        -       -        -         -
  Expedited                1     8.0     8.00       8        8         8

== Still fine ==
Closed in the year     Count  Median  Average  Lowest  Highest  90th pct
  Simple                   2     4.0     4.00       4        4         4
  Complex                  0       -        -       -        -         -
  Expedited                0       -        -       -        -         -
Pending at year's end  Count  Median  Average  Lowest  Highest  90th pct
  Simple                   0       -        -       -        -         -
  Complex                  0       -        -       -        -         -
  Expedited                1     8.0     8.00       8        8         8
