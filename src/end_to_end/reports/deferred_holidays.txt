Processing time in business days, 2026-01-01 to 2026-12-31

== All ==
Closed in the year     Count  Median  Average  Lowest  Highest  90th pct
  Simple                   1     2.0     2.00       2        2         2
  Complex                  1     2.0     2.00       2        2         2
  Expedited                1     6.0     6.00       6        6         6
Pending at year's end  Count  Median  Average  Lowest  Highest  90th pct
  Simple                   1     4.0     4.00       4        4         4
  Complex                  1     3.0     3.00       3        3         3
  Expedited                0       -        -       -        -         -
