Processing time in business days, 2026-01-01 to 2026-12-31

== All ==
Closed in the year     Count  Median  Average  Lowest  Highest  90th pct
  Simple                   1     1.0     1.00       1        1         1
  Complex                  1     5.0     5.00       5        5         5
  Expedited                1     1.0     1.00       1        1         1
Pending at year's end  Count  Median  Average  Lowest  Highest  90th pct
  Simple                   1     4.0     4.00       4        4         4
  Complex                  0       -        -       -        -         -
  Expedited                0       -        -       -        -         -
