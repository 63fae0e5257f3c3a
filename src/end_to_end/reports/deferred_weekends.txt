Processing time in business days, 2026-01-01 to 2026-12-31

== All ==
Closed in the year     Count  Median  Average  Lowest  Highest  90th pct
  Simple                   1     0.0     0.00       0        0         0
  Complex                  1     4.0     4.00       4        4         4
  Expedited                1     1.0     1.00       1        1         1
Pending at year's end  Count  Median  Average  Lowest  Highest  90th pct
  Simple                   1     3.0     3.00       3        3         3
  Complex                  0       -        -       -        -         -
  Expedited                0       -        -       -        -         -
