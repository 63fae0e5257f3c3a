Processing time in business days, 2025-10-01 to 2026-09-30

== All ==
Closed in the year     Count  Median  Average  Lowest  Highest  90th pct
  Simple                   0       -        -       -        -         -
  Complex                  2    19.0    19.00      19       19        19
  Expedited                0       -        -       -        -         -
Pending at year's end  Count  Median  Average  Lowest  Highest  90th pct
  Simple                   1     2.0     2.00       2        2         2
  Complex                  0       -        -       -        -         -
  Expedited                0       -        -       -        -         -
