Processing time in business days, 2026-01-01 to 2026-12-31

== All ==
Closed in the year     Count  Median  Average  Lowest  Highest  90th pct
  Simple                   2    11.0    11.00       1       21        21
  Complex                  0       -        -       -        -         -
  Expedited                1     2.0     2.00       2        2         2
Pending at year's end  Count  Median  Average  Lowest  Highest  90th pct
  Simple                   0       -        -       -        -         -
  Complex                  1     7.0     7.00       7        7         7
  Expedited                0       -        -       -        -         -

== Licensing ==
Closed in the year     Count  Median  Average  Lowest  Highest  90th pct
  Simple                   2    11.0    11.00       1       21        21
  Complex                  0       -        -       -        -         -
  Expedited                0       -        -       -        -         -
Pending at year's end  Count  Median  Average  Lowest  Highest  90th pct
  Simple                   0       -        -       -        -         -
  Complex                  1     7.0     7.00       7        7         7
  Expedited                0       -        -       -        -         -
