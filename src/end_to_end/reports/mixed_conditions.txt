Processing time in business days, 2026-01-01 to 2026-12-31

== Field, referred ==
Closed in the year     Count  Median  Average  Lowest  Highest  90th pct
  Simple                   1     2.0     2.00       2        2         2
  Complex                  1    25.0    25.00      25       25        25
  Expedited                0       -        -       -        -         -
Pending at year's end  Count  Median  Average  Lowest  Highest  90th pct
  Simple                   0       -        -       -        -         -
  Complex                  0       -        -       -        -         -
  Expedited                0       -        -       -        -         -

== Past due ==
Closed in the year     Count  Median  Average  Lowest  Highest  90th pct
  Simple                   1    21.0    21.00      21       21        21
  Complex                  1    25.0    25.00      25       25        25
  Expedited                0       -        -       -        -         -
Pending at year's end  Count  Median  Average  Lowest  Highest  90th pct
  Simple                   0       -        -       -        -         -
  Complex                  0       -        -       -        -         -
  Expedited                1     7.0     7.00       7        7         7

== Listed ==
Closed in the year     Count  Median  Average  Lowest  Highest  90th pct
  Simple                   0       -        -       -        -         -
  Complex                  1    25.0    25.00      25       25        25
  Expedited                0       -        -       -        -         -
Pending at year's end  Count  Median  Average  Lowest  Highest  90th pct
  Simple                   0       -        -       -        -         -
  Complex                  0       -        -       -        -         -
  Expedited                1     7.0     7.00       7        7         7

== Not licensing ==
Closed in the year     Count  Median  Average  Lowest  Highest  90th pct
  Simple                   1    21.0    21.00      21       21        21
  Complex                  0       -        -       -        -         -
  Expedited                0       -        -       -        -         -
Pending at year's end  Count  Median  Average  Lowest  Highest  90th pct
  Simple                   0       -        -       -        -         -
  Complex                  1    21.0    21.00      21       21        21
  Expedited                0       -        -       -        -         -
