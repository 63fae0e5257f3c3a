Processing time in business days, 2024-10-01 to 2025-09-30

== All ==
Closed in the year     Count  Median  Average  Lowest  Highest  90th pct
  Simple                   0       -        -       -        -         -
  Complex                  0       -        -       -        -         -
  Expedited                0       -        -       -        -         -
Pending at year's end  Count  Median  Average  Lowest  Highest  90th pct
  Simple                   2     6.5     6.50       6        7         7
  Complex                  1    15.0    15.00      15       15        15
  Expedited                0       -        -       -        -         -

Timeliness    Limit  Closed on time  Closed late  % on time
  Simple          5               0            0          -
  Complex        10               0            0          -
  Expedited      10               0            0          -
  All tracks      -               0            0          -

Backlog       At start  Fell overdue  Closed late  At end
  Simple             0             1            0       1
  Complex            0             1            0       1
  Expedited          0             0            0       0
  All tracks         0             2            0       2

Longest overdue    Track    Received  Overdue since  Days over
  C              Complex  2025-09-01     2025-09-24          5
  B               Simple  2025-09-19     2025-09-30          1
