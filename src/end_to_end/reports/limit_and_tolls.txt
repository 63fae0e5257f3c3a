Processing time in business days, 2026-01-01 to 2026-12-31

== All ==
Closed in the year     Count  Median  Average  Lowest  Highest  90th pct
  Simple                   0       -        -       -        -         -
  Complex                  1     5.0     5.00       5        5         5
  Expedited                0       -        -       -        -         -
Pending at year's end  Count  Median  Average  Lowest  Highest  90th pct
  Simple                   2    16.5    16.50       6       27        27
  Complex                  1     5.0     5.00       5        5         5
  Expedited                1     8.0     8.00       8        8         8

Timeliness    Limit  Closed on time  Closed late  % on time
  Simple          5               0            0          -
  Complex         5               1            0      100.0
  Expedited       5               0            0          -
  All tracks      -               1            0      100.0

Backlog       At start  Fell overdue  Closed late  At end
  Simple             0             2            0       2
  Complex            0             0            0       0
  Expedited          0             1            0       1
  All tracks         0             3            0       3

Longest overdue      Track    Received  Overdue since  Days over
  A                 Simple  2026-11-16     2026-12-01         22
  E              Expedited  2026-12-18     2026-12-29          3
  B                 Simple  2026-11-02     2026-11-10          1
