Processing time in business days, 2026-01-01 to 2026-12-31

== Paid ==
Closed in the year     Count  Median  Average  Lowest  Highest  90th pct
  Simple                   0       -        -       -        -         -
  Complex                  2     1.5     1.50       1        2         2
  Expedited                0       -        -       -        -         -
Pending at year's end  Count  Median  Average  Lowest  Highest  90th pct
  Simple                   1   283.0   283.00     283      283       283
  Complex                  0       -        -       -        -         -
  Expedited                0       -        -       -        -         -

Timeliness    Limit  Closed on time  Closed late  % on time
  Simple         20               0            0          -
  Complex        20               2            0      100.0
  Expedited      20               0            0          -
  All tracks      -               2            0      100.0

Backlog       At start  Fell overdue  Closed late  At end
  Simple             1             0            0       1
  Complex            0             0            0       0
  Expedited          0             0            0       0
  All tracks         1             0            0       1

Longest overdue   Track    Received  Overdue since  Days over
  A              Simple  2025-12-01     2025-12-30        263

== Not paid ==
Closed in the year     Count  Median  Average  Lowest  Highest  90th pct
  Simple                   0       -        -       -        -         -
  Complex                  0       -        -       -        -         -
  Expedited                3     4.0     4.00       3        5         5
Pending at year's end  Count  Median  Average  Lowest  Highest  90th pct
  Simple                   0       -        -       -        -         -
  Complex                  0       -        -       -        -         -
  Expedited                0       -        -       -        -         -

Timeliness    Limit  Closed on time  Closed late  % on time
  Simple         20               0            0          -
  Complex        20               0            0          -
  Expedited      20               3            0      100.0
  All tracks      -               3            0      100.0

Backlog       At start  Fell overdue  Closed late  At end
  Simple             0             0            0       0
  Complex            0             0            0       0
  Expedited          0             0            0       0
  All tracks         0             0            0       0
