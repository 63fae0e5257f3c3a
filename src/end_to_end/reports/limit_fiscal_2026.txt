Processing time in business days, 2025-10-01 to 2026-09-30
Left out: 1 request closed before the year or received after it

== All ==
Closed in the year     Count  Median  Average  Lowest  Highest  90th pct
  Simple                   4    21.0    21.00      20       22        22
  Complex                  0       -        -       -        -         -
  Expedited                0       -        -       -        -         -
Pending at year's end  Count  Median  Average  Lowest  Highest  90th pct
  Simple                   0       -        -       -        -         -
  Complex                  1    75.0    75.00      75       75        75
  Expedited                1    21.0    21.00      21       21        21

Timeliness    Limit  Closed on time  Closed late  % on time
  Simple         20               1            3       25.0
  Complex        20               0            0          -
  Expedited      20               0            0          -
  All tracks      -               1            3       25.0

Backlog       At start  Fell overdue  Closed late  At end
  Simple             1             2            3       0
  Complex            1             0            0       1
  Expedited          0             1            0       1
  All tracks         2             3            3       2

Longest overdue      Track    Received  Overdue since  Days over
  5                Complex  2025-06-02     2025-07-01         55
  7              Expedited  2026-09-01     2026-09-30          1
