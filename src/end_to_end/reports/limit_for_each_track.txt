Processing time in business days, 2026-01-01 to 2026-12-31

== All ==
Closed in the year     Count  Median  Average  Lowest  Highest  90th pct
  Simple                   4    20.5    27.00      20       47        47
  Complex                  3    30.0    22.00       5       31        31
  Expedited                0       -        -       -        -         -
Pending at year's end  Count  Median  Average  Lowest  Highest  90th pct
  Simple                   0       -        -       -        -         -
  Complex                  1    41.0    41.00      41       41        41
  Expedited                2    11.0    11.00      10       12        12

Timeliness    Limit  Closed on time  Closed late  % on time
  Simple         20               2            2       50.0
  Complex        30               2            1       66.6
  Expedited      10               0            0          -
  All tracks      -               4            3       57.1

Backlog       At start  Fell overdue  Closed late  At end
  Simple             1             1            2       0
  Complex            0             2            1       1
  Expedited          0             1            0       1
  All tracks         1             4            3       2

Longest overdue      Track    Received  Overdue since  Days over
  26-007           Complex  2026-11-02     2026-12-16         11
  26-008         Expedited  2026-12-14     2026-12-30          2
