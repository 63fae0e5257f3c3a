Processing time in business days, 2025-10-01 to 2026-09-30

== All ==
Closed in the year     Count  Median  Average  Lowest  Highest  90th pct
  Simple                   2    14.5    14.50      14       15        15
  Complex                  0       -        -       -        -         -
  Expedited                0       -        -       -        -         -
Pending at year's end  Count  Median  Average  Lowest  Highest  90th pct
  Simple                   0       -        -       -        -         -
  Complex                  1   275.0   275.00     275      275       275
  Expedited                0       -        -       -        -         -

Timeliness    Limit  Closed on time  Closed late  % on time
  Simple          5               0            2        0.0
  Complex        10               0            0          -
  Expedited      10               0            0          -
  All tracks      -               0            2        0.0

Backlog       At start  Fell overdue  Closed late  At end
  Simple             1             1            2       0
  Complex            1             0            0       1
  Expedited          0             0            0       0
  All tracks         2             1            2       1

Longest overdue    Track    Received  Overdue since  Days over
  C              Complex  2025-09-01     2025-09-24        265
