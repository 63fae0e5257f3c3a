Processing time in business days, 2026-01-01 to 2026-12-31

== All ==
Closed in the year     Count  Median  Average  Lowest  Highest  90th pct
  Simple                   2     5.5     5.50       5        6         6
  Complex                  0       -        -       -        -         -
  Expedited                0       -        -       -        -         -
Pending at year's end  Count  Median  Average  Lowest  Highest  90th pct
  Simple                   0       -        -       -        -         -
  Complex                  4    12.0    12.25      12       13        13
  Expedited                0       -        -       -        -         -

Timeliness    Limit  Closed on time  Closed late  % on time
  Simple          5               1            1       50.0
  Complex         5               0            0          -
  Expedited       5               0            0          -
  All tracks      -               1            1       50.0

Backlog       At start  Fell overdue  Closed late  At end
  Simple             0             1            1       0
  Complex            0             4            0       4
  Expedited          0             0            0       0
  All tracks         0             5            1       4

Longest overdue    Track    Received  Overdue since  Days over
  fri            Complex  2026-12-11     2026-12-21          8
  sat            Complex  2026-12-12     2026-12-22          7
  sun            Complex  2026-12-13     2026-12-22          7
  mon            Complex  2026-12-14     2026-12-22          7

== Before Monday ==
Closed in the year     Count  Median  Average  Lowest  Highest  90th pct
  Simple                   0       -        -       -        -         -
  Complex                  0       -        -       -        -         -
  Expedited                0       -        -       -        -         -
Pending at year's end  Count  Median  Average  Lowest  Highest  90th pct
  Simple                   0       -        -       -        -         -
  Complex                  3    12.0    12.33      12       13        13
  Expedited                0       -        -       -        -         -

Timeliness    Limit  Closed on time  Closed late  % on time
  Simple          5               0            0          -
  Complex         5               0            0          -
  Expedited       5               0            0          -
  All tracks      -               0            0          -

Backlog       At start  Fell overdue  Closed late  At end
  Simple             0             0            0       0
  Complex            0             3            0       3
  Expedited          0             0            0       0
  All tracks         0             3            0       3

Longest overdue    Track    Received  Overdue since  Days over
  fri            Complex  2026-12-11     2026-12-21          8
  sat            Complex  2026-12-12     2026-12-22          7
  sun            Complex  2026-12-13     2026-12-22          7
