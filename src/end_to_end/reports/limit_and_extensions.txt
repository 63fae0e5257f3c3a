Processing time in business days, 2026-01-01 to 2026-12-31
Left out: 1 request closed before the year or received after it

== All ==
Closed in the year     Count  Median  Average  Lowest  Highest  90th pct
  Simple                   2    30.5    30.50      30       31        31
  Complex                  0       -        -       -        -         -
  Expedited                0       -        -       -        -         -
Pending at year's end  Count  Median  Average  Lowest  Highest  90th pct
  Simple                   0       -        -       -        -         -
  Complex                  3    41.0    41.00      41       41        41
  Expedited                0       -        -       -        -         -

Timeliness    Limit  Closed on time  Closed late  % on time
  Simple         20               1            1       50.0
  Complex        20               0            0          -
  Expedited      20               0            0          -
  All tracks      -               1            1       50.0

Backlog       At start  Fell overdue  Closed late  At end
  Simple             0             1            1       0
  Complex            0             2            0       2
  Expedited          0             0            0       0
  All tracks         0             3            1       2

Longest overdue    Track    Received  Overdue since  Days over
  line 6         Complex  2026-11-02     2026-12-02         21
  26-003         Complex  2026-11-02     2026-12-16         11

== Unit A ==
Closed in the year     Count  Median  Average  Lowest  Highest  90th pct
  Simple                   1    30.0    30.00      30       30        30
  Complex                  0       -        -       -        -         -
  Expedited                0       -        -       -        -         -
Pending at year's end  Count  Median  Average  Lowest  Highest  90th pct
  Simple                   0       -        -       -        -         -
  Complex                  1    41.0    41.00      41       41        41
  Expedited                0       -        -       -        -         -

Timeliness    Limit  Closed on time  Closed late  % on time
  Simple         20               1            0      100.0
  Complex        20               0            0          -
  Expedited      20               0            0          -
  All tracks      -               1            0      100.0

Backlog       At start  Fell overdue  Closed late  At end
  Simple             0             0            0       0
  Complex            0             0            0       0
  Expedited          0             0            0       0
  All tracks         0             0            0       0
