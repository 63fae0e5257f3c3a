Processing time in business days, 2026-01-01 to 2026-12-31

== Everything ==
Closed in the year     Count  Median  Average  Lowest  Highest  90th pct
  Simple                   2    11.0    11.00       1       21        21
  Complex                  0       -        -       -        -         -
  Expedited                0       -        -       -        -         -
Pending at year's end  Count  Median  Average  Lowest  Highest  90th pct
  Simple                   0       -        -       -        -         -
  Complex                  1    43.0    43.00      43       43        43
  Expedited                0       -        -       -        -         -

Timeliness    Limit  Closed on time  Closed late  % on time
  Simple         20               1            1       50.0
  Complex        20               0            0          -
  Expedited      20               0            0          -
  All tracks      -               1            1       50.0

Backlog       At start  Fell overdue  Closed late  At end
  Simple             0             1            1       0
  Complex            0             1            0       1
  Expedited          0             0            0       0
  All tracks         0             2            1       1

Longest overdue    Track    Received  Overdue since  Days over
  c              Complex  2026-11-02     2026-12-01         23

== Not appeals ==
Closed in the year     Count  Median  Average  Lowest  Highest  90th pct
  Simple                   0       -        -       -        -         -
  Complex                  0       -        -       -        -         -
  Expedited                0       -        -       -        -         -
Pending at year's end  Count  Median  Average  Lowest  Highest  90th pct
  Simple                   0       -        -       -        -         -
  Complex                  1    43.0    43.00      43       43        43
  Expedited                0       -        -       -        -         -

Timeliness    Limit  Closed on time  Closed late  % on time
  Simple         20               0            0          -
  Complex        20               0            0          -
  Expedited      20               0            0          -
  All tracks      -               0            0          -

Backlog       At start  Fell overdue  Closed late  At end
  Simple             0             0            0       0
  Complex            0             1            0       1
  Expedited          0             0            0       0
  All tracks         0             1            0       1

Longest overdue    Track    Received  Overdue since  Days over
  c              Complex  2026-11-02     2026-12-01         23
