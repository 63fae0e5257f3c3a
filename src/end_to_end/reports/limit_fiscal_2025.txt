Processing time in business days, 2024-10-01 to 2025-09-30
Left out: 1 request closed before the year or received after it

== All ==
Closed in the year     Count  Median  Average  Lowest  Highest  90th pct
  Simple                   0       -        -       -        -         -
  Complex                  1    61.0    61.00      61       61        61
  Expedited                0       -        -       -        -         -
Pending at year's end  Count  Median  Average  Lowest  Highest  90th pct
  Simple                   4    19.5    19.75      19       21        21
  Complex                  1    73.0    73.00      73       73        73
  Expedited                0       -        -       -        -         -

Timeliness    Limit  Closed on time  Closed late  % on time
  Simple         20               0            0          -
  Complex        20               0            1        0.0
  Expedited      20               0            0          -
  All tracks      -               0            1        0.0

Backlog       At start  Fell overdue  Closed late  At end
  Simple             0             1            0       1
  Complex            0             2            1       1
  Expedited          0             0            0       0
  All tracks         0             3            1       2

Longest overdue    Track    Received  Overdue since  Days over
  5              Complex  2025-06-02     2025-07-01         53
  1               Simple  2025-09-01     2025-09-30          1
