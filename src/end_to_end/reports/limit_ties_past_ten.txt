Processing time in business days, 2026-01-01 to 2026-12-31

== All ==
Closed in the year     Count  Median  Average  Lowest  Highest  90th pct
  Simple                   0       -        -       -        -         -
  Complex                  0       -        -       -        -         -
  Expedited                0       -        -       -        -         -
Pending at year's end  Count  Median  Average  Lowest  Highest  90th pct
  Simple                   9    18.0    18.11      16       21        21
  Complex                  2    16.5    16.50      11       22        22
  Expedited                1    14.0    14.00      14       14        14

Timeliness    Limit  Closed on time  Closed late  % on time
  Simple          5               0            0          -
  Complex        10               0            0          -
  Expedited       1               0            0          -
  All tracks      -               0            0          -

Backlog       At start  Fell overdue  Closed late  At end
  Simple             0             9            0       9
  Complex            0             2            0       2
  Expedited          0             1            0       1
  All tracks         0            12            0      12

Longest overdue      Track    Received  Overdue since  Days over
  line 9            Simple  2026-12-01     2026-12-09         16
  line 10           Simple  2026-12-02     2026-12-10         15
  line 11           Simple  2026-12-03     2026-12-11         14
  line 4            Simple  2026-12-05     2026-12-14         13
  line 5            Simple  2026-12-05     2026-12-14         13
  line 3            Simple  2026-12-06     2026-12-14         13
  line 7         Expedited  2026-12-10     2026-12-14         13
  line 6           Complex  2026-11-30     2026-12-15         12
  line 2            Simple  2026-12-07     2026-12-15         12
  line 12           Simple  2026-12-08     2026-12-16         11
