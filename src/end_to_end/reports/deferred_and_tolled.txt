Processing time in business days, 2026-01-01 to 2026-12-31

== All ==
Closed in the year     Count  Median  Average  Lowest  Highest  90th pct
  Simple                   1     2.0     2.00       2        2         2
  Complex                  1     1.0     1.00       1        1         1
  Expedited                1     0.0     0.00       0        0         0
Pending at year's end  Count  Median  Average  Lowest  Highest  90th pct
  Simple                   1     6.0     6.00       6        6         6
  Complex                  1     6.0     6.00       6        6         6
  Expedited                1     0.0     0.00       0        0         0

Timeliness    Limit  Closed on time  Closed late  % on time
  Simple          1               0            1        0.0
  Complex         1               1            0      100.0
  Expedited       1               1            0      100.0
  All tracks      -               2            1       66.6

Backlog       At start  Fell overdue  Closed late  At end
  Simple             0             2            1       1
  Complex            0             1            0       1
  Expedited          0             0            0       0
  All tracks         0             3            1       2

Longest overdue    Track    Received  Overdue since  Days over
  open            Simple  2026-12-19     2026-12-23          5
  line 7         Complex  2026-12-19     2026-12-23          5
