Processing time in business days, 2023-03-01 to 2024-02-29
Left out: 2 requests closed before the year or received after it

== All ==
Closed in the year     Count  Median  Average  Lowest  Highest  90th pct
  Simple                   8     0.0     0.13       0        1         1
  Complex                 11     5.0     5.73       0       18         9
  Expedited                0       -        -       -        -         -
Pending at year's end  Count  Median  Average  Lowest  Highest  90th pct
  Simple                   0       -        -       -        -         -
  Complex                  0       -        -       -        -         -
  Expedited                1     7.0     7.00       7        7         7

Timeliness    Limit  Closed on time  Closed late  % on time
  Simple          5               8            0      100.0
  Complex         5               6            5       54.5
  Expedited       5               0            0          -
  All tracks      -              14            5       73.6

Backlog       At start  Fell overdue  Closed late  At end
  Simple             0             0            0       0
  Complex            0             5            5       0
  Expedited          0             1            0       1
  All tracks         0             6            5       1

Longest overdue      Track    Received  Overdue since  Days over
  line 22        Expedited  2024-02-20     2024-02-28          2
