Processing time in business days, 2026-01-01 to 2026-12-31
Left out: 1 request closed before the year or received after it

== All requests ==
Closed in the year     Count  Median  Average  Lowest  Highest  90th pct
  Simple                   3     7.0     6.67       4        9         9
  Complex                  2    26.5    26.50      26       27        27
  Expedited                1     0.0     0.00       0        0         0
Pending at year's end  Count  Median  Average  Lowest  Highest  90th pct
  Simple                   1     7.0     7.00       7        7         7
  Complex                  1     9.0     9.00       9        9         9
  Expedited                0       -        -       -        -         -

== Licensing ==
Closed in the year     Count  Median  Average  Lowest  Highest  90th pct
  Simple                   2     5.5     5.50       4        7         7
  Complex                  1    26.0    26.00      26       26        26
  Expedited                0       -        -       -        -         -
Pending at year's end  Count  Median  Average  Lowest  Highest  90th pct
  Simple                   0       -        -       -        -         -
  Complex                  1     9.0     9.00       9        9         9
  Expedited                0       -        -       -        -         -
