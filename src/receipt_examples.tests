// The owner's examples of requests that arrive on a day off.
import ./limit_examples { Example }

const weekend_log = """
  id,received,closed,track,tolled
  sat,2026-03-07,2026-03-09,simple,
  sun,2026-03-08,2026-03-13,complex,
  fri,2026-03-06,2026-03-09,expedited,
  open,2026-12-26,,simple,
  """

const fiscal_log = """
  id,received,closed,track,tolled,extra
  A,2025-09-20,2025-10-10,simple,,1
  B,2025-09-19,2025-10-10,simple,,1
  C,2025-09-01,,complex,2025-09-08..2025-09-12,
  """

pub const weekends = Example {
  log: weekend_log,
  holidays: "",
  options: "--year 2026 --next-business-day",
  report: """
    Processing time in business days, 2026-01-01 to 2026-12-31

    == All ==
    Closed in the year     Count  Median  Average  Lowest  Highest  90th pct
      Simple                   1     0.0     0.00       0        0         0
      Complex                  1     4.0     4.00       4        4         4
      Expedited                1     1.0     1.00       1        1         1
    Pending at year's end  Count  Median  Average  Lowest  Highest  90th pct
      Simple                   1     3.0     3.00       3        3         3
      Complex                  0       -        -       -        -         -
      Expedited                0       -        -       -        -         -
    """,
}

pub const without_the_option = Example {
  log: weekend_log,
  holidays: "",
  options: "--year 2026",
  report: """
    Processing time in business days, 2026-01-01 to 2026-12-31

    == All ==
    Closed in the year     Count  Median  Average  Lowest  Highest  90th pct
      Simple                   1     1.0     1.00       1        1         1
      Complex                  1     5.0     5.00       5        5         5
      Expedited                1     1.0     1.00       1        1         1
    Pending at year's end  Count  Median  Average  Lowest  Highest  90th pct
      Simple                   1     4.0     4.00       4        4         4
      Complex                  0       -        -       -        -         -
      Expedited                0       -        -       -        -         -
    """,
}

pub const holidays = Example {
  log: """
    id,received,closed,track,tolled
    holiday,2026-11-11,2026-11-16,simple,
    long weekend,2026-11-26,2026-12-02,complex,
    before a holiday,2026-09-05,2026-09-18,expedited,2026-09-14..2026-09-15
    eve,2026-12-24,,simple,
    christmas,2026-12-25,,complex,
    """,
  holidays: "2026-09-07\n2026-11-11\n2026-11-26\n2026-11-27\n2026-12-25\n",
  options: "--next-business-day --year 2026",
  report: """
    Processing time in business days, 2026-01-01 to 2026-12-31

    == All ==
    Closed in the year     Count  Median  Average  Lowest  Highest  90th pct
      Simple                   1     2.0     2.00       2        2         2
      Complex                  1     2.0     2.00       2        2         2
      Expedited                1     6.0     6.00       6        6         6
    Pending at year's end  Count  Median  Average  Lowest  Highest  90th pct
      Simple                   1     4.0     4.00       4        4         4
      Complex                  1     3.0     3.00       3        3         3
      Expedited                0       -        -       -        -         -
    """,
}

pub const limit_and_ties = Example {
  log: """
    id,received,closed,track,tolled
    just in time,2026-03-07,2026-03-16,simple,
    late,2026-03-07,2026-03-17,simple,
    mon,2026-12-14,,complex,
    sun,2026-12-13,,complex,
    sat,2026-12-12,,complex,
    fri,2026-12-11,,complex,
    """,
  filters: "All: true\nBefore Monday: received < 2026-12-14 and closed = null\n",
  holidays: "2026-12-25\n",
  options: "--year 2026 --limit 5 --next-business-day",
  report: """
    Processing time in business days, 2026-01-01 to 2026-12-31

    == All ==
    Closed in the year     Count  Median  Average  Lowest  Highest  90th pct
      Simple                   2     5.5     5.50       5        6         6
      Complex                  0       -        -       -        -         -
      Expedited                0       -        -       -        -         -
    Pending at year's end  Count  Median  Average  Lowest  Highest  90th pct
      Simple                   0       -        -       -        -         -
      Complex                  4    12.0    12.25      12       13        13
      Expedited                0       -        -       -        -         -

    Timeliness    Limit  Closed on time  Closed late  % on time
      Simple          5               1            1       50.0
      Complex         5               0            0          -
      Expedited       5               0            0          -
      All tracks      -               1            1       50.0

    Backlog       At start  Fell overdue  Closed late  At end
      Simple             0             1            1       0
      Complex            0             4            0       4
      Expedited          0             0            0       0
      All tracks         0             5            1       4

    Longest overdue    Track    Received  Overdue since  Days over
      fri            Complex  2026-12-11     2026-12-21          8
      sat            Complex  2026-12-12     2026-12-22          7
      sun            Complex  2026-12-13     2026-12-22          7
      mon            Complex  2026-12-14     2026-12-22          7

    == Before Monday ==
    Closed in the year     Count  Median  Average  Lowest  Highest  90th pct
      Simple                   0       -        -       -        -         -
      Complex                  0       -        -       -        -         -
      Expedited                0       -        -       -        -         -
    Pending at year's end  Count  Median  Average  Lowest  Highest  90th pct
      Simple                   0       -        -       -        -         -
      Complex                  3    12.0    12.33      12       13        13
      Expedited                0       -        -       -        -         -

    Timeliness    Limit  Closed on time  Closed late  % on time
      Simple          5               0            0          -
      Complex         5               0            0          -
      Expedited       5               0            0          -
      All tracks      -               0            0          -

    Backlog       At start  Fell overdue  Closed late  At end
      Simple             0             0            0       0
      Complex            0             3            0       3
      Expedited          0             0            0       0
      All tracks         0             3            0       3

    Longest overdue    Track    Received  Overdue since  Days over
      fri            Complex  2026-12-11     2026-12-21          8
      sat            Complex  2026-12-12     2026-12-22          7
      sun            Complex  2026-12-13     2026-12-22          7
    """,
}

pub const fiscal_2025 = Example {
  log: fiscal_log,
  holidays: "2025-09-01\n2026-01-01\n",
  options: "--year 2025 --last-month 9 --limit 5,10,10 --extensions extra --next-business-day",
  report: """
    Processing time in business days, 2024-10-01 to 2025-09-30

    == All ==
    Closed in the year     Count  Median  Average  Lowest  Highest  90th pct
      Simple                   0       -        -       -        -         -
      Complex                  0       -        -       -        -         -
      Expedited                0       -        -       -        -         -
    Pending at year's end  Count  Median  Average  Lowest  Highest  90th pct
      Simple                   2     6.5     6.50       6        7         7
      Complex                  1    15.0    15.00      15       15        15
      Expedited                0       -        -       -        -         -

    Timeliness    Limit  Closed on time  Closed late  % on time
      Simple          5               0            0          -
      Complex        10               0            0          -
      Expedited      10               0            0          -
      All tracks      -               0            0          -

    Backlog       At start  Fell overdue  Closed late  At end
      Simple             0             1            0       1
      Complex            0             1            0       1
      Expedited          0             0            0       0
      All tracks         0             2            0       2

    Longest overdue    Track    Received  Overdue since  Days over
      C              Complex  2025-09-01     2025-09-24          5
      B               Simple  2025-09-19     2025-09-30          1
    """,
}

pub const fiscal_2026 = Example {
  log: fiscal_log,
  holidays: "2025-09-01\n2026-01-01\n",
  options: "--year 2026 --last-month 9 --limit 5,10,10 --extensions extra --next-business-day",
  report: """
    Processing time in business days, 2025-10-01 to 2026-09-30

    == All ==
    Closed in the year     Count  Median  Average  Lowest  Highest  90th pct
      Simple                   2    14.5    14.50      14       15        15
      Complex                  0       -        -       -        -         -
      Expedited                0       -        -       -        -         -
    Pending at year's end  Count  Median  Average  Lowest  Highest  90th pct
      Simple                   0       -        -       -        -         -
      Complex                  1   275.0   275.00     275      275       275
      Expedited                0       -        -       -        -         -

    Timeliness    Limit  Closed on time  Closed late  % on time
      Simple          5               0            2        0.0
      Complex        10               0            0          -
      Expedited      10               0            0          -
      All tracks      -               0            2        0.0

    Backlog       At start  Fell overdue  Closed late  At end
      Simple             1             1            2       0
      Complex            1             0            0       1
      Expedited          0             0            0       0
      All tracks         2             1            2       1

    Longest overdue    Track    Received  Overdue since  Days over
      C              Complex  2025-09-01     2025-09-24        265
    """,
}
