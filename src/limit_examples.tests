// The owner's examples of reports with limits.

// `report` lacks its last line ending.
pub data Example {
  log: Text,
  filters: Text = "All: true",
  holidays: Text = usual_holidays,
  options: Text,
  report: Text,
}

const usual_holidays = "2025-12-25\n2026-01-01\n2026-01-19\n2026-11-26\n2026-12-25\n"
const fiscal_holidays = "2025-07-04\n2026-01-01\n"

const fiscal_log = """
  id,track,received,closed,tolled
  1,simple,2025-09-01,2025-10-01,
  2,simple,2025-09-03,2025-10-01,
  3,simple,2025-09-03,2025-10-02,
  4,simple,2025-09-02,2025-10-01,
  5,complex,2025-06-02,,2025-09-15..2026-09-28
  6,complex,2025-07-07,2025-09-30,
  7,expedited,2026-09-01,2026-10-05,
  """

pub const extensions_log = """
  id,track,received,closed,tolled,unit,extra days
  25-001,simple,2025-03-03,2025-03-07,,a,0
  26-001,simple,2026-03-02,2026-04-13,,a,10
  26-002,simple,2026-03-02,2026-04-14,,b,10
  26-003,complex,2026-11-02,,,b,10
  ,complex,2026-11-02,,,b,
  26-005,complex,2026-11-02,,,a,41
  """

pub const limit_for_each_track = Example {
  log: """
    id,track,received,closed,tolled
    25-090,simple,2025-11-03,2026-01-09,
    26-001,simple,2026-03-02,2026-03-30,
    26-002,simple,2026-03-02,2026-03-31,
    26-003,simple,2026-01-05,2026-02-03,
    26-004,complex,2026-03-02,2026-04-13,
    26-005,complex,2026-04-01,2026-04-08,
    26-006,complex,2026-06-01,2026-07-14,
    26-007,complex,2026-11-02,,
    26-008,expedited,2026-12-14,2027-01-05,
    26-009,expedited,2026-12-16,,
    """,
  options: "--year 2026 --limit 20,30,10",
  report: """
    Processing time in business days, 2026-01-01 to 2026-12-31

    == All ==
    Closed in the year     Count  Median  Average  Lowest  Highest  90th pct
      Simple                   4    20.5    27.00      20       47        47
      Complex                  3    30.0    22.00       5       31        31
      Expedited                0       -        -       -        -         -
    Pending at year's end  Count  Median  Average  Lowest  Highest  90th pct
      Simple                   0       -        -       -        -         -
      Complex                  1    41.0    41.00      41       41        41
      Expedited                2    11.0    11.00      10       12        12

    Timeliness    Limit  Closed on time  Closed late  % on time
      Simple         20               2            2       50.0
      Complex        30               2            1       66.6
      Expedited      10               0            0          -
      All tracks      -               4            3       57.1

    Backlog       At start  Fell overdue  Closed late  At end
      Simple             1             1            2       0
      Complex            0             2            1       1
      Expedited          0             1            0       1
      All tracks         1             4            3       2

    Longest overdue      Track    Received  Overdue since  Days over
      26-007           Complex  2026-11-02     2026-12-16         11
      26-008         Expedited  2026-12-14     2026-12-30          2
    """,
}

pub const tolls = Example {
  log: """
    id,track,received,closed,tolled
    A,simple,2026-11-16,,2026-11-24..2026-11-25;2026-11-25..2026-11-30
    B,simple,2026-11-02,,2026-11-11..
    C,complex,2026-11-02,,2026-11-10..
    D,complex,2026-03-06,2026-03-14,
    E,expedited,2026-12-18,,
    """,
  options: "--year 2026 --limit 5",
  report: """
    Processing time in business days, 2026-01-01 to 2026-12-31

    == All ==
    Closed in the year     Count  Median  Average  Lowest  Highest  90th pct
      Simple                   0       -        -       -        -         -
      Complex                  1     5.0     5.00       5        5         5
      Expedited                0       -        -       -        -         -
    Pending at year's end  Count  Median  Average  Lowest  Highest  90th pct
      Simple                   2    16.5    16.50       6       27        27
      Complex                  1     5.0     5.00       5        5         5
      Expedited                1     8.0     8.00       8        8         8

    Timeliness    Limit  Closed on time  Closed late  % on time
      Simple          5               0            0          -
      Complex         5               1            0      100.0
      Expedited       5               0            0          -
      All tracks      -               1            0      100.0

    Backlog       At start  Fell overdue  Closed late  At end
      Simple             0             2            0       2
      Complex            0             0            0       0
      Expedited          0             1            0       1
      All tracks         0             3            0       3

    Longest overdue      Track    Received  Overdue since  Days over
      A                 Simple  2026-11-16     2026-12-01         22
      E              Expedited  2026-12-18     2026-12-29          3
      B                 Simple  2026-11-02     2026-11-10          1
    """,
}

pub const extensions = Example {
  log: extensions_log,
  filters: "All: true\nUnit A: unit = 'a'\n",
  options: "--year 2026 --limit 20 --extensions 'extra days'",
  report: """
    Processing time in business days, 2026-01-01 to 2026-12-31
    Left out: 1 request closed before the year or received after it

    == All ==
    Closed in the year     Count  Median  Average  Lowest  Highest  90th pct
      Simple                   2    30.5    30.50      30       31        31
      Complex                  0       -        -       -        -         -
      Expedited                0       -        -       -        -         -
    Pending at year's end  Count  Median  Average  Lowest  Highest  90th pct
      Simple                   0       -        -       -        -         -
      Complex                  3    41.0    41.00      41       41        41
      Expedited                0       -        -       -        -         -

    Timeliness    Limit  Closed on time  Closed late  % on time
      Simple         20               1            1       50.0
      Complex        20               0            0          -
      Expedited      20               0            0          -
      All tracks      -               1            1       50.0

    Backlog       At start  Fell overdue  Closed late  At end
      Simple             0             1            1       0
      Complex            0             2            0       2
      Expedited          0             0            0       0
      All tracks         0             3            1       2

    Longest overdue    Track    Received  Overdue since  Days over
      line 6         Complex  2026-11-02     2026-12-02         21
      26-003         Complex  2026-11-02     2026-12-16         11

    == Unit A ==
    Closed in the year     Count  Median  Average  Lowest  Highest  90th pct
      Simple                   1    30.0    30.00      30       30        30
      Complex                  0       -        -       -        -         -
      Expedited                0       -        -       -        -         -
    Pending at year's end  Count  Median  Average  Lowest  Highest  90th pct
      Simple                   0       -        -       -        -         -
      Complex                  1    41.0    41.00      41       41        41
      Expedited                0       -        -       -        -         -

    Timeliness    Limit  Closed on time  Closed late  % on time
      Simple         20               1            0      100.0
      Complex        20               0            0          -
      Expedited      20               0            0          -
      All tracks      -               1            0      100.0

    Backlog       At start  Fell overdue  Closed late  At end
      Simple             0             0            0       0
      Complex            0             0            0       0
      Expedited          0             0            0       0
      All tracks         0             0            0       0
    """,
}

pub const fiscal_2025 = Example {
  log: fiscal_log,
  holidays: fiscal_holidays,
  options: "--year 2025 --last-month 9 --limit 20",
  report: """
    Processing time in business days, 2024-10-01 to 2025-09-30
    Left out: 1 request closed before the year or received after it

    == All ==
    Closed in the year     Count  Median  Average  Lowest  Highest  90th pct
      Simple                   0       -        -       -        -         -
      Complex                  1    61.0    61.00      61       61        61
      Expedited                0       -        -       -        -         -
    Pending at year's end  Count  Median  Average  Lowest  Highest  90th pct
      Simple                   4    19.5    19.75      19       21        21
      Complex                  1    73.0    73.00      73       73        73
      Expedited                0       -        -       -        -         -

    Timeliness    Limit  Closed on time  Closed late  % on time
      Simple         20               0            0          -
      Complex        20               0            1        0.0
      Expedited      20               0            0          -
      All tracks      -               0            1        0.0

    Backlog       At start  Fell overdue  Closed late  At end
      Simple             0             1            0       1
      Complex            0             2            1       1
      Expedited          0             0            0       0
      All tracks         0             3            1       2

    Longest overdue    Track    Received  Overdue since  Days over
      5              Complex  2025-06-02     2025-07-01         53
      1               Simple  2025-09-01     2025-09-30          1
    """,
}

pub const fiscal_2026 = Example {
  log: fiscal_log,
  holidays: fiscal_holidays,
  options: "--year 2026 --last-month 9 --limit 20",
  report: """
    Processing time in business days, 2025-10-01 to 2026-09-30
    Left out: 1 request closed before the year or received after it

    == All ==
    Closed in the year     Count  Median  Average  Lowest  Highest  90th pct
      Simple                   4    21.0    21.00      20       22        22
      Complex                  0       -        -       -        -         -
      Expedited                0       -        -       -        -         -
    Pending at year's end  Count  Median  Average  Lowest  Highest  90th pct
      Simple                   0       -        -       -        -         -
      Complex                  1    75.0    75.00      75       75        75
      Expedited                1    21.0    21.00      21       21        21

    Timeliness    Limit  Closed on time  Closed late  % on time
      Simple         20               1            3       25.0
      Complex        20               0            0          -
      Expedited      20               0            0          -
      All tracks      -               1            3       25.0

    Backlog       At start  Fell overdue  Closed late  At end
      Simple             1             2            3       0
      Complex            1             0            0       1
      Expedited          0             1            0       1
      All tracks         2             3            3       2

    Longest overdue      Track    Received  Overdue since  Days over
      5                Complex  2025-06-02     2025-07-01         55
      7              Expedited  2026-09-01     2026-09-30          1
    """,
}

pub const ties_past_ten = Example {
  log: """
    track,received,closed,tolled
    simple,2026-12-07,,
    simple,2026-12-06,,
    simple,2026-12-05,,
    simple,2026-12-05,,
    complex,2026-11-30,,
    expedited,2026-12-10,,
    complex,2026-11-02,,2026-11-03..2026-12-15
    simple,2026-12-01,,
    simple,2026-12-02,,
    simple,2026-12-03,,
    simple,2026-12-08,,
    simple,2026-12-08,,
    """,
  options: "--year 2026 --limit 5,10,1",
  report: """
    Processing time in business days, 2026-01-01 to 2026-12-31

    == All ==
    Closed in the year     Count  Median  Average  Lowest  Highest  90th pct
      Simple                   0       -        -       -        -         -
      Complex                  0       -        -       -        -         -
      Expedited                0       -        -       -        -         -
    Pending at year's end  Count  Median  Average  Lowest  Highest  90th pct
      Simple                   9    18.0    18.11      16       21        21
      Complex                  2    16.5    16.50      11       22        22
      Expedited                1    14.0    14.00      14       14        14

    Timeliness    Limit  Closed on time  Closed late  % on time
      Simple          5               0            0          -
      Complex        10               0            0          -
      Expedited       1               0            0          -
      All tracks      -               0            0          -

    Backlog       At start  Fell overdue  Closed late  At end
      Simple             0             9            0       9
      Complex            0             2            0       2
      Expedited          0             1            0       1
      All tracks         0            12            0      12

    Longest overdue      Track    Received  Overdue since  Days over
      line 9            Simple  2026-12-01     2026-12-09         16
      line 10           Simple  2026-12-02     2026-12-10         15
      line 11           Simple  2026-12-03     2026-12-11         14
      line 4            Simple  2026-12-05     2026-12-14         13
      line 5            Simple  2026-12-05     2026-12-14         13
      line 3            Simple  2026-12-06     2026-12-14         13
      line 7         Expedited  2026-12-10     2026-12-14         13
      line 6           Complex  2026-11-30     2026-12-15         12
      line 2            Simple  2026-12-07     2026-12-15         12
      line 12           Simple  2026-12-08     2026-12-16         11
    """,
}

pub const two_columns = Example {
  log: """
    id,received,closed,track,tolled,fee,paid
    A,2025-12-01,,simple,,9,9.00
    B,2026-03-02,2026-03-03,complex,,n/a,n/a
    C,2026-03-02,2026-03-04,complex,,yes,TRUE
    D,2026-03-02,2026-03-05,expedited,,n/a,N/A
    E,2026-03-02,2026-03-06,expedited,,,
    F,2026-03-02,2026-03-09,expedited,,1,yes
    """,
  filters: "Paid: fee = paid\nNot paid: fee != paid\n",
  holidays: "",
  options: "--year 2026 --limit 20",
  report: """
    Processing time in business days, 2026-01-01 to 2026-12-31

    == Paid ==
    Closed in the year     Count  Median  Average  Lowest  Highest  90th pct
      Simple                   0       -        -       -        -         -
      Complex                  2     1.5     1.50       1        2         2
      Expedited                0       -        -       -        -         -
    Pending at year's end  Count  Median  Average  Lowest  Highest  90th pct
      Simple                   1   283.0   283.00     283      283       283
      Complex                  0       -        -       -        -         -
      Expedited                0       -        -       -        -         -

    Timeliness    Limit  Closed on time  Closed late  % on time
      Simple         20               0            0          -
      Complex        20               2            0      100.0
      Expedited      20               0            0          -
      All tracks      -               2            0      100.0

    Backlog       At start  Fell overdue  Closed late  At end
      Simple             1             0            0       1
      Complex            0             0            0       0
      Expedited          0             0            0       0
      All tracks         1             0            0       1

    Longest overdue   Track    Received  Overdue since  Days over
      A              Simple  2025-12-01     2025-12-30        263

    == Not paid ==
    Closed in the year     Count  Median  Average  Lowest  Highest  90th pct
      Simple                   0       -        -       -        -         -
      Complex                  0       -        -       -        -         -
      Expedited                3     4.0     4.00       3        5         5
    Pending at year's end  Count  Median  Average  Lowest  Highest  90th pct
      Simple                   0       -        -       -        -         -
      Complex                  0       -        -       -        -         -
      Expedited                0       -        -       -        -         -

    Timeliness    Limit  Closed on time  Closed late  % on time
      Simple         20               0            0          -
      Complex        20               0            0          -
      Expedited      20               3            0      100.0
      All tracks      -               3            0      100.0

    Backlog       At start  Fell overdue  Closed late  At end
      Simple             0             0            0       0
      Complex            0             0            0       0
      Expedited          0             0            0       0
      All tracks         0             0            0       0
    """,
}
