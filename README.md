# annual-report

Prints the yearly statistics on how long public records requests took. For each saved filter and
each track, it gives the count and the median, average, lowest, highest and 90th-percentile number
of business days. Requests closed in the year are reported apart from those pending at its end.
Given the legal time limit, it also says how many requests missed it, and how the backlog changed.

    stet build
    tmp/main example/requests.csv --filters example/filters.txt --holidays example/holidays.txt --year 2026

That prints a section for each filter, and begins:

    Processing time in business days, 2026-01-01 to 2026-12-31
    Left out: 1 request closed before the year or received after it

    == All requests ==
    Closed in the year     Count  Median  Average  Lowest  Highest  90th pct
      Simple                   3     7.0     6.67       4        9         9
      Complex                  2    26.5    26.50      26       27        27
      Expedited                1     0.0     0.00       0        0         0
    Pending at year's end  Count  Median  Average  Lowest  Highest  90th pct
      Simple                   1     7.0     7.00       7        7         7
      Complex                  1     9.0     9.00       9        9         9
      Expedited                0       -        -       -        -         -

For a fiscal year, give the month that ends it. `--year 2026 --last-month 9` runs from October 2025
through September 2026.

The exit code is 1 for a mistake in a file, which is reported with its line, 2 for a wrong option or
a file that can't be read, and 3 if the report couldn't be written.

## The files
All three are UTF-8, and their dates are YYYY-MM-DD. example/ has one of each. A file that isn't
UTF-8 is a mistake, on the line of its first bad byte.

Spaces of any kind, including no-break spaces, are dropped from around a cell, a name or a line. So
are the unseen characters U+200B to U+200F, U+2060 and U+FEFF, such as a zero-width space or a byte
order mark. In the middle of a cell or a name, or in a filter's quoted text, they stay.

**The log** is CSV with a header row. It needs these columns, and may have any others for the filters.

| Column | Holds |
|-|-|
| `received` | a date |
| `closed` | a date, or nothing if the request is still open |
| `track` | `simple`, `complex` or `expedited` |
| `tolled` | the periods when the clock was stopped, if any, as in `2026-03-04..2026-03-10;2026-04-01..`. One with no last day runs to the closing, or hasn't ended. |

A tolled period that ends before the `received` date, or starts after the day of closing, is a mistake.

The ids are in the column named `id`, or if there's none, in the first that's named `ID`, `Id` or `iD`.
**No other name counts, not even `Request ID`.** A filter spells the name as the header does.

A row with the same id and `received` date as an earlier one is a mistake, whatever its year. Ids are
compared as case-sensitive text, and blank ones never match. The same id with another date is a
different request.

**The holidays** are one date to a line, with a name after any kind of space if you like. A name can't
have a number, other than a year or the holiday's own day as in `2026-07-04 July 4th`.

List at least one holiday in each calendar year in which a reported request was open, from its
`received` date through its closing, or through the year's last day if it's pending. Otherwise the
first such request is a mistake, even if no filter selects it, and the message gives its earliest
missing year.
**A year that's only partly listed can't be noticed.** A file with no dates means that there are no
holidays.

**The filters** are one `NAME: CONDITION` to a line. Here and in the holidays, a line that begins
with `#` is a comment.

    All requests: true
    Licensing: component = 'licensing' and not referred_in
    Carried over: received < 2026-01-01 and track in ('simple', 'complex')
    Ever tolled: tolled != null

A condition compares columns by `=`, `!=`, `<`, `<=`, `>`, `>=`, `in`, `contains`, `starts_with` and
`like`, joined by `and`, `or`, `not` and parentheses. Text goes in quotes, and dates and numbers
don't. A column by itself asks whether it says `yes` or `true`, as opposed to `no`, `false` or
nothing. A blank cell is `null`. A column's name goes in backticks unless it's one word. **Double
quotes always mean text,** so `"fee" = paid` asks whether `paid` holds the word fee.

`=` and `!=` between two columns judge each row by its own two cells: as numbers if both are numbers,
as yes or no if both are, and otherwise as text. So `fee = paid` matches 9 with 9.00 even if another
row says `n/a`. A blank cell equals nothing, and a column that's compared with `received` or `closed`
has to hold dates.

These can't mean what they say, so they're mistakes anywhere in a condition, even if the log has no
rows.

| Comparison | Example | Write |
|-|-|-|
| `track` by `=`, `!=` or `in`, with text that isn't a track | `track = 'Simple'` | `track = 'simple'` |
| another column by `=`, `!=` or `in`, with `''` | `tolled != ''` | `tolled != null` |
| a column by `<`, `<=`, `>` or `>=`, with a number in quotes | `fee > '10'` | `fee > 10` |
| the same, for `received` or `closed` | `received >= '2026'` | `received >= 2026-01-01` |
| quoted text or `null`, with no column | `"Case Type" = 'appeal'` | `` `Case Type` = 'appeal' `` |

## How days are counted
Counting starts on the day after receipt, and runs through the day of closing, or through the year's
last day for a pending request. Weekends, holidays and tolled days are left out, and a tolled period
includes its first and last days. A request that was closed before the year, or received after it,
isn't offered to the filters, and the report says how many of those there were.

With `--next-business-day`, a request whose `received` date is a weekend or a listed holiday has the
first later business day as its day of receipt. So one that arrives on Saturday and is closed on
Monday took 0 days and not 1. That holds in every table, so such a request also falls overdue one
processing day later. **Nothing is taken off if that day wasn't being counted anyway,** because it's
tolled, or comes after the closing or the year's end. Everything else goes by `received` as it's
written: the filters, the years in which a request is reported, every mistake, and the `Received`
column and ties in `Longest overdue`. The report doesn't say whether the option was given.

The report never depends on today's date. **If the year isn't over, pending requests are still
counted through its last day,** so their figures include days that are yet to come.

## The legal time limit
`--limit 20` sets every track's limit, in processing days, and `--limit 20,30,10` sets simple,
complex and expedited. Each is plain digits, from 1 to 9999. Every section then gains three tables on
the requests that its filter selects. With `--limit 5,8,10`, the section above goes on:

    Timeliness    Limit  Closed on time  Closed late  % on time
      Simple          5               1            2       33.3
      Complex         8               0            2        0.0
      Expedited      10               1            0      100.0
      All tracks      -               2            4       33.3

    Backlog       At start  Fell overdue  Closed late  At end
      Simple             0             3            2       1
      Complex            1             2            2       1
      Expedited          0             0            0       0
      All tracks         1             5            4       2

    Longest overdue    Track    Received  Overdue since  Days over
      26-007          Simple  2026-12-21     2026-12-30          2
      26-006         Complex  2026-11-16     2026-11-30          1

A request falls overdue on the processing day that takes its count past its limit. Exactly reaching
the limit is on time, and a later toll doesn't undo being overdue. The backlog on a day is the
requests that are overdue and still pending when that day ends.

- **Timeliness** is about the requests closed in the year. `Limit` leaves out extensions. `% on time`
  is rounded down, so 100.0 means that none was late, and it's a dash if none was closed.
- **Backlog** runs from the day before the year to the year's last day. `Fell overdue` counts those
  that did so during the year, whether closed since or not, and `At end` includes any that the log
  shows were closed later.
- **Longest overdue** lists up to ten requests from the backlog at the end, and is left out if there
  are none. The most days over come first, then the earliest received, then the log's order. A request
  with no id is named by its line in the log, as in `line 6`.

`--extensions COLUMN`, which needs `--limit`, names a column of days to add to each request's own
limit. A cell is blank for none, or plain digits from 0 to 9999. Any other cell, in a row of any year,
is a mistake, and so is a missing column. An extension never changes processing days.

With the same files and options, a year starts with the backlog that the year before ended with,
whatever the filter.

## What's proved, and what's tested
The rules below are proved for all inputs, but only of the dates, tolls and options as the command
read them. Reading those, judging a filter's condition and laying the figures out as text are only
tested. Nothing proves that the command never crashes or runs out of memory.

**Counting days**
- The year is exactly the twelve months that end with its last month, and the weekends are exactly
  the Saturdays and Sundays.
- A request's days run from the day after receipt through its closing or the year's end, whichever
  comes first. Weekends, listed holidays and tolled days are left out, and no others. So a day that's
  tolled twice is left out once, and the result is never negative.
- The day of receipt is the `received` date, or with `--next-business-day`, the first business day on
  or after it.
- That option changes nothing for a request that arrived on a business day. It takes exactly one day
  off any other, unless the new day of receipt is tolled, or comes after the closing or the year's
  end. Then it takes off none.

**The first table**
- A request that was open on any day of the year is closed or pending, as its dates say, and never
  both. The filters see just those requests, and "Left out" counts all the others.
- There's a section for each filter, in order and under its name, with a row for each status and
  track. Each request that the filter selects is counted exactly once, in the row for its own status
  and track and with its own days, and no other request is counted.
- Each row's figures are right for its requests. The median of an even count is the mean of the two
  middle values, the average is to the nearest hundredth, and the 90th percentile is the actual
  value at the nearest rank. All this holds with or without `--limit` and `--extensions`.

**The legal time limit**
- With `--limit`, and only then, each section also judges its requests against their limits and
  extensions, with a row for each track and one that counts each request once. Every count is as
  "The legal time limit" defines it above. So each closed request is either on time or late, by the
  same days as in the first table.
- In every row, the backlog at the start, plus those that fell overdue, less those closed late, is the
  backlog at the end.
- A year starts with the backlog that the year before ended with, if both reports use the same files
  and options, and the filter gives each request the same answer in both years. That a filter does so
  is only tested.
- `% on time` is rounded down, and is 100.0 just when some were closed and none was late.
- `Longest overdue` has the first ten of the backlog at the end, or all of it if there are fewer, in
  the order given above. Each has the right track, dates and days over, and none fell overdue on a
  weekend, a holiday or a tolled day. That it's shown under the right id is only tested.

**Files and mistakes**
- A file that's accepted gives as many requests, holidays or filters as it has rows or lines, not
  counting the header, blank lines and comments. Dropping spaces and unseen characters, to tell which
  those are, is only tested.
- No two of the requests have the same id and `received` date, apart from blank ids, and none has a
  toll that's wholly outside its dates. The ids are those under `id`, or else under the first of `ID`,
  `Id` and `iD`. That no name, id or toll is lost or changed in reading the log is only tested.
- If any holidays are listed, a report is printed only if there's one in each calendar year in which a
  reported request was open, up to the report's last day.
- The command prints the report on the three files and the options that it's given, and never reads
  the clock. If it finds a mistake in a file, it prints no report and doesn't exit with 0.

The proofs stop at these jobs, which are only tested:
- **What a condition means.** It's proved that a request is selected just when the condition is
  judged true of it, but not that the judging is right, or which conditions are refused, including
  those that can't mean what they say. A separate model of the rules in NOTES.md is compared
  with it on every comparison among a set of columns and values, and on generated filters and logs.
  Another test checks that a row gets the same answer by itself as among others.
- **Reading the options and each row or line,** such as the limits, which dates, tolls and extension
  a row holds, and what counts as a mistake. The tests have examples of each, damage each file, and
  put drawn mixes of spaces and unseen characters around the cells, names and lines. They're also
  all that shows that good files are accepted.
- **What a mistake's message says,** including its line and a missing year. For missing holidays,
  repeated requests, stray tolls and bytes that aren't UTF-8, the tests check the whole message on
  generated inputs.
- **Laying the figures out as text.** The tests compare the whole printed report with a day-by-day
  model, on generated logs for calendar and fiscal years, with and without limits and
  `--next-business-day`, and at both ends of each month's year.

A script also runs a million requests through the built program, with filters that list 10,000
values, a backlog of a million, a century of holidays in a row, and requests that need holidays in
10,000 years.
