# annual-report

An agency that answers public records requests has to publish yearly statistics on how long they
took. This command works those out from the agency's request log. For each saved filter and each
track, it prints the count and the median, average, lowest, highest and 90th-percentile number of
business days. Requests that were closed in the year are reported apart from those still pending at
its end. Given the legal time limit, it also says how many requests missed it.

## Running it
You need three files: the log, the filters and the holidays. The folder example/ has one of each, so
you can run this from the top of the project:

    stet build
    tmp/main example/requests.csv --filters example/filters.txt --holidays example/holidays.txt --year 2026

The report has a section for each filter, and begins like this:

    Processing time in business days, 2026-01-01 to 2026-12-31
    Left out: 1 request closed before the year or received after it

    == All requests ==
    Closed in the year     Count  Median  Average  Lowest  Highest  90th pct
      Simple                   3     7.0     6.67       4        9         9
      Complex                  2    26.5    26.50      26       27        27
      Expedited                1     0.0     0.00       0        0         0
    Pending at year's end  Count  Median  Average  Lowest  Highest  90th pct
      Simple                   1     7.0     7.00       7        7         7
      Complex                  1     9.0     9.00       9        9         9
      Expedited                0       -        -       -        -         -

The median of an even count is the mean of the two middle values, and the 90th percentile is the
actual value at the nearest rank. The average is rounded to two places, with a half going up. A row
with no requests shows dashes.

You can add any of these options.

| Option | What it does |
|-|-|
| `--last-month 9` | It reports on a fiscal year in place of the calendar year. With `--year 2026`, this one runs from October 2025 through September 2026. |
| `--limit 20` | It adds tables on [the legal time limit](#the-legal-time-limit). |
| `--extensions COLUMN` | It adds the days in that column to each request's limit, so it needs `--limit`. |
| `--next-business-day` | It treats a request that arrives on a day off as [received on the next business day](#how-days-are-counted). |

A mistake in a file stops the report. The command then says which line is wrong, and exits with 1. It
exits with 2 for a wrong option or a file that can't be read, and with 3 if the report couldn't be
written.

## The three files
Save the files as UTF-8, and write their dates as YYYY-MM-DD. In the filters and the holidays, any
line that begins with `#` is a comment, even `#1 priority: true`.

### The log
The log is a CSV file with a header row, and then a row for each request. It needs these four columns,
and may have any others for the filters to use.

| Column | What it holds |
|-|-|
| `received` | This is the date on which the request arrived. |
| `closed` | This is the date on which it was closed, or blank if it's still open. |
| `track` | This is `simple`, `complex` or `expedited`. |
| `tolled` | These are the periods when the clock was stopped, if any, as in `2026-03-04..2026-03-10;2026-04-01..`. A period with no last day runs to the closing, or hasn't ended. |

Every row is checked, whatever its year. A request can't be closed before it's received. A tolled
period can't end before it starts, end before the `received` date, or start after the day of closing.

If the log has ids, a row with the same id and `received` date as an earlier one is a mistake. The same
id with another date is a different request, and so is every row that has no id. The ids are in the
column named `id`, or if there's none, in the first that's named `ID`, `Id` or `iD`. **No other name
counts, not even `Request ID`.**

### The holidays
Put one date on each line, and then a space and a name if you like, as in `2026-12-25 Christmas Day`.
A holiday on a weekend isn't moved, so list the day on which it's observed. So that a range can't pass
for one day, a name can't have a second date, or any number but a year or the holiday's own day.

List at least one holiday in each calendar year in which a reported request was open, from its
`received` date through its closing or the year's end. Otherwise the command names the first such
request and its earliest missing year, even if no filter selects it. **A year that's only partly listed
can't be noticed.** A file with no dates means that there are no holidays.

### The filters
Put one `NAME: CONDITION` on each line, in the order that you want the sections. There has to be at
least one filter, and no two may share a name.

    All requests: true
    Licensing: component = 'licensing' and not referred_in
    Carried over: received < 2026-01-01 and track in ('simple', 'complex')
    Ever tolled: tolled != null

## Writing a condition
A condition compares columns by `=`, `!=`, `<`, `<=`, `>`, `>=`, `in`, `contains`, `starts_with` and
`like`. You can join comparisons with `and`, `or`, `not` and parentheses.

- Text goes in quotes, and dates and numbers don't. A column is read as the kind of value that it's
  compared with, so `fee > 10` is a mistake if any of the year's fees isn't a number or blank.
- A column's name is spelled as in the header, and goes in backticks unless it's one word. **Double
  quotes always mean text,** so `"fee" = paid` asks whether `paid` holds the word fee.
- A column by itself asks whether it says `yes` or `true`, as opposed to `no`, `false` or nothing.
- A blank cell is `null`, so test for one with `= null`. Any other comparison with a blank cell is
  false, except that `a != b` means `not a = b`, and so is true.
- In the pattern of a `like`, `%` matches any run of characters, even an empty one, and `_` matches
  exactly one. The pattern has to match the whole cell, so `office like 'f_eld%'` selects
  `Field Office`. Neither sign can be escaped, so use `contains` to look for one.
- `contains`, `starts_with` and `like` ignore the case of the letters A to Z, and so does reading a
  cell as `yes`, `no`, `true` or `false`. Every other comparison of text is case-sensitive, including
  `=` and `in`. So are tracks, ids and the names of columns and filters.
- A filter sees a row as it's written, so `closed` isn't null for a request that was closed after the
  year, though that request is reported as pending.
- `=` and `!=` between two columns judge each row by its own two cells: as numbers if both are numbers,
  as yes or no if both are, and otherwise as text. So `fee = paid` matches 9 with 9.00 even if another
  row says `n/a`. A column that's compared with `received` or `closed` has to hold dates.

These comparisons can't mean what they say, so they're mistakes anywhere in a condition, even if the
log has no rows.

| Comparison | Example | What to write |
|-|-|-|
| `track` by `=`, `!=` or `in`, with text that isn't a track | `track = 'Simple'` | `track = 'simple'` |
| another column by `=`, `!=` or `in`, with `''` | `tolled != ''` | `tolled != null` |
| a column by `<`, `<=`, `>` or `>=`, with a number in quotes | `fee > '10'` | `fee > 10` |
| the same, for `received` or `closed` | `received >= '2026'` | `received >= 2026-01-01` |
| quoted text or `null`, with no column | `"Case Type" = 'appeal'` | `` `Case Type` = 'appeal' `` |

## How days are counted
Counting starts on the day after receipt and runs through the day of closing, so a request that's
closed on the day it arrives took 0 days. Weekends, holidays and tolled days are left out, and a tolled
period includes its first and last days. A request that was closed before the year, or received after
it, isn't offered to the filters, and the report says how many of those there were.

A pending request is counted through the year's last day, even if the log shows that it was closed
later. The report never depends on today's date, so **if the year isn't over, days that are yet to come
are counted too,** and they can make a request overdue.

With `--next-business-day`, a request whose `received` date is a weekend or a listed holiday has the
first later business day as its day of receipt. So one that arrives on Saturday and is closed on
Monday took 0 days and not 1. That holds in every table, so such a request also falls overdue one
processing day later. **Nothing is taken off if that day wasn't being counted anyway,** because it's
tolled, or comes after the closing or the year's end. Everything else, such as the filters, goes by
`received` as it's written. The report doesn't say whether the option was given.

## The legal time limit
`--limit 20` sets every track's limit, in processing days, and `--limit 20,30,10` sets those of simple,
complex and expedited. Each is plain digits, from 1 to 9999. Every section then gains three tables on
the requests that its filter selects. With `--limit 5,8,10`, the section above goes on like this:

    Timeliness    Limit  Closed on time  Closed late  % on time
      Simple          5               1            2       33.3
      Complex         8               0            2        0.0
      Expedited      10               1            0      100.0
      All tracks      -               2            4       33.3

    Backlog       At start  Fell overdue  Closed late  At end
      Simple             0             3            2       1
      Complex            1             2            2       1
      Expedited          0             0            0       0
      All tracks         1             5            4       2

    Longest overdue    Track    Received  Overdue since  Days over
      26-007          Simple  2026-12-21     2026-12-30          2
      26-006         Complex  2026-11-16     2026-11-30          1

A request falls overdue on the processing day that takes its count past its limit. Exactly reaching
the limit is on time, and a later toll doesn't undo being overdue. The backlog on a day is the
requests that are overdue and still pending when that day ends. With the same files and options, a
year starts with the backlog that the year before ended with.

- **Timeliness** is about the requests closed in the year. `Limit` leaves out extensions. `% on time`
  is rounded down, so 100.0 means that none was late, and it's a dash if none was closed.
- **Backlog** runs from the day before the year to the year's last day. `Fell overdue` counts those
  that did so during the year, whether closed since or not, and `At end` includes any that the log
  shows were closed later.
- **Longest overdue** lists up to ten requests from the backlog at the end, and is left out if there
  are none. The most days over come first, then the earliest received, then the log's order. A request
  with no id is named by its line in the log, as in `line 6`.

`--extensions COLUMN` names a column of days to add to each request's own limit. A cell is blank for
none, or plain digits from 0 to 9999. Any other cell, in a row of any year, is a mistake, and so is a
missing column. An extension never changes processing days.

## Unusual input and known limits
Spaces of any kind, including no-break spaces, are dropped from around a cell, a name or a line. So
are the unseen characters U+200B to U+200F, U+2060 and U+FEFF, such as a zero-width space or a byte
order mark. In the middle of a cell or a name, or in a filter's quoted text, they stay. A file that
isn't UTF-8 is a mistake, on the line of its first bad byte.

The command has three known limits.
- Numbers with exponents of 17 or more digits can count as equal though they differ, as
  `1e99999999999999998` and `1e99999999999999999` do.
- On a date column other than `received` or `closed`, a condition such as `due >= '2026'` is told to
  drop the quotes. It really needs a whole date, as in `due >= 2026-01-01`.
- A no-break space between the words of a condition is refused, so use a plain space there.

## What's proved, and what's only tested
Run `stet prove --thorough` to check the proofs, and `stet test --thorough --scripts` for the tests.

These things are proved for all inputs, given the dates, tolls and options as the command read them.
- Each request is in the right year, is closed or pending but never both, and has exactly the days
  that "How days are counted" gives it, with or without `--next-business-day`.
- Each filter has its section, which counts every request that the filter selects exactly once, and no
  other. Every figure in the first table is right for its requests, and so is the count of those left
  out.
- The counts, the percentage and the list of the longest overdue are as "The legal time limit" defines
  them, and every row of the backlog adds up. The backlog carries over to the next year, so long as the
  filter gives each request the same answer in both years.
- A file that's accepted gives as many requests, holidays or filters as it has rows or lines, apart from
  the header, blank lines and comments.
- No report is printed after a mistake is found. Nor is one printed with a repeated request, a toll
  that's wholly outside its request's dates, or, if any holidays are listed, a year that lacks them.
- What's printed is the report on the files and options that were given, and the clock is never read.

These jobs are only tested.
- **Reading the options and each row or line** is tested on examples, on damaged files, and with
  generated spaces and unseen characters. Only the tests show that good files are accepted, that no
  name, id or toll is lost or changed, and that a mistake gets the right message and line.
- **Judging a condition, and deciding which are refused,** is compared with a separate model on
  generated filters and logs. Another test checks that a row gets the same answer by itself as among
  others, which is what lets the backlog carry over.
- **Laying the figures out as text** is tested by comparing whole reports with a day-by-day model, on
  generated logs. Examples check that an overdue request is shown under the right id.

Nothing proves that the command never crashes or runs out of memory. A script runs the built program on
a million requests, on filters that list 10,000 values, and on 10,000 years of holidays.
