# Notes

## Rules that must always hold
1. A request's processing days are the business days from its receipt to its closing. No weekend,
   listed holiday or tolled day is counted, and every other day is.
2. A day that's tolled twice is left out only once, and no request takes a negative number of days.
3. Each request that a filter selects is counted exactly once, under its own track, as either closed
   or pending.
4. The median is the middle value, or the mean of the two middle values of an even count.
5. The 90th percentile is the value at the nearest rank, so it's an actual request's value.
6. A row, a holiday or a filter that can't be understood stops the report and says where it is. It's
   never skipped or guessed at.
7. No report is printed if a reported request was open in a calendar year with no listed holiday,
   unless none is listed at all.
8. No report is printed if any part of a filter tests `track` for equality with text that isn't a
   track, tests another column for equality with `''`, or orders a column against a quoted number.
9. No report is printed if two rows, of any year, have the same id and the same `received` date,
   unless the id is blank. The ids are in the column named `id`, or else in the first that's named
   `ID`, `Id` or `iD`.
10. No report is printed if a toll, in any row, ends before the `received` date or starts after the
    day of closing.
11. The report never depends on today's date.
12. A request falls overdue on the processing day that takes its count past its track's limit plus
    its own extension. Exactly reaching that is on time, and a later toll doesn't undo being overdue.
13. The backlog on a day is the requests that are overdue and still pending when that day ends.
14. In every row, the backlog at the start, plus those that fell overdue, less those closed late, is
    the backlog at the end.
15. With the same files and options, a year starts with the backlog that the year before ended with,
    whatever the filter.
16. Each selected request that was closed in the year is either on time or late, judged by the same
    processing days as the first table. `All tracks` counts each request once.
17. `% on time` is rounded down, so 100.0 means that none was late.
18. `--limit` and `--extensions` only add tables. They never change processing days, or the first
    table.
19. With `--extensions`, no report is printed if that column is missing, or if its cell in a row of
    any year is neither blank nor plain digits from 0 to 9999.
20. The day of receipt is the `received` date. With `--next-business-day`, if that's a weekend or a
    listed holiday, it's the first later day that's neither. So the option changes nothing for a
    request that arrived on a business day, and takes one day off any other. But nothing is taken off
    if the new day of receipt is tolled, or comes after the closing or the year's end.
21. Only the count of processing days goes by a moved day of receipt, and it does in every table. The
    filters, a request's years, every mistake, and the dates received and ties in `Longest overdue`
    go by `received` as it's written.
22. `=` and `!=` between two columns judge each row by its own two cells: as numbers if both are
    numbers, as yes or no if both are, and otherwise as text. If either column is `received` or
    `closed`, both are read as dates.
23. No report is printed if any part of a filter compares quoted text or `null` without naming a
    column.
24. The unseen characters U+200B to U+200F, U+2060 and U+FEFF, around a cell, a name or a line, never
    change a report that's printed.

## Other rules
- The day of receipt isn't counted and the day of closing is, so a request that's closed on the day
  it arrives took 0 days.
- A toll doesn't move the day of receipt, so with `--next-business-day` that may be a tolled day.
- A toll's first and last days are both tolled. One with no end, on a closed request, runs to its
  closing.
- The year is a calendar year, unless `--last-month` makes it a fiscal year.
- A request that was closed before the year, or received after it, is left out before the filters
  run, and the report says how many were.
- A pending request is counted through the year's last day, even if the log shows that it was closed
  later, or that day is still to come.
- An option that's given twice is refused, so several years' holidays have to go in one file.
- Without a column of ids, each row is a request, even if it's the same as another.
- Names and tracks are case-sensitive.
- Apart from a byte order mark that starts the file, an unseen character is refused where a plain
  space is: outside a cell's quotes, on a line of the log that has nothing else, and at either end of
  a name in backticks. One by itself may stand for the space before a holiday's name.
- Between the words of a condition, unseen characters are dropped but a no-break space is refused.
- Lines end with LF or CR LF. A CR by itself between two lines is a mistake, so that a comment can't
  swallow the holidays or filters after it. The last line needs no ending, so one that was cut short
  is accepted if what's left makes sense.
- In the holidays and the filters, any line that begins with `#` is a comment, even
  `#1 priority: true`.
- A request that's closed before it's received, or a toll that ends before it starts, is a mistake,
  even in a row from another year.
- A toll may reach outside its request's dates, and the days out there change nothing. On a request
  with no closing date it may start at any later time, even after the year.
- A holiday on a weekend isn't moved, so list the day on which it's observed. It still counts as its
  year's one listed holiday. A line with a second date is a mistake, so that a range such as
  `2026-12-24 to 28` can't pass for one day.
- A holiday's name has no number but a year or its own day, so `2026-07-03 4th of July (observed)` is
  refused. A range without a number, such as `2026-12-24 until Monday`, is one day.
- The average is rounded to two places, with a half going up. A row with no requests shows dashes.
- Sections follow the order of the filters. There has to be a filter, and no two may share a name.
- A filter sees a row as it's written, so `closed` is a date, and not null, for a pending request
  that was closed after the year.
- A comparison with a blank cell is false, and `a != b` means `not a = b`, so it's true of one.
- `=` on text is case-sensitive, while `contains`, `starts_with` and `like` ignore ASCII case, as do
  `yes`, `no`, `true` and `false` in a cell.
- A filter reads a column as the kind of value that it's compared with. If any of the year's cells
  isn't of that kind, or the column doesn't exist, that's a mistake. `received` and `closed` are
  always dates, except to `contains`, `starts_with` and `like`.
- Quoted text counts as a number if a cell that held it would, so `fee > ' 1e3'` is refused too.
  Only `''` itself counts as empty, so `component = ' '` is accepted, and selects nothing.
- Two columns are put in order as dates, numbers or yes and no, if all their cells in the year are.
  Otherwise that's a mistake.
- A limit or an extension may have leading zeros. `--limit` has no spaces, even after a comma.
- `--extensions` has to match a column's name exactly, and `''` doesn't name a column that has no
  name. Without the option, that column is like any other.
- A request that's closed on the day it falls overdue counts under both `Fell overdue` and
  `Closed late`, and is never in the backlog.
- If the year isn't over, a pending request counts as overdue if it would be by the year's last day.
