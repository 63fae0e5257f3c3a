# Notes

## Rules that must always hold
1. A request's processing days are the business days from its receipt to its closing. No weekend,
   listed holiday or tolled day is counted, and every other day is. So a day that's tolled twice is
   left out only once, and no request takes a negative number of days.
2. The day of receipt is the `received` date. With `--next-business-day`, if that's a weekend or a
   listed holiday, it's the first later day that's neither, even if that day is tolled. So the option
   changes nothing for a request that arrived on a business day, and takes one day off any other,
   unless the new day of receipt is tolled, or comes after the closing or the year's end. Only the
   count of processing days goes by it, and does so in every table. The filters, a request's years,
   every mistake, and the dates received and ties in `Longest overdue` go by `received` as it's written.
3. Each request that a filter selects is counted exactly once, under its own track, as either closed
   or pending.
4. The median is the middle value, or the mean of the two middle values of an even count.
5. The 90th percentile is the value at the nearest rank, so it's an actual request's value.
6. The report never depends on today's date.
7. A request falls overdue on the processing day that takes its count past its track's limit plus
   its own extension. Exactly reaching that is on time, and a later toll doesn't undo being overdue.
   The backlog on a day is the requests that are overdue and still pending when that day ends.
8. In every row, the backlog at the start, plus those that fell overdue, less those closed late, is
   the backlog at the end.
9. With the same files and options, a year starts with the backlog that the year before ended with,
   whatever the filter.
10. Each selected request that was closed in the year is either on time or late, judged by the same
    processing days as the first table, and `All tracks` counts each request once. `--limit` and
    `--extensions` never change those days, or that table.
11. `% on time` is rounded down, so 100.0 means that none was late.
12. `=` and `!=` between two columns judge each row by its own two cells: as numbers if both are
    numbers, as yes or no if both are, and otherwise as text. If either column is `received` or
    `closed`, both are read as dates.
13. A row, a holiday or a filter that can't be understood stops the report and says where it is. It's
    never skipped or guessed at.
14. No report is printed if a reported request was open in a calendar year with no listed holiday,
    unless none is listed at all.
15. No report is printed if any part of a filter tests `track` for equality with text that isn't a
    track, tests another column for equality with `''`, orders a column against a quoted number, or
    compares quoted text or `null` without naming a column.
16. No report is printed if two rows, of any year, have the same id and the same `received` date,
    unless the id is blank. The ids are in the column named `id`, or else in the first that's named
    `ID`, `Id` or `iD`.
17. No report is printed if a toll, in any row, ends before the `received` date or starts after the
    day of closing.
18. With `--extensions`, no report is printed if that column is missing, or if its cell in a row of
    any year is neither blank nor plain digits from 0 to 9999.
19. The unseen characters U+200B to U+200F, U+2060 and U+FEFF, around a cell, a name or a line, never
    change a report that's printed.

## Other rules
- An option that's given twice is refused, so several years' holidays have to go in one file.
- A limit or an extension may have leading zeros. `--limit` has no spaces, even after a comma.
- `--extensions ''` doesn't name a column that has no name.
- Lines end with LF or CR LF. A CR by itself between two lines is a mistake, so that a comment can't
  swallow the holidays or filters after it. The last line needs no ending, so one that was cut short
  is accepted if what's left makes sense.
- Apart from a byte order mark that starts the file, an unseen character is refused where a plain
  space is: outside a cell's quotes, on a line of the log that has nothing else, and at either end of
  a name in backticks. Between the words of a condition, it's dropped.
- Any kind of space, or one unseen character, may come between a holiday's date and its name.
- A holiday on a weekend still counts as its year's one listed holiday.
- A range of holidays without a number, such as `2026-12-24 until Monday`, is one day.
- A toll may reach outside its request's dates, and the days out there change nothing. On a request
  with no closing date it may start at any later time, even after the year.
- A filter that names a column which the log lacks is a mistake.
- A filter reads `received` and `closed` as dates, except in `contains`, `starts_with` and `like`.
- Two columns are put in order as dates, numbers or yes and no, if all their cells in the year are.
  Otherwise that's a mistake.
- Quoted text counts as a number if a cell that held it would, so `fee > ' 1e3'` is refused too.
  Only `''` itself counts as empty, so `component = ' '` is accepted, and selects nothing.
- A request that's closed on the day it falls overdue counts under both `Fell overdue` and
  `Closed late`, and is never in the backlog.
