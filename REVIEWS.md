# Reviews

## 2027-01-07, at ef9df83
No wrong figure was found for files that mean what they say. There are two small bugs, both with
characters that can't be seen.

### What was tried, on the built program
- 1,500 random logs against a separate day-by-day model, comparing every line of the report. They had
  dates near both ends of calendar and fiscal years, overlapping and open tolls, runs of holidays,
  limits, extensions, `--next-business-day`, `fee = paid`, CR LF and cells of several lines. All agreed.
- About 120 odd conditions, and odd numbers, holiday lines, tolls, headers and options.
- Files that were empty, cut short, joined, swapped, UTF-16, piped or reached through a link, the
  report as its own log, and a full disk.
- A million requests (1 s), 16,000 columns, a list of 100,000 ids and 50,000 filters.

### Bugs
Both use `--year 2026` and this log:

    id,track,received,closed,tolled
    a,simple,2026-12-21,2026-12-31,

1. **Joining two filter files can bring a commented-out filter back.** Each starts with a byte order
   mark, as some Windows editors save UTF-8, and each is read correctly by itself. The holidays are empty.

       printf '\357\273\277All: true\n' > one.txt
       printf '\357\273\277# Old: track = "simple"\nAll2: true\n' > two.txt
       cat one.txt two.txt > filters.txt

   - Right: the sections `All` and `All2`, or a mistake on line 2. A line that begins with `#` is a
     comment (README.md), and a line is never guessed at (NOTES.md, rule 6).
   - Seen: exit 0, with a third section, `== # Old ==`, and its figures. Two filters named `A` get
     through in the same way, though no two may share a name. Holiday files joined like this are
     refused, with `the holiday is "2026-12-25", which isn't a date`.

2. **A no-break space before a holiday's name is refused.** The filters are `All: true`.

       printf '2026-12-24\302\240Christmas Eve\n' > holidays.txt

   - Right: a report with 7 days, as with a plain space. NOTES.md says that spaces of any kind,
     including no-break spaces, are dropped from around a name.
   - Seen: exit 1, with `the holiday is "2026-12-24 Christmas", which isn't a date (YYYY-MM-DD)`.

### For the owner to decide
These follow README.md and NOTES.md, and some you've already accepted. Each was tried, and gives no
warning.
1. **Half a toll's dates can have the wrong year.** From 2026-01-05 to 2026-01-30, with January 12 to
   16 tolled, is 14 days. `2025-01-12..2026-01-16` gives 10, and `2026-01-12..2027-01-16` gives 4.
   An open request's toll can also start in a later year: for one received on 2026-12-01,
   `2027-12-07..` in place of `2026-12-07..` turns 3 days into 22, and it's overdue with `--limit 20`.
2. **A filter can still miss what was meant.** `referred_in = 'yes'` misses `YES`, which `referred_in`
   alone selects, and `component = 'Licensing'` misses `licensing`. `due > '2026-1-15'` and
   `fee > '$10'` compare text, so the first misses 2026-02-20 and the second selects a fee of 9.
   `closed = null` misses a pending request that was closed after the year.
3. **A column named `ID` isn't an id.** A request that's listed twice under it is counted as both
   closed and pending.
4. **A log that's cut short in its last row is accepted.** From 2026-03-02 to 2026-03-31, with
   `2026-03-04..2026-03-10`, is 16 days. Cut after the `..` it's 1, and cut before the toll it's 21.
5. **Holidays can go missing.** With only `2026-01-01` listed, Christmas is counted.
   `2026-12-24 until Monday`, `2026-12-24 to 1228` and `2026-12-01 to Jan 1` are each one day.
6. **A year that isn't over counts days to come.** A request from 2027-01-06, reported the next day
   with no holidays, shows 257 days, and 237 over a limit of 20.
7. **`#1 priority: true` is a comment,** so its section is missing.
8. **`--next-business-day` takes nothing off if the day of receipt is tolled.** This is the open
   question in NOTES.md. Saturday to Wednesday, with Monday tolled, is 2 days either way.
9. **Many filters on a huge log are slow.** On a million requests, 20 filters of four comparisons take
   8 s, and 200 take 75 s. On 100,000 requests, 200 take 7 s.

## 2027-01-07, a second review, at 1730faf
This looked where the review above didn't. It found three small bugs, of which the first two give a
wrong figure with no warning. The code hasn't changed, so the bugs and gaps above are still open.

### What was tried, on the built program
- 12,000 random filters, each in three years running, against a separate model. They mixed `and`, `or`
  and `not` without parentheses, and had `like`, lists, escapes, non-ASCII text and numbers past 64
  bits. The counts all agreed, and each year began with the backlog that the last one ended with.
- Habits from SQL, times with offsets, columns named like keywords, and nesting past the limit of 100.
- Invisible characters and stray quotes in the log, other spellings of the options, the years 1 and
  9999, and output that's closed or over a size limit.
- 400 runs while the log was being replaced or rewritten. Each gave one version's report, or a mistake.
- A million requests with 100-word descriptions (1.3 s, 2 GB), a cell of 20 MB, and long chains of `or`.

### Bugs
All use `--year 2026` and empty holidays.

1. **A byte order mark on a later row of the log hides that request from a filter.** This happens
   when a header is put on top of an export that has none. It's like bug 1 above, but in the log, and
   it changes figures. The filter is `Licensing: component = 'licensing'`.

       printf 'component,track,received,closed,tolled\n' > head.csv
       printf '\357\273\277licensing,simple,2026-03-02,2026-03-31,\n' > rows.csv
       printf 'licensing,simple,2026-03-02,2026-03-03,\n' >> rows.csv
       cat head.csv rows.csv > log.csv

   - Right: 2 closed, with a median of 11.0 and a highest of 21, as without the mark, or else a
     mistake on line 2. Both requests are licensing's.
   - Seen: exit 0, with 1 closed, a median of 1.0 and a highest of 1.

   If the first column is `id`, a repeat gets through. With `All: true`:

       printf 'id,track,received,closed,tolled\na,simple,2026-03-02,,\n' > log.csv
       printf '\357\273\277a,simple,2026-03-02,2026-03-31,\n' >> log.csv

   - Right: a mistake on line 3, as without the mark (NOTES.md, rule 9).
   - Seen: exit 0, with the request counted as both closed (21 days) and pending (218).

2. **A zero-width space beside a cell does the same.** Text that's pasted from a web page can have
   one (U+200B). The filter is `Licensing: component = 'licensing'`.

       printf 'component,track,received,closed,tolled\n' > log.csv
       printf 'licensing\342\200\213,simple,2026-03-02,2026-03-31,\n' >> log.csv
       printf 'licensing,simple,2026-03-02,2026-03-03,\n' >> log.csv

   - Right: 2 closed, with a median of 11.0. NOTES.md says that spaces of any kind are dropped from
     around a cell. Unicode doesn't class this one as white space, but a user can't see it to remove it.
   - Seen: exit 0, with 1 closed and a median of 1.0. After an id, it lets a repeat through too.

3. **Different numbers with 19-digit exponents are equal.** No real log is likely to have these. The
   filter is `Same: a = b`, and a row's cells are `1e4000000000000000000` and `1e4000000000000000001`.
   - Right: it isn't selected, since they differ both as numbers and as text (NOTES.md, rule 22).
   - Seen: exit 0, and it's selected.

### For the owner to decide
These follow README.md and NOTES.md. Each was tried, and gives no warning.
1. **A column's name in double quotes, as SQL has it, is just text.** `"Case Type" = 'appeal'` selects
   nothing, and `"Case Type" != 'appeal'` selects everything, including the appeals. `"track" = 'Simple'`
   gets past rule 8. A comparison that names no column at all could be refused.
2. **A wrong year in `closed` or `received` is accepted.** A request from 2026-03-02 that's closed on
   `2062-03-06`, in place of 2026-03-06, is pending with 218 days and not closed with 4. With
   `--limit 20` it's listed as 198 days over. One that's received on `2062-03-02` is only counted
   under "Left out".
3. **A toll with no end swallows the tolls after it.** From 2026-03-02 to 2026-03-31,
   `2026-03-04..2026-03-10;2026-03-16..2026-03-17` is 14 days. With the first toll's end forgotten it's
   1, though the second toll suggests that the clock had restarted.
4. **Two stray quotes in the last column merge the rows between them.** That's valid CSV, but it can
   happen in a log that's edited by hand. With the note `"Any and all` on one row, and `pipe 12"` two
   rows later, three requests are counted as one.
5. **Joining files can lose a line in a comment.** If one holiday file ends with a comment and no line
   ending, `cat` puts the next file's first holiday in that comment, and the day is counted.
6. **More filters that miss what was meant.** `tolled != 'null'` selects everything, `like 'app*'`
   misses `appeal`, and `fee in (1,000)` selects a fee of 0 and not one of 1000.
7. **A long chain of `or` is slow.** On a million requests, `id = '…' or id = '…'` with 5,000 ids takes
   118 s, where `id in (…)` takes 1.3 s. On 100,000 requests it takes 13 s.
