# Reviews

## 2027-01-07, at ef9df83
No wrong figure was found for files that mean what they say. There are two small bugs, both with
characters that can't be seen.

### What was tried, on the built program
- 1,500 random logs against a separate day-by-day model, comparing every line of the report. They had
  dates near both ends of calendar and fiscal years, overlapping and open tolls, runs of holidays,
  limits, extensions, `--next-business-day`, `fee = paid`, CR LF and cells of several lines. All agreed.
- About 120 odd conditions, and odd numbers, holiday lines, tolls, headers and options.
- Files that were empty, cut short, joined, swapped, UTF-16, piped or reached through a link, the
  report as its own log, and a full disk.
- A million requests (1 s), 16,000 columns, a list of 100,000 ids and 50,000 filters.

### Bugs
Both use `--year 2026` and this log:

    id,track,received,closed,tolled
    a,simple,2026-12-21,2026-12-31,

1. **Joining two filter files can bring a commented-out filter back.** Each starts with a byte order
   mark, as some Windows editors save UTF-8, and each is read correctly by itself. The holidays are empty.

       printf '\357\273\277All: true\n' > one.txt
       printf '\357\273\277# Old: track = "simple"\nAll2: true\n' > two.txt
       cat one.txt two.txt > filters.txt

   - Right: the sections `All` and `All2`, or a mistake on line 2. A line that begins with `#` is a
     comment (README.md), and a line is never guessed at (NOTES.md, rule 6).
   - Seen: exit 0, with a third section, `== # Old ==`, and its figures. Two filters named `A` get
     through in the same way, though no two may share a name. Holiday files joined like this are
     refused, with `the holiday is "2026-12-25", which isn't a date`.

2. **A no-break space before a holiday's name is refused.** The filters are `All: true`.

       printf '2026-12-24\302\240Christmas Eve\n' > holidays.txt

   - Right: a report with 7 days, as with a plain space. NOTES.md says that spaces of any kind,
     including no-break spaces, are dropped from around a name.
   - Seen: exit 1, with `the holiday is "2026-12-24 Christmas", which isn't a date (YYYY-MM-DD)`.

### For the owner to decide
These follow README.md and NOTES.md, and some you've already accepted. Each was tried, and gives no
warning.
1. **Half a toll's dates can have the wrong year.** From 2026-01-05 to 2026-01-30, with January 12 to
   16 tolled, is 14 days. `2025-01-12..2026-01-16` gives 10, and `2026-01-12..2027-01-16` gives 4.
   An open request's toll can also start in a later year: for one received on 2026-12-01,
   `2027-12-07..` in place of `2026-12-07..` turns 3 days into 22, and it's overdue with `--limit 20`.
2. **A filter can still miss what was meant.** `referred_in = 'yes'` misses `YES`, which `referred_in`
   alone selects, and `component = 'Licensing'` misses `licensing`. `due > '2026-1-15'` and
   `fee > '$10'` compare text, so the first misses 2026-02-20 and the second selects a fee of 9.
   `closed = null` misses a pending request that was closed after the year.
3. **A column named `ID` isn't an id.** A request that's listed twice under it is counted as both
   closed and pending.
4. **A log that's cut short in its last row is accepted.** From 2026-03-02 to 2026-03-31, with
   `2026-03-04..2026-03-10`, is 16 days. Cut after the `..` it's 1, and cut before the toll it's 21.
5. **Holidays can go missing.** With only `2026-01-01` listed, Christmas is counted.
   `2026-12-24 until Monday`, `2026-12-24 to 1228` and `2026-12-01 to Jan 1` are each one day.
6. **A year that isn't over counts days to come.** A request from 2027-01-06, reported the next day
   with no holidays, shows 257 days, and 237 over a limit of 20.
7. **`#1 priority: true` is a comment,** so its section is missing.
8. **`--next-business-day` takes nothing off if the day of receipt is tolled.** This is the open
   question in NOTES.md. Saturday to Wednesday, with Monday tolled, is 2 days either way.
9. **Many filters on a huge log are slow.** On a million requests, 20 filters of four comparisons take
   8 s, and 200 take 75 s. On 100,000 requests, 200 take 7 s.
