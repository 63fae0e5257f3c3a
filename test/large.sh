#!/bin/sh
# Runs a million requests, and then the longest spans of dates, through the built program.
set -eu

# Fails unless the report has this line, whatever its padding.
expect_line() {
  tr -s ' ' < out | grep -qxF -- "$1" || { echo "expected '$1', but got: $(cat out)"; exit 1; }
}

# The requests arrive on Monday, January 5, and are closed from 0 to 4 days later, in equal numbers.
awk 'BEGIN {
  print "id,received,closed,track,tolled"
  for (id = 0; id < 1000000; id++) printf "%d,2026-01-05,2026-01-0%d,simple,\n", id, 5 + id % 5
}' > log.csv
printf 'All: true\nFirst four: id < 4\n' > filters.txt
: > holidays.txt
"$PROGRAM" log.csv --filters filters.txt --holidays holidays.txt --year 2026 > out
expect_line ' Simple 1000000 2.0 2.00 0 4 4'
expect_line ' Simple 4 1.5 1.50 0 3 3'

# With a limit of 2 days, those that took 3 or 4 are late.
"$PROGRAM" log.csv --filters filters.txt --holidays holidays.txt --year 2026 --limit 2 > out
expect_line ' All tracks - 600000 400000 60.0'
expect_line ' All tracks 0 400000 400000 0'

# A filter may list thousands of values, of any kind and in any order. Comparing each row with each
# of them would take minutes. The arguments are the test, a value's format and the expected line.
expect_quick_list() {
  awk -v test="$1" -v format="$2" 'BEGIN {
    printf "Listed: %s (" format, test, 0
    for (n = 1; n < 10000; n++) printf ", " format, n * 7919 % 10000
    print ")"
  }' > list.txt
  (ulimit -t 60; "$PROGRAM" log.csv --filters list.txt --holidays holidays.txt --year 2026 > out)
  expect_line "$3"
}

expect_quick_list 'id not in' '"%d"' ' Simple 990000 2.0 2.00 0 4 4'
expect_quick_list 'id in' '%d' ' Simple 10000 2.0 2.00 0 4 4'
expect_quick_list 'closed in' '%04d-01-08' ' Simple 200000 3.0 3.00 3 3 3'

# A million are overdue all year, and each has an extension. The shortest ones come last, so the
# list of the longest overdue keeps changing.
awk 'BEGIN {
  print "id,received,closed,track,tolled,extra"
  for (id = 0; id < 1000000; id++) printf "%d,1970-01-02,,simple,,%d\n", id, 9999 - int(id / 100)
}' > log.csv
(ulimit -t 60; "$PROGRAM" log.csv --filters filters.txt --holidays holidays.txt --year 2026 \
  --limit 20 --extensions extra > out)
expect_line ' All tracks 1000000 0 0 1000000'
expect_line ' 999900 Simple 1970-01-02 1970-02-02 14849'
expect_line ' 999909 Simple 1970-01-02 1970-02-02 14849'

# These are pending through all 521,775 weeks that dates can name. The last one is tolled on every
# day, by 100,000 periods that overlap.
awk 'BEGIN {
  print "id,received,closed,track,tolled"
  for (id = 0; id < 100000; id++) printf "%d,0000-01-01,,complex,\n", id
  printf "100000,0000-01-01,,expedited,"
  for (n = 0; n < 100000; n++) printf "%04d-01-01..%04d-12-31;", n % 10000, n % 10000
  print ""
}' > log.csv
"$PROGRAM" log.csv --filters filters.txt --holidays holidays.txt --year 9999 > out
expect_line ' Complex 100000 2608875.0 2608875.00 2608875 2608875 2608875'
expect_line ' Expedited 1 0.0 0.00 0 0 0'

# Finding the day that they fell overdue doesn't step through those weeks.
"$PROGRAM" log.csv --filters filters.txt --holidays holidays.txt --year 9999 --limit 9999 > out
expect_line ' All tracks 100000 0 0 100000'
expect_line ' 9 Complex 0000-01-01 0038-04-30 2598876'

# Each of those requests needs a holiday in all 10,000 years. Christmas is on a weekday in 7,150.
awk 'BEGIN { for (year = 0; year < 10000; year++) printf "%04d-12-25\n", year }' > holidays.txt
"$PROGRAM" log.csv --filters filters.txt --holidays holidays.txt --year 9999 > out
expect_line ' Complex 100000 2601725.0 2601725.00 2601725 2601725 2601725'

# A million arrive at the start of a century of holidays, so they're received on January 2, 2026.
# Finding that day doesn't step through the century. Half of them have paid their fee.
awk 'BEGIN {
  split("31 28 31 30 31 30 31 31 30 31 30 31", days)
  for (year = 1926; year < 2026; year++)
    for (month = 1; month <= 12; month++)
      for (day = 1; day <= days[month] + (month == 2 && year % 4 == 0); day++)
        printf "%d-%02d-%02d\n", year, month, day
  print "2026-01-01"
}' > holidays.txt
awk 'BEGIN {
  print "id,received,closed,track,tolled,fee,paid"
  for (id = 0; id < 1000000; id++)
    printf "%d,1926-01-01,,simple,,%d,%s\n", id, id, id % 2 ? "n/a" : id ".00"
}' > log.csv
echo 'Paid: fee = paid' > filters.txt
(ulimit -t 60; "$PROGRAM" log.csv --filters filters.txt --holidays holidays.txt --year 2026 \
  --limit 20 --next-business-day > out)
expect_line ' Simple 500000 259.0 259.00 259 259 259'
expect_line ' 0 Simple 1926-01-01 2026-02-02 239'
