import time
import ./calendar { Day, Period }

pub fn day(date: Str) -> Day {
  (time.Date.parse(date) else panic("not a date")).day_number()
}

pub fn period(first: Str, last: Str) -> Period { Period { first: day(first), last: day(last) } }

pub fn year_2026() -> Period { period("2026-01-01", "2026-12-31") }

pub const no_column =
  "no column is named in one of its comparisons. A column's name goes in backticks, not in quotes"
