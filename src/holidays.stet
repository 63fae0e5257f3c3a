// Reads the list of holidays, where each line is a date, and then a name if it has one, and checks
// that it has the years that the log needs.
import time
import unicode
import ./calendar { Day, Period, year_of }
import ./input
import ./request_log { Row }

pub fn parse(text: Str) -> List<Day> {
  // No holiday is skipped.
  claim if succeeds {
    result.size == text.lines().count(line => input.has_content(line))
  }

  input.content_lines(text).map(line => {
    (date, name) = unicode.split_prefix_where(line.text, c => not input.is_padding(c))

    // In "2026-12-24 to 2026-12-26", the last days would otherwise be lost as part of a name.
    if has_date(name) {
      fail input.Mistake { line: line.number, message: "each holiday needs a line of its own" }
    }

    day = input.parse_day(date, "the holiday", line.number)
    if possible_other_day(name, day) is some(number) {
      fail input.Mistake {
        line: line.number,
        message: "the {number} in the name could mean another day. Give that day a line of its own, or leave the number out",
      }
    }

    day
  })
}

// A range can end in too many ways to list, as in "to 26" and "through 12/26". So this returns any
// number that isn't a year, or the holiday's own day as in "July 4th".
fn possible_other_day(name: [u8], holiday: Day) -> Text? {
  own_day = time.Date.from_day_number(holiday).day
  for number in name.split_where(byte => not byte.is_digit()) {
    if number.is_empty() or number.size == "YYYY".size { continue }
    if number.to_int() != own_day { return number.utf8_lossy() }
  }

  none
}

fn has_date(name: [u8]) -> Bool {
  size = "YYYY-MM-DD".size
  for end in size..=name.size {
    if time.Date.parse(name[end - size..end]) is not none { return true }
  }

  false
}

// True unless a reported request was open on a day whose calendar year has no holiday. An empty
// list means that there are none.
pub spec fn cover_open_days(listed: [Day], rows: [Row], year: Period) -> Bool {
  listed.size == 0 or every row in rows {
    every day: Day {
      if row.request.was_open_on(day, year) {
        any holiday in listed { year_of(holiday) == year_of(day) }
      }
    }
  }
}

// Fails on the log's line for the first request that was open in a year with no holiday.
pub fn check_years(listed: [Day], rows: [Row], year: Period) {
  claim succeeds == cover_open_days(listed, rows, year)

  if listed.is_empty() { return }

  missing = missing_years(listed)
  for row in rows {
    open = row.request.open_period(year) else continue
    if earliest_in(open, missing) is some(earliest) {
      fail input.Mistake {
        line: row.line,
        message: "the request was open in {earliest}, but no holiday is listed in that year",
      }
    }
  }
}

// Returns the earliest of the years that has a day of the period. A period may span thousands of
// years, so this searches, and doesn't step through them.
fn earliest_in(period: Period, years: [time.Year]) -> time.Year? {
  proved require years.strictly_sorted((a, b) => a < b)
  claim every day: Day {
    if period.covers(day) and years.has(year_of(day)) {
      result is some(found) and found <= year_of(day)
    }
  }

  claim if result is some(found) {
    years.has(found) and any day: Day { period.covers(day) and year_of(day) == found }
  }

  first_year = year_of(period.first)
  found = try years.get(years.partition_point(year => year < first_year))
  if found > year_of(period.last) { return none }

  // Unless the period begins in that year, it has the year's first day.
  proof time.epoch_day_round_trip(time.Date { year: found, month: 1, day: 1 })
  found
}

// A holiday on a weekend counts too, though a Calendar doesn't keep it.
fn missing_years(listed: [Day]) -> List<time.Year> {
  claim result.strictly_sorted((a, b) => a < b)
  claim every year: time.Year {
    result.has(year) == every holiday in listed { year_of(holiday) != year }
  }

  listed_years = Set.of(listed.map(holiday => year_of(holiday)))
  var missing = List<time.Year>()
  for year in 0..10_000 {
    if not listed_years.has(year) { missing.push(year) }
  }

  missing
}
