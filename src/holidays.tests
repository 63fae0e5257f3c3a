import ./helpers { day, mistake_in, spaces, unseen, year_2026 }
import ./input { Mistake }

test "names, comments and blank lines are passed over" {
  text = "\u{feff}# 2026\r\n2026-01-01 New Year's Day\r\n\r\n  2026-07-03\n2026-12-25\tNoël 2026"
  expect parse(text) == [day("2026-01-01"), day("2026-07-03"), day("2026-12-25")]
  expect parse("").is_empty()
}

test "a line that isn't one date is refused" {
  expect parse("\n2026-02-30") fails Mistake {
    line: 2,
    message: `the holiday is "2026-02-30", which isn't a date (YYYY-MM-DD)`,
  }

  expect parse("2026-12-24 to 2026-12-26") fails Mistake {
    line: 1,
    message: "each holiday needs a line of its own",
  }
}

test "a range doesn't pass for one day if its last date is short or mistyped" {
  line = each(
    "2026-12-24 to 28",
    "2026-12-24 through 12/28/2026",
    "2026-12-28 to 2027-1-2",
    "2026-11-26 - 2026-11-31",
    "2026-12-24 Winter break, through Dec 31",
  )

  expect parse(line) fails Mistake { line: 1, .. }
}

test "a name may have a year or the holiday's own day, but no other number" {
  name = each("July 4", "- 4th of July", "Sat 04 Jul", "1776–2026")
  expect parse("2026-07-04 {name}") == [day("2026-07-04")]
  expect parse("2026-07-03 4th of July (observed)") fails Mistake {
    line: 1,
    message: "the 4 in the name could mean another day. Give that day a line of its own, or leave the number out",
  }
}

fn expect_same_reading(text: Str, plain: Str) {
  mistake = mistake_in(plain, parse)
  expect mistake_in(text, parse) == mistake
  if mistake is none { expect parse(text) == parse(plain) }
}

test "a line is read the same whatever kinds of space it has" {
  line = each(
    "2026-12-24 Christmas Eve",
    "2026-07-04 4th of July",
    "2026-12-24 to 28",
    "2026-12-24 28",
    "2026-12-24 2026-12-28",
    "2026-02-30 Leap day",
  )

  kinds = spaces + unseen
  for first in kinds.chars {
    expect_same_reading(line.replace(" ", "{first}"), line)
    for second in kinds.chars {
      expect_same_reading(line.replace(" ", "{first}{second}"), line)
    }
  }
}

test "a CR by itself can't hide holidays in a comment" {
  expect parse("2026-01-01\n# Summer\r2026-07-03\r") fails Mistake {
    line: 2,
    message: "a line ends with CR, and not with LF or CR LF",
  }
}

// Ways that a person might write the last of several days off.
fn spellings(date: time.Date) -> List<Text> {
  (year, month, day_of_month) = (date.year, date.month, date.day)
  [
    "{date}",
    "{year}-{month}-{day_of_month}",
    "{year}{month.zero_pad(2)}{day_of_month.zero_pad(2)}",
    "{month.zero_pad(2)}-{day_of_month.zero_pad(2)}",
    "{month}/{day_of_month}/{year}",
    "{day_of_month}.{month}.{year}",
    "{month}/{day_of_month}",
    "{day_of_month}",
    "the {day_of_month}th",
    "Dec. {day_of_month}, {year}",
  ]
}

type DaysLater = Int where 1 <= it <= 27

test "a line that names a later day is refused, or else that day is a holiday" (
  first: time.Date,
  days_later: DaysLater,
) {
  last = first.plus_days(days_later) else return
  for spelling in spellings(last) {
    for joiner in ["to ", "- ", "–", "..", "& ", "Winter break 2026, through ", "("] {
      line = "{first} {joiner}{spelling} Office closed"
      is_day_lost = (not parse(line).has(last.day_number())) catch _ { false }
      expect (line, is_day_lost) == (line, false)
    }
  }
}

// Each span is a row's RECEIVED,CLOSED, and the report is for 2026.
fn check_spans(listed: Str, spans: [Str]) {
  rows = spans.map(span => "{span},simple,\n").join("")
  log = request_log.parse("received,closed,track,tolled\n" + rows)
  check_years(parse(listed.replace(" ", "\n")), log.rows, year_2026())
}

test "the first request that lacks holidays is reported, with its earliest missing year" {
  spans: List<Str> = ["2026-01-05,", "2021-12-31,2026-01-02", "2019-01-01,"]
  expect check_spans("2026-01-01 2021-01-01 2024-01-01 2022-07-04", spans) fails Mistake {
    line: 3,
    message: "the request was open in 2023, but no holiday is listed in that year",
  }
}

test "no holiday is needed for a request that's left out, or for a day after the year" {
  check_spans("2026-01-01", ["2024-03-04,2025-12-31", "2027-01-01,", "2026-12-21,2027-01-05"])
}

test "a holiday on a weekend is enough for its year, and an empty list for every year" {
  check_spans(each("2025-12-27 2026-07-04", ""), ["2025-12-15,"])
}
