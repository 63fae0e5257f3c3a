// A slow model of the whole report. It's written from the spec, and calls none of the program's
// code.
import time { Date }

// Dates gather around the two ends of the year, where a request's status changes.
pub type Offset = Int where -12 <= it <= 12
pub data Near { is_year_end: Bool, offset: Offset }
pub data Toll { a: Near, b: Near? }
pub type Lane = simple | complex | expedited
pub type Component = licensing | enforcement

pub data Case {
  track: Lane,
  a: Near,
  b: Near?,
  tolls: List<Toll>,
  component: Component,
  referred_in: Bool,
}

const new_year = Date { year: 2026, month: 1, day: 1 }
const year_end = Date { year: 2026, month: 12, day: 31 }

pub fn Near.date(self) -> Date {
  anchor = if @is_year_end { year_end } else { new_year }
  anchor.plus_days(@offset) else panic("that's a date")
}

// Puts the two dates in order. There's no end if there's no second date.
fn span(a: Near, b: Near?) -> (Date, Date?) {
  other = b else return (a.date(), none)
  if a.date() <= other.date() { (a.date(), other.date()) } else { (other.date(), a.date()) }
}

fn span_text(a: Near, b: Near?, separator: Str) -> Text {
  (start, end) = span(a, b)
  "{start}{separator}" + (end.map(date => "{date}") else "")
}

pub fn Case.row(self) -> Text {
  dates = span_text(@a, @b, ",")
  tolled = @tolls.map(toll => span_text(toll.a, toll.b, "..")).join(";")
  "{dates},{@track},{tolled},{@component},{@referred_in}\n"
}

fn Toll.includes(self, date: Date) -> Bool {
  (start, end) = span(@a, @b)
  start <= date <= (end else date)
}

// Returns whether the request was closed in the year, and its days, or none if it's another year's.
fn Case.outcome(self, holidays: [Date]) -> (Bool, Int)? {
  (received, closed) = span(@a, @b)
  if received > year_end or (closed is some(date) and date < new_year) { return none }
  is_closed = closed is some(date) and date <= year_end
  days = received.through(year_end).count(date => {
    date != received
      and date <= (closed else date)
      and date.weekday() <= 5
      and not holidays.has(date)
      and not @tolls.any(toll => toll.includes(date))
  })

  (is_closed, days)
}

fn figures(values: [Int]) -> Text {
  if values.is_empty() { return "0 - - - - -" }
  sorted = values.sorted()
  count = sorted.size
  middle = if count % 2 == 1 {
    2 * sorted[count / 2]
  } else {
    sorted[count / 2 - 1] + sorted[count / 2]
  }

  median = "{middle / 2}.{middle % 2 * 5}"
  hundredths = (1000 * sorted.sum() / count + 5) / 10
  average = "{hundredths / 100}.{(hundredths % 100).zero_pad(2)}"
  var rank = 1
  while rank * 100 < count * 90 { rank += 1 }
  "{count} {median} {average} {sorted[0]} {sorted[count - 1]} {sorted[rank - 1]}"
}

fn section(name: Str, cases: [Case], holidays: [Date]) -> Text {
  var text = "\n== {name} ==\n"
  for (is_closed, heading) in [(true, "Closed in the year"), (false, "Pending at year's end")] {
    text.add("{heading} Count Median Average Lowest Highest 90th pct\n")
    for (track, title) in [
      (Lane.simple, "Simple"),
      (Lane.complex, "Complex"),
      (Lane.expedited, "Expedited"),
    ] {
      var values = List<Int>()
      for case in cases {
        if case.track == track
            and case.outcome(holidays) is some((closed, days))
            and closed == is_closed {
          values.push(days)
        }
      }

      text.add("{title} {figures(values)}\n")
    }
  }

  text
}

// The columns are set apart by single spaces.
pub fn expected_report(cases: [Case], holidays: [Date]) -> Text {
  var text = "Processing time in business days, 2026-01-01 to 2026-12-31\n"
  left_out = cases.count(case => case.outcome(holidays) is none)
  if left_out > 0 {
    noun = if left_out == 1 { "request" } else { "requests" }
    text.add("Left out: {left_out} {noun} closed before the year or received after it\n")
  }

  licensing = cases.filter(case => case.component == :licensing and not case.referred_in)
  text + section("All", cases, holidays) + section("Licensing", licensing, holidays)
}
