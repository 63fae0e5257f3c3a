// A slow model of the whole report. It's written from the spec, and calls none of the program's
// code.
import time { Date }

// Dates gather around the two ends of the year, where a request's status changes.
pub type Offset = Int where -12 <= it <= 12
pub data Near { is_year_end: Bool, offset: Offset }
pub data Toll { a: Near, b: Near? }
pub type Lane = simple | complex | expedited
pub type Component = licensing | enforcement

pub type ShortExtension = Int where 0 <= it <= 9

pub data Case {
  track: Lane,
  a: Near,
  b: Near?,
  tolls: List<Toll>,
  component: Component,
  referred_in: Bool,
  extension: ShortExtension? = none,
}

// What --year and --last-month say.
pub type YearNumber = Int where 1 <= it <= 9999
pub data Year { number: YearNumber, last_month: time.Month }

// What --holidays and --next-business-day say.
pub data Office { holidays: List<Date>, next_business_day: Bool = false }

fn Office.is_open(self, date: Date) -> Bool { date.weekday() <= 5 and not @holidays.has(date) }

// What --limit and --extensions say. The limits are short enough to run out among the dates at one
// end of the year.
pub type ShortLimit = Int where 1 <= it <= 9

pub data Law {
  simple: ShortLimit,
  complex: ShortLimit,
  expedited: ShortLimit,
  has_extensions: Bool = false,
}

pub fn Law.options(self) -> Text {
  limit = "--limit {@simple},{@complex},{@expedited}"
  if @has_extensions { "{limit} --extensions extension" } else { limit }
}

fn Law.limit(self, track: Lane) -> Int {
  if track == :simple { @simple } else if track == :complex { @complex } else { @expedited }
}

fn Law.own_limit(self, case: Case) -> Int {
  @limit(case.track) + if @has_extensions { case.extension else 0 } else { 0 }
}

const lanes: List<(Lane, Text)> = [
  (:simple, "Simple"),
  (:complex, "Complex"),
  (:expedited, "Expedited"),
]

fn Year.first(self) -> Date {
  Date { year: @number, month: @last_month, day: 1 }.plus_months(-11) else panic("that's a date")
}

fn Year.last(self) -> Date {
  Date { year: @number, month: @last_month, day: 1 }.with_day(31)
}

// No date comes after December 31, 9999, so one that would is that day.
pub fn Near.date(self, year: Year) -> Date {
  anchor = if @is_year_end { year.last() } else { year.first() }
  anchor.plus_days(@offset) else anchor
}

// Requests that are received and closed on the year's first and last days, and the days beside
// them.
pub fn edge_cases() -> List<Case> {
  var edges = List<Near>(), cases = List<Case>()
  for is_year_end in [false, true] {
    for offset in -1..=1 { edges.push(Near { is_year_end, offset }) }
  }

  for at, a in edges {
    open = Case { track: :simple, a, b: none, tolls: [], component: :licensing, referred_in: false }
    cases.push(open)
    for b in edges[at..] { cases.push(Case { ..open, b }) }
  }

  cases
}

// Puts the two dates in order. There's no end if there's no second date.
fn span(a: Near, b: Near?, year: Year) -> (Date, Date?) {
  one = a.date(year)
  other = b?.date(year) else return (one, none)
  if one <= other { (one, other) } else { (other, one) }
}

fn span_text(a: Near, b: Near?, separator: Str, year: Year) -> Text {
  (start, end) = span(a, b, year)
  "{start}{separator}" + (end.map(date => "{date}") else "")
}

pub fn Case.row(self, year: Year) -> Text {
  dates = span_text(@a, @b, ",", year)
  tolled = @tolls.map(toll => span_text(toll.a, toll.b, "..", year)).join(";")
  extension = @extension.map(days => "{days}") else ""
  "{dates},{@track},{tolled},{@component},{@referred_in},{extension}\n"
}

fn Toll.includes(self, date: Date, year: Year) -> Bool {
  (start, end) = span(@a, @b, year)
  start <= date <= (end else date)
}

// Lists the request's processing days, as far as the year's end.
fn Case.processing_dates(self, year: Year, office: Office) -> List<Date> {
  (received, closed) = span(@a, @b, year)
  var dates = received.through(year.last())
    .filter(date => date != received and date <= (closed else date) and office.is_open(date))

  // The first of them is then the day of receipt, whether it's tolled or not.
  if office.next_business_day and not office.is_open(received) and not dates.is_empty() {
    _ = dates.remove(0)
  }

  dates.filter(date => not @tolls.any(toll => toll.includes(date, year)))
}

// Returns whether the request was closed in the year, and its days, or none if it's another year's.
fn Case.outcome(self, year: Year, office: Office) -> (Bool, Int)? {
  (received, closed) = span(@a, @b, year)
  if received > year.last() or (closed is some(date) and date < year.first()) { return none }
  is_closed = closed is some(date) and date <= year.last()
  (is_closed, @processing_dates(year, office).size)
}

// Returns the processing day that takes the count past the limit, if it comes by the year's end.
fn Case.overdue_since(self, year: Year, office: Office, law: Law) -> Date? {
  @processing_dates(year, office).get(law.own_limit(self))
}

// Returns the calendar years that the request needs a holiday in, and that have none.
pub fn Case.missing_years(self, year: Year, holidays: [Date]) -> List<time.Year> {
  if holidays.is_empty() or @outcome(year, Office { holidays }) is none { return [] }
  (received, closed) = span(@a, @b, year)
  var years = List<time.Year>()
  for date in received.through(year.last()) {
    if date <= (closed else date) { years.push_unique(date.year) }
  }

  years.filter(number => not holidays.any(holiday => holiday.year == number))
}

fn Case.toll_problem(self, toll: Toll, year: Year) -> Text? {
  (received, closed) = span(@a, @b, year)
  (start, end) = span(toll.a, toll.b, year)
  if end is some(date) and date < received { return "ends before the request is received" }
  if closed is some(date) and start > date { return "starts after the request is closed" }
  none
}

pub fn Case.without_stray_tolls(self, year: Year) -> Case {
  Case { ..self, tolls: @tolls.filter(toll => @toll_problem(toll, year) is none) }
}

// Returns the line of the log that stops the report, and why.
pub fn expected_mistake(cases: [Case], year: Year, holidays: [Date]) -> Text? {
  for at, case in cases {
    for toll in case.tolls {
      problem = case.toll_problem(toll, year) else continue
      return "{at + 2}: the tolled period {span_text(toll.a, toll.b, "..", year)} {problem}"
    }
  }

  for at, case in cases {
    if case.missing_years(year, holidays).first() is some(missing) {
      return "{at + 2}: the request was open in {missing}, but no holiday is listed in that year"
    }
  }

  none
}

fn figures(values: [Int]) -> Text {
  if values.is_empty() { return "0 - - - - -" }
  sorted = values.sorted()
  count = sorted.size
  middle = if count % 2 == 1 {
    2 * sorted[count / 2]
  } else {
    sorted[count / 2 - 1] + sorted[count / 2]
  }

  median = "{middle / 2}.{middle % 2 * 5}"
  hundredths = (1000 * sorted.sum() / count + 5) / 10
  average = "{hundredths / 100}.{(hundredths % 100).zero_pad(2)}"
  var rank = 1
  while rank * 100 < count * 90 { rank += 1 }
  "{count} {median} {average} {sorted[0]} {sorted[count - 1]} {sorted[rank - 1]}"
}

fn timeliness_figures(cases: [Case], year: Year, office: Office, law: Law) -> Text {
  var on_time = 0, late = 0
  for case in cases {
    some((true, days)) = case.outcome(year, office) else continue
    if days > law.own_limit(case) { late += 1 } else { on_time += 1 }
  }

  if on_time + late == 0 { return "0 0 -" }
  var tenths = 1000
  while tenths * (on_time + late) > 1000 * on_time { tenths -= 1 }
  "{on_time} {late} {tenths / 10}.{tenths % 10}"
}

fn timeliness_table(cases: [Case], year: Year, office: Office, law: Law) -> Text {
  var text = "\nTimeliness Limit Closed on time Closed late % on time\n"
  for (track, title) in lanes {
    own = cases.filter(case => case.track == track)
    text.add("{title} {law.limit(track)} {timeliness_figures(own, year, office, law)}\n")
  }

  text + "All tracks - {timeliness_figures(cases, year, office, law)}\n"
}

fn backlog_figures(cases: [Case], year: Year, office: Office, law: Law) -> Text {
  var at_start = 0, fell = 0, late = 0, at_end = 0
  for case in cases {
    since = case.overdue_since(year, office, law) else continue
    (_, closed) = span(case.a, case.b, year)
    if since < year.first() and (closed else year.first()) >= year.first() { at_start += 1 }
    if since >= year.first() { fell += 1 }
    if closed is some(date) and year.first() <= date <= year.last() { late += 1 }
    if not (closed is some(date) and date <= year.last()) { at_end += 1 }
  }

  "{at_start} {fell} {late} {at_end}"
}

fn backlog_table(cases: [Case], year: Year, office: Office, law: Law) -> Text {
  var text = "\nBacklog At start Fell overdue Closed late At end\n"
  for (track, title) in lanes {
    own = cases.filter(case => case.track == track)
    text.add("{title} {backlog_figures(own, year, office, law)}\n")
  }

  text + "All tracks {backlog_figures(cases, year, office, law)}\n"
}

// Each case comes with its line in the log.
fn longest_table(lines: [(Int, Case)], year: Year, office: Office, law: Law) -> Text {
  var backlog = List<(Int, Date, Text)>()
  for (line, case) in lines {
    some((false, days)) = case.outcome(year, office) else continue
    since = case.overdue_since(year, office, law) else continue
    (received, _) = span(case.a, case.b, year)
    over = days - law.own_limit(case)
    title = lanes[Int(case.track)].1
    place = backlog.count(other => other.0 > over or (other.0 == over and other.1 <= received))
    backlog.insert(place, (over, received, "line {line} {title} {received} {since} {over}\n"))
  }

  if backlog.is_empty() { return "" }
  "\nLongest overdue Track Received Overdue since Days over\n"
    + backlog.first_items(10).map(entry => entry.2).join("")
}

fn section(name: Str, lines: [(Int, Case)], year: Year, office: Office, law: Law?) -> Text {
  cases = lines.map(line => line.1)
  var text = "\n== {name} ==\n"
  for (is_closed, heading) in [(true, "Closed in the year"), (false, "Pending at year's end")] {
    text.add("{heading} Count Median Average Lowest Highest 90th pct\n")
    for (track, title) in lanes {
      var values = List<Int>()
      for case in cases {
        if case.track == track
            and case.outcome(year, office) is some((closed, days))
            and closed == is_closed {
          values.push(days)
        }
      }

      text.add("{title} {figures(values)}\n")
    }
  }

  if law is some(given) {
    text.add(timeliness_table(cases, year, office, given))
    text.add(backlog_table(cases, year, office, given))
    text.add(longest_table(lines, year, office, given))
  }

  text
}

// The columns are set apart by single spaces.
pub fn expected_report(cases: [Case], year: Year, office: Office, law: Law?) -> Text {
  var text = "Processing time in business days, {year.first()} to {year.last()}\n"
  left_out = cases.count(case => case.outcome(year, office) is none)
  if left_out > 0 {
    noun = if left_out == 1 { "request" } else { "requests" }
    text.add("Left out: {left_out} {noun} closed before the year or received after it\n")
  }

  var lines = List<(Int, Case)>()
  for at, case in cases { lines.push((at + 2, case)) }
  licensing = lines.filter(((_, case)) => case.component == :licensing and not case.referred_in)
  text
    + section("All", lines, year, office, law)
    + section("Licensing", licensing, year, office, law)
}
