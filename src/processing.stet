// Whether a request is closed or pending in the report's year, and how many days it has taken.
import ./calendar { Calendar, Day, Period }
import ./statistics { Days }

pub table Track | title: Str {
  simple        | "Simple"
  complex       | "Complex"
  expedited     | "Expedited"
}

pub type Status = closed | pending

// The days that are added to a request's time limit.
pub type Extension = Int where 0 <= it <= 9999

// `received` is the date in the log, and the calendar says which day of receipt that gives. The
// tolled periods may be in any order, overlap, or reach outside the request's own dates.
pub data Request {
  track: Track,
  received: Day,
  closed: Day?,
  tolled: List<Period> = [],
  extension: Extension = 0,
} where (closed else received) >= received

// All that the statistics need to know about a request.
pub data Outcome { status: Status, track: Track, days: Days }

pub spec fn Request.is_closed_in(self, year: Period) -> Bool {
  @closed is some(day) and year.covers(day)
}

spec fn Request.is_pending_after(self, year: Period) -> Bool {
  @received <= year.last and not (@closed is some(day) and day <= year.last)
}

pub spec fn Request.has_status(self, status: Status, year: Period) -> Bool {
  match status {
    :closed => @is_closed_in(year)
    :pending => @is_pending_after(year)
  }
}

// True if the request was closed before the year or received after it.
pub spec fn Request.is_outside(self, year: Period) -> Bool {
  @received > year.last or (@closed is some(day) and day < year.first)
}

// True if the request is in the year's report, and was open on the day. Days after the year don't
// count.
pub spec fn Request.was_open_on(self, day: Int, year: Period) -> Bool {
  not @is_outside(year) and @received <= day <= min(@closed else year.last, year.last)
}

// True if each tolled period has a day on which the request was open.
pub spec fn Request.was_open_in_each_toll(self) -> Bool {
  every period in @tolled {
    max(period.first, @received) <= min(period.last, @closed else period.last)
  }
}

pub spec fn is_processing_day(calendar: Calendar, tolled: [Period], day: Int) -> Bool {
  calendar.is_business_day(day) and every period in tolled { not period.covers(day) }
}

spec fn days_taken(calendar: Calendar, tolled: [Period], start: Int, end: Int) -> Int {
  range_list(start + 1, end + 1).count(day => is_processing_day(calendar, tolled, day))
}

// The processing days through the request's closing or the year's end, whichever comes first.
pub spec fn Request.days_reported(self, year: Period, calendar: Calendar) -> Int {
  days_taken(
    calendar,
    @tolled,
    calendar.receipt_of(@received),
    min(@closed else year.last, year.last),
  )
}

pub spec fn are_outcomes_of(
  outcomes: [Outcome],
  requests: [Request],
  year: Period,
  calendar: Calendar,
) -> Bool {
  outcomes.size == requests.size and every at, request in requests {
    outcomes[at].track == request.track
      and request.has_status(outcomes[at].status, year)
      and outcomes[at].days == request.days_reported(year, calendar)
  }
}

// The request's count when the day ends. It stops at the closing.
pub spec fn Request.count_on(self, day: Int, calendar: Calendar) -> Int {
  days_taken(calendar, @tolled, calendar.receipt_of(@received), min(@closed else day, day))
}

// Returns the days from the date received through the closing or the year's end, or none if the
// request is another year's.
pub fn Request.open_period(self, year: Period) -> Period? {
  last = min(@closed else year.last, year.last)
  if @received > year.last or last < year.first { return none }
  Period { first: @received, last }
}

// Returns none if the request was closed before the year or received after it.
pub fn Request.outcome(self, year: Period, calendar: Calendar) -> Outcome? {
  claim (result is none) == @is_outside(year)
  claim @is_closed_in(year) == (result is some(outcome) and outcome.status == :closed)
  claim @is_pending_after(year) == (result is some(outcome) and outcome.status == :pending)
  claim if result is some(outcome) {
    outcome.track == @track and outcome.days == @days_reported(year, calendar)
  }

  // A request that was open on any day of the year is never missing from the report.
  claim every day: Day {
    if year.covers(day) and @received <= day <= (@closed else day) { result is not none }
  }

  end = (try @open_period(year)).last
  status: Status = if @closed == end { :closed } else { :pending }
  Outcome { status, track: @track, days: @days_through(end, calendar) }
}

// Returns the processing days that the request would have taken if it were closed on `day`.
pub fn Request.days_through(self, day: Day, calendar: Calendar) -> Int {
  require @received <= day
  claim result == days_taken(calendar, @tolled, calendar.receipt_of(@received), day)

  processing_days(calendar, @tolled, calendar.receipt_by(@received, day), day)
}

// Counts the business days after the day of receipt, through `end`, that no period tolls. It adds
// up the gaps between the periods, so those that overlap need no merging.
fn processing_days(calendar: Calendar, tolled: [Period], receipt: Day, end: Day) -> Int {
  require receipt <= end
  claim result == days_taken(calendar, tolled, receipt, end)

  // Whatever is tolled, a request never takes less than no time, or more than has gone by.
  claim 0 <= result <= end - receipt

  periods = tolled.sorted_by(period => period.first)
  var days = 0, done_through: Day = receipt
  for at, period in periods {
    invariant days == days_taken(calendar, tolled, receipt, done_through)
    invariant every earlier in periods[..at] { min(earlier.last, end) <= done_through }

    gap_end: Day = max(done_through, min(period.first - 1, end))
    toll_end: Day = max(gap_end, min(period.last, end))
    proof gap_then_toll(calendar, tolled, receipt, done_through, gap_end, toll_end)
    days += calendar.business_days(done_through, gap_end)
    done_through = toll_end
  }

  proof gap_then_toll(calendar, tolled, receipt, done_through, end, end)
  days + calendar.business_days(done_through, end)
}

// A gap between tolled periods adds all of its business days, and the toll after it adds none.
proof fn gap_then_toll(
  calendar: Calendar,
  tolled: [Period],
  receipt: Int,
  start: Int,
  gap_end: Int,
  toll_end: Int,
) {
  require receipt <= start <= gap_end <= toll_end
  require start == gap_end
    or every period in tolled { period.last <= start or period.first > gap_end }
  require gap_end == toll_end
    or any period in tolled { period.first <= gap_end + 1 and toll_end <= period.last }
  decreases toll_end - start
  claim days_taken(calendar, tolled, receipt, toll_end)
    == days_taken(calendar, tolled, receipt, start)
      + range_list(start + 1, gap_end + 1).count(day => calendar.is_business_day(day))

  if start < toll_end {
    gap_then_toll(calendar, tolled, receipt, start, min(gap_end, toll_end - 1), toll_end - 1)
  }
}

// Deferring receipt takes one day off a request that arrived on a day off, once its day of receipt
// has come, and unless that day is tolled. It changes no other count, on any day.
pub proof fn deferring_takes_off_one_day(
  request: Request,
  day: Day,
  plain: Calendar,
  deferring: Calendar,
) {
  require not plain.defers_receipt, deferring.defers_receipt
  require every other: Int {
    plain.is_business_day(other) == deferring.is_business_day(other)
  }

  decreases day - request.received

  spec receipt = deferring.receipt_of(request.received)
  spec saved = request.count_on(day, plain) - request.count_on(day, deferring)
  claim saved == Int(
    not plain.is_business_day(request.received)
      and request.received < receipt <= min(request.closed else day, day)
      and is_processing_day(plain, request.tolled, receipt)
  )

  // Nobody is made later, or let off more than a day, however many days off there are in a row.
  claim 0 <= saved <= 1
  claim if plain.is_business_day(request.received) { saved == 0 }

  if request.received < day {
    deferring_takes_off_one_day(request, day - 1, plain, deferring)
  }
}
