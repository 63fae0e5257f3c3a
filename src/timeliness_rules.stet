// The rules on being overdue, and what the figures on the time limit have to be, stated on the
// requests themselves. Only claims use this module.
import ./calendar { Calendar, Period }
import ./limits { Limits }
import ./processing { Request, Track }
import ./request_log { RequestLog, requests_at }
import ./timeliness_figures { Overdue, Tally, Timeliness }

// True if this is the processing day that takes the request's count past the limit.
pub spec fn falls_overdue_on(request: Request, day: Int, limit: Int, calendar: Calendar) -> Bool {
  request.count_on(day - 1, calendar) <= limit < request.count_on(day, calendar)
}

spec fn falls_overdue_in(request: Request, year: Period, limit: Int, calendar: Calendar) -> Bool {
  any day in year.first..year.last + 1 { falls_overdue_on(request, day, limit, calendar) }
}

// True if the request is overdue and still pending when the day ends.
pub spec fn is_in_backlog(request: Request, day: Int, limit: Int, calendar: Calendar) -> Bool {
  request.count_on(day, calendar) > limit
    and not (request.closed is some(closing) and closing <= day)
}

// All that a request is judged by.
pub spec data Terms { limits: Limits, year: Period, calendar: Calendar }

pub spec fn Terms.limit_of(self, request: Request) -> Int {
  request.extension + match request.track {
    :simple => @limits.simple
    :complex => @limits.complex
    :expedited => @limits.expedited
  }
}

// These are the same processing days as in the first table.
pub spec fn Terms.days_over(self, request: Request) -> Int {
  request.days_reported(@year, @calendar) - @limit_of(request)
}

pub spec fn Terms.closed_on_time(self, request: Request) -> Bool {
  request.is_closed_in(@year) and @days_over(request) <= 0
}

pub spec fn Terms.closed_late(self, request: Request) -> Bool {
  request.is_closed_in(@year) and @days_over(request) > 0
}

pub spec fn Terms.at_start(self, request: Request) -> Bool {
  is_in_backlog(request, @year.first - 1, @limit_of(request), @calendar)
}

pub spec fn Terms.fell_overdue(self, request: Request) -> Bool {
  falls_overdue_in(request, @year, @limit_of(request), @calendar)
}

pub spec fn Terms.at_end(self, request: Request) -> Bool {
  is_in_backlog(request, @year.last, @limit_of(request), @calendar)
}

pub spec fn is_in_row(request: Request, track: Track?) -> Bool {
  track is none or track == request.track
}

pub spec fn Terms.is_tally_of(self, tally: Tally, requests: [Request]) -> Bool {
  tally.closed_on_time == requests.count(it => is_in_row(it, tally.track) and @closed_on_time(it))
    and tally.closed_late == requests.count(it => is_in_row(it, tally.track) and @closed_late(it))
    and tally.at_start == requests.count(it => is_in_row(it, tally.track) and @at_start(it))
    and tally.fell_overdue == requests.count(it => is_in_row(it, tally.track) and @fell_overdue(it))
    and tally.at_end == requests.count(it => is_in_row(it, tally.track) and @at_end(it))
}

// True if the entry is a request from the backlog at the end, with that request's own figures.
pub spec fn Terms.is_entry_in(self, entry: Overdue, log: RequestLog) -> Bool {
  row = log.rows.get(entry.position) else return false
  @at_end(row.request)
    and entry.line == row.line
    and entry.track == row.request.track
    and entry.received == row.request.received
    and falls_overdue_on(row.request, entry.since, @limit_of(row.request), @calendar)
    and entry.days_over == @days_over(row.request)
}

// The most days over come first, then the earliest received, then the log's order.
pub spec fn Terms.is_listed_before(self, entry: Overdue, position: Int, log: RequestLog) -> Bool {
  other = log.rows.get(position)?.request else return false
  if entry.days_over != @days_over(other) { return entry.days_over > @days_over(other) }
  if entry.received != other.received { return entry.received < other.received }
  entry.position < position
}

pub spec fn Terms.are_longest(self, longest: [Overdue], log: RequestLog, selected: [Size]) -> Bool {
  require every at in selected { at < log.rows.size }

  longest.size == min(10, requests_at(log, selected).count(it => @at_end(it)))
    and every entry in longest { selected.has(entry.position) and @is_entry_in(entry, log) }
    and every later in 0..longest.size {
      every earlier in 0..later {
        @is_listed_before(longest[earlier], longest[later].position, log)
      }
    }
    and every position in selected {
      not @at_end(log.rows[position].request)
        or any entry in longest { entry.position == position }
        or every entry in longest { @is_listed_before(entry, position, log) }
    }
}

pub spec fn Terms.is_assessment_of(
  self,
  assessed: Timeliness,
  log: RequestLog,
  selected: [Size],
) -> Bool {
  require every at in selected { at < log.rows.size }

  assessed.limits == @limits
    and assessed.tallies is [simple, complex, expedited, all_tracks]
    and simple.track == some(:simple)
    and complex.track == some(:complex)
    and expedited.track == some(:expedited)
    and all_tracks.track is none
    and every tally in assessed.tallies { @is_tally_of(tally, requests_at(log, selected)) }
    and @are_longest(assessed.longest, log, selected)
}

// Nothing undoes being overdue, so a request falls overdue once, and only a closing ends its stay
// in the backlog.
pub proof fn count_never_falls(request: Request, earlier: Int, later: Int, calendar: Calendar) {
  require earlier <= later
  decreases later - earlier
  claim request.count_on(earlier, calendar) <= request.count_on(later, calendar)

  if earlier < later { count_never_falls(request, earlier, later - 1, calendar) }
}

// So the counts at the two ends of a span tell whether a request fell overdue in it.
pub proof fn falls_overdue_between(
  request: Request,
  start: Int,
  end: Int,
  limit: Int,
  calendar: Calendar,
) {
  require start <= end
  decreases end - start
  claim (request.count_on(start, calendar) <= limit < request.count_on(end, calendar))
    == any day in start + 1..end + 1 { falls_overdue_on(request, day, limit, calendar) }

  if start < end {
    falls_overdue_between(request, start, end - 1, limit, calendar)
  }
}

// No request enters or leaves the backlog without being counted.
pub proof fn backlog_adds_up(terms: Terms, tally: Tally, requests: [Request]) {
  require terms.is_tally_of(tally, requests)
  claim tally.at_start + tally.fell_overdue - tally.closed_late == tally.at_end

  prove every request in requests {
    Int(terms.at_start(request))
        + Int(terms.fell_overdue(request))
        - Int(terms.closed_late(request))
      == Int(terms.at_end(request))
  } by {
    falls_overdue_between(
      request,
      terms.year.first - 1,
      terms.year.last,
      terms.limit_of(request),
      terms.calendar,
    )
  }
}

pub proof fn closed_is_on_time_or_late(terms: Terms, tally: Tally, requests: [Request]) {
  require terms.is_tally_of(tally, requests)
  claim tally.closed_on_time + tally.closed_late
    == requests.count(it => is_in_row(it, tally.track) and it.is_closed_in(terms.year))
}

// `requests` are of any years, and each year's tally is of those that it doesn't leave out.
pub proof fn backlog_carries_over(
  requests: [Request],
  terms: Terms,
  ending: Tally,
  next_year: Period,
  starting: Tally,
) {
  require next_year.first == terms.year.last + 1, starting.track == ending.track
  require terms.is_tally_of(ending, requests.filter(it => not it.is_outside(terms.year)))
  require Terms { ..terms, year: next_year }.is_tally_of(
    starting,
    requests.filter(it => not it.is_outside(next_year)),
  )
  claim starting.at_start == ending.at_end

  backlog_is_in_both_years(requests, terms, next_year, ending.track)
}

proof fn backlog_is_in_both_years(
  requests: [Request],
  terms: Terms,
  next_year: Period,
  track: Track?,
) {
  require next_year.first == terms.year.last + 1
  decreases requests.size

  spec next = Terms { ..terms, year: next_year }
  claim requests
      .filter(it => not it.is_outside(terms.year))
      .count(it => is_in_row(it, track) and terms.at_end(it))
    == requests
      .filter(it => not it.is_outside(next_year))
      .count(it => is_in_row(it, track) and next.at_start(it))

  if requests.size > 0 {
    backlog_is_in_both_years(requests[..requests.size - 1], terms, next_year, track)
  }
}
