// What the figures on the time limit have to be, stated on the requests themselves. Only claims use
// this module.
import ./calendar { Calendar, Period }
import ./limits { Limits }
import ./processing { Request, Track }
import ./request_log { RequestLog, requests_at }
import ./timeliness_figures { Overdue, Tally, Timeliness }

// All that a request is judged by.
pub spec data Terms { limits: Limits, year: Period, calendar: Calendar }

pub spec fn Terms.limit_of(self, request: Request) -> Int {
  request.extension + match request.track {
    :simple => @limits.simple
    :complex => @limits.complex
    :expedited => @limits.expedited
  }
}

// These are the same processing days as in the first table.
pub spec fn Terms.days_over(self, request: Request) -> Int {
  request.days_reported(@year, @calendar) - @limit_of(request)
}

pub spec fn Terms.closed_on_time(self, request: Request) -> Bool {
  request.is_closed_in(@year) and @days_over(request) <= 0
}

pub spec fn Terms.closed_late(self, request: Request) -> Bool {
  request.is_closed_in(@year) and @days_over(request) > 0
}

pub spec fn Terms.at_start(self, request: Request) -> Bool {
  request.is_in_backlog(@year.first - 1, @limit_of(request), @calendar)
}

pub spec fn Terms.fell_overdue(self, request: Request) -> Bool {
  request.falls_overdue_in(@year, @limit_of(request), @calendar)
}

pub spec fn Terms.at_end(self, request: Request) -> Bool {
  request.is_in_backlog(@year.last, @limit_of(request), @calendar)
}

pub spec fn is_in_row(request: Request, track: Track?) -> Bool {
  track is none or track == request.track
}

pub spec fn Terms.is_tally_of(self, tally: Tally, requests: [Request]) -> Bool {
  tally.closed_on_time == requests.count(it => is_in_row(it, tally.track) and @closed_on_time(it))
    and tally.closed_late == requests.count(it => is_in_row(it, tally.track) and @closed_late(it))
    and tally.at_start == requests.count(it => is_in_row(it, tally.track) and @at_start(it))
    and tally.fell_overdue == requests.count(it => is_in_row(it, tally.track) and @fell_overdue(it))
    and tally.at_end == requests.count(it => is_in_row(it, tally.track) and @at_end(it))
}

// True if the entry is a request from the backlog at the end, with that request's own figures.
pub spec fn Terms.is_entry_in(self, entry: Overdue, log: RequestLog) -> Bool {
  row = log.rows.get(entry.position) else return false
  @at_end(row.request)
    and entry.line == row.line
    and entry.track == row.request.track
    and entry.received == row.request.received
    and row.request.falls_overdue_on(entry.since, @limit_of(row.request), @calendar)
    and entry.days_over == @days_over(row.request)
}

// The most days over come first, then the earliest received, then the log's order.
pub spec fn Terms.is_listed_before(self, entry: Overdue, position: Int, log: RequestLog) -> Bool {
  other = log.rows.get(position)?.request else return false
  if entry.days_over != @days_over(other) { return entry.days_over > @days_over(other) }
  if entry.received != other.received { return entry.received < other.received }
  entry.position < position
}

pub spec fn Terms.are_longest(self, longest: [Overdue], log: RequestLog, selected: [Size]) -> Bool {
  require every at in selected { at < log.rows.size }

  longest.size == min(10, requests_at(log, selected).count(it => @at_end(it)))
    and every entry in longest { selected.has(entry.position) and @is_entry_in(entry, log) }
    and every later in 0..longest.size {
      every earlier in 0..later {
        @is_listed_before(longest[earlier], longest[later].position, log)
      }
    }
    and every position in selected {
      not @at_end(log.rows[position].request)
        or any entry in longest { entry.position == position }
        or every entry in longest { @is_listed_before(entry, position, log) }
    }
}

pub spec fn Terms.is_assessment_of(
  self,
  assessed: Timeliness,
  log: RequestLog,
  selected: [Size],
) -> Bool {
  require every at in selected { at < log.rows.size }

  assessed.limits == @limits
    and assessed.tallies is [simple, complex, expedited, all_tracks]
    and simple.track == some(:simple)
    and complex.track == some(:complex)
    and expedited.track == some(:expedited)
    and all_tracks.track is none
    and every tally in assessed.tallies { @is_tally_of(tally, requests_at(log, selected)) }
    and @are_longest(assessed.longest, log, selected)
}

// No request enters or leaves the backlog without being counted.
pub proof fn backlog_adds_up(terms: Terms, tally: Tally, requests: [Request]) {
  require terms.is_tally_of(tally, requests)
  claim tally.at_start + tally.fell_overdue - tally.closed_late == tally.at_end

  prove every request in requests {
    Int(terms.at_start(request))
        + Int(terms.fell_overdue(request))
        - Int(terms.closed_late(request))
      == Int(terms.at_end(request))
  } by {
    processing.falls_overdue_between(
      request,
      terms.year.first - 1,
      terms.year.last,
      terms.limit_of(request),
      terms.calendar,
    )
  }
}

pub proof fn closed_is_on_time_or_late(terms: Terms, tally: Tally, requests: [Request]) {
  require terms.is_tally_of(tally, requests)
  claim tally.closed_on_time + tally.closed_late
    == requests.count(it => is_in_row(it, tally.track) and it.is_closed_in(terms.year))
}

// `requests` are of any years, and each year's tally is of those that it doesn't leave out.
pub proof fn backlog_carries_over(
  requests: [Request],
  terms: Terms,
  ending: Tally,
  next_year: Period,
  starting: Tally,
) {
  require next_year.first == terms.year.last + 1, starting.track == ending.track
  require terms.is_tally_of(ending, requests.filter(it => not it.is_outside(terms.year)))
  require Terms { ..terms, year: next_year }.is_tally_of(
    starting,
    requests.filter(it => not it.is_outside(next_year)),
  )
  claim starting.at_start == ending.at_end

  backlog_is_in_both_years(requests, terms, next_year, ending.track)
}

proof fn backlog_is_in_both_years(
  requests: [Request],
  terms: Terms,
  next_year: Period,
  track: Track?,
) {
  require next_year.first == terms.year.last + 1
  decreases requests.size

  spec next = Terms { ..terms, year: next_year }
  claim requests
      .filter(it => not it.is_outside(terms.year))
      .count(it => is_in_row(it, track) and terms.at_end(it))
    == requests
      .filter(it => not it.is_outside(next_year))
      .count(it => is_in_row(it, track) and next.at_start(it))

  if requests.size > 0 {
    backlog_is_in_both_years(requests[..requests.size - 1], terms, next_year, track)
  }
}
