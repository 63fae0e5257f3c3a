// Judges the requests that a filter selects against their legal time limits. The rules that this is
// proved to follow are in timeliness_rules.stet.
import ./calendar { Calendar, Day, Period }
import ./limits { Limits }
import ./processing { Outcome, Request, Status, Track, are_outcomes_of, is_processing_day }
import ./request_log { RequestLog, requests_at }
import ./timeliness_figures { Overdue, Tally, Timeliness }
import ./timeliness_rules { Terms, falls_overdue_on, is_in_backlog, is_in_row }

const max_listed = 10

// How a request stands at its closing or the year's end. `days_over` is 0 or less if it's in time.
data Standing {
  position: Size,
  track: Track,
  received: Day,
  limit: Size,
  status: Status,
  days_over: Int,
  began_overdue: Bool,
}

spec fn Standing.describes(self, log: RequestLog, terms: Terms) -> Bool {
  request = log.rows.get(@position)?.request else return false
  @track == request.track
    and @received == request.received
    and @limit == terms.limit_of(request)
    and request.has_status(@status, terms.year)
    and @days_over == terms.days_over(request)
    and @began_overdue == terms.at_start(request)
    and (not @began_overdue and @days_over > 0) == terms.fell_overdue(request)
    and @ended_overdue() == terms.at_end(request)
}

// `selected` has the positions of the requests in the log, and `outcomes` has the outcome of each.
pub fn assess(
  log: RequestLog,
  selected: [Size],
  outcomes: [Outcome],
  limits: Limits,
  year: Period,
  calendar: Calendar,
) -> Timeliness {
  spec terms = Terms { limits, year, calendar }
  proved require selected.strictly_sorted((a, b) => a < b)
  proved require every at in selected { at < log.rows.size }
  proved require are_outcomes_of(outcomes, requests_at(log, selected), year, calendar)
  claim terms.is_assessment_of(result, log, selected)

  var standings = List<Standing>()
  for at, position in selected {
    invariant standings.size == at
    invariant every done, standing in standings {
      standing.position == selected[done] and standing.describes(log, terms)
    }

    standings.push(standing_of(log, position, outcomes[at], limits, year, calendar))
  }

  tallies: List<Tally> = [
    tally_of(standings, :simple),
    tally_of(standings, :complex),
    tally_of(standings, :expedited),
    tally_of(standings, none),
  ]

  prove every tally in tallies { terms.is_tally_of(tally, requests_at(log, selected)) } by {
    same_counts(standings, log, selected, terms, tally.track)
  }

  first = longest_overdue(standings)
  longest = first.map(standing => overdue_of(log, standing, year, calendar))
  prove every at, entry in longest {
    entry.position == first[at].position and terms.is_entry_in(entry, log)
  }

  proof same_order(longest, first, standings, log, selected, terms)
  Timeliness { limits, tallies, longest }
}

fn standing_of(
  log: RequestLog,
  position: Size,
  outcome: Outcome,
  limits: Limits,
  year: Period,
  calendar: Calendar,
) -> Standing {
  proved require position < log.rows.size
  proved require log.rows[position].request.has_status(outcome.status, year)
  proved require outcome.days == log.rows[position].request.days_reported(year, calendar)
  claim result.position == position and result.describes(log, Terms { limits, year, calendar })

  request = log.rows[position].request
  limit = limits.for_track(request.track) + request.extension
  proof timeliness_rules.falls_overdue_between(request, year.first - 1, year.last, limit, calendar)
  began_overdue =
    request.received < year.first and request.days_through(year.first - 1, calendar) > limit
  Standing {
    position,
    track: request.track,
    received: request.received,
    limit,
    status: outcome.status,
    days_over: outcome.days - limit,
    began_overdue,
  }
}

fn Standing.ended_overdue(self) -> Bool { @status == :pending and @days_over > 0 }

fn tally_of(standings: [Standing], track: Track?) -> Tally {
  own = standings.filter(it => track is none or track == it.track)
  Tally {
    track,
    closed_on_time: own.count(it => it.status == :closed and it.days_over <= 0),
    closed_late: own.count(it => it.status == :closed and it.days_over > 0),
    at_start: own.count(it => it.began_overdue),
    fell_overdue: own.count(it => not it.began_overdue and it.days_over > 0),
    at_end: own.count(it => it.ended_overdue()),
  }
}

fn Standing.comes_before(self, other: Standing) -> Bool {
  (-@days_over, @received, @position) < (-other.days_over, other.received, other.position)
}

spec fn are_first_in(longest: [Standing], standings: [Standing]) -> Bool {
  longest.size == min(max_listed, standings.count(it => it.ended_overdue()))
    and longest.strictly_sorted((a, b) => a.comes_before(b))
    and every listed in longest { listed.ended_overdue() and standings.has(listed) }
    and every standing in standings {
      not standing.ended_overdue()
        or longest.has(standing)
        or (longest.size == max_listed and longest[max_listed - 1].comes_before(standing))
    }
}

// Keeps just the first few as it goes, since sorting a large backlog for each filter is slow.
fn longest_overdue(standings: [Standing]) -> List<Standing> {
  proved require standings.strictly_sorted((a, b) => a.position < b.position)
  claim are_first_in(result, standings)

  var longest = List<Standing>()
  for at, standing in standings {
    invariant are_first_in(longest, standings[..at])

    if not standing.ended_overdue() { continue }
    longest.insert(longest.partition_point(it => it.comes_before(standing)), standing)
    longest.truncate(max_listed)
  }

  longest
}

fn overdue_of(log: RequestLog, standing: Standing, year: Period, calendar: Calendar) -> Overdue {
  proved require log.rows.get(standing.position) is some(own)
    and is_in_backlog(own.request, year.last, standing.limit, calendar)

  row = log.rows[standing.position]
  Overdue {
    position: standing.position,
    id: log.id_of(row),
    line: row.line,
    track: standing.track,
    received: standing.received,
    since: day_past(row.request, standing.limit, year.last, calendar),
    days_over: standing.days_over,
  }
}

// Returns the processing day that takes the request's count past `limit`, which has to have
// happened by `end`. That may be thousands of years away, so this searches.
fn day_past(request: Request, limit: Size, end: Day, calendar: Calendar) -> Day {
  proved require request.received <= end and is_in_backlog(request, end, limit, calendar)
  claim falls_overdue_on(request, result, limit, calendar)

  // Nobody falls overdue on a weekend, on a holiday or while the clock is stopped.
  claim request.received < result <= end and is_processing_day(calendar, request.tolled, result)

  var within: Day = request.received, past: Day = end
  while past - within > 1 {
    invariant request.count_on(within, calendar) <= limit < request.count_on(past, calendar)

    middle: Day = within + (past - within) / 2
    if request.days_through(middle, calendar) > limit { past = middle } else { within = middle }
  }

  past
}

// What's counted of the standings is true of the requests that they came from.
proof fn same_counts(
  standings: [Standing],
  log: RequestLog,
  selected: [Size],
  terms: Terms,
  track: Track?,
) {
  require standings.size == selected.size
  require every at in selected { at < log.rows.size }
  require every at, standing in standings {
    standing.position == selected[at] and standing.describes(log, terms)
  }

  decreases selected.size

  spec requests = requests_at(log, selected)
  spec own = standings.filter(it => track is none or track == it.track)
  claim own.count(it => it.status == :closed and it.days_over <= 0)
    == requests.count(it => is_in_row(it, track) and terms.closed_on_time(it))
  claim own.count(it => it.status == :closed and it.days_over > 0)
    == requests.count(it => is_in_row(it, track) and terms.closed_late(it))
  claim own.count(it => it.began_overdue)
    == requests.count(it => is_in_row(it, track) and terms.at_start(it))
  claim own.count(it => not it.began_overdue and it.days_over > 0)
    == requests.count(it => is_in_row(it, track) and terms.fell_overdue(it))
  claim own.count(it => it.ended_overdue())
    == requests.count(it => is_in_row(it, track) and terms.at_end(it))

  if selected.size > 0 {
    same_counts(standings[..selected.size - 1], log, selected[..selected.size - 1], terms, track)
  }
}

// The standings that come first are those of the requests that are longest overdue.
proof fn same_order(
  longest: [Overdue],
  first: [Standing],
  standings: [Standing],
  log: RequestLog,
  selected: [Size],
  terms: Terms,
) {
  require standings.size == selected.size
  require every at in selected { at < log.rows.size }
  require every at, standing in standings {
    standing.position == selected[at] and standing.describes(log, terms)
  }

  require are_first_in(first, standings), longest.size == first.size
  require every at, entry in longest {
    entry.position == first[at].position and terms.is_entry_in(entry, log)
  }

  claim terms.are_longest(longest, log, selected)

  prove every listed in first {
    listed.describes(log, terms) and selected.has(listed.position)
  }
}
