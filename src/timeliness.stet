// Judges the requests that a filter selects against their legal time limits.
import ./calendar { Calendar, Period }
import ./limits { Limits }
import ./processing { Outcome, Request, Status, Track }
import ./request_log { RequestLog }
import ./statistics { Tenths }

// The counts for one track, or for all tracks if `track` is none.
pub data Tally {
  track: Track?,
  closed_on_time: Size,
  closed_late: Size,
  at_start: Size,
  fell_overdue: Size,
  at_end: Size,
}

pub data Timeliness { limits: Limits, tallies: List<Tally> }

// How a request stands at its closing or the year's end. `days_over` is 0 or less if it's in time.
data Standing { track: Track, status: Status, days_over: Int, began_overdue: Bool }

// `selected` has the positions of the requests in the log, and `outcomes` has the outcome of each.
pub fn assess(
  log: RequestLog,
  selected: [Size],
  outcomes: [Outcome],
  limits: Limits,
  year: Period,
  calendar: Calendar,
) -> Timeliness {
  var standings = List<Standing>()
  for at, position in selected {
    standings.push(standing_of(log.rows[position].request, outcomes[at], limits, year, calendar))
  }

  tallies: List<Tally> = [
    tally_of(standings, :simple),
    tally_of(standings, :complex),
    tally_of(standings, :expedited),
    tally_of(standings, none),
  ]

  Timeliness { limits, tallies }
}

fn standing_of(
  request: Request,
  outcome: Outcome,
  limits: Limits,
  year: Period,
  calendar: Calendar,
) -> Standing {
  limit = limits.for_track(request.track)
  began_overdue =
    request.received < year.first and request.days_through(year.first - 1, calendar) > limit
  Standing {
    track: request.track,
    status: outcome.status,
    days_over: outcome.days - limit,
    began_overdue,
  }
}

fn Standing.ended_overdue(self) -> Bool { @status == :pending and @days_over > 0 }

fn tally_of(standings: [Standing], track: Track?) -> Tally {
  own = standings.filter(it => track is none or track == it.track)
  Tally {
    track,
    closed_on_time: own.count(it => it.status == :closed and it.days_over <= 0),
    closed_late: own.count(it => it.status == :closed and it.days_over > 0),
    at_start: own.count(it => it.began_overdue),
    fell_overdue: own.count(it => not it.began_overdue and it.days_over > 0),
    at_end: own.count(it => it.ended_overdue()),
  }
}

// Returns none if no request was closed.
pub fn Tally.percent_on_time(self) -> Tenths? {
  closed = @closed_on_time + @closed_late
  if closed == 0 { return none }
  Tenths.units(1000 * @closed_on_time / closed)
}
