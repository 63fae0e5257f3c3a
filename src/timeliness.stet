// Judges the requests that a filter selects against their legal time limits.
import ./calendar { Calendar, Day, Period }
import ./limits { Limits }
import ./processing { Outcome, Status, Track }
import ./request_log { RequestLog }
import ./statistics { Tenths }

const max_listed = 10

// The counts for one track, or for all tracks if `track` is none.
pub data Tally {
  track: Track?,
  closed_on_time: Size,
  closed_late: Size,
  at_start: Size,
  fell_overdue: Size,
  at_end: Size,
}

// A request that's in the backlog at the year's end.
pub data Overdue { id: Text?, line: Int, track: Track, received: Day, since: Day, days_over: Int }

pub data Timeliness { limits: Limits, tallies: List<Tally>, longest: List<Overdue> }

// How a request stands at its closing or the year's end. `days_over` is 0 or less if it's in time.
data Standing {
  position: Size,
  track: Track,
  received: Day,
  limit: Size,
  status: Status,
  days_over: Int,
  began_overdue: Bool,
}

// `selected` has the positions of the requests in the log, and `outcomes` has the outcome of each.
pub fn assess(
  log: RequestLog,
  selected: [Size],
  outcomes: [Outcome],
  limits: Limits,
  year: Period,
  calendar: Calendar,
) -> Timeliness {
  var standings = List<Standing>()
  for at, position in selected {
    standings.push(standing_of(log, position, outcomes[at], limits, year, calendar))
  }

  tallies: List<Tally> = [
    tally_of(standings, :simple),
    tally_of(standings, :complex),
    tally_of(standings, :expedited),
    tally_of(standings, none),
  ]

  longest = longest_overdue(standings).map(standing => overdue_of(log, standing, year, calendar))
  Timeliness { limits, tallies, longest }
}

fn standing_of(
  log: RequestLog,
  position: Size,
  outcome: Outcome,
  limits: Limits,
  year: Period,
  calendar: Calendar,
) -> Standing {
  request = log.rows[position].request
  limit = limits.for_track(request.track) + request.extension
  began_overdue =
    request.received < year.first and request.days_through(year.first - 1, calendar) > limit
  Standing {
    position,
    track: request.track,
    received: request.received,
    limit,
    status: outcome.status,
    days_over: outcome.days - limit,
    began_overdue,
  }
}

fn Standing.ended_overdue(self) -> Bool { @status == :pending and @days_over > 0 }

fn tally_of(standings: [Standing], track: Track?) -> Tally {
  own = standings.filter(it => track is none or track == it.track)
  Tally {
    track,
    closed_on_time: own.count(it => it.status == :closed and it.days_over <= 0),
    closed_late: own.count(it => it.status == :closed and it.days_over > 0),
    at_start: own.count(it => it.began_overdue),
    fell_overdue: own.count(it => not it.began_overdue and it.days_over > 0),
    at_end: own.count(it => it.ended_overdue()),
  }
}

fn Standing.comes_before(self, other: Standing) -> Bool {
  (-@days_over, @received, @position) < (-other.days_over, other.received, other.position)
}

// Keeps just the first few as it goes, since sorting a large backlog for each filter is slow.
fn longest_overdue(standings: [Standing]) -> List<Standing> {
  var longest = List<Standing>()
  for standing in standings {
    if not standing.ended_overdue() { continue }
    longest.insert(longest.partition_point(it => it.comes_before(standing)), standing)
    longest.truncate(max_listed)
  }

  longest
}

fn overdue_of(log: RequestLog, standing: Standing, year: Period, calendar: Calendar) -> Overdue {
  row = log.rows[standing.position]
  Overdue {
    id: log.id_of(row),
    line: row.line,
    track: standing.track,
    received: standing.received,
    since: row.request.day_past(standing.limit, year.last, calendar),
    days_over: standing.days_over,
  }
}

// Returns none if no request was closed.
pub fn Tally.percent_on_time(self) -> Tenths? {
  closed = @closed_on_time + @closed_late
  if closed == 0 { return none }
  Tenths.units(1000 * @closed_on_time / closed)
}
