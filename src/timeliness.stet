// Judges the requests that a filter selects against their legal time limits.
import ./limits { Limits }
import ./processing { Outcome, Status, Track }
import ./statistics { Tenths }

// The counts for one track, or for all tracks if `track` is none.
pub data Tally { track: Track?, closed_on_time: Size, closed_late: Size }

pub data Timeliness { limits: Limits, tallies: List<Tally> }

// How a request stands at its closing or the year's end. `days_over` is 0 or less if it's in time.
data Standing { track: Track, status: Status, days_over: Int }

pub fn assess(outcomes: [Outcome], limits: Limits) -> Timeliness {
  standings = outcomes.map(outcome => standing_of(outcome, limits))
  tallies: List<Tally> = [
    tally_of(standings, :simple),
    tally_of(standings, :complex),
    tally_of(standings, :expedited),
    tally_of(standings, none),
  ]

  Timeliness { limits, tallies }
}

fn standing_of(outcome: Outcome, limits: Limits) -> Standing {
  days_over = outcome.days - limits.for_track(outcome.track)
  Standing { track: outcome.track, status: outcome.status, days_over }
}

fn tally_of(standings: [Standing], track: Track?) -> Tally {
  own = standings.filter(it => track is none or track == it.track)
  Tally {
    track,
    closed_on_time: own.count(it => it.status == :closed and it.days_over <= 0),
    closed_late: own.count(it => it.status == :closed and it.days_over > 0),
  }
}

// Returns none if no request was closed.
pub fn Tally.percent_on_time(self) -> Tenths? {
  closed = @closed_on_time + @closed_late
  if closed == 0 { return none }
  Tenths.units(1000 * @closed_on_time / closed)
}
