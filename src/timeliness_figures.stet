// The figures that a section of the report gives on the time limit.
import ./calendar { Day }
import ./limits { Limits }
import ./processing { Track }
import ./statistics { Tenths }

// The counts for one track, or for all tracks if `track` is none.
pub data Tally {
  track: Track?,
  closed_on_time: Size,
  closed_late: Size,
  at_start: Size,
  fell_overdue: Size,
  at_end: Size,
}

// Returns none if no request was closed.
pub fn Tally.percent_on_time(self) -> Tenths? {
  spec total = @closed_on_time + @closed_late
  claim (result is none) == (total == 0)
  claim if result is some(percent) {
    percent.units * total <= 1000 * @closed_on_time < (percent.units + 1) * total
  }

  // One late request among millions still shows.
  claim if result is some(percent) { (percent.units == 1000) == (@closed_late == 0) }

  closed = @closed_on_time + @closed_late
  if closed == 0 { return none }
  Tenths.units(1000 * @closed_on_time / closed)
}

// A request that's in the backlog at the year's end. `position` is its place among the year's rows.
pub data Overdue {
  position: Size,
  id: Text?,
  line: Int,
  track: Track,
  received: Day,
  since: Day,
  days_over: Int,
}

pub data Timeliness { limits: Limits, tallies: List<Tally>, longest: List<Overdue> }
