// Groups each filter's requests by status and track, and works out each group's figures.
import ./calendar { Calendar, Period }
import ./processing { Outcome, Status, Track }
import ./request_log { RequestLog, Row }
import ./saved_filters { SavedFilter }
import ./selection
import ./statistics { Days, Summary }

// `summary` is none if the group has no requests.
pub data Group { status: Status, track: Track, count: Size, summary: Summary? }

pub data Section { title: Text, groups: List<Group> }

// `left_out` counts the requests that were closed before the year or received after it.
pub data Report { year: Period, left_out: Size, sections: List<Section> }

// Fails with a mistake on a filter's line if that filter can't be applied to the log.
pub fn build(
  take log: RequestLog,
  filters: [SavedFilter],
  year: Period,
  calendar: Calendar,
) -> Report {
  logged = log.rows.size

  // The filters see only the year's requests, so each one that they select has an outcome.
  var rows = List<Row>(), outcomes = List<Outcome>()
  for row in take log.rows {
    outcome = row.request.outcome(year, calendar) else continue
    rows.push(row)
    outcomes.push(outcome)
  }

  year_log = RequestLog { columns: log.columns, rows }
  sections = filters.map(filter => {
    selected = selection.select(filter.condition, year_log) catch selection.Unusable(e) {
      fail saved_filters.mistake(filter.line, filter.name, e.message)
    }

    Section { title: filter.name, groups: groups_of(selected.map(at => outcomes[at])) }
  })

  Report { year, left_out: logged - outcomes.size, sections }
}

spec fn Group.holds(self, outcome: Outcome) -> Bool {
  outcome.status == @status and outcome.track == @track
}

spec fn Group.describes(self, outcomes: [Outcome]) -> Bool {
  days = outcomes.filter(outcome => @holds(outcome)).map(outcome => outcome.days)
  @count == days.size
    and if @summary is some(summary) { summary.describes(days) } else { @count == 0 }
}

fn groups_of(outcomes: [Outcome]) -> List<Group> {
  claim every group in result { group.describes(outcomes) }

  // No request is lost, and none is counted twice.
  claim every outcome in outcomes { result.count(group => group.holds(outcome)) == 1 }
  claim result.sum(group => group.count) == outcomes.size

  proof groups_add_up(outcomes)
  [
    group_of(outcomes, :closed, :simple),
    group_of(outcomes, :closed, :complex),
    group_of(outcomes, :closed, :expedited),
    group_of(outcomes, :pending, :simple),
    group_of(outcomes, :pending, :complex),
    group_of(outcomes, :pending, :expedited),
  ]
}

fn group_of(outcomes: [Outcome], status: Status, track: Track) -> Group {
  claim result.status == status and result.track == track and result.describes(outcomes)
  claim result.count == count_in(outcomes, status, track)

  days: List<Days> = outcomes
    .filter(outcome => outcome.status == status and outcome.track == track)
    .map(outcome => outcome.days)
  Group { status, track, count: days.size, summary: statistics.summarize(days) }
}

spec fn count_in(outcomes: [Outcome], status: Status, track: Track) -> Int {
  outcomes.count(outcome => outcome.status == status and outcome.track == track)
}

spec fn count_with_status(outcomes: [Outcome], status: Status) -> Int {
  count_in(outcomes, status, :simple)
    + count_in(outcomes, status, :complex)
    + count_in(outcomes, status, :expedited)
}

proof fn groups_add_up(outcomes: [Outcome]) {
  claim count_with_status(outcomes, :closed) + count_with_status(outcomes, :pending)
    == outcomes.size
}
