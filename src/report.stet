// Groups each filter's requests by status and track, and works out each group's figures.
import ./calendar { Calendar, Period }
import ./limits { Limits }
import ./processing { Outcome, Request, Status, Track, are_outcomes_of }
import ./refusals { Refusal }
import ./request_log { RequestLog, Row, requests_at }
import ./saved_filters { SavedFilter }
import ./selection
import ./statistics { Days, Summary }
import ./timeliness
import ./timeliness_figures { Timeliness }
import ./timeliness_rules { Terms }

// `summary` is none if the group has no requests.
pub data Group { status: Status, track: Track, count: Size, summary: Summary? }

// `timeliness` is none if no limits were given.
pub data Section { title: Text, groups: List<Group>, timeliness: Timeliness? }

// `left_out` counts the requests that were closed before the year or received after it.
pub data Report { year: Period, left_out: Size, sections: List<Section> }

spec fn Group.counts(self, request: Request, year: Period) -> Bool {
  request.track == @track and request.has_status(@status, year)
}

spec fn Group.has_figures_for(self, days: [Int]) -> Bool {
  @count == days.size
    and if @summary is some(summary) { summary.describes(days) } else { @count == 0 }
}

spec fn has_every_group(groups: [Group]) -> Bool {
  every status: Status {
    every track: Track {
      groups.count(group => group.status == status and group.track == track) == 1
    }
  }
}

// True if each request is in just one group, and each group's figures are those of its requests.
spec fn Section.describes(self, requests: [Request], year: Period, calendar: Calendar) -> Bool {
  has_every_group(@groups)
    and @groups.sum(group => group.count) == requests.size
    and every request in requests { @groups.count(group => group.counts(request, year)) == 1 }
    and every group in @groups {
      group.has_figures_for(
        requests
          .filter(request => group.counts(request, year))
          .map(request => request.days_reported(year, calendar))
      )
    }
}

spec fn Section.judges(
  self,
  log: RequestLog,
  selected: [Size],
  limits: Limits?,
  year: Period,
  calendar: Calendar,
) -> Bool {
  require every at in selected { at < log.rows.size }

  given = limits else return @timeliness is none
  @timeliness is some(assessed)
    and Terms { limits: given, year, calendar }.is_assessment_of(assessed, log, selected)
}

spec fn rows_in_year(rows: [Row], year: Period) -> [Row] {
  rows.filter(row => not row.request.is_outside(year))
}

// Fails with a mistake on a filter's line if that filter can't be applied to the log.
pub fn build(
  take log: RequestLog,
  filters: [SavedFilter],
  year: Period,
  calendar: Calendar,
  limits: Limits? = none,
) -> Report {
  spec offered = RequestLog { columns: (old log).columns, rows: rows_in_year((old log).rows, year) }
  claim if succeeds { result.year == year and result.sections.size == filters.size }

  // Every request in the log is either offered to the filters or counted as left out.
  claim if succeeds { result.left_out + offered.rows.size == (old log).rows.size }
  claim if succeeds {
    result.left_out == (old log).rows.count(row => row.request.is_outside(year))
  }

  // Each section holds just the requests that its filter selects, each once and with its own days.
  claim if succeeds {
    every at, section in result.sections {
      section.title == filters[at].name
        and selection.select(filters[at].condition, offered) returns selected
        and section.describes(requests_at(offered, selected), year, calendar)
    }
  }

  // With limits, and only then, each section judges those same requests against them.
  claim if succeeds {
    every at, section in result.sections {
      selection.select(filters[at].condition, offered) returns selected
        and section.judges(offered, selected, limits, year, calendar)
    }
  }

  // Only a filter that can't be applied stops the report.
  claim if every filter in filters { selection.select(filter.condition, offered) returns _ } {
    succeeds
  }

  logged = log.rows.size

  // The filters see only the year's requests, so each one that they select has an outcome.
  var rows = List<Row>(), outcomes = List<Outcome>()
  for row in take log.rows {
    invariant are_outcomes_of(outcomes, rows.map(it => it.request), year, calendar)

    outcome = row.request.outcome(year, calendar) else continue
    rows.push(row)
    outcomes.push(outcome)
  }

  year_log = RequestLog { columns: log.columns, rows }
  prove year_log == offered
  var sections = List<Section>()
  for at, filter in filters {
    invariant sections.size == at

    // The sections so far already meet the claim.
    invariant every done, section in sections {
      section.title == filters[done].name
        and selection.select(filters[done].condition, offered) returns selected
        and section.describes(requests_at(offered, selected), year, calendar)
        and section.judges(offered, selected, limits, year, calendar)
    }

    selected = selection.select(filter.condition, year_log) catch Refusal(e) {
      fail saved_filters.mistake(filter.line, filter.name, e.message)
    }

    chosen = selected.map(position => outcomes[position])
    section = Section {
      title: filter.name,
      groups: groups_of(chosen),
      timeliness: limits.map(
        given => timeliness.assess(year_log, selected, chosen, given, year, calendar)
      ),
    }

    proof outcomes_stand_for_requests(
      section,
      chosen,
      requests_at(offered, selected),
      year,
      calendar,
    )
    sections.push(section)
  }

  Report { year, left_out: logged - outcomes.size, sections }
}

spec fn Group.holds(self, outcome: Outcome) -> Bool {
  outcome.status == @status and outcome.track == @track
}

spec fn Group.describes(self, outcomes: [Outcome]) -> Bool {
  @has_figures_for(outcomes.filter(outcome => @holds(outcome)).map(outcome => outcome.days))
}

fn groups_of(outcomes: [Outcome]) -> List<Group> {
  claim has_every_group(result)
  claim every group in result { group.describes(outcomes) }

  // No request is lost, and none is counted twice.
  claim every outcome in outcomes { result.count(group => group.holds(outcome)) == 1 }
  claim result.sum(group => group.count) == outcomes.size

  proof groups_add_up(outcomes)
  [
    group_of(outcomes, :closed, :simple),
    group_of(outcomes, :closed, :complex),
    group_of(outcomes, :closed, :expedited),
    group_of(outcomes, :pending, :simple),
    group_of(outcomes, :pending, :complex),
    group_of(outcomes, :pending, :expedited),
  ]
}

fn group_of(outcomes: [Outcome], status: Status, track: Track) -> Group {
  claim result.status == status and result.track == track and result.describes(outcomes)
  claim result.count == count_in(outcomes, status, track)

  days: List<Days> = outcomes
    .filter(outcome => outcome.status == status and outcome.track == track)
    .map(outcome => outcome.days)
  Group { status, track, count: days.size, summary: statistics.summarize(days) }
}

spec fn count_in(outcomes: [Outcome], status: Status, track: Track) -> Int {
  outcomes.count(outcome => outcome.status == status and outcome.track == track)
}

spec fn count_with_status(outcomes: [Outcome], status: Status) -> Int {
  count_in(outcomes, status, :simple)
    + count_in(outcomes, status, :complex)
    + count_in(outcomes, status, :expedited)
}

proof fn groups_add_up(outcomes: [Outcome]) {
  claim count_with_status(outcomes, :closed) + count_with_status(outcomes, :pending)
    == outcomes.size
}

// What `groups_of` says of the outcomes is true of the requests that they came from.
proof fn outcomes_stand_for_requests(
  section: Section,
  outcomes: [Outcome],
  requests: [Request],
  year: Period,
  calendar: Calendar,
) {
  require are_outcomes_of(outcomes, requests, year, calendar)
  require has_every_group(section.groups)
  require every group in section.groups { group.describes(outcomes) }
  require every outcome in outcomes { section.groups.count(group => group.holds(outcome)) == 1 }
  require section.groups.sum(group => group.count) == outcomes.size
  claim section.describes(requests, year, calendar)

  prove every group in section.groups {
    outcomes.filter(outcome => group.holds(outcome)).map(outcome => outcome.days)
      == requests
        .filter(request => group.counts(request, year))
        .map(request => request.days_reported(year, calendar))
  } by {
    same_days(group, outcomes, requests, year, calendar)
  }

  prove every at, request in requests {
    section.groups.count(group => group.counts(request, year))
      == section.groups.count(group => group.holds(outcomes[at]))
  }
}

proof fn same_days(
  group: Group,
  outcomes: [Outcome],
  requests: [Request],
  year: Period,
  calendar: Calendar,
) {
  require are_outcomes_of(outcomes, requests, year, calendar)
  decreases requests.size
  claim outcomes.filter(outcome => group.holds(outcome)).map(outcome => outcome.days)
    == requests
      .filter(request => group.counts(request, year))
      .map(request => request.days_reported(year, calendar))

  if requests.size > 0 {
    same_days(group, outcomes[..requests.size - 1], requests[..requests.size - 1], year, calendar)
  }
}
