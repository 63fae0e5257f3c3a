import ./helpers { year_2026 }

// The first and third requests belong to other years, and their fees aren't numbers.
const log_text = """
  id,fee,received,closed,track,tolled
  before,waived,2025-12-01,2025-12-31,simple,
  closed,5,2026-01-05,2026-01-07,simple,
  after,waived,2027-01-01,,simple,
  closed later,10,2026-12-28,2027-01-05,complex,
  open,20,2026-12-30,,complex,
  """

// Returns the status, track, count and highest days of each group that the filter puts a request
// in.
fn groups_for(condition: Str) -> List<Text> {
  filters = saved_filters.parse("Test: {condition}")
  annual = build(request_log.parse(log_text), filters, year_2026(), Calendar.new([]))
  expect annual.left_out == 2
  annual.sections[0].groups.filter_map(group => {
    group.summary.map(summary => "{group.status} {group.track} {group.count} {summary.highest}")
  })
}

test "a selected request has its own days, whatever was left out above it" {
  expect groups_for("id = 'closed'") == ["closed simple 1 2"]
  expect groups_for("id = 'open'") == ["pending complex 1 1"]
}

test "a request that passes a filter in several ways is counted once" {
  expect groups_for("id in ('open', 'open') or closed = null") == ["pending complex 1 1"]
}

test "a filter neither selects nor reads the rows of other years" {
  expect groups_for("id in ('before', 'after')").is_empty()
  expect groups_for("fee >= 10") == ["pending complex 2 3"]
}

test "a filter sees the closing date of a request that was closed after the year" {
  expect groups_for("closed != null") == ["closed simple 1 2", "pending complex 1 3"]
}
