fn percent(closed_on_time: Size, closed_late: Size) -> Text? {
  tally = Tally {
    track: none,
    closed_on_time,
    closed_late,
    at_start: closed_late,
    fell_overdue: 0,
    at_end: 0,
  }

  tally.percent_on_time()?.text()
}

test "the share on time is rounded down, so 100.0 means that none was late" {
  expect percent(2, 1) == "66.6"
  expect percent(999_999, 1) == "99.9"
  expect percent(1, 0) == "100.0"
  expect percent(0, 1) == "0.0"
  expect percent(0, 0) is none
}
