import ./helpers { day, period, year_2026 }

fn outcome_of(received: Str, closed: Str?) -> (Status, Int)? {
  request = Request {
    track: :simple,
    received: day(received),
    closed: closed.map(date => day(date)),
  }

  outcome = try request.outcome(year_2026(), Calendar.new([]))
  (outcome.status, outcome.days)
}

// The request runs for two weeks, from Monday to Monday, and January 19 is a holiday.
fn days_with(tolled: [Period]) -> Int {
  processing_days(Calendar.new([day("2026-01-19")]), tolled, day("2026-01-12"), day("2026-01-26"))
}

test "a request is closed if that happened on any day of the year" {
  expect outcome_of("2025-12-30", "2026-01-01") == (:closed, 2)
  expect outcome_of("2026-12-31", "2026-12-31") == (:closed, 0)
}

test "a pending request is counted through the year's last day" {
  expect outcome_of("2026-12-28", none) == (:pending, 3)
  expect outcome_of("2026-12-28", each("2027-01-01", "9999-12-31")) == (:pending, 3)
  expect outcome_of("2026-12-31", none) == (:pending, 0)
}

test "a request from another year has no outcome" {
  expect outcome_of("2025-12-01", "2025-12-31") is none
  expect outcome_of("2027-01-01", none) is none
}

test "a tolled period includes both of its ends" {
  expect days_with([]) == 9
  expect days_with([period("2026-01-13", "2026-01-13")]) == 8
  expect days_with([period("2026-01-13", "2026-01-15")]) == 6
}

test "a day is left out once, however many reasons there are" {
  week = period("2026-01-17", "2026-01-23")
  expect days_with([week]) == 5
  expect days_with([week, week, period("2026-01-20", "2026-01-21")]) == 5
  expect days_with([week, period("2026-01-15", "2026-01-20")]) == 3
}

test "tolling outside a request's dates takes nothing more away" {
  expect days_with([period("2026-01-27", "2026-02-27"), period("2026-01-01", "2026-01-12")]) == 9
  expect days_with([period("0000-01-01", "9999-12-31")]) == 0
}

// Returns the days of a request that arrives on a Saturday, without and with deferred receipt.
fn days_from_saturday(closed: Str, tolled: List<Period> = []) -> (Int, Int) {
  request = Request { track: :simple, received: day("2026-03-07"), closed: day(closed), tolled }
  (
    request.days_through(day(closed), Calendar.new([])),
    request.days_through(day(closed), Calendar.new([], defers_receipt: true)),
  )
}

test "a deferred day of receipt isn't counted" {
  expect days_from_saturday("2026-03-09") == (1, 0)
  expect days_from_saturday("2026-03-11") == (3, 2)
  expect days_from_saturday("2026-03-11", [period("2026-03-07", "2026-03-08")]) == (3, 2)
  expect days_from_saturday("2026-03-11", [period("2026-03-10", "2026-03-10")]) == (2, 1)
}

test "a deferred day of receipt that's tolled is left out only once" {
  expect days_from_saturday("2026-03-11", [period("2026-03-09", "2026-03-09")]) == (2, 2)
  expect days_from_saturday("2026-03-11", [period("2026-03-07", "2026-03-11")]) == (0, 0)
}

test "a request that's closed before its deferred day of receipt took no days" {
  expect days_from_saturday(each("2026-03-07", "2026-03-08")) == (0, 0)
}
