import ./helpers { day, period }

test "weekends aren't business days" {
  calendar = Calendar.new([])
  friday = day("2026-01-02")
  expect calendar.business_days(friday, friday) == 0
  expect calendar.business_days(friday, day("2026-01-04")) == 0
  expect calendar.business_days(friday, day("2026-01-05")) == 1
  expect calendar.business_days(day("2025-12-31"), day("2026-12-31")) == 261
}

test "a holiday is left out once, even if it's listed twice or falls on a weekend" {
  calendar = Calendar.new([day("2026-07-04"), day("2026-07-03"), day("2026-07-03")])
  expect calendar.business_days(day("2026-07-01"), day("2026-07-06")) == 2
}

test "the count covers every date there is" {
  // 400 years are exactly 20,871 weeks, and the first day, which isn't counted, is a Saturday.
  expect Calendar.new([]).business_days(day("0000-01-01"), day("9999-12-31")) == 25 * 20_871 * 5
}

// These days lie on both sides of day 0.
test "the count agrees with a walk through the dates" (listed: List<i8>, a: i8, b: i8) {
  start = Int(min(a, b))
  end = Int(max(a, b))
  var expected = 0
  for number in start + 1..=end {
    is_holiday = listed.any(holiday => holiday == number)
    if time.Date.from_day_number(number).weekday() <= 5 and not is_holiday { expected += 1 }
  }

  var holidays = List<Day>()
  for holiday in listed { holidays.push(holiday) }
  expect Calendar.new(holidays).business_days(start, end) == expected
}

test "a year is the twelve months that end with its last month" {
  expect year_ending(2026, 12) == period("2026-01-01", "2026-12-31")
  expect year_ending(2026, 9) == period("2025-10-01", "2026-09-30")
  expect year_ending(2024, 2) == period("2023-03-01", "2024-02-29")
  expect year_ending(1, 1) == period("0000-02-01", "0001-01-31")
  expect year_ending(9999, 12) == period("9999-01-01", "9999-12-31")
}

test "a request from a day off is received on the next business day, if receipt is deferred" {
  listed = [day("2026-11-26"), day("2026-11-27"), day("2026-11-30")]
  (arrived, receipt) = each(
    ("2026-11-25", "2026-11-25"),
    ("2026-11-26", "2026-12-01"),
    ("2026-11-30", "2026-12-01"),
    ("2026-12-05", "2026-12-07"),
    ("0000-01-01", "0000-01-03"),
  )

  expect Calendar.new(listed, true).receipt_by(day(arrived), end_of_time) == day(receipt)
  expect Calendar.new(listed, false).receipt_by(day(arrived), end_of_time) == day(arrived)
}

test "the search for a business day stops at the end, even if no later date is one" {
  calendar = Calendar.new([day("9999-12-30"), end_of_time], defers_receipt: true)
  expect calendar.receipt_by(day("2026-03-07"), day("2026-03-08")) == day("2026-03-08")
  expect calendar.receipt_by(day(each("9999-12-30", "9999-12-31")), end_of_time) == end_of_time
}
