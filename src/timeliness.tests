import ./helpers { day, period }

test "the count passes a limit on a processing day, and not on a day that's left out" {
  request = Request {
    track: :simple,
    received: day("2026-01-14"),
    closed: none,
    tolled: [period("2026-01-21", "2026-01-22"), period("2026-01-26", "9999-12-31")],
  }

  calendar = Calendar.new([day("2026-01-19")])
  (limit, date) = each((1, "2026-01-16"), (2, "2026-01-20"), (3, "2026-01-23"))
  expect day_past(request, limit, day(each(date, "9999-12-31")), calendar) == day(date)
}
