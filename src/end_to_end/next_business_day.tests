// Requests that arrive on a weekend or a holiday, with and without --next-business-day. The
// whole reports are the owner's examples.
import server/scenarios
import /src/main { Files, printed, run_on, single_spaced }

const weekend_log = """
  id,received,closed,track,tolled
  sat,2026-03-07,2026-03-09,simple,
  sun,2026-03-08,2026-03-13,complex,
  fri,2026-03-06,2026-03-09,expedited,
  open,2026-12-26,,simple,
  """

test "a request from a weekend is received on the Monday" with scenarios {
  files = Files { log: weekend_log }
  expect run_on(files, "--year 2026 --next-business-day") == printed("deferred_weekends")
}

test "without the option, a request is received on the day that it arrives" with scenarios {
  files = Files { log: weekend_log }
  expect run_on(files) == printed("undeferred_weekends")
}

test "the day of receipt moves past holidays too" with scenarios {
  log = """
    id,received,closed,track,tolled
    holiday,2026-11-11,2026-11-16,simple,
    long weekend,2026-11-26,2026-12-02,complex,
    before a holiday,2026-09-05,2026-09-18,expedited,2026-09-14..2026-09-15
    eve,2026-12-24,,simple,
    christmas,2026-12-25,,complex,
    """
  holidays = "2026-09-07\n2026-11-11\n2026-11-26\n2026-11-27\n2026-12-25\n"
  files = Files { log, holidays }
  expect run_on(files, "--next-business-day --year 2026") == printed("deferred_holidays")
}

test "the limit runs from the day of receipt, but ties and filters go by the log's date"
    with scenarios {
  log = """
    id,received,closed,track,tolled
    just in time,2026-03-07,2026-03-16,simple,
    late,2026-03-07,2026-03-17,simple,
    mon,2026-12-14,,complex,
    sun,2026-12-13,,complex,
    sat,2026-12-12,,complex,
    fri,2026-12-11,,complex,
    """
  filters = "All: true\nBefore Monday: received < 2026-12-14 and closed = null\n"
  files = Files { log, filters, holidays: "2026-12-25\n" }
  expect run_on(files, "--year 2026 --limit 5 --next-business-day")
    == printed("deferred_limit_and_ties")
}

// The ids are under `id`, so those under `ID` aren't repeats.
test "nothing is taken off if the day of receipt is tolled, or comes too late" with scenarios {
  log = """
    ID,id,track,received,closed,tolled
    x,tolled monday,simple,2026-03-07,2026-03-11,2026-03-09..2026-03-09
    x,tolled tuesday,complex,2026-03-07,2026-03-11,2026-03-10..2026-03-10
    x,closed sunday,expedited,2026-03-07,2026-03-08,
    x,last holiday,expedited,2026-12-31,,
    x,open,simple,2026-12-19,,2026-12-21..2026-12-21
    x,,complex,2026-12-19,,
    """
  files = Files { log, holidays: "2026-12-25\n2026-12-31\n" }
  expect run_on(files, "--year 2026 --limit 1 --next-business-day")
    == printed("deferred_and_tolled")
}

const fiscal_log = """
  id,received,closed,track,tolled,extra
  A,2025-09-20,2025-10-10,simple,,1
  B,2025-09-19,2025-10-10,simple,,1
  C,2025-09-01,,complex,2025-09-08..2025-09-12,
  """
const fiscal_holidays = "2025-09-01\n2026-01-01\n"
const fiscal_options = "--last-month 9 --limit 5,10,10 --extensions extra --next-business-day"

test "a request with an extension falls overdue a day later too" with scenarios {
  files = Files { log: fiscal_log, holidays: fiscal_holidays }
  expect run_on(files, "--year 2025 {fiscal_options}") == printed("deferred_fiscal_2025")
}

test "the next fiscal year starts with the backlog that deferred receipts left" with scenarios {
  files = Files { log: fiscal_log, holidays: fiscal_holidays }
  expect run_on(files, "--year 2026 {fiscal_options}") == printed("deferred_fiscal_2026")
}

// The year ends on a Sunday, so the day of receipt is in the next one, which lists no holiday.
test "a request stays in the year of its received date, and needs no later holidays"
    with scenarios {
  log = "id,track,received,closed,tolled\na,simple,2023-12-30,,2023-12-30..2023-12-31\n"
  files = Files { log, filters: "In 2023: received < 2024-01-01", holidays: "2023-12-25" }
  ran = run_on(files, "--year 2023 --next-business-day")
  expect single_spaced(ran.stdout).lines()[7..9] == [
    "Pending at year's end Count Median Average Lowest Highest 90th pct",
    "Simple 1 0.0 0.00 0 0 0",
  ]
}
