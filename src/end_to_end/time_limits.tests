// The tables that --limit and --extensions add. The whole reports are the owner's examples.
import server/scenarios
import /src/main { Files, printed, refused, run_on }

const usual_holidays = "2025-12-25\n2026-01-01\n2026-01-19\n2026-11-26\n2026-12-25\n"

test "each track may have a limit of its own" with scenarios {
  log = """
    id,track,received,closed,tolled
    25-090,simple,2025-11-03,2026-01-09,
    26-001,simple,2026-03-02,2026-03-30,
    26-002,simple,2026-03-02,2026-03-31,
    26-003,simple,2026-01-05,2026-02-03,
    26-004,complex,2026-03-02,2026-04-13,
    26-005,complex,2026-04-01,2026-04-08,
    26-006,complex,2026-06-01,2026-07-14,
    26-007,complex,2026-11-02,,
    26-008,expedited,2026-12-14,2027-01-05,
    26-009,expedited,2026-12-16,,
    """
  files = Files { log, holidays: usual_holidays }
  expect run_on(files, "--year 2026 --limit 20,30,10") == printed("limit_for_each_track")
}

test "a toll puts off falling overdue, but doesn't undo it" with scenarios {
  log = """
    id,track,received,closed,tolled
    A,simple,2026-11-16,,2026-11-24..2026-11-25;2026-11-25..2026-11-30
    B,simple,2026-11-02,,2026-11-11..
    C,complex,2026-11-02,,2026-11-10..
    D,complex,2026-03-06,2026-03-14,
    E,expedited,2026-12-18,,
    """
  files = Files { log, holidays: usual_holidays }
  expect run_on(files, "--year 2026 --limit 5") == printed("limit_and_tolls")
}

const extensions_log = """
  id,track,received,closed,tolled,unit,extra days
  25-001,simple,2025-03-03,2025-03-07,,a,0
  26-001,simple,2026-03-02,2026-04-13,,a,10
  26-002,simple,2026-03-02,2026-04-14,,b,10
  26-003,complex,2026-11-02,,,b,10
  ,complex,2026-11-02,,,b,
  26-005,complex,2026-11-02,,,a,41
  """

test "an extension adds to its own request's limit" with scenarios {
  files = Files {
    log: extensions_log,
    filters: "All: true\nUnit A: unit = 'a'\n",
    holidays: usual_holidays,
  }

  expect run_on(files, "--year 2026 --limit 20 --extensions 'extra days'")
    == printed("limit_and_extensions")
}

test "a bad extension stops the report, even in another year's row" with scenarios {
  files = Files { log: extensions_log.replace(",a,0", ",a,ten"), holidays: "2026-01-01\n" }
  expect run_on(files, "--year 2026 --limit 20 --extensions 'extra days'")
    == refused(1, `log.csv:2: extra days is "ten", which isn't a number of days from 0 to 9999`)
}

const fiscal_log = """
  id,track,received,closed,tolled
  1,simple,2025-09-01,2025-10-01,
  2,simple,2025-09-03,2025-10-01,
  3,simple,2025-09-03,2025-10-02,
  4,simple,2025-09-02,2025-10-01,
  5,complex,2025-06-02,,2025-09-15..2026-09-28
  6,complex,2025-07-07,2025-09-30,
  7,expedited,2026-09-01,2026-10-05,
  """
const fiscal_holidays = "2025-07-04\n2026-01-01\n"

test "a fiscal year's backlog is counted at the end of its last month" with scenarios {
  files = Files { log: fiscal_log, holidays: fiscal_holidays }
  expect run_on(files, "--year 2025 --last-month 9 --limit 20") == printed("limit_fiscal_2025")
}

test "the next fiscal year starts with that backlog" with scenarios {
  files = Files { log: fiscal_log, holidays: fiscal_holidays }
  expect run_on(files, "--year 2026 --last-month 9 --limit 20") == printed("limit_fiscal_2026")
}

test "a fiscal year may end on a leap day, and its log have CR LF inside a cell" with scenarios {
  log = """
    note,track,received,closed,tolled
    "two
    lines, quoted",simple,2024-02-28,2024-02-29,
    ,simple,2023-03-01,2023-03-01,
    ,simple,2023-03-01,2023-03-01,
    ,simple,2023-03-01,2023-03-01,
    ,simple,2023-03-01,2023-03-01,
    ,simple,2023-03-01,2023-03-01,
    ,simple,2023-03-01,2023-03-01,
    ,simple,2023-03-01,2023-03-01,
    ,complex,2023-06-05,2023-06-05,
    ,complex,2023-06-05,2023-06-06,
    ,complex,2023-06-05,2023-06-07,
    ,complex,2023-06-05,2023-06-08,
    ,complex,2023-06-05,2023-06-09,
    ,complex,2023-06-05,2023-06-12,
    ,complex,2023-06-05,2023-06-13,
    ,complex,2023-06-05,2023-06-14,
    ,complex,2023-06-05,2023-06-15,
    ,complex,2023-06-05,2023-06-16,
    ,complex,2023-06-05,2023-06-30,
    ,expedited,2024-02-20,2024-03-01,
    ,simple,2023-02-27,2023-02-28,
    ,simple,2024-03-01,,
    """
  files = Files { log: (log + "\n").replace("\n", "\r\n"), holidays: "2023-06-19\n2024-01-01\n" }
  expect run_on(files, "--year 2024 --last-month 2 --limit 5") == printed("leap_february")
}

test "ten of the longest overdue are listed, and ties go by date and then by line" with scenarios {
  log = """
    track,received,closed,tolled
    simple,2026-12-07,,
    simple,2026-12-06,,
    simple,2026-12-05,,
    simple,2026-12-05,,
    complex,2026-11-30,,
    expedited,2026-12-10,,
    complex,2026-11-02,,2026-11-03..2026-12-15
    simple,2026-12-01,,
    simple,2026-12-02,,
    simple,2026-12-03,,
    simple,2026-12-08,,
    simple,2026-12-08,,
    """
  files = Files { log, holidays: usual_holidays }
  expect run_on(files, "--year 2026 --limit 5,10,1") == printed("limit_ties_past_ten")
}

test "an overdue request is named by its id, or else by the line that it starts on" with scenarios {
  rows = ["\"a\nb\"", "\u{a0}", "\u{1b}[2J\u{200f}c"].map(id => "{id},simple,2026-12-28,,,\n")
  log = "\nid,track,received,closed,tolled,fee\n" + rows.join("\n")
  ran = run_on(Files { log }, "--year 2026 --limit 2")
  expect ran.stdout.lines().last_items(4) == [
    "Longest overdue   Track    Received  Overdue since  Days over",
    "  a\u{fffd}b            Simple  2026-12-28     2026-12-31          1",
    "  line 6         Simple  2026-12-28     2026-12-31          1",
    "  \u{fffd}[2J\u{fffd}c         Simple  2026-12-28     2026-12-31          1",
  ]
}

test "a column headed Id names the longest overdue, and filters spell it that way" with scenarios {
  log = """
    Id,track,received,closed,tolled,Case Type
    a,simple,2026-03-02,2026-03-31,,appeal
    b,simple,2026-03-02,2026-03-03,,initial
    c,complex,2026-11-02,,,initial
    """
  filters = "Everything: 1 = 1\nNot appeals: `Case Type` != \"appeal\" and Id != 'b'\n"
  expect run_on(Files { log, filters }, "--year 2026 --limit 20") == printed("ids_headed_id")
}
