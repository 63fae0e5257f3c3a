// Which requests a filter selects, and the filters that stop the report.
import server/scenarios
import /src/main { Files, backlog_rows, example_holidays, printed, run_on }

test "two columns are equal or not by each row's own cells" with scenarios {
  log = """
    id,received,closed,track,tolled,fee,paid
    A,2025-12-01,,simple,,9,9.00
    B,2026-03-02,2026-03-03,complex,,n/a,n/a
    C,2026-03-02,2026-03-04,complex,,yes,TRUE
    D,2026-03-02,2026-03-05,expedited,,n/a,N/A
    E,2026-03-02,2026-03-06,expedited,,,
    F,2026-03-02,2026-03-09,expedited,,1,yes
    """
  filters = "Paid: fee = paid\nNot paid: fee != paid\n"
  files = Files { log, filters }
  expect run_on(files, "--year 2026 --limit 20") == printed("two_columns")
}

// The first row is closed in 2025, so only that year has a fee that isn't a number.
test "a filter on two columns carries its backlog over, whatever other rows hold" with scenarios {
  log = """
    track,received,closed,tolled,fee,paid
    simple,2025-03-03,2025-03-04,,n/a,0
    simple,2025-03-03,,,9,9.00
    """
  files = Files { log, filters: "Paid: fee = paid", holidays: example_holidays }
  expect backlog_rows(run_on(files, "--year 2025 --limit 20").stdout)[0] == [0, 1, 0, 1]
  expect backlog_rows(run_on(files, "--year 2026 --limit 20").stdout)[0] == [1, 0, 0, 1]
}
