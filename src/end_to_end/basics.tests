// Plain reports, with no limit and no deferred receipt.
import server/scenarios { CommandResult }
import /src/main { Files, example_files, printed, run_on }

const example_report: [u8] = embed "../../example/report.txt"

test "the example's report" with scenarios {
  expect run_on(example_files()) == CommandResult { stdout: example_report.utf8_lossy() }
}

test "a fiscal year has its own requests" with scenarios {
  expect run_on(example_files(), "--year 2026 --last-month 2").stdout.lines()[..2] == [
    "Processing time in business days, 2025-03-01 to 2026-02-28",
    "Left out: 4 requests closed before the year or received after it",
  ]
}

test "a log needs no ids, and the holidays need no dates" with scenarios {
  log = """
    track,received,closed,tolled
    complex,2025-12-15,2026-01-09,
    complex,2025-12-15,2026-01-09,
    simple,2026-09-28,,
    """
  expect run_on(Files { log, holidays: "# None.\n" }, "--year 2026 --last-month 9")
    == printed("no_ids_or_holidays")
}

test "a filter's name can't send control characters to the terminal" with scenarios {
  filters = "A\u{1b}[2J: true"
  expect run_on(Files { ..example_files(), filters }).stdout.contains("== A\u{fffd}[2J ==")
}
