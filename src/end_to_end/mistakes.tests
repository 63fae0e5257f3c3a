// Mistakes in the log and the holidays. Those in the filters are in selecting.tests.
import csv
import server/scenarios
import /src/main { Files, example_files, example_log, printed, refused, run_on }

const fee_header = "id,track,received,closed,tolled,fee\n"
const new_year = "2026-01-01 New Year's Day\n"

test "a mistake is reported with its file and line, and nothing is printed" with scenarios {
  log = "received,closed,track,tolled\n2026-01-05,2026-01-02,simple,\n"
  expect run_on(Files { ..example_files(), log })
    == refused(1, "log.csv:2: the request is closed before it's received")
  expect run_on(Files { ..example_files(), log, holidays: "\n\nEaster" })
    == refused(1, `holidays.txt:3: the holiday is "Easter", which isn't a date (YYYY-MM-DD)`)
}

test "a bad row stops the report wherever it is, even if it's another year's" with scenarios {
  (row, message) = each(
    ("x,,,simple,2020-01-06,2020-01-05,", "the request is closed before it's received"),
    (
      "x,,,simple,2030-01-05,,2030-01-07..2030-01-06",
      "the tolled period 2030-01-07..2030-01-06 ends before it starts",
    ),
    ("x,,,Simple,2026-01-05,,", `track is "Simple", which isn't simple, complex or expedited`),
    ("x,,,simple,2026-01-05,", "{csv.ErrorKind.wrong_cell_count.message()}"),
  )

  lines: List<Text> = example_log.utf8_lossy().lines().map(line => copy line)
  for at in 1..=lines.size {
    log = (lines[..at] + [copy row] + lines[at..]).join("\n")
    expect run_on(Files { ..example_files(), log }) == refused(1, "log.csv:{at + 1}: {message}")
  }
}

test "a year in which a request was open needs a holiday, whatever is selected" with scenarios {
  log = fee_header
    + "26-001,simple,2026-01-05,2026-01-09,,9\n25-104,complex,2025-12-15,2026-01-09,,\n"
  expect run_on(Files { log, filters: "Simple: track = 'simple'\n", holidays: new_year })
    == refused(1, "log.csv:3: the request was open in 2025, but no holiday is listed in that year")
}

test "a request that's listed twice is refused" with scenarios {
  log = fee_header
    + "25-104,complex,2025-12-15,,,\n"
    + "26-001,simple,2026-01-05,2026-01-09,,9\n"
    + "25-104,complex,2025-12-15,2026-01-09,,\n"
  expect run_on(Files { log, holidays: "2025-12-25\n" + new_year })
    == refused(1, `log.csv:4: request "25-104" is already on line 2, with the same received date`)
}

test "a request that's listed twice under the heading ID is refused" with scenarios {
  log = "ID,track,received,closed,tolled\na,simple,2026-03-02,,\na,simple,2026-03-02,2026-03-31,\n"
  expect run_on(Files { log })
    == refused(1, `log.csv:3: request "a" is already on line 2, with the same received date`)
}

test "a toll in the wrong year is refused" with scenarios {
  (toll, problem) = each(
    ("2025-01-12..2025-01-16", "ends before the request is received"),
    ("2027-01-12..2027-01-16", "starts after the request is closed"),
    ("2027-01-12..", "starts after the request is closed"),
  )

  log = fee_header + "26-002,simple,2026-01-05,2026-01-30,{toll},\n"
  expect run_on(Files { log, holidays: new_year })
    == refused(1, "log.csv:2: the tolled period {toll} {problem}")
}

test "input that only comes close to a slip is reported as usual" with scenarios {
  log = """
    id,track,received,closed,tolled,code
    24-001,simple,2024-03-04,2024-03-08,,
    001,complex,2025-12-15,2026-01-09,2025-12-10..2025-12-15,007
    001,simple,2026-01-05,2026-01-09,2026-01-09..2026-01-20,7
    ,simple,2026-02-02,2026-02-13,2026-02-09..,007
    ,simple,2026-02-02,2026-02-13,2026-02-09..,007
    26-090,expedited,2026-12-21,2027-01-05,2027-01-04..2027-01-05,
    """
  filters = "All: true\nStill fine: code = '007' and track contains 'SIM' or id >= '26-'\n"
  expect run_on(Files { log, filters, holidays: "2025-12-25\n" + new_year })
    == printed("near_slips")
}
