// Which requests a filter selects, and the filters that stop the report.
import server/scenarios
import /src/helpers { no_column }
import /src/main { Files, backlog_rows, example_files, example_holidays, printed, refused, run_on }

test "each comparison reads its column as the kind of value that it needs" with scenarios {
  log = """
    id,office,referred_in,fee,due,track,received,closed,tolled
    a,Mayor's Office,No,9.00,2026-03-30,simple,2026-03-02,2026-03-31,
    b,Field Office,YES,25,2026-03-30,simple,2026-03-02,2026-03-04,
    c,field office,true,100,2026-04-10,complex,2026-03-02,2026-04-13,2026-03-09..2026-03-13
    d,,,,2026-12-30,complex,2026-12-01,,
    e,Licensing,no,9,2026-12-31,expedited,2026-12-21,2027-01-05,
    """
  filters = """
    Field, referred: office like 'f_eld%' and referred_in
    Past due: closed\u{200b} > \u{200b}due
    Listed: fee in (9, '100') and office not in ('Mayor\\'s Office', 'Field Office')
    Not licensing: office != 'Licensing' and not referred_in
    """
  expect run_on(Files { log, filters, holidays: "2026-12-25\n" }) == printed("mixed_conditions")
}

test "two columns are equal or not by each row's own cells" with scenarios {
  log = """
    id,received,closed,track,tolled,fee,paid
    A,2025-12-01,,simple,,9,9.00
    B,2026-03-02,2026-03-03,complex,,n/a,n/a
    C,2026-03-02,2026-03-04,complex,,yes,TRUE
    D,2026-03-02,2026-03-05,expedited,,n/a,N/A
    E,2026-03-02,2026-03-06,expedited,,,
    F,2026-03-02,2026-03-09,expedited,,1,yes
    """
  filters = "Paid: fee = paid\nNot paid: fee != paid\n"
  files = Files { log, filters }
  expect run_on(files, "--year 2026 --limit 20") == printed("two_columns")
}

// The first row is closed in 2025, so only that year has a fee that isn't a number.
test "a filter on two columns carries its backlog over, whatever other rows hold" with scenarios {
  log = """
    track,received,closed,tolled,fee,paid
    simple,2025-03-03,2025-03-04,,n/a,0
    simple,2025-03-03,,,9,9.00
    """
  files = Files { log, filters: "Paid: fee = paid", holidays: example_holidays }
  expect backlog_rows(run_on(files, "--year 2025 --limit 20").stdout)[0] == [0, 1, 0, 1]
  expect backlog_rows(run_on(files, "--year 2026 --limit 20").stdout)[0] == [1, 0, 0, 1]
}

test "a filter that doesn't suit the log stops the whole report" with scenarios {
  filters = "All: true\nLegal: office = 'legal'"
  expect run_on(Files { ..example_files(), filters })
    == refused(1, `filters.txt:2: filter "Legal": the log has no column named "office"`)
}

const not_a_track = `track is compared with "Simple", which isn't simple, complex or expedited`

test "a filter that can't mean what it says is refused, even if the log has no rows"
    with scenarios {
  rows = each("26-001,simple,2026-01-05,2026-01-09,,9\n", "")
  (condition, message) = each(
    ("track = 'Simple'", not_a_track),
    ("track in ('complex', 'Simple')", not_a_track),
    (
      "true or tolled != ''",
      "tolled is compared with '', which no cell equals. For a blank cell, write null",
    ),
    ("fee > '10'", `fee would be compared with "10" as text. To compare numbers, drop the quotes`),
    ("'10' < fee", `fee would be compared with "10" as text. To compare numbers, drop the quotes`),
  )

  log = "id,track,received,closed,tolled,fee\n" + rows
  expect run_on(Files { log, filters: "All: true\nSlip: {condition}\n", holidays: "2026-01-01\n" })
    == refused(1, `filters.txt:2: filter "Slip": ` + message)
}

const case_header = "id,track,received,closed,tolled,Case Type\n"
const case_rows = """
  a,simple,2026-03-02,2026-03-31,,appeal
  b,simple,2026-03-02,2026-03-03,,initial
  c,complex,2026-11-02,,,initial
  """

test "a column's name in double quotes is refused, even if the log has no rows" with scenarios {
  log = case_header + each(case_rows, "")
  condition = each(
    `"Case Type" != 'appeal'`,
    `"Case Type" = 'appeal'`,
    `true or not ("closed" != null)`,
    "1 = null",
  )

  expect run_on(Files { log, filters: "All: true\nSlip: {condition}\n" })
    == refused(1, `filters.txt:2: filter "Slip": ` + no_column)
}

test "a quoted year beside received is told to be a whole date" with scenarios {
  files = Files { log: case_header + case_rows, filters: "This year: received >= '2026'\n" }
  expect run_on(files) == refused(
    1,
    `filters.txt:1: filter "This year": received is compared with "2026". Write a whole date, as YYYY-MM-DD with no quotes`,
  )
}

const fee_log = "id,fee,track,received,closed,tolled\na,9,simple,2026-03-02,2026-03-31,\n"

test "null before a quoted name is told to name a column, and not to move" with scenarios {
  expect run_on(Files { log: fee_log, filters: "All: true\nOpen: null = \"closed\"\n" })
    == refused(1, `filters.txt:2: filter "Open": ` + no_column)
}

test "the position of a mistake in a condition counts the unseen characters" with scenarios {
  expect run_on(Files { log: fee_log, filters: "Nine: fee\u{200b} == 9\n" })
    == refused(1, `filters.txt:1: filter "Nine": expected one = and not two at byte 8`)
}

test "a cell of the wrong kind is refused, even if the answer doesn't need it" with scenarios {
  log = fee_log + "b,waived,simple,2026-03-02,,\n"
  expect run_on(Files { log, filters: "All: true\nNever: false and fee > 10\n" }) == refused(
    1,
    `filters.txt:2: filter "Never": fee is "waived" on line 3 of the log, which isn't a number`,
  )
}

test "a mistake in the log comes before a filter that can't mean what it says" with scenarios {
  log = fee_log + "b,,simple,2019-03-04,2019-03-08,2019-03-07..2019-03-06\n"
  expect run_on(Files { log, filters: "Quoted: \"fee\" = 9\nSlip: track = 'Simple'\n" })
    == refused(1, "log.csv:3: the tolled period 2019-03-07..2019-03-06 ends before it starts")
}
