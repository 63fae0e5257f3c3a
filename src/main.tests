// These tests run the real main on a simulated machine.
import time
import server/scenarios { CommandResult, run_command, start_command, write_file }
import ./model { Case, Law, Near, Office, Year, expected_mistake, expected_report }

// The command's three input files.
pub data Files { log: [u8], filters: [u8] = "All: true", holidays: [u8] = "" }

pub const example_log: [u8] = embed "../example/requests.csv"
pub const example_filters: [u8] = embed "../example/filters.txt"
pub const example_holidays: [u8] = embed "../example/holidays.txt"

pub fn example_files() -> Files {
  Files { log: example_log, filters: example_filters, holidays: example_holidays }
}

const file_arguments = "log.csv --filters filters.txt --holidays holidays.txt"

// Plays the scene on a new machine that has the files.
fn with_files(files: Files, scene: fn()) {
  scenarios.run(main, autostart: false, () => {
    write_file("log.csv", files.log)
    write_file("filters.txt", files.filters)
    write_file("holidays.txt", files.holidays)
    scene()
  })
}

pub fn run_on(files: Files, options: Str = "--year 2026") -> CommandResult {
  var ran: CommandResult? = none
  with_files(files, () => { ran = run_command("{file_arguments} {options}") })
  ran else panic("the scene was played")
}

const reports = embed "end_to_end/reports/"

// A run that printed the report in end_to_end/reports/NAME.txt, and nothing else.
pub fn printed(name: Str) -> CommandResult {
  (_, report) =
    reports.first_where(((file, _)) => file == "{name}.txt") else panic("there's no such report")
  CommandResult { stdout: report.utf8_lossy() }
}

// Sets the columns apart by single spaces, whatever their widths.
pub fn single_spaced(report: Str) -> Text {
  report.lines().map(line => line.words().list().join(" ") + "\n").join("")
}

// Returns the four figures in each row of the first backlog table.
pub fn backlog_rows(report: Str) -> List<List<Int>> {
  lines = report.lines()
  heading = lines.find_where(line => line.starts_with("Backlog")) else panic("there's no backlog")
  lines[heading + 1..heading + 5].map(line => line.words().filter_map(word => word.to_int()))
}

pub fn refused(exit_code: Int, message: Str) -> CommandResult {
  CommandResult { exit_code, stderr: "annual-report: {message}\n" }
}

test "a wrong option, or a file that can't be read, exits with 2" with scenarios {
  with_files(example_files(), () => {
    expect run_command("{file_arguments.replace("log.csv", "x")} --year 2026")
      == refused(2, `"x": no such file or folder`)
  })

  for options in ["", "--year 0", "--year 10000", "--year 2026 --last-month 13"] {
    expect run_on(example_files(), options).exit_code == 2
  }
}

test "a limit in any other form is a wrong option" with scenarios {
  expect run_on(example_files(), "--year 2026 --limit={each("20,30", "0", "-5", "")}") == refused(
    2,
    "--limit has to be a number from 1 to 9999, or three of them as in 20,30,10 (see --help)",
  )
}

test "extensions without a limit are a wrong option" with scenarios {
  expect run_on(example_files(), "--year 2026 --extensions id")
    == refused(2, "--extensions needs --limit (see --help)")
}

test "an option that's given twice is refused, so that no file is ignored" with scenarios {
  (option, value) = each(
    ("--holidays", "more-holidays.txt"),
    ("--filters", "more-filters.txt"),
    ("--year", "2025"),
    ("--last-month", "9"),
    ("--limit", "30"),
    ("--extensions", "more"),
  )

  options = "--year 2026 --last-month 12 --limit 20 --extensions extra {option} {value}"
  with_files(example_files(), () => {
    write_file("more-holidays.txt", "2026-05-25 Memorial Day")
    write_file("more-filters.txt", "Referred: referred_in")
    expect run_command("{file_arguments} {options}")
      == refused(2, "{option} was given twice (see --help)")
  })
}

test "--next-business-day takes no value, is given once, and is in the help" with scenarios {
  expect run_on(example_files(), "--year 2026 --next-business-day=yes")
    == refused(2, "--next-business-day doesn't take a value (see --help)")
  expect run_on(example_files(), "--year 2026 --next-business-day --next-business-day")
    == refused(2, "--next-business-day was given twice (see --help)")

  with_files(example_files(), () => {
    expect run_command("--help").stdout.contains("\n  --next-business-day ")
  })
}

test "a reader that goes away ends the tool with 141" with scenarios {
  with_files(example_files(), () => {
    process = start_command("{file_arguments} --year 2026")
    process.close_output()
    expect process.wait_for_exit(1m) == 141
  })
}

const model_header = "received,closed,track,tolled,component,referred_in,extension\n"

fn expect_model_answer(options: Str, year: Year, cases: [Case], office: Office, law: Law?) {
  log = model_header + cases.map(case => case.row(year)).join("")
  filters = "All: true\nLicensing: component = 'licensing' and not referred_in"
  holidays = office.holidays.map(date => "{date}\n").join("")
  flag = if office.next_business_day { "--next-business-day" } else { "" }
  ran = run_on(Files { log, filters, holidays }, "{options} {flag} {law?.options() else ""}")
  if expected_mistake(cases, year, office.holidays) is some(mistake) {
    expect ran == refused(1, "log.csv:{mistake}")
  } else {
    expect (ran.exit_code, ran.stderr) == (0, "")
    expect single_spaced(ran.stdout) == expected_report(cases, year, office, law)
  }
}

// A drawn input often has mistakes, so it's run again as each kind is mended. The last run always
// has figures to compare.
fn expect_model_report(
  options: Str,
  year: Year,
  cases: [Case],
  near_holidays: [Near],
  law: Law? = none,
  next_business_day: Bool = false,
) {
  holidays = near_holidays.map(near => near.date(year))
  forgotten = cases
    .flat_map(case => case.missing_years(year, holidays))
    .map(missing => time.Date { year: missing, month: 7, day: 4 })
  mended = cases.map(case => case.without_stray_tolls(year))
  expect expected_mistake(mended, year, holidays + forgotten) is none
  office = Office { holidays, next_business_day }
  expect_model_answer(options, year, cases, office, law)
  expect_model_answer(options, year, mended, office, law)
  expect_model_answer(
    options,
    year,
    mended,
    Office { ..office, holidays: holidays + forgotten },
    law,
  )
}

fn options_for(year: Year) -> Text { "--year {year.number} --last-month {year.last_month}" }

test "the report matches the model" (cases: List<Case>, near_holidays: List<Near>) with scenarios {
  expect_model_report("--year 2026", Year { number: 2026, last_month: 12 }, cases, near_holidays)
}

test "any fiscal year's report matches the model" (
  year: Year,
  cases: List<Case>,
  near_holidays: List<Near>,
) with scenarios {
  expect_model_report(options_for(year), year, cases, near_holidays)
}

test "any report with limits matches the model" (
  year: Year,
  cases: List<Case>,
  near_holidays: List<Near>,
  law: Law,
) with scenarios {
  expect_model_report(options_for(year), year, cases, near_holidays, law)
}

test "any report with --next-business-day matches the model" (
  year: Year,
  cases: List<Case>,
  near_holidays: List<Near>,
  law: Law?,
) with scenarios {
  expect_model_report(options_for(year), year, cases, near_holidays, law, next_business_day: true)
}

// This doesn't depend on the model's figures, which could share a mistake with the program's.
test "the backlog adds up, and each year starts with what the last one left" (
  last_month: time.Month,
  cases: List<Case>,
  law: Law,
) with scenarios {
  flag = each("", "--next-business-day")
  year = Year { number: 2026, last_month }
  log = model_header + cases.map(case => case.without_stray_tolls(year).row(year)).join("")
  files = Files { log, filters: example_filters }
  var left = [0, 0, 0, 0].list()
  for number in 2025..=2027 {
    options = options_for(Year { number, last_month })
    rows = backlog_rows(run_on(files, "{options} {flag} {law.options()}").stdout)
    expect rows.map(row => row[0]) == left
    expect rows.all(row => row[0] + row[1] - row[2] == row[3])
    left = rows.map(row => row[3])
  }
}

// The years are the first and the last, a leap year and the one after it, and a century that has no
// leap day.
test "requests at both ends of every month's fiscal year match the model" with scenarios {
  year = Year { number: each(1, 2024, 2025, 2100, 9999), last_month: each(1..=12) }
  expect_model_report(options_for(year), year, model.edge_cases(), [])
  law = Law { simple: 1, complex: 1, expedited: 1 }
  expect_model_report(options_for(year), year, model.edge_cases(), [], law)

  // With these holidays, a day of receipt can move into the next year, or past the last date.
  ends = [Near { is_year_end: false, offset: -1 }, Near { is_year_end: true, offset: 0 }]
  expect_model_report(
    options_for(year),
    year,
    model.edge_cases(),
    ends,
    law,
    next_business_day: true,
  )
}
