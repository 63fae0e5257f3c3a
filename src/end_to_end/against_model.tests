// Compares whole reports with the slow model's, on generated logs.
import time
import server/scenarios
import /src/main { Files, backlog_rows, example_filters, refused, run_on, single_spaced }
import ./model { Case, Law, Near, Office, Year, expected_mistake, expected_report }

const model_header = "received,closed,track,tolled,component,referred_in,extension\n"

fn expect_model_answer(options: Str, year: Year, cases: [Case], office: Office, law: Law?) {
  log = model_header + cases.map(case => case.row(year)).join("")
  filters = "All: true\nLicensing: component = 'licensing' and not referred_in"
  holidays = office.holidays.map(date => "{date}\n").join("")
  flag = if office.next_business_day { "--next-business-day" } else { "" }
  ran = run_on(Files { log, filters, holidays }, "{options} {flag} {law?.options() else ""}")
  if expected_mistake(cases, year, office.holidays) is some(mistake) {
    expect ran == refused(1, "log.csv:{mistake}")
  } else {
    expect (ran.exit_code, ran.stderr) == (0, "")
    expect single_spaced(ran.stdout) == expected_report(cases, year, office, law)
  }
}

// A drawn input often has mistakes, so it's run again as each kind is mended. The last run always
// has figures to compare.
fn expect_model_report(
  options: Str,
  year: Year,
  cases: [Case],
  near_holidays: [Near],
  law: Law? = none,
  next_business_day: Bool = false,
) {
  holidays = near_holidays.map(near => near.date(year))
  forgotten = cases
    .flat_map(case => case.missing_years(year, holidays))
    .map(missing => time.Date { year: missing, month: 7, day: 4 })
  mended = cases.map(case => case.without_stray_tolls(year))
  expect expected_mistake(mended, year, holidays + forgotten) is none
  office = Office { holidays, next_business_day }
  expect_model_answer(options, year, cases, office, law)
  expect_model_answer(options, year, mended, office, law)
  expect_model_answer(
    options,
    year,
    mended,
    Office { ..office, holidays: holidays + forgotten },
    law,
  )
}

fn options_for(year: Year) -> Text { "--year {year.number} --last-month {year.last_month}" }

test "the report matches the model" (cases: List<Case>, near_holidays: List<Near>) with scenarios {
  expect_model_report("--year 2026", Year { number: 2026, last_month: 12 }, cases, near_holidays)
}

test "any fiscal year's report matches the model" (
  year: Year,
  cases: List<Case>,
  near_holidays: List<Near>,
) with scenarios {
  expect_model_report(options_for(year), year, cases, near_holidays)
}

test "any report with limits matches the model" (
  year: Year,
  cases: List<Case>,
  near_holidays: List<Near>,
  law: Law,
) with scenarios {
  expect_model_report(options_for(year), year, cases, near_holidays, law)
}

test "any report with --next-business-day matches the model" (
  year: Year,
  cases: List<Case>,
  near_holidays: List<Near>,
  law: Law?,
) with scenarios {
  expect_model_report(options_for(year), year, cases, near_holidays, law, next_business_day: true)
}

// The years are the first and the last, a leap year and the one after it, and a century that has no
// leap day.
test "requests at both ends of every month's fiscal year match the model" with scenarios {
  year = Year { number: each(1, 2024, 2025, 2100, 9999), last_month: each(1..=12) }
  expect_model_report(options_for(year), year, model.edge_cases(), [])
  law = Law { simple: 1, complex: 1, expedited: 1 }
  expect_model_report(options_for(year), year, model.edge_cases(), [], law)

  // With these holidays, a day of receipt can move into the next year, or past the last date.
  ends = [Near { is_year_end: false, offset: -1 }, Near { is_year_end: true, offset: 0 }]
  expect_model_report(
    options_for(year),
    year,
    model.edge_cases(),
    ends,
    law,
    next_business_day: true,
  )
}

// This doesn't depend on the model's figures, which could share a mistake with the program's.
test "the backlog adds up, and each year starts with what the last one left" (
  last_month: time.Month,
  cases: List<Case>,
  law: Law,
) with scenarios {
  flag = each("", "--next-business-day")
  year = Year { number: 2026, last_month }
  log = model_header + cases.map(case => case.without_stray_tolls(year).row(year)).join("")
  files = Files { log, filters: example_filters }
  var left = [0, 0, 0, 0].list()
  for number in 2025..=2027 {
    options = options_for(Year { number, last_month })
    rows = backlog_rows(run_on(files, "{options} {flag} {law.options()}").stdout)
    expect rows.map(row => row[0]) == left
    expect rows.all(row => row[0] + row[1] - row[2] == row[3])
    left = rows.map(row => row[3])
  }
}
