// The annual-report command, which reads the input files and prints the report.
import cli
import io
import system
import time
import ./calendar { Calendar, ReportYear }
import ./holidays
import ./input { Mistake }
import ./layout
import ./limits { Limits }
import ./report
import ./request_log
import ./saved_filters

// Prints how many business days the year's public records requests took, by filter and track.
data Options {
  log: cli.File,  // the request log, as CSV with the columns received, closed, track and tolled
  filters: cli.File,  // the saved filters, with one NAME: CONDITION on each line
  holidays: cli.File,  // the holidays, with one YYYY-MM-DD on each line
  year: ReportYear,  // the year to report on
  last_month: time.Month = 12,  // the month of YEAR that ends a fiscal year, such as 9
  limit: Limits?,  // the legal limit in processing days, as 20, or as 20,30,10 for each track
  extensions: Text?,  // the log's column of days to add to each request's own limit
  next_business_day: Bool,  // receive a weekend or holiday request on the next business day
} where extensions is none or limit is not none, "--extensions needs --limit"

Options is cli.Cli {
  log as "LOG",
  filters as "--filters FILE",
  holidays as "--holidays FILE",
  year as "--year YEAR",
  last_month as "--last-month MONTH",
  limit as "--limit DAYS",
  extensions as "--extensions COLUMN",
  next_business_day as "--next-business-day"
}

// The ways that a run can fail. Each one holds the message for the user.
type Failure = bad_input(Text) | read_failed(Text) | write_failed(Text)

fn mistake_in(file: cli.File, mistake: Mistake) -> Failure {
  :bad_input("{file.text()}:{mistake.line}: {mistake.message}")
}

fn load<T: Owned>(file: cli.File, parse: fn(Str) -> T fails Mistake) -> T {
  bytes = io.read(file.path()) catch e { fail Failure.read_failed("{e}") }
  parse(input.decode(bytes)) catch mistake { fail mistake_in(file, mistake) }
}

fn run(options: Options) {
  // What's printed is the report on what the three files' readers returned, for the options' year.
  claim if succeeds {
    any report.build(log, filters, year, office_calendar, limits) returned annual {
      io.printed() == layout.render(annual).bytes
        and year == calendar.year_ending(options.year, options.last_month)
        and limits == options.limit
        and any request_log.parse(_, column) returned parsed {
          identical(parsed, log) and column == options.extensions
        }
        and any saved_filters.parse(_) returned parsed { identical(parsed, filters) }
        and any holidays.parse(_) returned listed {
          office_calendar == Calendar.new(listed, options.next_business_day)
        }
    }
  }

  // Each reader is given the whole of the file that its option names.
  claim before request_log.parse(text, _) {
    any io.read(path, _) returned contents { path == options.log.path() and contents == text.bytes }
  }

  claim before saved_filters.parse(text) {
    any io.read(path, _) returned contents {
      path == options.filters.path() and contents == text.bytes
    }
  }

  claim before holidays.parse(text) {
    any io.read(path, _) returned contents {
      path == options.holidays.path() and contents == text.bytes
    }
  }

  // The same files give the same report on any day.
  claim never uses Clock

  // Nothing is printed after a mistake, so part of a report can't pass for the whole.
  claim never uses Stdout except [io.with_stdout]
  claim before io.with_stdout(_) {
    input.decode never failed
      and holidays.parse never failed
      and saved_filters.parse never failed
      and request_log.parse never failed
      and holidays.check_years never failed
      and report.build never failed
  }

  // No report counts the days of a year whose holidays were forgotten.
  claim before io.with_stdout(_) {
    any request_log.parse(_, _) returned log {
      any holidays.parse(_) returned listed {
        holidays.cover_open_days(
          listed,
          log.rows,
          calendar.year_ending(options.year, options.last_month),
        )
      }
    }
  }

  year = calendar.year_ending(options.year, options.last_month)
  listed_holidays = load(options.holidays, holidays.parse)
  filters = load(options.filters, saved_filters.parse)
  log = load(options.log, text => request_log.parse(text, options.extensions))
  holidays.check_years(listed_holidays, log.rows, year) catch mistake {
    fail mistake_in(options.log, mistake)
  }

  office_calendar = Calendar.new(listed_holidays, defers_receipt: options.next_business_day)
  annual = report.build(log, filters, year, office_calendar, options.limit) catch mistake {
    fail mistake_in(options.filters, mistake)
  }

  text = layout.render(annual)
  io.with_stdout(printer => printer(text)) catch e {
    fail Failure.write_failed("the output is incomplete: {e.text()}")
  }
}

// Prints the message on standard error, with any control characters escaped, and returns the code.
fn report_error(exit_code: u8, message: Str) -> u8 {
  io.report(exit_code, "annual-report: {system.unquoted_line(message)}")
}

// `reject_repeats` only covers options that take a value. Whatever follows `--` is an operand.
fn is_flag_repeated(flag: Str) -> Bool {
  args = Env.args()
  end = args.find_where(arg => arg == "--") else args.size
  args[..end].count(arg => arg == flag) > 1
}

fn main() -> u8 {
  claim if result == 0 { run never failed }

  // Once the options are read, 0 means that the report on those very options was printed.
  claim if result == 0 and cli.read<Options> never failed {
    any cli.read<Options> returned parsed {
      any run(given) returned _ { identical(parsed, given) }
    }
  }

  options = cli.read<Options>("annual-report", reject_repeats: true) catch e {
    return cli.report(e)
  }

  if is_flag_repeated("--next-business-day") {
    return report_error(2, "--next-business-day was given twice (see --help)")
  }

  run(options) catch failure {
    return match failure {
      :bad_input(message) => report_error(1, message)
      :read_failed(message) => report_error(2, message)
      :write_failed(message) => report_error(3, message)
    }
  }

  0
}
