// Runs the real main on a simulated machine, for the tests in end_to_end/. These helpers are here
// because no other file can call main.
import server/scenarios { CommandResult, run_command, write_file }

// The command's three input files.
pub data Files { log: [u8], filters: [u8] = "All: true", holidays: [u8] = "" }

pub const example_log: [u8] = embed "../example/requests.csv"
pub const example_filters: [u8] = embed "../example/filters.txt"
pub const example_holidays: [u8] = embed "../example/holidays.txt"

pub fn example_files() -> Files {
  Files { log: example_log, filters: example_filters, holidays: example_holidays }
}

pub const file_arguments = "log.csv --filters filters.txt --holidays holidays.txt"

// Plays the scene on a new machine that has the files.
pub fn with_files(files: Files, scene: fn()) {
  scenarios.run(main, autostart: false, () => {
    write_file("log.csv", files.log)
    write_file("filters.txt", files.filters)
    write_file("holidays.txt", files.holidays)
    scene()
  })
}

pub fn run_on(files: Files, options: Str = "--year 2026") -> CommandResult {
  var ran: CommandResult? = none
  with_files(files, () => { ran = run_command("{file_arguments} {options}") })
  ran else panic("the scene was played")
}

const reports = embed "end_to_end/reports/"

// A run that printed the report in end_to_end/reports/NAME.txt, and nothing else.
pub fn printed(name: Str) -> CommandResult {
  (_, report) =
    reports.first_where(((file, _)) => file == "{name}.txt") else panic("there's no such report")
  CommandResult { stdout: report.utf8_lossy() }
}

// Sets the columns apart by single spaces, whatever their widths.
pub fn single_spaced(report: Str) -> Text {
  report.lines().map(line => line.words().list().join(" ") + "\n").join("")
}

// Returns the four figures in each row of the first backlog table.
pub fn backlog_rows(report: Str) -> List<List<Int>> {
  lines = report.lines()
  heading = lines.find_where(line => line.starts_with("Backlog")) else panic("there's no backlog")
  lines[heading + 1..heading + 5].map(line => line.words().filter_map(word => word.to_int()))
}

pub fn refused(exit_code: Int, message: Str) -> CommandResult {
  CommandResult { exit_code, stderr: "annual-report: {message}\n" }
}
