// The command line, and the exit codes that aren't about a mistake in a file.
import server/scenarios { run_command, start_command, write_file }
import /src/main { example_files, file_arguments, refused, run_on, with_files }

test "a wrong option, or a file that can't be read, exits with 2" with scenarios {
  with_files(example_files(), () => {
    expect run_command("{file_arguments.replace("log.csv", "x")} --year 2026")
      == refused(2, `"x": no such file or folder`)
  })

  for options in ["", "--year 0", "--year 10000", "--year 2026 --last-month 13"] {
    expect run_on(example_files(), options).exit_code == 2
  }
}

test "a limit in any other form is a wrong option" with scenarios {
  expect run_on(example_files(), "--year 2026 --limit={each("20,30", "0", "-5", "")}") == refused(
    2,
    "--limit has to be a number from 1 to 9999, or three of them as in 20,30,10 (see --help)",
  )
}

test "extensions without a limit are a wrong option" with scenarios {
  expect run_on(example_files(), "--year 2026 --extensions id")
    == refused(2, "--extensions needs --limit (see --help)")
}

test "an option that's given twice is refused, so that no file is ignored" with scenarios {
  (option, value) = each(
    ("--holidays", "more-holidays.txt"),
    ("--filters", "more-filters.txt"),
    ("--year", "2025"),
    ("--last-month", "9"),
    ("--limit", "30"),
    ("--extensions", "more"),
  )

  options = "--year 2026 --last-month 12 --limit 20 --extensions extra {option} {value}"
  with_files(example_files(), () => {
    write_file("more-holidays.txt", "2026-05-25 Memorial Day")
    write_file("more-filters.txt", "Referred: referred_in")
    expect run_command("{file_arguments} {options}")
      == refused(2, "{option} was given twice (see --help)")
  })
}

test "--next-business-day takes no value, is given once, and is in the help" with scenarios {
  expect run_on(example_files(), "--year 2026 --next-business-day=yes")
    == refused(2, "--next-business-day doesn't take a value (see --help)")
  expect run_on(example_files(), "--year 2026 --next-business-day --next-business-day")
    == refused(2, "--next-business-day was given twice (see --help)")

  with_files(example_files(), () => {
    expect run_command("--help").stdout.contains("\n  --next-business-day ")
  })
}

test "a reader that goes away ends the tool with 141" with scenarios {
  with_files(example_files(), () => {
    process = start_command("{file_arguments} --year 2026")
    process.close_output()
    expect process.wait_for_exit(1m) == 141
  })
}
