import ./filter_model
import ./helpers { no_column }
import ./input { Mistake }
import ./request_log { RequestLog }
import ./selection { log_text, select_by, selected_by }

// Returns the message, whether it comes from reading the filter or from applying it.
fn refusal_of(condition: Str, log: RequestLog) -> Text? {
  _ = select_by(condition, log) catch e {
    return match e {
      Mistake(mistake) => copy mistake.message.trim_prefix(`filter "A": `)
      Refusal(refusal) => refusal.message
    }
  }

  none
}

test "a mistake is reported even where it wouldn't change the answer" {
  for (filter, message) in [
    ("componnet = 'x'", `the log has no column named "componnet"`),
    ("missing in ()", `the log has no column named "missing"`),
    ("code = 7", `code is "x" on line 4 of the log, which isn't a number`),
    (
      "component",
      `component is "licensing" on line 2 of the log, which isn't yes, no, true or false`,
    ),
    ("received > '3/1/2026'", "it has text in place of a date (YYYY-MM-DD)"),
    ("code contains 7", "it has a number in place of text"),
    ("1 = 'a'", no_column),
    ("'' = ''", no_column),
    ("'9' > '10'", no_column),
    ("office.any('city' = 'x')", no_column),
    ("1 = true", "it has yes, no, true or false in place of a number"),
    ("office.city = 'x'", `the log has no related rows such as "office"`),
    ("^fee = 1", "a column's name can't begin with ^"),
  ] {
    expect selected_by("true or {filter}") == message
  }
}

test "a slip's message says what to write, ahead of any complaint about its kind" {
  expect selected_by("'' != track")
    == `track is compared with "", which isn't simple, complex or expedited`
  expect selected_by("closed not in (2026-01-09, '')")
    == "closed is compared with '', which no cell equals. For a blank cell, write null"
  number = each("007", "+.5", "1e3", "\u{a0}10 ", "10\u{200b}")
  expect selected_by("due <= '{number}'")
    == "due would be compared with \"{number}\" as text. To compare numbers, drop the quotes"
}

test "of several mistakes, a comparison with no column comes first, and then the leftmost" {
  not_a_number = `code is "x" on line 4 of the log, which isn't a number`
  not_a_track = `track is compared with "Simple", which isn't simple, complex or expedited`
  expect selected_by("code = 7 and missing = 1 and 'a' = 'b'") == no_column
  expect selected_by("code = 7 and track = 'Simple'") == not_a_number
  expect selected_by("track = 'Simple' and code = 7") == not_a_track
  expect selected_by("track in (7, 'Simple')") == not_a_track
  expect selected_by("missing = ''") == `the log has no column named "missing"`
  expect selected_by("code > ^received")
    == `code is "007" on line 2 of the log, which isn't a date (YYYY-MM-DD)`
}

// Returns what a message says to write in place of the quoted text.
fn advised_by(message: Str, text: Str) -> Text {
  if message.contains("drop the quotes") { return copy text }
  if message.contains("write null") { return "null" }
  if message.contains("YYYY-MM-DD") { return "2026-01-01" }
  panic("the message has no advice")
}

// The log has no rows, so no cell can be what's wrong.
test "a filter is accepted once its message's advice is followed" {
  log = request_log.parse(filter_model.log_text([]))
  column = each(filter_model.Column.all).name
  var slips = List<(Text, Text)>()
  for operator in ["<", "<=", ">", ">="] {
    for number in ["2026", "20260101", "-1.5", " 7"] {
      slips.push(("{column} {operator} ?", number))
      slips.push(("? {operator} {column}", number))
    }
  }

  if column != "track" { slips.extend([("{column} = ?", ""), ("{column} != ?", "")]) }
  for (form, text) in slips {
    message = refusal_of(form.replace("?", "'{text}'"), log) else panic("it's a slip")
    mended = form.replace("?", advised_by(message, text))
    expect (mended, refusal_of(mended, log)) == (mended, none)
  }
}

// Each comparison comes with the columns and values in it.
fn comparisons_among(operands: [Text], values: [Text]) -> List<(Text, List<Text>)> {
  var found = List<(Text, List<Text>)>()
  for left in operands {
    for right in operands {
      for operator in filter_model.Operator.all {
        found.push(("{left} {operator.source} {right}", [left, right]))
      }
    }

    found.push(("{left} in ()", [left]))
    for value in values { found.push(("{left} not in (1, {value})", [left, value])) }
  }

  found
}

test "just the comparisons with quoted text or null and no column are told to name one" {
  place = each("?", "true or not (?)", "(? or fee > 1) and closed != null", `code != 'a\'' and ?`)
  log = request_log.parse(each(log_text, log_text.lines()[0]))
  columns: List<Text> = ["code", "`fee`", "is_null", "`null`"]
  text_or_null: List<Text> = [`"code"`, "'1'", "''", "'null'", "null", "NULL"]
  values: List<Text> = text_or_null + ["1", "true", "2026-01-05"]
  for (comparison, parts) in comparisons_among(columns + values, values) {
    is_slip = parts.any(part => text_or_null.has(part)) and not parts.any(part => columns.has(part))
    condition = place.replace("?", comparison)
    expect (condition, refusal_of(condition, log) == no_column) == (condition, is_slip)
  }
}

test "text that only looks like a slip is compared as text" {
  expect selected_by("id >= '26-' and id > ''") == "abcd"
  expect selected_by("track contains 'SIM' and track > 'Simple'") == "ac"
  expect selected_by("code starts_with ''") == "abc"
}

test "a comparison needs no column if it has no text, and double quotes beside a column are text" {
  expect selected_by("true and not false and 1 = 1 and 2 in (1, 2)") == "abcd"
  expect selected_by(`component = "licensing"`) == "ab"
  expect selected_by(`"fee" = paid`) == ""
}
