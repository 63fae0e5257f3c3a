import ./helpers { day, mistake_in, period }

const header = "received,closed,track,tolled\n"

test "columns come in any order, and the others are kept for the filters" {
  log = parse(
    "\u{feff}note, track ,tolled,closed,received\r\n\"a,\nb\",complex,, ,2026-01-05\r\n"
      + "c,simple,,2026-01-07,2026-01-06\r\n"
  )
  expect log.columns == ["note", "track", "tolled", "closed", "received"]
  expect log.rows[0].cells == ["a,\nb", "complex", "", "", "2026-01-05"]
  expect log.rows.map(row => row.line) == [2, 4]
  expect log.rows.map(row => row.request) == [
    Request { track: :complex, received: day("2026-01-05"), closed: none },
    Request { track: :simple, received: day("2026-01-06"), closed: day("2026-01-07") },
  ]
}

test "a request may have several tolled periods, and one may be open" {
  log = parse(header + "2026-01-05,,expedited,2026-01-06 .. 2026-01-07; 2026-02-02..;")
  expect log.rows[0].request.tolled
    == [period("2026-01-06", "2026-01-07"), period("2026-02-02", "9999-12-31")]
}

test "a toll needs just one of its request's days, in any year" {
  request = header + "2019-03-04,2019-03-08,simple,2019-03-05..2019-03-06;"
  for toll in ["2018-01-01..2019-03-04", "2019-03-08..2020-01-01", "2019-03-08..", "2018-01-01.."] {
    expect mistake_in(request + toll, parse) is none
  }

  expect mistake_in(request + "2019-03-01..2019-03-03", parse)
    == "2: the tolled period 2019-03-01..2019-03-03 ends before the request is received"
  expect mistake_in(request + "2019-03-09..", parse)
    == "2: the tolled period 2019-03-09.. starts after the request is closed"
  expect mistake_in(header + "2019-03-04,,simple,2099-01-01..", parse) is none
}

test "any kind of space is dropped from around a name, a cell or a toll's dates" {
  space = each(" ", "\t", "\u{a0}", "\u{202f}", "\u{3000}")
  text = "_note_,_received_,_closed_,_track_,_tolled_\n"
    + "_a b_,_2026-01-05_,_,_simple_,_2026-01-06_.._2026-01-07_;_2026-02-02.._;_"
  log = parse(text.replace("_", space))
  plain = parse(text.replace("_", ""))
  expect log.columns == plain.columns
  expect log.rows[0].cells[..4] == ["a b", "2026-01-05", "", "simple"]
  expect log.rows[0].request == plain.rows[0].request
}

test "no other character is dropped, even if it can't be seen" {
  c = each("\u{ad}", "\u{180e}", "\u{2010}", "\u{202a}", "\u{2061}", "\u{fe0f}")
  log = parse("note,{header}{c}a{c},2026-01-05,,simple,")
  expect log.rows[0].cells[0] == "{c}a{c}"
}

test "a log may have no requests, but it needs its columns" {
  expect parse(header).rows.is_empty()
  expect mistake_in("", parse) == `1: there's no column named "received"`
  expect mistake_in("received,closed,track\n", parse) == `1: there's no column named "tolled"`
}

test "a bad row is refused with its line" {
  for (row, message) in [
    (",,simple,", `received is "", which isn't a date (YYYY-MM-DD)`),
    ("2026-01-05,1/6/26,simple,", `closed is "1/6/26", which isn't a date (YYYY-MM-DD)`),
    ("2026-01-05,2026-01-04,simple,", "the request is closed before it's received"),
    ("2026-01-05,,hard,", `track is "hard", which isn't simple, complex or expedited`),
    ("2026-01-05,,simple,3", `a tolled period is "3", which isn't FIRST..LAST or FIRST..`),
    (
      "2026-01-05,,simple,2026-01-07..soon",
      `a tolled period's last day is "soon", which isn't a date (YYYY-MM-DD)`,
    ),
    (
      "2026-01-05,,simple,2026-01-07..2026-01-06",
      "the tolled period 2026-01-07..2026-01-06 ends before it starts",
    ),
    ("2026-01-05,,simple,\"", "a quote isn't closed"),
  ] {
    expect mistake_in(header + row, parse) == "2: {message}"
  }
}

test "of several mistakes in a row, the dates come first, then the track and then the tolls" {
  for (row, message) in [
    ("x,y,hard,3", `received is "x", which isn't a date (YYYY-MM-DD)`),
    ("2026-01-05,2026-01-04,hard,3", "the request is closed before it's received"),
    ("2026-01-05,,hard,3", `track is "hard", which isn't simple, complex or expedited`),
    (
      "2026-01-05,,simple,2026-01-01..2026-01-02;3",
      "the tolled period 2026-01-01..2026-01-02 ends before the request is received",
    ),
  ] {
    expect mistake_in("extra,{header}ten,{row}", text => parse(text, "extra")) == "2: {message}"
  }
}

// The request is from a year long ago.
fn log_with_extension(cell: Str) -> Text {
  "received,closed,track,tolled, extra days\n2019-03-04,2019-03-08,simple,,{cell}"
}

test "an extension is blank, or plain digits from 0 to 9999" {
  (cell, days) = each(("", 0), ("\u{a0}", 0), ("0", 0), (" 010 ", 10), ("9999", 9999))
  expect parse(log_with_extension(cell), "extra days").rows[0].request.extension == days
}

test "any other extension is refused with its line, but only if its column is asked for" {
  cell = each("ten", "10000", "-1", "-0", "+1", "1.0", "1e1", "1 0", "99999999999999999999")
  expect mistake_in(log_with_extension(cell), text => parse(text, "extra days"))
    == "2: extra days is \"{cell}\", which isn't a number of days from 0 to 9999"
  expect mistake_in(log_with_extension(cell), parse) is none
}

test "a missing column of extensions is refused on the header's line, even if there are no rows" {
  column = each("days", "Extra", "")
  expect mistake_in("\n\nreceived,closed,track,tolled,extra,\n", text => parse(text, column))
    == "3: there's no column named \"{column}\""
}

// An id as it's written in a cell, and what it's compared as.
table Id | cell: Str    | compared: Str {
  blank  | ""           | ""
  spaces | " \u{a0}"    | ""
  lower  | "a-7"        | "a-7"
  padded | " a-7\u{a0}" | "a-7"
  upper  | "A-7"        | "A-7"
  seven  | "7"          | "7"
  zeros  | "007"        | "007"
}

// The dates are years apart, so no one year's report would have them all.
table Receipt | date: Str {
  early       | "2019-03-04"
  next_day    | "2019-03-05"
  late        | "2026-03-04"
}

fn first_repeat(rows: [(Id, Receipt)]) -> Text? {
  for later, (id, receipt) in rows {
    for earlier, (other_id, other_receipt) in rows[..later] {
      if id.compared != "" and id.compared == other_id.compared and receipt == other_receipt {
        return "{later + 2}: request \"{id.compared}\" is already on line {earlier + 2}, with the same received date"
      }
    }
  }

  none
}

test "a log is refused at the first row that repeats an id and its date" (
  rows: List<(Id, Receipt)>,
) {
  body = rows.map(((id, receipt)) => "{receipt.date},,simple,,{id.cell}\n").join("")
  for heading in [" id", "ID", "Id", "iD\u{200b}"] {
    expect mistake_in("received,closed,track,tolled,{heading}\n" + body, parse)
      == first_repeat(rows)
  }

  expect mistake_in("received,closed,track,tolled,Request ID\n" + body, parse) is none
}

// Of the columns that have a rank, the first with the lowest one holds the ids.
table Heading | text: Str    | rank: Int? {
  exact       | "id"         | 1
  capitals    | "ID"         | 2
  title       | "Id"         | 2
  inverted    | "iD"         | 2
  longer      | "Request ID" | none
  plural      | "ids"        | none
  turkish     | "İD"         | none
}

test "one column holds the ids, for repeats and for naming a request" (drawn: List<Heading>) {
  var headings = List<Heading>()
  for heading in drawn { headings.push_unique(heading) }
  chosen = headings.filter(it => it.rank is not none).min_by(it => it.rank else 0)
  first = headings.map(it => "{it.name},").join("") + "2026-01-05,,simple,\n"
  start = headings.map(it => "{it.text},").join("") + header + first
  log = parse(start)
  expect log.id_of(log.rows[0]) == chosen.map(it => "{it.name}")

  // The second row has the same cell as the first in just one of those columns.
  for shared in headings {
    second = headings.map(it => if it == shared { "{it.name}," } else { "other," }).join("")
    is_refused = mistake_in(start + second + "2026-01-05,,simple,", parse) is not none
    expect is_refused == (chosen == shared)
  }
}
