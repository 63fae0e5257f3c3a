// Reads the request log, a CSV file with one row for each request.
import csv
import ./calendar { Day, Period, end_of_time }
import ./input { Mistake, parse_day, trim }
import ./processing { Extension, Request, Track }

// A row keeps all of its cells, trimmed, since a filter may ask about any column.
pub data Row { line: Int, cells: List<Text>, request: Request }

pub data RequestLog { columns: List<Text>, rows: List<Row> }

// The ids are in the column named id, or else in the first that's named ID, Id or iD.
spec fn holds_ids(columns: [Text], at: Int) -> Bool {
  0 <= at < columns.size
    and if columns.has("id") {
      columns[at] == "id" and every earlier in 0..at { columns[earlier] != "id" }
    } else {
      columns[at] is "ID" | "Id" | "iD"
        and every earlier in 0..at { columns[earlier] is not "ID" | "Id" | "iD" }
    }
}

fn find_ids(columns: [Text]) -> Size? {
  claim every at: Int {
    holds_ids(columns, at) == (result is some(found) and found == at)
  }

  columns.find("id") else columns.find_where(name => name is "ID" | "Id" | "iD")
}

// Returns the row's id, unless that's blank or the log has no such column.
pub fn RequestLog.id_of(self, row: Row) -> Text? {
  id = row.cells[try find_ids(@columns)]
  if id.is_empty() { none } else { id }
}

pub spec fn requests_at(log: RequestLog, positions: [Size]) -> [Request] {
  require every at in positions { at < log.rows.size }

  positions.map(at => log.rows[at].request)
}

spec fn record_count(text: [u8]) -> Int { csv.table_of(text, ',').size }

spec fn is_same_request(a: Row, b: Row, id_column: Int) -> Bool {
  a.cells.get(id_column) is some(id)
    and id.size > 0
    and b.cells.get(id_column) == some(id)
    and a.request.received == b.request.received
}

spec fn RequestLog.lists_each_once(self) -> Bool {
  every column in 0..@columns.size {
    if holds_ids(@columns, column) {
      every later in 0..@rows.size {
        every earlier in 0..later { not is_same_request(@rows[earlier], @rows[later], column) }
      }
    }
  }
}

// `extensions` names the column of days to add to each request's limit, if there is one.
pub fn parse(text: Str, extensions: Str? = none) -> RequestLog {
  // No row is skipped or read twice. The first record is the header.
  claim if succeeds {
    result.rows.size == record_count(csv.without_bom(text, true)) - 1
  }

  // No request can be counted twice, as far as ids can tell.
  claim if succeeds { result.lists_each_once() }

  // No toll can be lost by missing its request's dates altogether.
  claim if succeeds {
    every row in result.rows { row.request.was_open_in_each_toll() }
  }

  log = read_rows(text, extensions) catch csv.ParseError(e) {
    fail Mistake { line: e.line, message: "{e.kind.message()}" }
  }

  check_for_repeats(log)
  log
}

// Numbering may restart each year, so it takes both an id and a date to name a request.
fn check_for_repeats(log: RequestLog) {
  claim succeeds == log.lists_each_once()

  id_column = find_ids(log.columns) else return
  var seen = Map<(Str, Day), Size>()
  seen.reserve(log.rows.size)
  for at, row in log.rows {
    // `seen` has the position of each row so far that has an id, and nothing else.
    invariant every done in 0..at {
      if log.rows[done].cells.get(id_column) is some(cell) and cell.size > 0 {
        seen.get((cell, log.rows[done].request.received)) == some(done)
      }
    }

    invariant every key, done in seen {
      done < at
        and log.rows[done].cells.get(id_column) is some(cell)
        and cell == key.0
        and log.rows[done].request.received == key.1
    }

    id: Str = row.cells[id_column]
    if id.is_empty() { continue }
    earlier = seen.get_or_insert((id, row.request.received), at)
    if earlier != at {
      fail Mistake {
        line: row.line,
        message: "request \"{id}\" is already on line {log.rows[earlier].line}, with the same received date",
      }
    }
  }
}

fn read_rows(text: Str, extensions: Str?) -> RequestLog {
  claim if succeeds {
    result.rows.size == record_count(csv.without_bom(text, true)) - 1
  }

  var reader = csv.named_reader(text, ',')
  reader.rename_columns(name => trim(name))
  positions = Positions.in_header(reader.names, extensions, reader.line)

  var rows = List<Row>()
  while reader.next() {
    invariant 1 + rows.size + record_count(reader.remaining())
      == record_count(csv.without_bom(text, true))

    cells: List<Text> = reader.row.map(cell => copy trim(cell))
    request = parse_request(cells, positions, reader.line)
    rows.push(Row { line: reader.line, cells, request })
  }

  RequestLog { columns: reader.names, rows }
}

// Where a row has the cells that make its request. The column of extensions comes with its name.
type Positions { received: Size, closed: Size, track: Size, tolled: Size, extension: (Text, Size)? }

fn Positions.in_header(header: [Text], extensions: Str?, line: Int) -> Positions {
  Positions {
    received: position_of("received", header, line),
    closed: position_of("closed", header, line),
    track: position_of("track", header, line),
    tolled: position_of("tolled", header, line),
    extension: extensions.map(column => (copy column, position_of(column, header, line))),
  }
}

// A header may have several cells that are blank, so those aren't names.
fn position_of(column: Str, header: [Text], line: Int) -> Size {
  if not column.is_empty() and header.find(column) is some(at) { return at }
  fail Mistake { line, message: "there's no column named \"{column}\"" }
}

// The cells are already trimmed.
fn parse_request(cells: [Text], positions: Positions, line: Int) -> Request {
  claim if succeeds { result.was_open_in_each_toll() }

  received = parse_day(cells[positions.received], "received", line)
  closed = parse_closing(cells[positions.closed], received, line)
  track = parse_track(cells[positions.track], line)
  tolled = parse_tolls(cells[positions.tolled], received, closed, line)
  extension = positions.extension.map(((column, at)) => parse_extension(cells[at], column, line))
  Request { track, received, closed, tolled, extension: extension else 0 }
}

// Returns none if the request is still open.
fn parse_closing(cell: Str, received: Day, line: Int) -> Day? {
  claim if succeeds { (result else received) >= received }

  if cell.is_empty() { return none }
  closed = parse_day(cell, "closed", line)
  if closed < received {
    fail Mistake { line, message: "the request is closed before it's received" }
  }

  closed
}

fn parse_track(cell: Str, line: Int) -> Track {
  Track.from_name(cell) else fail Mistake {
    line,
    message: "track is \"{cell}\", which isn't simple, complex or expedited",
  }
}

fn parse_tolls(cell: Str, received: Day, closed: Day?, line: Int) -> List<Period> {
  claim if succeeds {
    every period in result {
      received <= period.last and period.first <= (closed else period.first)
    }
  }

  var tolled = List<Period>()
  for part in cell.split(';') {
    text = trim(part)
    if not text.is_empty() { tolled.push(parse_toll(text, received, closed, line)) }
  }

  tolled
}

// Reads FIRST..LAST, or FIRST.. if the clock is still stopped.
fn parse_toll(text: Str, received: Day, closed: Day?, line: Int) -> Period {
  claim if succeeds {
    received <= result.last and result.first <= (closed else result.first)
  }

  (start, some(end)) = text.cut_text("..") else fail Mistake {
    line,
    message: "a tolled period is \"{text}\", which isn't FIRST..LAST or FIRST..",
  }

  first = parse_day(trim(start), "a tolled period's first day", line)
  last = if end.is_empty() {
    end_of_time
  } else {
    parse_day(trim(end), "a tolled period's last day", line)
  }

  problem = if last < first {
    "ends before it starts"
  } else if last < received {
    "ends before the request is received"
  } else if closed is some(day) and first > day {
    "starts after the request is closed"
  } else {
    return Period { first, last }
  }

  fail Mistake { line, message: "the tolled period {text} {problem}" }
}

fn parse_extension(cell: Str, column: Str, line: Int) -> Extension {
  if cell.is_empty() { return 0 }
  if cell.parse_digits(10) is some(days) and Extension.of(days) is some(extension) {
    return extension
  }

  fail Mistake {
    line,
    message: "{column} is \"{cell}\", which isn't a number of days from 0 to 9999",
  }
}
