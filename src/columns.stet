// Works out, for every row of the log, the values that a filter compares.
import filters { Comparison, Filter, Name, Value }
import ./kinds { Kind, kind_beside, read_cell }
import ./refusals { Refusal, find_column }
import ./request_log { RequestLog }

// For every row, either its cell read as some kind, or the answer to a question about its cells.
type Column = cells(List<Value>) | answers(List<Bool>)

// What a column was worked out from. The numbers are positions in the log's header.
type Source = cells(Size, Kind) | equality(Size, Size)

// The columns of one filter. Each method that adds one returns the name that the filter is to use
// for it, which is its position in `list`. With `names`, a column that's asked for again is shared.
pub type Columns { list: List<Column>, names: Map<Source, Name> }

pub fn Columns.new() -> Columns { Columns { list: [], names: Map() } }

// Returns none if no column has that name.
pub fn Columns.value(self, name: Name, row: Size) -> Value? {
  match try @list.get(try name.text.to_int()) {
    :cells(values) => values[row]
    :answers(answers) => Value.bool(answers[row])
  }
}

// Adds each row's cell, read as `kind`. Refuses the filter if a cell isn't of that kind.
pub fn Columns.add_cells(edit self, name: Name, kind: Kind, log: RequestLog) -> Name {
  column = find_column(name, log.columns)
  @add_once(:cells(column, kind), () => :cells(read_column(column, kind, log)))
}

// Adds whether each row's two cells are equal.
pub fn Columns.add_equality(edit self, a: Name, b: Name, log: RequestLog) -> Name {
  (left, right) = (find_column(a, log.columns), find_column(b, log.columns))
  @add_once(:equality(left, right), () => {
    :answers(log.rows.map(row => are_equal(row.cells[left], row.cells[right])))
  })
}

// Adds whether each row's cell equals one of the values. A list may hold thousands of ids, so it's
// sorted and searched, and not compared with each cell in full.
pub fn Columns.add_membership(edit self, name: Name, values: [Value], log: RequestLog) -> Name {
  column = find_column(name, log.columns)
  var is_listed = List.filled(log.rows.size, false)
  var by_kind = values.group_by(value => kind_beside(name.text, :equal, value))
  for kind, edit choices in by_kind {
    choices.sort_with((a, b) => holds(a, :less, b))
    for at, cell in read_column(column, kind, log) {
      nearest = choices.get(choices.partition_point(choice => holds(choice, :less, cell)))
      if nearest is some(choice) and holds(choice, :equal, cell) { is_listed[at] = true }
    }
  }

  @add(:answers(is_listed))
}

fn Columns.add(edit self, take column: Column) -> Name {
  @list.push(column)
  Name { text: "{@list.size - 1}" }
}

fn Columns.add_once<E>(edit self, source: Source, work_out: fn() -> Column fails E) -> Name {
  if @names.get(source) is some(known) { return known }
  name = @add(work_out())
  @names[source] = name
  name
}

fn read_column(column: Size, kind: Kind, log: RequestLog) -> List<Value> {
  log.rows.map(row => {
    cell = row.cells[column]
    read_cell(cell, kind) else fail Refusal {
      message: "{log.columns[column]} is \"{cell}\" on line {row.line} of the log, which isn't {kind.description}",
    }
  })
}

// No other row has a say, so that a request gets the same answer in every year's report.
fn are_equal(left: Str, right: Str) -> Bool {
  if left.is_empty() or right.is_empty() { return false }
  if left == right { return true }
  [Kind.number, Kind.flag].any(kind => {
    read_cell(left, kind) is some(a) and read_cell(right, kind) is some(b) and holds(a, :equal, b)
  })
}

// Compares two values as a filter does, so that 9 equals 9.00.
fn holds(left: Value, comparison: Comparison, right: Value) -> Bool {
  Filter.compare(:value(left), comparison, :value(right)).evaluate(_ => none, (_, _) => none)
    else panic("values of one kind can be compared")
}

// Where two columns are put in order, only their cells can say what they hold.
pub fn kind_to_order(left: Name, right: Name, log: RequestLog) -> Kind {
  (a, b) = (find_column(left, log.columns), find_column(right, log.columns))
  for kind in [Kind.date, Kind.number, Kind.flag] {
    if log.rows.all(row => fits(row.cells[a], kind) and fits(row.cells[b], kind)) { return kind }
  }

  // Ordering mistyped dates or numbers as text would give wrong answers, so choose the kind that
  // was meant, and let reading the columns report the cell that's wrong.
  has_date =
    log.rows.any(row => [a, b].any(at => read_cell(row.cells[at], :date) is some(:date(_))))
  if has_date { :date } else { :number }
}

fn fits(cell: Str, kind: Kind) -> Bool { read_cell(cell, kind) is not none }
