// Applies a filter to the rows of the log.
//
// A CSV file has no types, so each comparison says how to read its cells: `fee > 25` reads the
// column as numbers, and `code = '007'` as text. Every cell is read before any row is tested, so
// that a mistake can't hide behind an `and` or an `or` that's already decided.
import filters { Comparison, Filter, Name, Operand, Value }
import ./kinds { Kind, is_date_column, kind_beside, kind_of, read_cell, required_kind }
import ./refusals { Refusal, find_column }
import ./request_log { RequestLog }

// For every row, either its cell's value or its answer to an `in` or to `=` between two columns.
type Column = cells(List<Value>) | answers(List<Bool>)

fn Column.value(self, at: Size) -> Value {
  match self {
    :cells(values) => values[at]
    :answers(answers) => :bool(answers[at])
  }
}

// The columns that a filter reads. One of the log's has an entry for each kind that it's read as.
type Columns = Map<Text, Column>

// A filter whose names are the keys of the columns that it reads.
type BoundFilter { filter: Filter, columns: Columns }

// Returns the positions of the rows that pass the filter, in order.
pub fn select(filter: Filter, log: RequestLog) -> List<Size> {
  claim if succeeds {
    BoundFilter.new(filter, log) returns bound
      and every at in 0..log.rows.size { bound.passes(at) == some(result.has(at)) }
  }

  // No row is selected twice, and none is made up.
  claim if succeeds { result.strictly_sorted((a, b) => a < b) }
  claim if succeeds {
    every at in result { at < log.rows.size }
  }

  // It refuses a filter only if that can't be bound, or has no answer for some row.
  claim if BoundFilter.new(filter, log) returns bound
      and every at in 0..log.rows.size { bound.passes(at) is not none } {
    succeeds
  }

  bound = BoundFilter.new(filter, log)
  var selected = List<Size>()
  for at in 0..log.rows.size {
    invariant every earlier in selected { earlier < at }

    passes = bound.passes(at)
      else fail Refusal { message: "it can't be decided for line {log.rows[at].line} of the log" }
    if passes { selected.push(at) }
  }

  selected
}

fn BoundFilter.new(filter: Filter, log: RequestLog) -> BoundFilter {
  refusals.check_names_a_column(filter)
  var columns = Columns()
  bound = bind(filter, log, edit columns)
  BoundFilter { filter: bound, columns }
}

// Returns none if the filter has no answer for the row.
fn BoundFilter.passes(self, at: Size) -> Bool? {
  @filter.evaluate(name => (try @columns.get(name.text)).value(at), (_, _) => none)
}

// Reads the columns that the filter needs, and returns the filter with their keys as its names.
fn bind(filter: Filter, log: RequestLog, edit columns: Columns) -> Filter {
  refusals.check_part(filter, log.columns)
  match filter {
    :all_of(parts) => :all_of(parts.map(part => bind(part, log, edit columns)))
    :any_of(parts) => :any_of(parts.map(part => bind(part, log, edit columns)))
    :none_of(parts) => :none_of(parts.map(part => bind(part, log, edit columns)))
    :is_null(operand) => :is_null(bind_operand(operand, :text, log, edit columns))
    :compare(:field(a), :equal, :field(b))
        if not is_date_column(a.text) and not is_date_column(b.text) => {
      (left, right) = (find_column(a, log.columns), find_column(b, log.columns))
      key = "equal {left} {right}"
      if not columns.has(key) {
        columns[key] = :answers(log.rows.map(row => are_equal(row.cells[left], row.cells[right])))
      }

      filters.compare(key, :equal, :bool(true))
    }
    :compare(left, comparison, right) => {
      kind = kind_to_compare(left, comparison, right, log)
      bound_left = bind_operand(left, kind, log, edit columns)
      :compare(bound_left, comparison, bind_operand(right, kind, log, edit columns))
    }
    :one_of(:field(name), values) => {
      key = "list {columns.size}"
      columns[key] = :answers(look_up_cells(name, values, log))
      filters.compare(key, :equal, :bool(true))
    }
    :one_of(constant, values) => {
      choices = values.map(value => Filter.compare(constant, :equal, :value(value)))
      bind(:any_of(choices), log, edit columns)
    }
    :exists(_, _) => panic("related rows were refused")
  }
}

fn bind_operand(operand: Operand, kind: Kind, log: RequestLog, edit columns: Columns) -> Operand {
  match operand {
    :value(_) => operand
    :field(name) => {
      column = find_column(name, log.columns)
      key = "{kind.name} {column}"
      if not columns.has(key) { columns[key] = :cells(read_column(column, kind, log)) }
      :field(Name { text: key })
    }
  }
}

// Returns whether each row's cell equals one of the values. A list may hold thousands of ids, so
// it's sorted and searched, and not compared with each cell in full.
fn look_up_cells(name: Name, values: [Value], log: RequestLog) -> List<Bool> {
  column = find_column(name, log.columns)
  var is_listed = List.filled(log.rows.size, false)
  var by_kind = values.group_by(value => kind_beside(name.text, :equal, value))
  for kind, edit choices in by_kind {
    choices.sort_with((a, b) => holds(a, :less, b))
    for at, cell in read_column(column, kind, log) {
      nearest = choices.get(choices.partition_point(choice => holds(choice, :less, cell)))
      if nearest is some(choice) and holds(choice, :equal, cell) { is_listed[at] = true }
    }
  }

  is_listed
}

// No other row has a say, so that a request gets the same answer in every year's report.
fn are_equal(left: Str, right: Str) -> Bool {
  if left.is_empty() or right.is_empty() { return false }
  if left == right { return true }
  [Kind.number, Kind.flag].any(kind => {
    read_cell(left, kind) is some(a) and read_cell(right, kind) is some(b) and holds(a, :equal, b)
  })
}

// Compares two values as a filter does, so that 9 equals 9.00.
fn holds(left: Value, comparison: Comparison, right: Value) -> Bool {
  Filter.compare(:value(left), comparison, :value(right)).evaluate(_ => none, (_, _) => none)
    else panic("values of one kind can be compared")
}

fn kind_to_compare(left: Operand, comparison: Comparison, right: Operand, log: RequestLog) -> Kind {
  match (left, right) {
    (:field(name), :value(value)) | (:value(value), :field(name)) =>
      kind_beside(name.text, comparison, value)
    (:value(value), :value(_)) => required_kind(comparison, []) else kind_of(value)
    (:field(a), :field(b)) => required_kind(comparison, [a.text, b.text])
      else kind_to_order(find_column(a, log.columns), find_column(b, log.columns), log)
  }
}

// Where two columns are put in order, only their cells can say what they hold.
fn kind_to_order(a: Size, b: Size, log: RequestLog) -> Kind {
  for kind in [Kind.date, Kind.number, Kind.flag] {
    if log.rows.all(row => fits(row.cells[a], kind) and fits(row.cells[b], kind)) { return kind }
  }

  // Ordering mistyped dates or numbers as text would give wrong answers, so choose the kind that
  // was meant, and let reading the columns report the cell that's wrong.
  has_date =
    log.rows.any(row => [a, b].any(at => read_cell(row.cells[at], :date) is some(:date(_))))
  if has_date { :date } else { :number }
}

fn read_column(column: Size, kind: Kind, log: RequestLog) -> List<Value> {
  log.rows.map(row => {
    cell = row.cells[column]
    read_cell(cell, kind) else fail Refusal {
      message: "{log.columns[column]} is \"{cell}\" on line {row.line} of the log, which isn't {kind.description}",
    }
  })
}

fn fits(cell: Str, kind: Kind) -> Bool { read_cell(cell, kind) is not none }
