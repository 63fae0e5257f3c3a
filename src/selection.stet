// Applies a filter to the rows of the log.
//
// A column that's compared with a value is read as that value's kind, so `fee > 25` reads numbers
// and `code = '007'` reads text. `bind_two_columns` has the rules for two columns. Every cell is
// read before any row is tested, so that a mistake can't hide behind an `and` or an `or` that's
// already decided.
import filters { Comparison, Filter, Name }
import ./columns { Columns, kind_to_order }
import ./kinds { kind_beside, required_kind }
import ./refusals { Refusal }
import ./request_log { RequestLog }

// A filter whose names are those of its own columns, and not the log's.
type BoundFilter { filter: Filter, columns: Columns }

// Returns the positions of the rows that pass the filter, in order.
pub fn select(filter: Filter, log: RequestLog) -> List<Size> {
  claim if succeeds {
    BoundFilter.new(filter, log) returns bound
      and every at in 0..log.rows.size { bound.passes(at) == some(result.has(at)) }
  }

  // No row is selected twice, and none is made up.
  claim if succeeds { result.strictly_sorted((a, b) => a < b) }
  claim if succeeds {
    every at in result { at < log.rows.size }
  }

  // It refuses a filter only if that can't be bound, or has no answer for some row.
  claim if BoundFilter.new(filter, log) returns bound
      and every at in 0..log.rows.size { bound.passes(at) is not none } {
    succeeds
  }

  bound = BoundFilter.new(filter, log)
  var selected = List<Size>()
  for at in 0..log.rows.size {
    passes = bound.passes(at)
      else fail Refusal { message: "it can't be decided for line {log.rows[at].line} of the log" }
    if passes { selected.push(at) }
  }

  selected
}

fn BoundFilter.new(filter: Filter, log: RequestLog) -> BoundFilter {
  refusals.check_names_a_column(filter)
  var columns = Columns()
  bound = bind(filter, log, edit columns)
  BoundFilter { filter: bound, columns }
}

// Returns none if the filter has no answer for the row.
fn BoundFilter.passes(self, at: Size) -> Bool? {
  @filter.evaluate(name => @columns.value(name, at), (_, _) => none)
}

// Adds the columns that the filter needs, and returns the filter in terms of those.
fn bind(filter: Filter, log: RequestLog, edit columns: Columns) -> Filter {
  refusals.check_part(filter, log.columns)
  match filter {
    :all_of(parts) => :all_of(parts.map(part => bind(part, log, edit columns)))
    :any_of(parts) => :any_of(parts.map(part => bind(part, log, edit columns)))
    :none_of(parts) => :none_of(parts.map(part => bind(part, log, edit columns)))
    :is_null(:field(name)) => :is_null(:field(columns.add_cells(name, :text, log)))
    :one_of(:field(name), values) => is_true(columns.add_membership(name, values, log))
    :compare(:field(name), comparison, :value(value)) => {
      cells = columns.add_cells(name, kind_beside(name.text, comparison, value), log)
      :compare(:field(cells), comparison, :value(value))
    }
    :compare(:value(value), comparison, :field(name)) => {
      cells = columns.add_cells(name, kind_beside(name.text, comparison, value), log)
      :compare(:value(value), comparison, :field(cells))
    }
    :compare(:field(a), comparison, :field(b)) =>
      bind_two_columns(a, comparison, b, log, edit columns)
    :compare(:value(_), _, :value(_)) | :one_of(:value(_), _) | :is_null(:value(_)) => filter
    :exists(_, _) => panic("related rows were refused")
  }
}

// Unless a kind is required, `=` goes by each row's own two cells, and an ordering by what both
// columns hold throughout.
fn bind_two_columns(
  a: Name,
  comparison: Comparison,
  b: Name,
  log: RequestLog,
  edit columns: Columns,
) -> Filter {
  required = required_kind(comparison, [a.text, b.text])
  if required is none and comparison == :equal { return is_true(columns.add_equality(a, b, log)) }
  kind = required else kind_to_order(a, b, log)
  left = columns.add_cells(a, kind, log)
  right = columns.add_cells(b, kind, log)
  :compare(:field(left), comparison, :field(right))
}

fn is_true(answers: Name) -> Filter { filters.compare(answers.text, :equal, :bool(true)) }
