// The kinds of value that a filter compares. A CSV file has no types, so a cell is read as
// whichever kind a comparison needs.
import decimal
import filters { Comparison, Value }
import time

pub table Kind | description: Str {
  date         | "a date (YYYY-MM-DD)"
  number       | "a number"
  flag         | "yes, no, true or false"
  text         | "text"
}

pub fn kind_of(value: Value) -> Kind {
  match value {
    :date(_) | :time(_) => :date
    :int(_) | :float(_) | :decimal(_) => :number
    :bool(_) => :flag
    :text(_) | :null => :text
  }
}

pub fn is_date_column(column: Str) -> Bool { column is "received" | "closed" }

// Returns the kind that a comparison with these columns has to read, whatever else is in it.
pub fn required_kind(comparison: Comparison, columns: [Str]) -> Kind? {
  if comparison is :contains | :starts_with | :like { return :text }

  // As text, `received > '3/1/2026'` would have an answer, but the wrong one.
  if columns.any(column => is_date_column(column)) { :date } else { none }
}

// Returns the kind that a column is read as when it's compared with the value.
pub fn kind_beside(column: Str, comparison: Comparison, value: Value) -> Kind {
  required_kind(comparison, [column]) else kind_of(value)
}

// Returns none if the cell isn't of that kind. A blank cell is null, which suits every kind.
pub fn read_cell(cell: Str, kind: Kind) -> Value? {
  if cell.is_empty() { return Value.null }
  match kind {
    :date => Value.date(try time.Date.parse(cell))
    :number => Value.decimal(try decimal.Unbounded.read(cell))
    :flag => Value.bool(try read_flag(cell.lower_ascii()))
    :text => Value.text(cell)
  }
}

table read_flag(cell: Str) -> Bool? {
  "yes" or "true" => true
  "no" or "false" => false
  else            => none
}
