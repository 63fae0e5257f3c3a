// Which conditions are refused, and what their writer is told.
//
// Only the first mistake is reported. `check_names_a_column` goes over the whole condition first,
// and then each part goes through `check_part` just before its columns are read. Two refusals come
// from elsewhere: bad syntax from condition_parser.stet, and a cell of the wrong kind from
// columns.stet.
import filters { Comparison, Filter, Name, Value }
import ./input { trim }
import ./kinds { Kind, is_date_column, kind_of, read_cell, required_kind }
import ./processing { Track }

// Why a condition can't be parsed, can't mean what it says, or doesn't suit the log.
pub data Refusal { message: Text }

// Refuses a comparison that has quoted text or null, and no column. In `"Case Type" = 'appeal'`
// both sides are text, so every row would get the same answer.
pub fn check_names_a_column(filter: Filter) {
  if lacks_column(filter) {
    fail Refusal {
      message: "no column is named in one of its comparisons. A column's name goes in backticks, not in quotes",
    }
  }
}

fn lacks_column(filter: Filter) -> Bool {
  match filter {
    :all_of(parts) | :any_of(parts) | :none_of(parts) => parts.any(part => lacks_column(part))
    :exists(_, part) => lacks_column(part)
    :is_null(operand) => operand is :value(_)
    :compare(:value(left), _, :value(right)) => left is :text(_) or right is :text(_)
    :one_of(:value(left), values) => left is :text(_) or values.any(value => value is :text(_))
    :compare(_, _, _) | :one_of(:field(_), _) => false
  }
}

// Refuses a part that's wrong whatever the rows hold. It doesn't look at the parts inside it.
pub fn check_part(part: Filter, header: [Text]) {
  match part {
    :compare(:field(name), comparison, :value(value))
      | :compare(:value(value), comparison, :field(name)) =>
        check_beside_column(name, comparison, [value], header)
    :one_of(:field(name), values) => check_beside_column(name, :equal, values, header)
    :compare(:value(left), comparison, :value(right)) =>
      check_kinds([left, right], required_kind(comparison, []) else kind_of(left))
    :one_of(:value(left), values) => check_kinds(values, kind_of(left))
    :exists(name, _) => fail Refusal {
      message: "the log has no related rows such as \"{name.text}\"",
    }
    :compare(:field(_), _, :field(_)) | :is_null(_) | :all_of(_) | :any_of(_) | :none_of(_) => {}
  }
}

// Returns the column's position, or refuses a name that isn't one of the log's.
pub fn find_column(name: Name, header: [Text]) -> Size {
  if name.levels_up > 0 {
    fail Refusal { message: "a column's name can't begin with ^" }
  }

  header.find(name.text)
    else fail Refusal { message: "the log has no column named \"{name.text}\"" }
}

fn check_beside_column(name: Name, comparison: Comparison, values: [Value], header: [Text]) {
  column = header[find_column(name, header)]
  for value in values { check_for_slip(column, comparison, value) }
  if required_kind(comparison, [column]) is some(kind) { check_kinds(values, kind) }
}

// Refuses text that would give the comparison an answer, but not the one that was meant.
fn check_for_slip(column: Str, comparison: Comparison, value: Value) {
  :text(text) = value else return
  message = match comparison {
    :equal if column == "track" and Track.from_name(text) is none =>
      "track is compared with \"{text}\", which isn't simple, complex or expedited"
    :equal if text.is_empty() =>
      "{column} is compared with '', which no cell equals. For a blank cell, write null"
    :less | :at_most | :greater | :at_least if is_number(text) => if is_date_column(column) {
      "{column} is compared with \"{text}\". Write a whole date, as YYYY-MM-DD with no quotes"
    } else {
      "{column} would be compared with \"{text}\" as text. To compare numbers, drop the quotes"
    }
    else => return
  }

  fail Refusal { message }
}

// True if a cell with this text, which would be trimmed, could be read as a number.
fn is_number(text: Str) -> Bool { read_cell(trim(text), :number) is some(:decimal(_)) }

fn check_kinds(values: [Value], kind: Kind) {
  for value in values {
    if kind_of(value) != kind {
      fail Refusal { message: "it has {kind_of(value).description} in place of {kind.description}" }
    }
  }
}
