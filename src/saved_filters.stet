// Reads the report's saved filters, where each line is NAME: CONDITION.
import filters { Filter }
import scan
import unicode
import ./input { Line, Mistake, is_unseen, trim }
import ./refusals { Refusal }

pub data SavedFilter { name: Text, line: Int, condition: Filter }

pub fn parse(text: Str) -> List<SavedFilter> {
  // No filter is skipped.
  claim if succeeds {
    result.size == text.lines().count(line => input.has_content(line))
  }

  var saved = List<SavedFilter>(), names = Set<Text>()
  for line in input.content_lines(text) {
    filter = parse_line(line)
    if names.has(filter.name) {
      fail mistake(filter.line, filter.name, "an earlier filter has the same name")
    }

    names.add(filter.name)
    saved.push(filter)
  }

  if saved.is_empty() {
    fail Mistake {
      line: 1,
      message: "there are no filters. To select every request, write All: true",
    }
  }

  saved
}

pub fn mistake(line: Int, name: Str, message: Str) -> Mistake {
  Mistake { line, message: "filter \"{name}\": {message}" }
}

fn parse_line(line: Line) -> SavedFilter {
  (label, some(source)) = line.text.cut(':')
    else fail Mistake { line: line.number, message: "expected NAME: CONDITION" }
  name = trim(label)
  if name.is_empty() {
    fail Mistake { line: line.number, message: "the filter has no name" }
  }

  condition = parse_condition(with_spaces_for_unseen(trim(source))) catch Refusal(e) {
    fail mistake(line.number, name, e.message)
  }

  SavedFilter { name, line: line.number, condition }
}

fn parse_condition(source: Str) -> Filter {
  filters.parse(source) catch e {
    // The parser would only say to move the null in `null = "closed"`, which lacks a column too.
    if with_text_for_null(source) is some(filter) { refusals.check_names_a_column(filter) }
    fail Refusal { message: e.public_message() }
  }
}

// The parser would take an unseen character beside a word for part of it. A space for each byte
// keeps the positions in its messages right.
fn with_spaces_for_unseen(source: Str) -> Text {
  var spaced = ""
  for piece in pieces_of(source) {
    (before, rest) = unicode.split_prefix_where(piece, is_unseen)
    (middle, after) = unicode.split_suffix_where(rest, is_unseen)
    spaced.add("{" ".repeat(before.size)}{middle}{" ".repeat(after.size)}")
  }

  spaced
}

fn with_text_for_null(source: Str) -> Filter? {
  pieces =
    pieces_of(source).map(piece => if piece.equals_no_case_ascii("null") { "''" } else { piece })
  filters.parse(pieces.join("")) catch _ { none }
}

// Splits a condition into words, parts in quotes or backticks, and the characters between them.
fn pieces_of(source: Str) -> List<Str> {
  var pieces = List<Str>(), scanner = scan.new(source)
  loop {
    start = scanner.offset()
    first = scanner.next() else return pieces
    if first is '"' | '\'' | '`' {
      while scanner.next() is some(c) and c != first {
        if c == '\\' { _ = scanner.next() }
      }
    } else if is_in_word(first) {
      _ = scanner.eat_chars_while(is_in_word)
    }

    pieces.push(scanner.text_since(start))
  }
}

// The parser takes any character outside ASCII for a letter.
fn is_in_word(c: Char) -> Bool { c is 'a'..='z' | 'A'..='Z' | '0'..='9' | '_' or Int(c) > 127 }
