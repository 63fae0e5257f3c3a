// Parses a filter's condition. The filters library does the parsing, and the rest of this file
// works around it in two places: unseen characters beside a word, and null where it isn't allowed.
import filters { Filter }
import scan
import unicode
import ./input { is_unseen }
import ./refusals { Refusal }

pub fn parse(source: Str) -> Filter {
  spaced = with_spaces_for_unseen(source)
  filters.parse(spaced) catch e {
    // The library would only say to move the null in `null = "closed"`, which lacks a column too.
    if with_text_for_null(spaced) is some(filter) { refusals.check_names_a_column(filter) }
    fail Refusal { message: e.public_message() }
  }
}

// The library would take an unseen character beside a word for part of it. A space for each byte
// keeps the positions in its messages right.
fn with_spaces_for_unseen(source: Str) -> Text {
  var spaced = ""
  for piece in pieces_of(source) {
    (before, rest) = unicode.split_prefix_where(piece, is_unseen)
    (middle, after) = unicode.split_suffix_where(rest, is_unseen)
    spaced.add("{" ".repeat(before.size)}{middle}{" ".repeat(after.size)}")
  }

  spaced
}

// Parses the condition with '' in place of each null, or returns none if it still can't be parsed.
fn with_text_for_null(source: Str) -> Filter? {
  pieces =
    pieces_of(source).map(piece => if piece.equals_no_case_ascii("null") { "''" } else { piece })
  filters.parse(pieces.join("")) catch _ { none }
}

// Splits a condition into words, parts in quotes or backticks, and the characters between them.
fn pieces_of(source: Str) -> List<Str> {
  var pieces = List<Str>(), scanner = scan.new(source)
  loop {
    start = scanner.offset()
    first = scanner.next() else return pieces
    if first is '"' | '\'' | '`' {
      while scanner.next() is some(c) and c != first {
        if c == '\\' { _ = scanner.next() }
      }
    } else if is_in_word(first) {
      _ = scanner.eat_chars_while(is_in_word)
    }

    pieces.push(scanner.text_since(start))
  }
}

// The library takes any character outside ASCII for a letter.
fn is_in_word(c: Char) -> Bool { c is 'a'..='z' | 'A'..='Z' | '0'..='9' | '_' or Int(c) > 127 }
