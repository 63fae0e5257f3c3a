// What the readers of the input files share.
import time
import unicode
import ./calendar { Day }

// Something wrong on a line of an input file.
pub data Mistake { line: Int, message: Text }

pub data Line { number: Int, text: Str }

// Returns a file's text, or fails on the line of the first byte that isn't UTF-8.
pub fn decode(bytes: [u8]) -> Str {
  claim succeeds == is_utf8(bytes)
  claim if succeeds { result.bytes == bytes }

  if bytes.utf8() is some(text) { return text }
  at = bytes.find_invalid_utf8() else panic("the bytes aren't UTF-8")
  fail Mistake {
    line: 1 + bytes[..at].count(byte => byte == '\n'),
    message: "this line has a byte that isn't UTF-8. Save the file as UTF-8",
  }
}

// These take up no room, but Unicode doesn't class them as spaces. They come from web pages, and
// from the byte order marks of files that were joined.
pub fn is_unseen(c: Char) -> Bool { c is '\u{200b}'..='\u{200f}' | '\u{2060}' | '\u{feff}' }

pub fn is_padding(c: Char) -> Bool { c.is_space() or is_unseen(c) }

// Drops the padding from around a cell, a name or a line.
pub fn trim(text: Str) -> Str { unicode.trim_where(text, is_padding) }

pub spec fn has_content(line: Str) -> Bool { trim(line).size > 0 and trim(line)[0] != '#' }

// Returns the lines, trimmed, apart from blank ones and comments.
pub fn content_lines(text: Str) -> List<Line> {
  claim if succeeds { result.size == text.lines().count(line => has_content(line)) }

  var lines = List<Line>()
  for index, line in text.lines() {
    trimmed = trim(line)

    // What comes after it looks like a line of its own, but would be lost in a comment or a name.
    if trimmed.has('\r') {
      fail Mistake { line: index + 1, message: "a line ends with CR, and not with LF or CR LF" }
    }

    if trimmed.is_empty() or trimmed.starts_with("#") { continue }
    lines.push(Line { number: index + 1, text: trimmed })
  }

  lines
}

// `label` names the date in the message, if it's wrong.
pub fn parse_day(text: Str, label: Str, line: Int) -> Day {
  date = time.Date.parse(text)
    else fail Mistake { line, message: "{label} is \"{text}\", which isn't a date (YYYY-MM-DD)" }
  date.day_number()
}
