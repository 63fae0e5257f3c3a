// Reads the list of holidays, where each line is a date, and then a name if it has one.
import time
import ./calendar { Day }
import ./input

const blanks = ascii_set(" \t")

pub fn parse(text: Str) -> List<Day> {
  // No holiday is skipped.
  claim if succeeds {
    result.size == text.lines().count(line => input.has_content(line))
  }

  input.content_lines(text).map(line => {
    date_end = line.text.find_in(blanks) else line.text.size

    // In "2026-12-24 to 2026-12-26", the last days would otherwise be lost as part of a name.
    if has_date(line.text[date_end..]) {
      fail input.Mistake { line: line.number, message: "each holiday needs a line of its own" }
    }

    input.parse_day(line.text[..date_end], "the holiday", line.number)
  })
}

fn has_date(name: [u8]) -> Bool {
  size = "YYYY-MM-DD".size
  for end in size..=name.size {
    if time.Date.parse(name[end - size..end]) is not none { return true }
  }

  false
}
