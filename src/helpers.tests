import time
import ./calendar { Day, Period }
import ./input { Mistake }

pub fn day(date: Str) -> Day {
  (time.Date.parse(date) else panic("not a date")).day_number()
}

pub fn period(first: Str, last: Str) -> Period { Period { first: day(first), last: day(last) } }

pub fn year_2026() -> Period { period("2026-01-01", "2026-12-31") }

// Returns the mistake that the reader finds in the text, as LINE: MESSAGE.
pub fn mistake_in<T: Owned>(text: Str, reader: fn(Str) -> T fails Mistake) -> Text? {
  _ = reader(text) catch mistake { return "{mistake.line}: {mistake.message}" }
  none
}

pub const no_column =
  "no column is named in one of its comparisons. A column's name goes in backticks, not in quotes"

// All of Unicode's white space, apart from LF and CR.
pub const spaces =
  "\t\u{b}\u{c} \u{85}\u{a0}\u{1680}\u{2000}\u{2001}\u{2002}\u{2003}\u{2004}\u{2005}"
    + "\u{2006}\u{2007}\u{2008}\u{2009}\u{200a}\u{2028}\u{2029}\u{202f}\u{205f}\u{3000}"

pub const unseen = "\u{200b}\u{200c}\u{200d}\u{200e}\u{200f}\u{2060}\u{feff}"
