// Files that aren't UTF-8, are cut short, or have a byte changed.
import codec
import server/scenarios { CommandResult }
import /src/main {
  Files, example_files, example_filters, example_holidays, example_log, refused, run_on,
}

const not_utf8 = "this line has a byte that isn't UTF-8. Save the file as UTF-8"

test "a file that isn't UTF-8 is refused with the line of its bad byte" with scenarios {
  log = concat([
    "id,track,received,closed,tolled,name\n26-001,simple,2026-01-05,,,Ana\n",
    "26-002,simple,2026-01-05,,,Jos",
    [0xE9],
    "\n",
  ])

  expect run_on(Files { log, holidays: "2026-01-01\n" }) == refused(1, "log.csv:3: {not_utf8}")
}

table Input | file: Str      | contents: [u8] {
  log       | "log.csv"      | example_log
  filters   | "filters.txt"  | example_filters
  holidays  | "holidays.txt" | example_holidays
}

// Runs the example with other bytes in one of its files.
fn run_with(damaged: Input, bytes: [u8]) -> CommandResult {
  run_on(match damaged {
    :log => Files { ..example_files(), log: bytes }
    :filters => Files { ..example_files(), filters: bytes }
    :holidays => Files { ..example_files(), holidays: bytes }
  })
}

// Changes one byte of an input, or cuts the input off there.
test "damaged input gives a whole report or a message, and never a crash" (
  damaged: Input,
  position: u16,
  new_byte: u8?,
) with scenarios {
  var bytes = copy damaged.contents
  at = Int(position) % bytes.size
  if new_byte is some(byte) { bytes[at] = byte } else { bytes.truncate(at) }
  ran = run_with(damaged, bytes)
  if bytes.utf8() is none {
    line = bytes[..at].split('\n').count()
    expect ran == refused(1, "{damaged.file}:{line}: {not_utf8}")
  } else if ran.exit_code == 0 {
    expect ran.stdout.starts_with("Processing time") and ran.stderr == ""
  } else {
    expect (ran.exit_code, ran.stdout, ran.stderr.lines().size) == (1, "", 1)
  }
}

table Piece   | bytes: List<u8> {
  letter      | ['a']
  accent      | [0xC3, 0xA9]
  replacement | [0xEF, 0xBF, 0xBD]
  order_mark  | [0xEF, 0xBB, 0xBF]
  quote       | ['"']
  comment     | ['#']
  lf          | ['\n']
  cr_lf       | ['\r', '\n']
}

// The bad bytes are Latin-1's é, a character that's cut off, a surrogate and UTF-16's mark.
test "the first bad byte's line is given, whatever is around it" (
  damaged: Input,
  before: List<Piece>,
  after: List<u8>,
) with scenarios {
  bad = codec.from_hex(each("e9", "e282", "eda080", "fffe")) else panic("that's hex")
  line = 1 + before.count(piece => piece is :lf | :cr_lf)
  start = before.flat_map(piece => copy piece.bytes) + bad
  for bytes in [start, concat([start, "\n", after])] {
    expect run_with(damaged, bytes) == refused(1, "{damaged.file}:{line}: {not_utf8}")
  }
}
