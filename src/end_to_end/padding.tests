// Spaces and unseen characters around a cell, a name or a line.
import server/scenarios { CommandResult }
import /src/helpers { spaces, unseen }
import /src/main { Files, printed, refused, run_on, single_spaced }

test "an unseen character beside a cell doesn't hide its request from a filter" with scenarios {
  cell = each("\u{feff}licensing", "licensing\u{200b}")
  log = "component,track,received,closed,tolled\n"
    + "{cell},simple,2026-03-02,2026-03-31,\nlicensing,simple,2026-03-02,2026-03-03,\n"
  ran = run_on(Files { log, filters: "Licensing: component = 'licensing'\n" })
  expect single_spaced(ran.stdout).lines()[4] == "Simple 2 11.0 11.00 1 21 21"
}

test "an unseen character beside an id doesn't let a repeat through" with scenarios {
  id = each("\u{feff}a", "a\u{200b}")
  log =
    "id,track,received,closed,tolled\na,simple,2026-03-02,,\n{id},simple,2026-03-02,2026-03-31,\n"
  expect run_on(Files { log })
    == refused(1, `log.csv:3: request "a" is already on line 2, with the same received date`)
}

test "unseen characters are dropped in all three files, but not from inside a cell" with scenarios {
  log = """
    component\u{200b},track,received,closed,tolled
    \u{feff}licensing,simple,2026-03-02,2026-03-31,
    licensing \u{200b} ,simple,2026-03-02,2026-03-03,
    \u{2060}licensing,complex\u{200d},\u{200e}2026-12-21,\u{200b},
    licen\u{200b}sing,expedited,2026-03-02,2026-03-04,
    """
  filters = "\u{feff}All: true\n\u{feff}# Old: true\nLicensing\u{200b}: component = 'licensing'\n"
  expect run_on(Files { log, filters, holidays: "\u{feff}2026-01-01\n\u{feff}2026-12-25\n" })
    == printed("unseen_characters")
}

test "a holiday may have a no-break space before its name" with scenarios {
  log = "id,track,received,closed,tolled\na,simple,2026-12-21,2026-12-31,\n"
  ran = run_on(Files { log, holidays: "2026-12-24\u{a0}Christmas Eve\n" })
  expect (ran.exit_code, ran.stderr) == (0, "")
  expect single_spaced(ran.stdout).lines()[4] == "Simple 1 7.0 7.00 7 7 7"
}

// Each ~ is a place for any mix of spaces and unseen characters. Each ^ is inside a condition,
// where the only space is a plain one.
const marked_log = """
  ~id~,~component~,~received~,~closed~,~track~,~tolled~,~fee~,~extra~
  ~a~,~licensing~,~2026-03-02~,~2026-03-31~,~simple~,~2026-03-04~..~2026-03-10~;~;~,~9~,~2~
  ~b~,"~licensing~",~2026-11-02~,~,~complex~,~2026-12-28~..~,~25~,~
  ~,~,~2026-12-01~,~,~simple~,~,~,~
  ~,~it's~,~2026-12-01~,~,~expedited~,~,~9.00~,~
  """
const marked_filters = """
  ~All~:~true~
  ~# Old: true~
  ~
  ~Licensing~:~component^=^'licensing'^ and ^(^fee^<^10^ or ^closed^=^null^)~
  ~Others~:~`component`^ in ^(^'it\\'s'^,^"x"^)^ or ^received^>=^2026-12-01~
  """
const marked_holidays = "~2026-01-01~\n~# Winter~\n~\n~2026-12-24~ ~Christmas Eve~"

// Fills the marks with the paddings in turn, or just removes them if there are none.
fn padded(marked: Str, paddings: [Text]) -> Text {
  var text = "", turn = 0
  for c in marked.chars {
    if c is not '~' | '^' {
      text.push_char(c)
    } else if not paddings.is_empty() {
      for pad in paddings[turn % paddings.size].chars {
        text.push_char(if c == '^' and pad.is_space() { ' ' } else { pad })
      }

      turn += 1
    }
  }

  text
}

// `added` goes on the end of the log, the filters and the holidays.
fn run_padded(added: [Str], paddings: [Text]) -> CommandResult {
  log = padded(marked_log + added[0], paddings)
  filters = padded(marked_filters + added[1], paddings)
  holidays = padded(marked_holidays + added[2], paddings)
  run_on(Files { log, filters, holidays }, "--year 2026 --limit 5 --extensions extra")
}

// The first run prints a report, and each of the others has a mistake that padding mustn't hide.
fn expect_no_change_from(paddings: [Text]) {
  runs: List<(Int, List<Str>)> = [
    (0, ["", "", ""]),
    (1, ["\n~a~,,~2026-03-02~,,simple,,,", "", ""]),
    (1, ["", "\n~All~: false", ""]),
    (1, ["", "\nSlip: ^track^ = 'Simple'", ""]),
    (1, ["", "", "\n~2026-12-28~ to ~30~"]),
  ]

  for (exit_code, added) in runs {
    plain = run_padded(added, [])
    expect plain.exit_code == exit_code
    expect run_padded(added, paddings) == plain
  }
}

test "no unseen character around a cell, a name or a line changes what's printed" with scenarios {
  c = each(unseen.char_list())
  expect_no_change_from(["{c}"])
  expect_no_change_from(["{c} {c}", "", "\u{a0}{c}{c}\t"])
}

type Pad { is_space: Bool, choice: u8 }

fn Pad.text(self) -> Text {
  pool = if @is_space { spaces.char_list() } else { unseen.char_list() }
  "{pool[Int(@choice) % pool.size]}"
}

test "no mix of spaces and unseen characters changes what's printed" (drawn: List<List<Pad>>)
    with scenarios {
  expect_no_change_from(drawn.map(pads => pads.map(pad => pad.text()).join("")))
}
