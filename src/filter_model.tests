// A slow model of what a filter selects. It's written from NOTES.md and README.md, and calls
// neither the program's code nor the filters library. It parses nothing: each cell and value is
// listed with what it means.

// A date is its digits, and a number is in hundredths.
type Meaning = date(Int) | number(Int) | flag(Bool) | text(Text)
type Kind = date | number | flag | text

fn Meaning.kind(self) -> Kind {
  match self {
    :date(_) => :date
    :number(_) => :number
    :flag(_) => :flag
    :text(_) => :text
  }
}

// Any cell can be read as text, and `meaning` is what else it can be read as.
table Cell    | text: Str    | meaning: Meaning? {
  blank       | ""           | none
  nine        | "9"          | :number(900)
  nine_again  | "09.00"      | :number(900)
  fraction    | "25.50"      | :number(2550)
  hundred     | "100"        | :number(10000)
  refund      | "-1"         | :number(-100)
  january_5   | "2026-01-05" | :date(20260105)
  march_2     | "2026-03-02" | :date(20260302)
  next_year   | "2027-01-04" | :date(20270104)
  yes         | "yes"        | :flag(true)
  loud_true   | "TRUE"       | :flag(true)
  no          | "No"         | :flag(false)
  plain_false | "false"      | :flag(false)
  lower       | "café"       | none
  mixed_case  | "Café"       | none
  upper       | "CAFÉ"       | none
  longer      | "a café"     | none
  simple      | "simple"     | none
  complex     | "complex"    | none
  expedited   | "expedited"  | none
}

const numbers: List<Cell> = [:nine, :hundred, :blank, :nine_again, :fraction, :refund]
const flags: List<Cell> = [:yes, :no, :blank, :loud_true, :plain_false]

// `note` and `remark` hold cells of every kind.
pub table Column | cells: List<Cell> {
  received       | [:january_5, :march_2]
  closed         | [:march_2, :blank, :next_year]
  due            | [:march_2, :january_5, :blank, :next_year]
  fee            | numbers
  paid           | numbers
  referred_in    | flags
  appealed       | flags
  component      | [:lower, :mixed_case, :blank, :upper, :longer]
  note           | copy Cell.all
  remark         | copy Cell.all
  track          | [:simple, :complex, :expedited]
}

// A row has a choice from each column's cells.
pub data Entry { choices: [u8; 11] }

fn Entry.cell(self, column: Column) -> Cell {
  column.cells[Int(@choices[Int(column)]) % column.cells.size]
}

pub fn log_text(entries: [Entry]) -> Text {
  header = Column.all.map(column => "{column.name},").join("") + "tolled\n"
  header
    + entries
      .map(entry => {
        Column.all.map(column => " {entry.cell(column).text} ,").join("") + "\n"
      })
      .join("")
}

pub table Literal | source: Str    | meaning: Meaning {
  nine            | "9"            | :number(900)
  fraction        | "25.5"         | :number(2550)
  zero            | "0"            | :number(0)
  february_1      | "2026-02-01"   | :date(20260201)
  march_2         | "2026-03-02"   | :date(20260302)
  yes             | "true"         | :flag(true)
  no              | "false"        | :flag(false)
  word            | "'café'"       | :text("café")
  start           | "'CAF'"        | :text("CAF")
  pattern         | "'%c_F_'"      | :text("%c_F_")
  empty           | "''"           | :text("")
  digit_text      | "'9'"          | :text("9")
  date_text       | "'2026-03-02'" | :text("2026-03-02")
  flag_text       | "'yes'"        | :text("yes")
  padded_number   | "' -2.50'"     | :text(" -2.50")
  id_prefix       | "'26-'"        | :text("26-")
  simple          | "'simple'"     | :text("simple")
  complex         | "'complex'"    | :text("complex")
  expedited       | "'expedited'"  | :text("expedited")
  track_title     | "'Simple'"     | :text("Simple")
}

pub type Operand = column(Column) | literal(Literal)

pub fn all_operands() -> List<Operand> {
  Column.all.map(column => Operand.column(column)) + Literal.all.map(it => Operand.literal(it))
}

fn Operand.source(self) -> Text {
  match self {
    :column(column) => column.name
    :literal(literal) => literal.source
  }
}

fn Operand.is_quoted(self) -> Bool { self is :literal(literal) and literal.meaning is :text(_) }

// Returns none for a blank cell, or for one that isn't of this kind.
fn Operand.read_as(self, kind: Kind, entry: Entry) -> Meaning? {
  cell = match self {
    :literal(literal) => return literal.meaning
    :column(column) => entry.cell(column)
  }

  if cell == :blank { return none }
  if kind == :text { return Meaning.text(cell.text) }
  if cell.meaning?.kind() == kind { cell.meaning } else { none }
}

fn Operand.is_always(self, kind: Kind, entries: [Entry]) -> Bool {
  match self {
    :literal(literal) => literal.meaning.kind() == kind
    :column(column) => entries.all(entry => {
      entry.cell(column) == :blank or @read_as(kind, entry) is not none
    })
  }
}

pub table Operator | source: Str {
  equal            | "="
  unequal          | "!="
  less             | "<"
  at_most          | "<="
  greater          | ">"
  at_least         | ">="
  contains         | "contains"
  starts_with      | "starts_with"
  like             | "like"
}

pub data Comparison { left: Operand, operator: Operator, right: Operand }

// True if the comparison can't mean what it says, whatever the log holds.
fn Comparison.is_slip(self) -> Bool {
  (column, literal) = match (@left, @right) {
    (:column(a), :literal(b)) | (:literal(b), :column(a)) => (a, b)
    (:literal(_), :literal(_)) => return @left.is_quoted() or @right.is_quoted()
    (:column(_), :column(_)) => return false
  }

  match @operator {
    :equal | :unequal if column == :track => {
      literal.meaning is :text(_) and literal is not :simple | :complex | :expedited
    }
    :equal | :unequal => literal == :empty
    :less | :at_most | :greater | :at_least => literal is :digit_text | :padded_number
    :contains | :starts_with | :like => false
  }
}

// Returns the kind that both sides are read as, or none if the comparison is a mistake.
fn Comparison.kind(self, entries: [Entry]) -> Kind? {
  if @is_slip() { return none }
  sides = [@left, @right]
  allowed: List<Kind> = if @operator is :contains | :starts_with | :like {
    [:text]
  } else if sides.any(side => side is :column(:received | :closed)) {
    [:date]
  } else if @operator is :equal | :unequal or sides.any(side => side is :literal(_)) {
    [:date, :number, :flag, :text]
  } else {
    [:date, :number, :flag]
  }

  allowed.first_where(kind => sides.all(side => side.is_always(kind, entries)))
}

// `=` and `!=` between two columns go by the entry's own cells, and any other comparison by `kind`.
fn Comparison.kind_in(self, entry: Entry, kind: Kind) -> Kind {
  (:column(a), :equal | :unequal, :column(b)) = (@left, @operator, @right) else return kind
  if a is :received | :closed or b is :received | :closed { return kind }
  match (entry.cell(a).meaning, entry.cell(b).meaning) {
    (some(:number(_)), some(:number(_))) => :number
    (some(:flag(_)), some(:flag(_))) => :flag
    else => :text
  }
}

fn Comparison.holds(self, kind: Kind, entry: Entry) -> Bool {
  (some(left), some(right)) =
    (@left.read_as(kind, entry), @right.read_as(kind, entry)) else return @operator == :unequal
  match @operator {
    :equal => left == right
    :unequal => left != right
    :less => is_before(left, right)
    :at_most => not is_before(right, left)
    :greater => is_before(right, left)
    :at_least => not is_before(left, right)
    :contains => folded(left).contains(folded(right))
    :starts_with => folded(left).starts_with(folded(right))
    :like => is_like(folded(left).char_list(), folded(right).char_list())
  }
}

fn is_before(left: Meaning, right: Meaning) -> Bool {
  match (left, right) {
    (:date(a), :date(b)) | (:number(a), :number(b)) => a < b
    (:flag(a), :flag(b)) => b and not a
    (:text(a), :text(b)) => a < b
    else => panic("both sides are of one kind")
  }
}

fn folded(meaning: Meaning) -> Text {
  :text(text) = meaning else panic("it was read as text")
  text.lower_ascii()
}

fn is_like(text: [Char], pattern: [Char]) -> Bool {
  first = pattern.first() else return text.is_empty()
  if first == '%' {
    return is_like(text, pattern[1..]) or (not text.is_empty() and is_like(text[1..], pattern))
  }

  not text.is_empty() and (first == '_' or first == text[0]) and is_like(text[1..], pattern[1..])
}

pub type Condition =
  | compare(Comparison)
  | says_yes(Column)
  | is_blank(Operand)
  | is_filled(Operand)
  | among(Operand, List<Literal>)
  | not_among(Operand, List<Literal>)
  | constant(Bool)
  | negated(Condition)
  | both(Condition, Condition)
  | either(Condition, Condition)

// It has parentheses only where they're needed, as `not` binds tighter than `and`, and `and` than
// `or`.
pub fn Condition.source(self) -> Text {
  match self {
    :compare(it) => "{it.left.source()} {it.operator.source} {it.right.source()}"
    :says_yes(column) => column.name
    :is_blank(left) => "{left.source()} = null"
    :is_filled(left) => "{left.source()} != null"
    :among(left, values) => "{left.source()} in ({list_source(values)})"
    :not_among(left, values) => "{left.source()} not in ({list_source(values)})"
    :constant(answer) => "{answer}"
    :negated(part) => "not {part.grouped_if(part is :both(_, _) | :either(_, _))}"
    :both(a, b) => "{a.grouped_if(a is :either(_, _))} and {b.grouped_if(b is :either(_, _))}"
    :either(a, b) => "{a.source()} or {b.source()}"
  }
}

fn Condition.grouped_if(self, is_needed: Bool) -> Text {
  if is_needed { "({@source()})" } else { @source() }
}

fn list_source(values: [Literal]) -> Text { values.map(value => value.source).join(", ") }

fn equals(left: Operand, value: Literal) -> Condition {
  :compare(Comparison { left, operator: :equal, right: :literal(value) })
}

// Returns the positions of the entries that pass, or none if any part of the filter is a mistake.
pub fn Condition.selects(self, entries: [Entry]) -> List<Int>? {
  match self {
    :compare(comparison) => {
      kind = try comparison.kind(entries)
      positions(entries, at => comparison.holds(comparison.kind_in(entries[at], kind), entries[at]))
    }
    :says_yes(column) => equals(:column(column), :yes).selects(entries)
    :is_blank(:column(column)) => positions(entries, at => entries[at].cell(column) == :blank)
    :is_filled(:column(column)) => positions(entries, at => entries[at].cell(column) != :blank)
    :is_blank(:literal(_)) | :is_filled(:literal(_)) => none
    :among(left, values) => {
      if left.is_quoted() { return none }
      var passing = List<Int>()
      for value in values { passing.append(try equals(left, value).selects(entries)) }
      positions(entries, at => passing.has(at))
    }
    :not_among(left, values) => Condition.negated(:among(left, values)).selects(entries)
    :constant(answer) => positions(entries, _ => answer)
    :negated(part) => {
      passing = try part.selects(entries)
      positions(entries, at => not passing.has(at))
    }
    :both(a, b) => {
      (left, right) = (try a.selects(entries), try b.selects(entries))
      positions(entries, at => left.has(at) and right.has(at))
    }
    :either(a, b) => {
      (left, right) = (try a.selects(entries), try b.selects(entries))
      positions(entries, at => left.has(at) or right.has(at))
    }
  }
}

fn positions(entries: [Entry], passes: fn(Int) -> Bool) -> List<Int> {
  var passing = List<Int>()
  for at in 0..entries.size {
    if passes(at) { passing.push(at) }
  }

  passing
}

// Most drawn filters have a mistake somewhere, and so select nothing. This changes each such part
// into one that suits the entries.
pub fn Condition.mended(self, entries: [Entry]) -> Condition {
  if @selects(entries) is not none { return self }
  match self {
    :compare(drawn) => {
      choices = all_operands().map(right => Comparison { ..drawn, right })
      suitable = choices.last_where(it => it.kind(entries) is not none)
      suitable.map(it => Condition.compare(it)) else Condition.constant(true)
    }
    :says_yes(_) => :says_yes(:referred_in)
    :is_blank(_) => :is_blank(:column(:note))
    :is_filled(_) => :is_filled(:column(:note))
    :among(left, values) if left.is_quoted() =>
      Condition.among(:column(:note), values).mended(entries)
    :among(left, values) => {
      :among(left, values.filter(value => equals(left, value).selects(entries) is not none))
    }
    :not_among(left, values) => :negated(Condition.among(left, values).mended(entries))
    :negated(part) => :negated(part.mended(entries))
    :both(a, b) => :both(a.mended(entries), b.mended(entries))
    :either(a, b) => :either(a.mended(entries), b.mended(entries))
    :constant(_) => self
  }
}

// A log that has every cell of every column.
pub fn varied_entries() -> List<Entry> {
  List.filled_by(Cell.all.size, row => {
    var choices = [u8(row); 11]

    // Columns with the same cells would otherwise always be equal.
    for column in [Column.paid, :appealed] { choices[Int(column)] = u8(row + row / 3) }

    // Cells that mean the same are at most one place apart, so this pairs some of them.
    choices[Int(Column.remark)] = u8(row + row % 2)
    Entry { choices }
  })
}
