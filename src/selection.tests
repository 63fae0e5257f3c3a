import ./filter_model { Condition, Entry }
import ./helpers { unseen }
import ./saved_filters

pub const log_text = """
  id,component,referred_in,fee,paid,code,due,received,closed,track,tolled
  a,licensing,no,9,9.00,007,2026-01-20,2026-01-05,2026-01-09,simple,
  b,licensing,TRUE,25.50,100,7,2026-02-20,2026-02-02,2026-03-02,complex,
  c,Field Office,,,,x,,2026-03-02,,simple,2026-03-04..
  d,,Yes,100,25,,2026-04-20,2026-04-01,,expedited,
  """

// Reads the condition as the command does, and returns the positions of the rows that it selects.
pub fn select_by(condition: Str, log: RequestLog) -> List<Size> {
  select(saved_filters.parse("A: {condition}")[0].condition, log)
}

// Returns the ids of the requests that the filter selects, or why it can't be used.
pub fn selected_by(filter: Str) -> Text {
  log = request_log.parse(log_text)
  positions = select_by(filter, log) catch Refusal(e) { return e.message }
  positions.map(at => log.rows[at].cells[0]).join("")
}

test "the spec's filter" {
  expect selected_by("component = 'licensing' and not referred_in") == "a"
}

test "a column is read as the kind of value that it's compared with" {
  expect selected_by("fee > 10") == "bd"
  expect selected_by("25.5 = fee") == "b"
  expect selected_by("fee in (9, '100')") == "ad"
  expect selected_by("code = '007'") == "a"
  expect selected_by("referred_in") == "bd"
  expect selected_by("due >= 2026-02-20") == "bd"
  expect selected_by("received starts_with '2026-0' and component contains 'OFFICE'") == "c"
  expect selected_by("track not in ('simple', 'complex') or code in ()") == "d"
}

test "a blank cell is null" {
  expect selected_by("closed = null") == "cd"
  expect selected_by("tolled != null") == "c"
  expect selected_by("not referred_in") == "ac"
  expect selected_by("component != 'licensing'") == "cd"
  expect selected_by("fee < 1000") == "abd"
}

test "a no-break space around a cell doesn't hide its request from a filter" {
  log = request_log.parse(
    "component,received,closed,track,tolled\n"
      + "licensing\u{a0},2026-01-05,,simple,\n\u{a0},2026-01-05,,simple,\n"
  )
  expect select_by("component = 'licensing'", log) == [0]
  expect select_by("component = null", log) == [1]
}

test "an unseen character stays in the middle of a cell or a name, and in quoted text" {
  c = each(unseen.char_list())
  log = request_log.parse(
    "ab,a{c}b,received,closed,track,tolled\n"
      + "xy,x{c}y,2026-01-05,,simple,\nx{c}y,x' y,2026-01-05,,simple,\n"
  )

  cases: List<(Text, List<Size>)> = [
    ("ab = 'xy'", [0]),
    ("ab = 'x{c}y'", [1]),
    ("a{c}b = 'x{c}y'", [0]),
    ("`a{c}b` = 'x{c}y'", [0]),
    ("ab in ('xy{c}', \"{c}xy\")", []),
    ("a{c}b = 'x\\'{c}y'", []),
  ]

  for (condition, positions) in cases {
    saved = saved_filters.parse("A{c}B: {condition}")
    expect (saved[0].name, select(saved[0].condition, log)) == ("A{c}B", positions)
  }
}

test "two columns are compared as what they hold" {
  expect selected_by("closed > due") == "b"
  expect selected_by("fee = paid") == "a"
  expect selected_by("fee < paid") == "b"
  expect selected_by("code != id") == "abcd"
  expect selected_by("code < fee") == `code is "x" on line 4 of the log, which isn't a number`
  expect selected_by("due < code")
    == `code is "007" on line 2 of the log, which isn't a date (YYYY-MM-DD)`
}

test "two columns are equal or not by each row's own cells" {
  equal: List<Str> = ["9,9.00", "1e3,1000", "-0,0", "yes,TRUE", "No,false", "n/a,n/a"]
  unequal: List<Str> = ["9,10", "yes,no", "1,yes", "n/a,N/A", "9,n/a", "0,", ",no", ","]
  rows = (equal + unequal).map(cells => "{cells},2026-01-05,,simple,\n")
  log = request_log.parse("fee,paid,received,closed,track,tolled\n" + rows.join(""))
  expect select_by("fee = paid", log) == [0, 1, 2, 3, 4, 5]
  expect select_by("paid != fee", log) == [6, 7, 8, 9, 10, 11, 12, 13]
}

test "a column that's tested for equality with received or closed has to hold dates" {
  expect selected_by(each("code = received", "closed != code"))
    == `code is "007" on line 2 of the log, which isn't a date (YYYY-MM-DD)`
}

test "a list selects what comparing with each of its values does" (choices: List<u8>) {
  (column, literals) = each(
    ("fee", "9 9.0 25.5 2.55e1 100 -1 1e30 '9' '25.5' '100' ''"),
    ("fee", "9 9.0 25.5 2.55e1 100 -1 1e30 '9' '25.5' '100'"),
    ("track", "'simple' 'complex' 'expedited' 'Simple' ''"),
    ("due", "2026-01-20 2026-02-20T00:00:00Z 2026-04-20T00:00:01Z 2026-04-19 '2026-04-20'"),
    ("referred_in", "true false 'no' 'yes' 'Yes'"),
    ("code", "'007' '7' 'x' 'X' 7"),
    ("closed", "2026-01-09 2026-03-02 2026-03-03 '2026-01-09'"),
    ("9", "9 9.0 10 '9'"),
  )

  pool = literals.words().list()
  values = ([u8(0)] + choices).map(choice => pool[Int(choice) % pool.size])
  expect selected_by("{column} in ({values.join(", ")})")
    == selected_by(values.map(value => "{column} = {value}").join(" or "))
}

test "a filter may be nested as deeply as it can be parsed" {
  expect selected_by("not ".repeat(98) + "fee in (9, 100)") == "ad"
  expect selected_by("(false or true and ".repeat(99) + "fee in (9, 100)" + ")".repeat(99)) == "ad"
}

fn expect_model_answers(conditions: [Condition], entries: [Entry]) {
  log = request_log.parse(filter_model.log_text(entries))
  for condition in conditions {
    source = condition.source()
    selected: List<Int>? = select_by(source, log).map(at => Int(at)) catch Refusal(_) { none }
    expect (source, selected) == (source, condition.selects(entries))
  }
}

test "every comparison of two columns or values agrees with the model" {
  operator = each(filter_model.Operator.all)
  operands = filter_model.all_operands()
  comparisons = operands.flat_map(left => {
    operands.map(right => Condition.compare(filter_model.Comparison { left, operator, right }))
  })

  // In a log of one row, `note` holds a single kind, and a column may be all blank.
  entries = filter_model.varied_entries()
  expect_model_answers(comparisons, entries)
  expect_model_answers(comparisons, [])
  for entry in entries { expect_model_answers(comparisons, [entry]) }
}

test "a drawn filter selects what the model does, or both refuse it" (
  condition: Condition,
  entries: List<Entry>,
) {
  expect_model_answers([condition, condition.mended(entries)], entries)
}

// Each year's report offers the filters other rows. If those had a say, the backlog could jump
// between years. The model only supplies the inputs here.
test "a row gets the same answer by itself as among any others" (
  drawn: Condition,
  others: List<Entry>,
) {
  entries = filter_model.varied_entries() + others
  log = request_log.parse(filter_model.log_text(entries))
  for source in [drawn.mended(entries).source(), "note = remark", "fee != note", "fee < paid"] {
    selected = select_by(source, log)
    for at, row in log.rows {
      alone = select_by(source, RequestLog { columns: log.columns, rows: [row] })
      expect (source, alone.has(0)) == (source, selected.has(at))
    }
  }
}

// A drawn condition is seldom deep, and a drawn log is often short.
test "a filter of many parts selects what the model does" (parts: List<(Condition, Bool)>) {
  entries = filter_model.varied_entries()
  var whole = Condition.says_yes(:appealed)
  for (drawn, is_needed) in parts.first_items(12) {
    part = drawn.mended(entries)
    whole = if is_needed { :both(part, whole) } else { :either(whole, part) }
    expect whole.selects(entries) is not none
    expect_model_answers([whole, :negated(whole)], entries)
  }
}
