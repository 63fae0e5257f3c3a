import ./helpers { mistake_in }

test "filters keep their order, and a condition may have a colon" {
  saved = parse("# Saved\n\nZoning : note = 'a: b'\r\nAll requests: true")
  expect saved.map(filter => "{filter.line} {filter.name}") == ["3 Zoning", "4 All requests"]
  expect saved[0].condition == filters.compare("note", :equal, :text("a: b"))
}

test "a line that isn't a filter is refused" {
  expect mistake_in("not referred_in", parse) == "1: expected NAME: CONDITION"
  expect mistake_in(": true", parse) == "1: the filter has no name"
  expect mistake_in("A: true\nA: false", parse)
    == `2: filter "A": an earlier filter has the same name`
  expect mistake_in("\nA: fee == 1", parse) == `2: filter "A": expected one = and not two at byte 5`
  expect mistake_in("A: null = closed", parse) == `1: filter "A": null can only come after = or !=`
  expect mistake_in("# none", parse)
    == "1: there are no filters. To select every request, write All: true"
}

test "a no-break space doesn't make a comment a filter, or one name two" {
  expect parse("\u{a0}# Old: true\n\u{a0}\nA:\u{a0}true").map(filter => filter.name) == ["A"]
  expect mistake_in("A: true\nA\u{a0}: false", parse)
    == `2: filter "A": an earlier filter has the same name`
}

test "a CR by itself can't hide a filter in a comment" {
  expect mistake_in("A: true\n# Next\rB: true", parse)
    == "2: a line ends with CR, and not with LF or CR LF"
}
