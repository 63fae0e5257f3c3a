test "one limit is every track's, and three are in the tracks' order" {
  expect Limits.read("20") == Limits { simple: 20, complex: 20, expedited: 20 }
  expect Limits.read("1,9999,007") == Limits { simple: 1, complex: 9999, expedited: 7 }
}

test "limits read back as they're shown" (limits: Limits) {
  expect Limits.read("{limits}") == limits
}

test "each limit is plain digits from 1 to 9999" {
  bad = each("", "0", "10000", "+5", "-5", " 5", "5 ", "5.0", "1e1", "1_0", "ten", "\u{ff15}")
  for text in ["{bad}", "{bad},30,10", "20,{bad},10", "20,30,{bad}"] {
    expect Limits.read(text) is none
  }
}

test "there's one limit or three" {
  expect Limits.read(each("20,30", "20,30,10,5", "20,", "20,30,10,", "20;30;10")) is none
}
