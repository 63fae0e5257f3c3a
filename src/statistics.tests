fn summary_of(values: [Days]) -> Summary { summarize(values) else panic("there are values") }

fn one_through(count: Days) -> List<Days> {
  var values = List<Days>()
  for value in reverse 1..=count { values.push(value) }
  values
}

expect summarize([]) is none
expect summary_of([7]) == Summary { median: 7, average: 7, lowest: 7, highest: 7, percentile_90: 7 }

expect summary_of([9, 0, 4])
  == Summary { median: 4, average: 4.33, lowest: 0, highest: 9, percentile_90: 9 }

test "the median of an even count is the mean of the two middle values" {
  expect summary_of([100, 2, 1, 5]).median == 3.5
  expect summary_of([3, 3, 3, 8]).median == 3
}

test "the average rounds a half up" { expect summary_of([1, 0, 0, 0, 0, 0, 0, 0]).average == 0.13 }

test "the 90th percentile is at the nearest rank" {
  expect summary_of(one_through(9)).percentile_90 == 9
  expect summary_of(one_through(10)).percentile_90 == 9
  expect summary_of(one_through(11)).percentile_90 == 10
  expect summary_of(one_through(100)).percentile_90 == 90
  expect summary_of([1, 1000]).percentile_90 == 1000
}
