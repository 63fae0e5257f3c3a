// The figures that the report gives for one group of requests.

// No two dates are further apart than this.
pub type Days = Int where 0 <= it <= 3_652_424

pub type Tenths = Decimal(1)
pub type Hundredths = Decimal(2)

pub data Summary {
  median: Tenths,
  average: Hundredths,
  lowest: Days,
  highest: Days,
  percentile_90: Days,
}

// True if `value` would be at `rank`, counted from 1, once the values were sorted.
spec fn has_rank(values: [Days], value: Int, rank: Int) -> Bool {
  values.count(other => other < value) < rank <= values.count(other => other <= value)
}

// An odd count has one middle value, which is then both `low` and `high`.
spec fn is_median(values: [Days], median: Tenths) -> Bool {
  any low in values {
    any high in values {
      has_rank(values, low, (values.size + 1) / 2)
        and has_rank(values, high, values.size / 2 + 1)
        and 2 * median.units == 10 * (low + high)
    }
  }
}

// The mean to the nearest hundredth, where a half rounds up.
spec fn is_average(values: [Days], average: Hundredths) -> Bool {
  (2 * average.units - 1) * values.size
    <= 200 * values.sum()
    < (2 * average.units + 1) * values.size
}

// The least of the values that at least 90% of them don't exceed.
spec fn is_percentile_90(values: [Days], value: Days) -> Bool {
  values.has(value)
    and 100 * values.count(other => other <= value) >= 90 * values.size
    and 100 * values.count(other => other < value) < 90 * values.size
}

pub spec fn Summary.describes(self, values: [Days]) -> Bool {
  is_median(values, @median)
    and is_average(values, @average)
    and is_percentile_90(values, @percentile_90)
    and values.has(@lowest)
    and values.has(@highest)
    and every value in values { @lowest <= value <= @highest }
}

// Returns none if there are no values.
pub fn summarize(values: [Days]) -> Summary? {
  claim (result is none) == values.is_empty()
  claim if result is some(summary) { summary.describes(values) }

  // The figures never contradict each other.
  claim if result is some(summary) {
    10 * summary.lowest <= summary.median.units <= 10 * summary.percentile_90
      and summary.percentile_90 <= summary.highest
  }

  if values.is_empty() { return none }
  count = values.size
  sorted = values.sorted()
  low_middle = (count - 1) / 2
  high_middle = count / 2
  nearest_rank = (9 * count).ceil_div(10)
  proof sorting_ranks(values, sorted, low_middle)
  proof sorting_ranks(values, sorted, high_middle)
  proof sorting_ranks(values, sorted, nearest_rank - 1)
  Summary {
    median: Tenths.units(5 * (sorted[low_middle] + sorted[high_middle])),
    average: Hundredths.from_ratio(values.sum(), count, :half_up)
      else panic("an average is no higher than the highest value"),
    lowest: sorted[0],
    highest: sorted[count - 1],
    percentile_90: sorted[nearest_rank - 1],
  }
}

proof fn sorting_ranks(values: [Days], sorted: [Days], at: Int) {
  require is_permutation(sorted, values), sorted.sorted((a, b) => a < b), 0 <= at < sorted.size
  claim values.has(sorted[at]) and has_rank(values, sorted[at], at + 1)
}
