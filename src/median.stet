// Medians. Of an even number of values, the median is the lower of the middle two.

// Fewer than half of the values are below the median, and at most half are above it.
pub spec fn is_median(middle: Int, values: [Int]) -> Bool {
  2 * values.count(value => value < middle) < values.size
    and 2 * values.count(value => value > middle) <= values.size
}

pub fn of_sorted(values: [Int]) -> Int {
  require not values.is_empty()
  proved require values.is_sorted()
  claim is_median(result, values) and values.has(result)

  values[(values.size - 1) / 2]
}

pub fn of(values: [Int]) -> Int {
  require not values.is_empty()
  claim is_median(result, values) and values.has(result)

  of_sorted(values.sorted())
}

test of {
  [7]             => 7
  [9, 1]          => 1
  [5, 1_000, 4]   => 5
  [4, 1, 3, 2]    => 2
  [2, 2, 9, 2, 9] => 2
}
