// The accepted trains that a figure is taken from. They leave in the order that they came.
import ./median
import ./train { BitsPerSecond, Measurement }

pub type Window {
  // Oldest first.
  latest: Deque<Measurement> = Deque(),

  // Their estimates in ascending order, so that neither a train nor a query needs a sort.
  ascending: List<Int> = [],

  // How many of them are coarse.
  pub readonly coarse: Size = 0,
}
  claim @ascending.is_sorted() and is_permutation(@ascending, estimates_of(@latest.items()))
  claim @coarse == @latest.items().count(measurement => measurement.spread_ns < 100_000)

pub spec fn estimates_of(measurements: [Measurement]) -> [Int] {
  measurements.map(measurement => Int(measurement.estimate))
}

pub spec fn Window.trains(self) -> [Measurement] { @latest.items() }

pub fn Window.new() -> Window {
  claim result.trains().is_empty()

  Window {}
}

pub fn Window.size(self) -> Size { @latest.size }

pub fn Window.median(self) -> BitsPerSecond {
  require @size() > 0
  claim median.is_median(result, estimates_of(@trains())) and estimates_of(@trains()).has(result)

  median.of_sorted(@ascending)
}

pub fn Window.push(edit self, measurement: Measurement) {
  claim @trains() == (old self).trains() + [measurement]

  @latest.push_back(measurement)
  insert_sorted(edit @ascending, measurement.estimate)
  if measurement.is_coarse() { @coarse += 1 }
}

pub fn Window.drop_oldest(edit self) {
  require @size() > 0
  claim @trains() == (old self).trains()[1..]

  oldest = @latest.pop_front() else panic("the window has a train")
  prove estimates_of((old @latest).items())
    == [Int(oldest.estimate)] + estimates_of(@latest.items())
  remove_sorted(edit @ascending, oldest.estimate)
  if oldest.is_coarse() { @coarse -= 1 }
}

fn insert_sorted(edit values: List<Int>, value: Int) {
  proved require values.is_sorted()
  claim values.is_sorted() and is_permutation(values, old values + [value])

  values.insert(values.partition_point(each => each < value), value)
}

fn remove_sorted(edit values: List<Int>, value: Int) {
  proved require values.is_sorted() and values.has(value)
  claim values.is_sorted() and is_permutation(values + [value], old values)

  values.remove(values.partition_point(each => each < value))
}
