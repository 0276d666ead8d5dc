// The accepted trains that a figure is taken from. They leave in the order that they came.
import ./median
import ./train { BitsPerSecond, Measurement }

// A number of trains that a window may have to hold.
pub type TrainCount = Int where 1 <= it <= 100_000

pub type Window {
  // Oldest first.
  measurements: Deque<Measurement> = Deque(),

  // Their estimates in ascending order, so that neither a train nor a query needs a sort.
  ascending: List<Int> = [],

  // How many of them are coarse.
  pub readonly coarse: Size = 0,
}
  claim @ascending.is_sorted() and is_permutation(@ascending, estimates_of(@measurements.items()))
  claim @coarse == @measurements.items().count(measurement => measurement.spread_ns < 100_000)

pub spec fn estimates_of(measurements: [Measurement]) -> [Int] {
  measurements.map(measurement => Int(measurement.estimate))
}

pub spec fn Window.trains(self) -> [Measurement] { @measurements.items() }

pub fn Window.new() -> Window {
  claim result.trains().is_empty()

  Window {}
}

pub fn Window.size(self) -> Size { @measurements.size }

pub fn Window.median(self) -> BitsPerSecond {
  require @size() > 0
  claim median.is_median(result, estimates_of(@trains())) and estimates_of(@trains()).has(result)

  median.of_sorted(@ascending)
}

pub fn Window.push(edit self, measurement: Measurement) {
  claim @trains() == (old self).trains() + [measurement]

  @measurements.push_back(measurement)
  insert_sorted(edit @ascending, measurement.estimate)
  if measurement.is_coarse() { @coarse += 1 }
}

pub fn Window.drop_oldest(edit self) {
  require @size() > 0
  claim @trains() == (old self).trains()[1..]

  oldest = @measurements.pop_front() else panic("the window has a train")
  prove estimates_of((old @measurements).items())
    == [Int(oldest.estimate)] + estimates_of(@measurements.items())
  remove_sorted(edit @ascending, oldest.estimate)
  if oldest.is_coarse() { @coarse -= 1 }
}

fn insert_sorted(edit values: List<Int>, value: Int) {
  proved require values.is_sorted()
  claim values.is_sorted() and is_permutation(values, old values + [value])

  values.insert(values.partition_point(each => each < value), value)
}

fn remove_sorted(edit values: List<Int>, value: Int) {
  proved require values.is_sorted() and values.has(value)
  claim values.is_sorted() and is_permutation(values + [value], old values)

  values.remove(values.partition_point(each => each < value))
}
