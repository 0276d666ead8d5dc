import sim
import ./helpers { accepted, key, probe, site }

const gigabit = accepted(1_000_000_000, spread_ns: 12_000)

fn new_trains() -> Trains { Trains.new(gap_multiple: 3, timeout: 5s) }

fn ended(train: TrainKey, verdict: Verdict) -> Outcome { :ended(Judgment { train, verdict }) }

test "trains that overlap are told apart by their id and their sender" {
  var trains = new_trains()
  now = Clock.monotonic()
  keys = [
    key(1),
    key(2),
    key(1, from: "192.0.2.1:4001"),
    key(1, from: "192.0.2.2:4000"),
    key(1, from: "[2001:db8::1]:4000"),
    key(1, from: "[2001:db8::2]:4000"),
    key(1, from: "[2001:db9::1]:4000"),
  ]

  for train in keys { expect trains.add(probe(train, 0, 2), now) == :waiting }
  expect trains.open_count() == keys.size
  expect trains.open_count_of(site("192.0.2.1")) == 3
  expect trains.open_count_of(site("2001:db8::1")) == 1
  for train in keys {
    expect trains.add(probe(train, 1, 2), now) == ended(train, gigabit)
  }

  expect trains.open_count() == 0 and trains.next_deadline() is none
  expect trains.open_by_site.is_empty()
}

test "a hole that's filled makes a train reordered, and one that isn't makes it lost" {
  var trains = new_trains()
  start = Clock.monotonic()
  for train in [key(1), key(2)] {
    for sequence in [u16(0), 2] {
      expect trains.add(probe(train, sequence, 3), start) == :waiting
    }
  }

  expect trains.add(probe(key(1), 1, 3), start + 4s) == ended(key(1), :rejected(:reordered))
  expect trains.expire_one(start + 5s - 1us) is none
  expect trains.expire_one(start + 5s) == Judgment { train: key(2), verdict: :rejected(:lost) }
  expect trains.expire_one(start + 5s) is none
}

test "a train's time runs from its first probe, and the oldest expires first" {
  var trains = new_trains()
  start = Clock.monotonic()
  for id in 0..4 { _ = trains.add(probe(key(id), 0, 3), start + 1s * id) }
  for sequence in [u16(1), 2] { _ = trains.add(probe(key(0), sequence, 3), start + 4s) }
  _ = trains.add(probe(key(1), 1, 3), start + 4s)
  for id in 1..4 {
    expect trains.next_deadline() == start + 5s + 1s * id
    expect trains.expire_one(start + 1h)?.train == key(id)
  }
}

test "a judged train's id can be used again only after a minute" {
  var trains = new_trains()
  start = Clock.monotonic()
  _ = trains.add(probe(key(1), 0, 2), start)
  expect trains.add(probe(key(1), 1, 2), start) == ended(key(1), gigabit)
  expect trains.add(probe(key(1), 1, 2), start + 1m - 1us) == :late
  expect trains.add(probe(key(1), 0, 2), start + 1m) == :waiting
  expect trains.add(probe(key(1), 1, 2), start + 1m) == ended(key(1), gigabit)
}

test "a table full of unfinished trains makes room for a new one" {
  var trains = new_trains()
  now = Clock.monotonic()
  for id in 0..4096 { expect trains.add(probe(key(id), 0, 2), now) == :waiting }
  expect trains.add(probe(key(9999), 0, 2), now) == ended(key(0), :rejected(:crowded_out))
  expect trains.open_count() == 4096
  expect trains.add(probe(key(0), 1, 2), now) == :late
  expect trains.add(probe(key(9999), 1, 2), now) == ended(key(9999), gigabit)
}

fn add_whole(edit trains: Trains, id: Int, now: MonotonicTime) {
  expect trains.add(probe(key(id), 0, 2), now) == :waiting
  expect trains.add(probe(key(id), 1, 2), now) == ended(key(id), gigabit)
}

test "a judged train is remembered until 65,536 more have been judged" {
  set_time_limit(120s)
  (timeout, pause) = each((5s, 0s), (1h, 59m))
  var trains = Trains.new(gap_multiple: 3, timeout), now = Clock.monotonic()
  for id in 0..=65_535 { add_whole(edit trains, id, now) }
  now += pause

  // This copy doesn't renew the train's place, or it wouldn't be the next to be forgotten.
  expect trains.add(probe(key(0), 1, 2), now) == :late
  add_whole(edit trains, 65_536, now)
  expect trains.add(probe(key(1), 1, 2), now) == :late
  expect trains.add(probe(key(65_536), 1, 2), now) == :late
  add_whole(edit trains, 0, now)
}

type Small = u16 where it < 3
data Step { id: Small, sequence: Small, after_seconds: Small }
type Steps = List<Step> where it.size <= 25  // They take less than a minute in all.

test "each train is judged once, however its probes come" (steps: Steps) {
  var trains = new_trains(), now = Clock.monotonic(), judged = List<u64>()
  for step in steps {
    now += 1s * step.after_seconds
    while trains.expire_one(now) is some(judgment) { judged.push(judgment.train.id) }
    outcome = trains.add(probe(key(step.id), step.sequence, 3), now)
    expect (outcome is :late) == judged.has(step.id)
    if outcome is :ended(judgment) { judged.push(judgment.train.id) }
  }

  while trains.expire_one(now + 5s) is some(judgment) { judged.push(judgment.train.id) }
  expect judged.sorted() == Set.of(steps.map(step => u64(step.id))).keys().sorted()
  expect trains.open_count() == 0
}

type Timeout = Duration where 0s < it <= 24h * 365

test "no train is counted again within its timeout, whatever the timeout" (timeout: Timeout) {
  var trains = Trains.new(gap_multiple: 3, timeout), now = Clock.monotonic()
  var counted_at = Map<TrainKey, MonotonicTime>()
  for _ in 0..100 {
    now += sim.one_of([0s, timeout / 7, timeout / 2, timeout - 1us])
    var judgments = List<Judgment>()
    while trains.expire_one(now) is some(judgment) { judgments.push(judgment) }
    if trains.add(probe(key(Sim.below(3)), u16(Sim.below(2)), 2), now) is :ended(judgment) {
      judgments.push(judgment)
    }

    for judgment in judgments {
      if counted_at.get(judgment.train) is some(earlier) { expect now - earlier >= timeout }
      counted_at[judgment.train] = now
    }
  }
}

// A slow version of the rules in README.md.
data ModelTrain { key: TrainKey, began: MonotonicTime, arrivals: List<Arrival> }

data Model {
  limits: Limits,
  timeout: Duration,
  open: List<ModelTrain> = [],  // In the order that they began.
  judged: List<(TrainKey, MonotonicTime)> = [],
}

fn Model.end(edit self, at: Int, now: MonotonicTime) -> Judgment {
  over = @open.remove(at)
  @judged.push((over.key, now))
  Judgment { train: over.key, verdict: train.judge(over.arrivals, 1.5) }
}

fn Model.expire_one(edit self, now: MonotonicTime) -> Judgment? {
  @end(try @open.find_where(each => now - each.began >= @timeout), now)
}

fn Model.add(edit self, probe: Probe, now: MonotonicTime) -> Outcome {
  if @open.find_where(each => each.key == probe.train) is some(at) {
    @open[at].arrivals.push(probe.arrival)
    is_whole = @open[at].arrivals.size == @open[at].arrivals[0].count
    return if is_whole { :ended(@end(at, now)) } else { :waiting }
  }

  latest = @judged.last_items(@limits.remembered)
  if latest.any(((train, time)) => train == probe.train and now - time < max(1m, @timeout)) {
    return :late
  }

  @open.push(ModelTrain { key: probe.train, began: now, arrivals: [probe.arrival] })
  if @open.size <= @limits.open { return :waiting }
  ended(@end(0, now).train, :rejected(:crowded_out))
}

// Draws a probe from six trains. It's most often the one that its train needs next, so that some
// trains are accepted.
fn Model.draw_probe(self, time: Int) -> Probe {
  from = sim.one_of(["192.0.2.1:4000", "192.0.2.1:4001", "192.0.2.2:4000"])
  train = key(Sim.below(2), from)
  arrivals = @open.first_where(each => each.key == train)?.arrivals else []
  is_regular = Sim.below(6) > 0
  count = if is_regular and arrivals.first() is some(first) {
    first.count
  } else {
    u16(2 + Sim.below(3))
  }

  sequence = u16(if is_regular { arrivals.size } else { Sim.below(count) })
  size = u16(if Sim.below(20) > 0 { 1500 } else { 1499 })
  Probe { train, arrival: Arrival { sequence, count, size, time } }
}

type SmallLimit = Int where 1 <= it <= 6

test "grouping agrees with a plain list, through full tables and long pauses" (
  open: SmallLimit,
  remembered: SmallLimit,
) {
  limits = Limits { open, remembered }
  timeout = each(5s, 1m, 2m)
  var trains = Trains.new(gap_multiple: 1.5, timeout, limits), model = Model { limits, timeout }
  var now = Clock.monotonic()
  for step in 0..200 {
    if Sim.below(8) == 0 {
      now += sim.one_of([1us, 1s, 4s, timeout - 1us, timeout, 55s, 1m - 1us, 1m])
    }

    while model.expire_one(now) is some(judgment) { expect trains.expire_one(now) == judgment }
    expect trains.expire_one(now) is none
    next = model.draw_probe(time: 12_000 * step)
    expect trains.add(next, now) == model.add(next, now)
    expect trains.open_count() == model.open.size
    for address in [site("192.0.2.1"), site("192.0.2.2")] {
      expect trains.open_count_of(address)
        == model.open.count(each => each.key.sender.address == address)
    }

    expect trains.next_deadline() == model.open.first().map(oldest => oldest.began + timeout)
  }
}
