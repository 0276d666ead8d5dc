import ./helpers { key, probe }

const gigabit: Verdict = :accepted(1_000_000_000)

fn new_trains() -> Trains { Trains.new(gap_multiple: 3, timeout: 5s) }

fn ended(train: TrainKey, verdict: Verdict) -> Outcome { :ended(Judgment { train, verdict }) }

test "trains that overlap are told apart by their id and their sender" {
  var trains = new_trains()
  now = Clock.monotonic()
  keys = [
    key(1),
    key(2),
    key(1, from: "192.0.2.1:4001"),
    key(1, from: "192.0.2.2:4000"),
    key(1, from: "[2001:db8::1]:4000"),
    key(1, from: "[2001:db8::2]:4000"),
    key(1, from: "[2001:db9::1]:4000"),
  ]

  for train in keys { expect trains.add(probe(train, 0, 2), now) == :waiting }
  expect trains.open_count() == keys.size
  for train in keys {
    expect trains.add(probe(train, 1, 2), now) == ended(train, gigabit)
  }

  expect trains.open_count() == 0 and trains.next_deadline() is none
}

test "a hole that's filled makes a train reordered, and one that isn't makes it lost" {
  var trains = new_trains()
  start = Clock.monotonic()
  for train in [key(1), key(2)] {
    for sequence in [u16(0), 2] {
      expect trains.add(probe(train, sequence, 3), start) == :waiting
    }
  }

  expect trains.add(probe(key(1), 1, 3), start + 4s) == ended(key(1), :rejected(:reordered))
  expect trains.expire_one(start + 5s - 1us) is none
  expect trains.expire_one(start + 5s) == Judgment { train: key(2), verdict: :rejected(:lost) }
  expect trains.expire_one(start + 5s) is none
}

test "a train's time runs from its first probe, and the oldest expires first" {
  var trains = new_trains()
  start = Clock.monotonic()
  for id in 0..4 { _ = trains.add(probe(key(id), 0, 3), start + 1s * id) }
  for sequence in [u16(1), 2] { _ = trains.add(probe(key(0), sequence, 3), start + 4s) }
  _ = trains.add(probe(key(1), 1, 3), start + 4s)
  for id in 1..4 {
    expect trains.next_deadline() == start + 5s + 1s * id
    expect trains.expire_one(start + 1h)?.train == key(id)
  }
}

test "a judged train's id can be used again only after a minute" {
  var trains = new_trains()
  start = Clock.monotonic()
  _ = trains.add(probe(key(1), 0, 2), start)
  expect trains.add(probe(key(1), 1, 2), start) == ended(key(1), gigabit)
  expect trains.add(probe(key(1), 1, 2), start + 1m - 1us) == :late
  expect trains.add(probe(key(1), 0, 2), start + 1m) == :waiting
  expect trains.add(probe(key(1), 1, 2), start + 1m) == ended(key(1), gigabit)
}

test "a table full of unfinished trains makes room for a new one" {
  var trains = new_trains()
  now = Clock.monotonic()
  for id in 0..4096 { expect trains.add(probe(key(id), 0, 2), now) == :waiting }
  expect trains.add(probe(key(9999), 0, 2), now) == ended(key(0), :rejected(:crowded_out))
  expect trains.open_count() == 4096
  expect trains.add(probe(key(0), 1, 2), now) == :late
  expect trains.add(probe(key(9999), 1, 2), now) == ended(key(9999), gigabit)
}

type Small = u16 where it < 3
data Step { id: Small, sequence: Small, after_seconds: Small }
type Steps = List<Step> where it.size <= 25  // They take less than a minute in all.

test "each train is judged once, however its probes come" (steps: Steps) {
  var trains = new_trains(), now = Clock.monotonic(), judged = List<u64>()
  for step in steps {
    now += 1s * step.after_seconds
    while trains.expire_one(now) is some(judgment) { judged.push(judgment.train.id) }
    outcome = trains.add(probe(key(step.id), step.sequence, 3), now)
    expect (outcome is :late) == judged.has(step.id)
    if outcome is :ended(judgment) { judged.push(judgment.train.id) }
  }

  while trains.expire_one(now + 5s) is some(judgment) { judged.push(judgment.train.id) }
  expect judged.sorted() == Set.of(steps.map(step => u64(step.id))).keys().sorted()
  expect trains.open_count() == 0
}
