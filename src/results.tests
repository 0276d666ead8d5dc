import sim
import ./helpers { accepted }

fn figures(take results: Results, verdicts: [Verdict]) -> List<BitsPerSecond?> {
  var seen = List<BitsPerSecond?>()
  for verdict in verdicts {
    results.record(verdict)
    seen.push(results.figure())
  }

  seen
}

test "rejected trains don't count toward the minimum, or move the figure" {
  expect figures(Results.new(min_trains: 2, window_size: 10), [
    accepted(50),
    :rejected(:lost),
    accepted(70),
    :rejected(:reordered),
    accepted(60),
  ]) == [none, none, 50, 50, 60]
}

test "one wild estimate doesn't move the figure" {
  expect figures(Results.new(min_trains: 3, window_size: 10), [
    accepted(100),
    accepted(100),
    accepted(9_000_000),
    accepted(1),
  ]) == [none, none, 100, 100]
}

test "the figure follows a path that has changed" {
  expect figures(Results.new(min_trains: 1, window_size: 3), [
    accepted(10),
    accepted(10),
    accepted(10),
    accepted(90),
    accepted(90),
  ]) == [10, 10, 10, 10, 90]
}

type SmallCount = Int where 1 <= it <= 5

// Generated spreads are seldom close to 100 microseconds, so this moves some of them there.
fn near_the_threshold(verdict: Verdict) -> Verdict {
  :accepted(measurement) = verdict else return verdict
  accepted(measurement.estimate, sim.one_of([measurement.spread_ns, 99_999, 100_000]))
}

test "the results agree with a plain list" (
  verdicts: List<Verdict>,
  min_trains: SmallCount,
  window_size: SmallCount,
) {
  var results = Results.new(min_trains, window_size), estimates = List<Int>(), spreads = List<Int>()
  for verdict in verdicts.map(near_the_threshold) {
    results.record(verdict)
    if verdict is :accepted(measurement) {
      estimates.push(measurement.estimate)
      spreads.push(measurement.spread_ns)
    }

    expect results.coarse() == spreads.last_items(window_size).count(spread => spread < 100_000)
    if estimates.size < min_trains {
      expect results.figure() is none
    } else {
      latest = estimates.last_items(window_size).sorted()
      expect results.figure() == latest[latest.size.ceil_div(2) - 1]
    }
  }

  expect results.accepted == estimates.size
  for reason in Reason.all {
    expect results.rejected_for(reason) == verdicts.count(each => each == :rejected(reason))
  }
}
