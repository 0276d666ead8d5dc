import ./helpers { accepted }

// A whole train of 1,500-byte probes that came in order, with these gaps in nanoseconds.
fn with_gaps(gaps: [Int]) -> List<Arrival> {
  List.filled_by(gaps.size + 1, at => Arrival {
    sequence: u16(at),
    count: u16(gaps.size + 1),
    size: 1500,
    time: 1_000_000 + gaps[..at].sum(),
  })
}

// What came of a train of four probes, evenly spaced.
fn with_sequences(sequences: [u16]) -> List<Arrival> {
  List.filled_by(sequences.size, at => Arrival {
    sequence: sequences[at],
    count: 4,
    size: 1500,
    time: 12_000 * at,
  })
}

test estimate {
  1500, 2, 12_000             => 1_000_000_000
  1500, 11, 1_200_000         => 100_000_000
  1000, 2, 3_000_000          => 2_666_666
  65_535, 1024, 1             => 536_338_440_000_000_000
  65_535, 1024, 1_000_000_000 => 536_338_440
}

test "only a train whose probes all came once and in order is accepted" {
  expect judge(with_sequences([0, 1, 2, 3]), 3) == accepted(1_000_000_000, spread_ns: 36_000)
  expect judge(with_sequences([0, 2, 1, 3]), 3) == :rejected(:reordered)
  expect judge(with_sequences([3, 2, 1, 0]), 3) == :rejected(:reordered)
  expect judge(with_sequences([0, 1, 1, 2]), 3) == :rejected(:duplicated)
  expect judge(with_sequences([1, 2, 3]), 3) == :rejected(:lost)
  expect judge(with_sequences([0, 1, 3]), 3) == :rejected(:lost)
  expect judge(with_sequences([0, 1, 2]), 3) == :rejected(:lost)
  expect judge(with_sequences([2, 0]), 3) == :rejected(:lost)
  expect judge(with_sequences([0]), 3) == :rejected(:lost)
}

test "probes have to agree on their size and count" {
  var arrivals = with_sequences([0, 1, 2, 3])
  at = each(0..4)
  arrivals[at] = each(Arrival { ..arrivals[at], size: 1499 }, Arrival { ..arrivals[at], count: 5 })
  expect judge(arrivals, 3) == :rejected(:mismatched)
}

// Each fault spoils a different part of a train of twelve, so any of them can be combined.
fn with_faults(faults: [Reason]) -> List<Arrival> {
  var gaps = List.filled(11, 1000)
  if faults.has(:untimed) { gaps[8] = -1 }
  if faults.has(:outlier_gap) { gaps[9] = 9000 }
  var arrivals = with_gaps(gaps)
  if faults.has(:mismatched) { arrivals[11].size = 1499 }
  if faults.has(:duplicated) { arrivals[6].sequence = 5 }
  if faults.has(:reordered) {
    arrivals[1].sequence = 2
    arrivals[2].sequence = 1
  }

  if faults.has(:lost) { arrivals.remove(4) }
  arrivals
}

test "a train with any mix of faults is counted under the first in README.md's table" {
  table_order: List<Reason> = [:mismatched, :duplicated, :lost, :reordered, :untimed, :outlier_gap]
  faults = table_order.filter(_ => each(false, true))
  expected: Verdict = if faults.first() is some(reason) {
    :rejected(reason)
  } else {
    accepted(12_000_000_000, spread_ns: 11_000)
  }

  expect judge(with_faults(faults), 3) == expected
}

test "a gap may reach the multiple of the median gap, but not pass it" {
  expect judge(with_gaps([1000, 2500, 1000]), 2.5) == accepted(8_000_000_000, spread_ns: 4500)
  expect judge(with_gaps([1000, 2501, 1000]), 2.5) == :rejected(:outlier_gap)
  expect judge(with_gaps([1000, 1, 1000]), 1) is :accepted(_)
}

test "a long gap can't hide in a short train, or among gaps of nothing" {
  expect judge(with_gaps([1000, 9000]), 3) == :rejected(:outlier_gap)
  expect judge(with_gaps([0, 0, 1000]), 1000) == :rejected(:outlier_gap)
}

test "a clock that stands still or steps gives no estimate" {
  expect judge(with_gaps([0, 0]), 3) == :rejected(:untimed)
  expect judge(with_gaps([1000, -1, 1000]), 3) == :rejected(:untimed)
  expect judge(with_gaps([1000, 1 << 62, 1000]), 3) == :rejected(:outlier_gap)
}

test "a spread of over a second is estimated too" {
  expect judge(with_gaps([2_000_000_000]), 3) == accepted(6000, spread_ns: 2_000_000_000)
}

test "an even train measures the link that spaced it" (gap: u32, count: ProbeCount) {
  verdict = judge(with_gaps(List.filled(count - 1, Int(gap))), 1)
  expect verdict
    == if gap == 0 {
      :rejected(:untimed)
    } else {
      accepted(12_000_000_000_000 / gap, spread_ns: Int(gap) * (count - 1))
    }
}
