// Judges one train from its arrivals: it gets an estimate, or a reason why it has none.
import ./median

pub const max_probes = 1024

pub type ProbeCount = u16 where 2 <= it <= max_probes
pub type BitsPerSecond = Int where it >= 0
pub type GapMultiple = Decimal(2) where it >= 1

// Nanoseconds since 1970.
pub type Timestamp = Int where it >= 0

// One of the `count` probes in a train. Its size is in bytes.
pub data Arrival { sequence: u16, count: ProbeCount, size: u16, time: Timestamp }
  where sequence < count

// If several reasons apply to a train, it gets the first.
pub type Reason =
  | mismatched   // Its probes differ in size, or in the count that they give.
  | duplicated   // A sequence number came twice.
  | lost         // A sequence number never came.
  | reordered    // They all came, in another order.
  | untimed      // The clock went backward during it, or didn't move at all.
  | outlier_gap  // A gap is beyond the multiple of its median gap.
  | crowded_out  // It was the oldest open train when there was no room for another.

// What an accepted train gave. Its spread is the time from its first arrival to its last.
pub data Measurement { estimate: BitsPerSecond, spread_ns: Int }

// Arrivals are stamped to the microsecond, so over a shorter spread a tick is more than 1% of it.
// The claims on `coarse` spell this number out, so that a slip here fails their proofs.
const min_fine_spread_ns = 100_000

// A coarse train isn't rejected, since on a fast link only the delayed trains would be left.
pub fn Measurement.is_coarse(self) -> Bool { @spread_ns < min_fine_spread_ns }

pub type Verdict = accepted(Measurement) | rejected(Reason)

// Every probe came once and in order, and they're all alike.
spec fn is_intact(arrivals: [Arrival]) -> Bool {
  every place, arrival in arrivals {
    arrival.sequence == place
      and arrival.count == arrivals.size
      and arrival.size == arrivals[0].size
  }
}

spec fn has_mismatch(arrivals: [Arrival]) -> Bool {
  any arrival in arrivals {
    arrival.size != arrivals[0].size or arrival.count != arrivals[0].count
  }
}

spec fn has_duplicate(arrivals: [Arrival]) -> Bool {
  any later in 0..arrivals.size {
    any earlier in 0..later { arrivals[earlier].sequence == arrivals[later].sequence }
  }
}

// What went wrong on the way, as the first row of README.md's table that applies.
spec fn first_delivery_fault(arrivals: [Arrival]) -> Reason? {
  if arrivals.is_empty() { return :lost }
  if has_mismatch(arrivals) { return :mismatched }
  if has_duplicate(arrivals) { return :duplicated }
  if arrivals.size < arrivals[0].count { return :lost }
  if any place, arrival in arrivals { arrival.sequence != place } { :reordered } else { none }
}

// Whether `rate` is that many bits in that many nanoseconds, rounded down.
spec fn is_rate(rate: Int, bits: Int, nanoseconds: Int) -> Bool {
  rate * nanoseconds <= bits * 1_000_000_000 < (rate + 1) * nanoseconds
}

fn estimate(packet_bytes: u16, count: ProbeCount, spread_ns: Int) -> BitsPerSecond {
  require spread_ns > 0
  claim never panics
  claim is_rate(result, 8 * packet_bytes * (count - 1), spread_ns)

  bits = 8 * Int(packet_bytes) * (count - 1)
  bits * 1_000_000_000 / spread_ns
}

fn gaps_between(arrivals: [Arrival]) -> List<Int> {
  require not arrivals.is_empty()
  claim result.size == arrivals.size - 1
  claim every at, gap in result { gap == arrivals[at + 1].time - arrivals[at].time }

  List.filled_by(arrivals.size - 1, at => arrivals[at + 1].time - arrivals[at].time)
}

fn has_outlier(gaps: [Int], multiple: GapMultiple) -> Bool {
  require not gaps.is_empty()
  claim result == any gap in gaps { 100 * gap > multiple.units * median.of(gaps) }

  limit_in_hundredths = i128(multiple.units) * median.of(gaps)
  gaps.any(gap => 100 * i128(gap) > limit_in_hundredths)
}

fn delivery_fault(arrivals: [Arrival]) -> Reason? {
  require not arrivals.is_empty()
  claim (result is none) == is_intact(arrivals)
  claim result == first_delivery_fault(arrivals)

  first = arrivals[0]
  if arrivals.any(each => each.size != first.size or each.count != first.count) {
    return :mismatched
  }

  sequences = arrivals.map(arrival => Int(arrival.sequence))
  if sequences == List.filled_by(first.count, place => place) { return none }
  if Set.of(sequences).size < sequences.size { return :duplicated }
  if sequences.size < first.count { :lost } else { :reordered }
}

// `arrivals` has all that came of one train, in the order that it came.
pub fn judge(arrivals: [Arrival], multiple: GapMultiple) -> Verdict {
  require not arrivals.is_empty()
  spec spread = arrivals[arrivals.size - 1].time - arrivals[0].time
  claim never panics
  claim (result is :accepted(_))
    == (is_intact(arrivals)
      and spread > 0
      and gaps_between(arrivals).all(gap => gap >= 0)
      and not has_outlier(gaps_between(arrivals), multiple))
  claim if result is :accepted(measurement) {
    measurement.spread_ns == spread
      and is_rate(measurement.estimate, 8 * arrivals[0].size * (arrivals.size - 1), spread)
  }

  claim if result is :rejected(reason) {
    match first_delivery_fault(arrivals) {
      some(fault) => reason == fault
      none if spread <= 0 or gaps_between(arrivals).any(gap => gap < 0) => reason is :untimed
      none => reason is :outlier_gap
    }
  }

  if delivery_fault(arrivals) is some(reason) { return :rejected(reason) }
  first = arrivals[0]
  spread_ns = arrivals[arrivals.size - 1].time - first.time
  gaps = gaps_between(arrivals)
  if spread_ns <= 0 or gaps.any(gap => gap < 0) { return :rejected(:untimed) }
  if has_outlier(gaps, multiple) { return :rejected(:outlier_gap) }
  :accepted(Measurement { estimate: estimate(first.size, first.count, spread_ns), spread_ns })
}
