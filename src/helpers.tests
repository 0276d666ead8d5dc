import addr
import ./grouping { Probe, TrainKey }
import ./addresses { SiteAddress }
import ./train { Arrival, BitsPerSecond, Measurement, ProbeCount, Verdict }

pub fn key(id: Int, from: Str = "192.0.2.1:4000") -> TrainKey {
  sender = addr.Endpoint.read(from) else panic("that's an address")
  TrainKey { sender, id: u64(id) }
}

pub fn site(address: Str) -> SiteAddress { addr.parse(address) else panic("that's an address") }

// At the default gap and size, a train of these measures 1 Gbit/s.
pub fn probe(
  train: TrainKey,
  sequence: u16,
  count: ProbeCount,
  gap: Duration = 12us,
  size: u16 = 1500,
) -> Probe {
  Probe { train, arrival: Arrival { sequence, count, size, time: 1000 * gap.micros() * sequence } }
}

pub fn accepted(estimate: BitsPerSecond, spread_ns: Int = 1_000_000) -> Verdict {
  :accepted(Measurement { estimate, spread_ns })
}

pub fn probe_datagram(id: u64, sequence: u16, count: u16, size: Size = 1500) -> List<u8> {
  var bytes = copy "PROB".bytes
  bytes.put_be64(id)
  bytes.put_be16(sequence)
  bytes.put_be16(count)
  bytes.grow_to(size, 0)
  bytes
}
