// Groups probes by train, and decides when each train is over.
import addr
import lru { Lru }
import sorted { SortedMap }
import ./train { Arrival, GapMultiple, Verdict }

// A judged train is remembered, so that a straggler or a copy doesn't count as another train.
const remembered_for = 1m

// How many trains can be open, and how many judged ones are remembered. Only tests change them.
pub data Limits { open: Int = 4096, remembered: Int = 65_536 } where open >= 1, remembered >= 1

pub data TrainKey { sender: addr.Endpoint, id: u64 }
pub data Probe { train: TrainKey, arrival: Arrival }
pub data Judgment { train: TrainKey, verdict: Verdict }

pub type Outcome =
  | waiting          // The probe's train needs more.
  | ended(Judgment)  // The probe ended its own train, or crowded out another.
  | late             // The probe's train has already been judged.

type OpenTrain { serial: Int, deadline: MonotonicTime, arrivals: List<Arrival> }

pub type Trains {
  gap_multiple: GapMultiple,
  timeout: Duration,
  max_open: Int,
  open: Map<TrainKey, OpenTrain> = Map(),

  // The open trains by their serial numbers, which is also the order of their deadlines.
  by_age: SortedMap<Int, TrainKey> = SortedMap.new(),
  next_serial: Int = 0,
  judged: Lru<TrainKey, ()>,
}

pub fn Trains.new(
  gap_multiple: GapMultiple,
  timeout: Duration,
  limits: Limits = Limits {},
) -> Trains {
  Trains {
    gap_multiple,
    timeout,
    max_open: limits.open,
    judged: Lru.new(limits.remembered, max_weight: 0),
  }
}

pub fn Trains.open_count(self) -> Size { @open.size }

pub fn Trains.next_deadline(self) -> MonotonicTime? { @open.get(try @oldest())?.deadline }

// Judges the oldest train, if its time is up. Call this until it returns none before calling `add`.
pub fn Trains.expire_one(edit self, now: MonotonicTime) -> Judgment? {
  if now < try @next_deadline() { return none }
  @judge(try @oldest(), now)
}

// A train with a hole stays open, because only waiting can tell a late probe from a lost one.
pub fn Trains.add(edit self, probe: Probe, now: MonotonicTime) -> Outcome {
  if edit @open.get(probe.train) is some(open) {
    open.arrivals.push(probe.arrival)
    if open.arrivals.size < open.arrivals[0].count { return :waiting }
    return :ended(@judge(probe.train, now))
  }

  if @judged.peek_index(probe.train, now) is not none { return :late }
  @open[probe.train] = OpenTrain {
    serial: @next_serial,
    deadline: now + @timeout,
    arrivals: [probe.arrival],
  }

  _ = @by_age.put(@next_serial, probe.train)
  @next_serial += 1
  if @open.size <= @max_open { return :waiting }

  // The oldest goes and not the newest, or a trickle of unfinished trains would shut out the rest.
  oldest = @oldest() else panic("a full table has an oldest train")
  _ = @close(oldest, now)
  :ended(Judgment { train: oldest, verdict: :rejected(:crowded_out) })
}

fn Trains.oldest(self) -> TrainKey? { @by_age.first()?.value }

fn Trains.judge(edit self, key: TrainKey, now: MonotonicTime) -> Judgment {
  arrivals = @close(key, now)
  Judgment { train: key, verdict: train.judge(arrivals, @gap_multiple) }
}

fn Trains.close(edit self, key: TrainKey, now: MonotonicTime) -> List<Arrival> {
  open = @open.swap_remove(key) else panic("only an open train is closed")
  _ = @by_age.remove(open.serial)
  _ = @judged.put(key, (), weight: 0, expires: now + remembered_for)
  open.arrivals
}
