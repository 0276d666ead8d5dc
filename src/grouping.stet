// Groups probes by train, and decides when each train is over.
import addr
import lru { Lru }
import sorted { SortedMap }
import ./addresses { SiteAddress }
import ./train { Arrival, GapMultiple, Verdict }

// A judged train is remembered, so that a straggler or a copy doesn't count as another train.
// That lasts this long, or for the timeout if that's longer.
const min_remembered_for = 1m

// How many trains can be open, and how many judged ones are remembered. Only tests change them.
pub data Limits { open: Int = 4096, remembered: Int = 65_536 } where open >= 1, remembered >= 1

pub data TrainKey { sender: addr.Endpoint, id: u64 }
pub data Probe { train: TrainKey, arrival: Arrival }
pub data Judgment { train: TrainKey, verdict: Verdict }

pub fn TrainKey.site(self) -> SiteAddress { @sender.address.unmapped() }

pub type Outcome =
  | waiting          // The probe's train needs more.
  | ended(Judgment)  // The probe ended its own train, or crowded out another.
  | late             // The probe's train has already been judged.

// A train is open only while it's short of probes.
type OpenTrain { serial: Int, deadline: MonotonicTime, arrivals: List<Arrival> }
  claim 1 <= @arrivals.size < @arrivals[0].count

pub type Trains {
  pub readonly gap_multiple: GapMultiple,
  pub readonly timeout: Duration,
  max_open: Int,
  open: Map<TrainKey, OpenTrain> = Map(),

  // The open trains by their deadlines, and then by their serial numbers. So the oldest is first.
  by_age: SortedMap<(MonotonicTime, Int), TrainKey> = SortedMap.new(),

  // How many open trains each site has, for those that have any.
  open_by_site: Map<SiteAddress, Size> = Map(),

  // How many trains have ever been opened, which is also the next one's serial number.
  pub readonly begun: Size = 0,
  judged: Lru<TrainKey, ()>,
}
  claim every method {
    @gap_multiple == old @gap_multiple and @timeout == old @timeout and @max_open == old @max_open
  }
  claim 1 <= @max_open and @open.size <= @max_open
  claim lru.is_well_formed(@judged) and @judged.max_weight == 0
  claim @by_age.is_valid()
  claim every key, train in @open {
    train.serial < @begun and @by_age.get((train.deadline, train.serial)) == key
  }
  claim every entry in @by_age.entries() {
    @open.get(entry.value) is some(train) and entry.key == (train.deadline, train.serial)
  }
  claim every site: SiteAddress {
    (@open_by_site.get(site) else 0) == @open.count((key, _) => key.site() == site)
  }

// What has come of a train since it was opened, in order. It's empty if the train isn't open.
pub spec fn Trains.arrivals_of(self, key: TrainKey) -> [Arrival] {
  if @open.get(key) is some(train) { train.arrivals } else { [] }
}

pub spec fn Trains.is_overdue(self, key: TrainKey, now: MonotonicTime) -> Bool {
  @open.get(key) is some(train) and train.deadline <= now
}

pub spec fn Trains.has_overdue(self, now: MonotonicTime) -> Bool {
  any _, train in @open { train.deadline <= now }
}

spec fn Trains.is_oldest(self, key: TrainKey) -> Bool {
  @open.get(key) is some(oldest) and every _, train in @open {
    (oldest.deadline, oldest.serial) <= (train.deadline, train.serial)
  }
}

pub spec fn Trains.remembers(self, key: TrainKey, time: MonotonicTime) -> Bool {
  lru.live_value_of(@judged, key, time) is not none
}

// The train that ended is now remembered until both a minute and the timeout have passed, and no
// other is remembered for longer than it was. Lru's claims don't say which train it forgets when
// it's full, so that's left to tests.
spec fn Trains.has_noted(self, ended: TrainKey, now: MonotonicTime, before: Trains) -> Bool {
  every key: TrainKey {
    every time: MonotonicTime {
      if key == ended {
        @remembers(key, time) == (time < now + 1m or time < now + @timeout)
      } else {
        before.remembers(key, time) or not @remembers(key, time)
      }
    }
  }
}

pub fn Trains.new(
  gap_multiple: GapMultiple,
  timeout: Duration,
  limits: Limits = Limits {},
) -> Trains {
  claim result.gap_multiple == gap_multiple and result.timeout == timeout
  claim result.begun == 0 and result.open_count() == 0 and result.max_open == limits.open
  claim result.judged.size() == 0

  Trains {
    gap_multiple,
    timeout,
    max_open: limits.open,
    judged: Lru.new(limits.remembered, max_weight: 0),
  }
}

pub fn Trains.open_count(self) -> Size { @open.size }

pub fn Trains.open_count_of(self, site: SiteAddress) -> Size {
  claim result == @open.count((key, _) => key.sender.address.unmapped() == site)

  @open_by_site.get(site) else 0
}

pub fn Trains.next_deadline(self) -> MonotonicTime? {
  claim (result is none) == @open.is_empty()
  claim if result is some(deadline) {
    (every _, train in @open { deadline <= train.deadline })
      and (any _, train in @open { deadline == train.deadline })
  }

  @by_age.first()?.key.0
}

// Judges the oldest train, if its time is up.
pub fn Trains.expire_one(edit self, now: MonotonicTime) -> Judgment? {
  spec before = old self
  claim (result is not none) == before.has_overdue(now)
  claim if result is none { identical(self, before) }
  claim if result is some(Judgment { train: key, .. }) {
    before.is_overdue(key, now)
      and before.is_oldest(key)
      and not @open.has(key)
      and @has_noted(key, now, before)
  }

  // What came of the train is judged, and it's never enough for an estimate.
  claim if result is some(Judgment { train: key, verdict }) {
    verdict == train.judge(before.arrivals_of(key), @gap_multiple)
      and verdict is :rejected(:mismatched | :duplicated | :lost)
  }

  claim every other: TrainKey {
    other == result?.train or @open.get(other) == before.open.get(other)
  }

  claim @begun == before.begun and @open_count() == before.open_count() - Int(result is not none)

  if now < try @next_deadline() { return none }
  key = @oldest()
  Judgment { train: key, verdict: train.judge(@close(key, now), @gap_multiple) }
}

// A train with a hole stays open, because only waiting can tell a late probe from a lost one.
pub fn Trains.add(edit self, probe: Probe, now: MonotonicTime) -> Outcome {
  proved require not @has_overdue(now)
  spec before = old self
  spec key = probe.train
  spec came = before.arrivals_of(key) + [probe.arrival]
  spec is_new = not before.open.has(key) and result is not :late
  claim (result is :late) == (not before.open.has(key) and before.remembers(key, now))
  claim match result {
    :late => identical(self, before)
    :waiting => identical(@judged, before.judged)
    :ended(judgment) => @has_noted(judgment.train, now, before)
  }

  // Any other probe goes after all that came of its train. That list is judged once it's as long
  // as its first probe promised, and is kept until then.
  claim if result is not :late {
    if came.size == came[0].count {
      result == :ended(Judgment { train: key, verdict: train.judge(came, @gap_multiple) })
        and not @open.has(key)
    } else {
      @arrivals_of(key) == came
        and @open[key].deadline == if is_new { now + @timeout } else { before.open[key].deadline }
    }
  }

  // Another train is touched only if it's the oldest, and a new one needs its place.
  spec is_crowding = is_new and before.open.size == before.max_open
  claim (result is :ended(_)) == (is_crowding or came.size == came[0].count)
  claim if is_crowding {
    result is :ended(Judgment { train: oldest, verdict: :rejected(:crowded_out) })
      and before.is_oldest(oldest)
      and not @open.has(oldest)
  }

  claim every other: TrainKey {
    other == key
      or (result is :ended(judgment) and other == judgment.train)
      or @open.get(other) == before.open.get(other)
  }

  claim @begun == before.begun + Int(is_new)
  claim @open_count() == before.open_count() + Int(is_new) - Int(result is :ended(_))

  if edit @open.get(probe.train) is some(open) {
    if open.arrivals.size + 1 < open.arrivals[0].count {
      open.arrivals.push(probe.arrival)
      return :waiting
    }

    var arrivals = @close(probe.train, now)
    arrivals.push(probe.arrival)
    return :ended(Judgment { train: probe.train, verdict: train.judge(arrivals, @gap_multiple) })
  }

  if @judged.peek_index(probe.train, now) is not none { return :late }
  if @open.size < @max_open {
    @begin(probe, now)
    return :waiting
  }

  // The oldest goes and not the newest, or a trickle of unfinished trains would shut out the rest.
  oldest = @oldest()
  _ = @close(oldest, now)
  @begin(probe, now)
  :ended(Judgment { train: oldest, verdict: :rejected(:crowded_out) })
}

fn Trains.oldest(self) -> TrainKey {
  proved require not @open.is_empty()
  claim @is_oldest(result)

  @by_age.first()?.value else panic("each open train is listed by age")
}

fn Trains.begin(edit self, probe: Probe, now: MonotonicTime) {
  proved require not @open.has(probe.train) and @open.size < @max_open

  deadline = now + @timeout
  @open[probe.train] = OpenTrain { serial: @begun, deadline, arrivals: [probe.arrival] }
  _ = @by_age.put((deadline, @begun), probe.train)
  @open_by_site.get_or_insert(probe.train.site(), 0) += 1
  @begun += 1
}

fn Trains.close(edit self, key: TrainKey, now: MonotonicTime) -> List<Arrival> {
  proved require @open.has(key)

  open = @open.swap_remove(key) else panic("only an open train is closed")
  _ = @by_age.remove((open.deadline, open.serial))
  site = key.site()
  @open_by_site[site] -= 1
  if @open_by_site[site] == 0 { @open_by_site.swap_remove(site) }
  _ = @judged.put(key, (), weight: 0, expires: now + max(min_remembered_for, @timeout))
  open.arrivals
}
