// What each site's judged trains add up to: its own counts, and its own figure.
import addr
import sorted { SortedMap }
import ./results { TrainCount }
import ./train { BitsPerSecond, Measurement, Reason, Verdict }
import ./window { Window }

// An IPv4 address and its IPv4-mapped form are one site, which goes by the first.
pub type SiteAddress = addr.Addr where it == it.unmapped()

pub type SiteCount = Int where 1 <= it <= 100_000

// The counts are since the site was added.
type Site {
  // The serial number of its latest accepted train, or else of the train that added it.
  turn: Size,
  accepted: Size = 0,
  rejected: Map<Reason, Int> = Map(),
  recent: Window = Window.new(),

  // When each of the recent trains was accepted.
  accepted_at: Deque<MonotonicTime> = Deque(),
}

// Its place in the line to be forgotten. Those with no accepted train come first.
fn Site.place(self) -> (Bool, Int) { (@accepted > 0, @turn) }

fn Site.accept(edit self, measurement: Measurement, now: MonotonicTime, window: TrainCount) {
  if @recent.size() == window { @drop_oldest() }
  @recent.push(measurement)
  @accepted_at.push_back(now)
  @accepted += 1
}

fn Site.drop_oldest(edit self) {
  @recent.drop_oldest()
  @accepted_at.pop_front()
}

pub type Sites {
  pub readonly min_trains: TrainCount,
  pub readonly window: TrainCount,
  pub readonly max_age: Duration,
  pub readonly max_sites: SiteCount,

  // The time that they've been brought up to.
  pub readonly now: MonotonicTime = MonotonicTime.distant_past(),

  // How many trains have been counted for any site, which is also the next one's serial number.
  counted: Size = 0,
  kept: Map<SiteAddress, Site> = Map(),

  // Every site by its place, so the first is the next to be forgotten.
  line: SortedMap<(Bool, Int), SiteAddress> = SortedMap.new(),

  // The sites that have a recent train, by when their oldest was accepted, and then by their turns.
  by_age: SortedMap<(MonotonicTime, Int), SiteAddress> = SortedMap.new(),
}

pub fn Sites.new(
  min_trains: TrainCount,
  window: TrainCount,
  max_age: Duration,
  max_sites: SiteCount,
) -> Sites {
  require max_age > 0s

  Sites { min_trains, window, max_age, max_sites }
}

pub fn Sites.figure(self, address: SiteAddress) -> BitsPerSecond? {
  site = try @kept.get(address)
  if site.recent.size() < @min_trains { none } else { site.recent.median() }
}

pub fn Sites.accepted(self, address: SiteAddress) -> Size { @kept.get(address)?.accepted else 0 }

pub fn Sites.recent(self, address: SiteAddress) -> Size { @kept.get(address)?.recent.size() else 0 }

pub fn Sites.coarse(self, address: SiteAddress) -> Size { @kept.get(address)?.recent.coarse else 0 }

pub fn Sites.rejected_for(self, address: SiteAddress, reason: Reason) -> Int {
  @kept.get(address)?.rejected.get(reason) else 0
}

// When the next train will age out.
pub fn Sites.next_deadline(self) -> MonotonicTime? { (try @by_age.first()).key.0 + @max_age }

// Drops the trains that have aged out by `now`.
pub fn Sites.advance(edit self, now: MonotonicTime) {
  require now >= @now

  while @by_age.first() is some(oldest) and now - oldest.key.0 >= @max_age {
    address = oldest.value
    var site = @remove(address)
    site.drop_oldest()
    @insert(address, site)
  }

  @now = now
}

// Counts a train that was judged at the time of the last `advance`.
pub fn Sites.record(edit self, address: SiteAddress, verdict: Verdict) {
  if not @kept.has(address) and @kept.size == @max_sites {
    first = @line.first()?.value else panic("each site is in the line")
    if verdict is :rejected(_) and @recent(first) > 0 { return }
    _ = @remove(first)
  }

  turn = @counted
  @counted += 1
  var site = if @kept.has(address) { @remove(address) } else { Site { turn } }
  match verdict {
    :rejected(reason) => site.rejected.get_or_insert(reason, 0) += 1
    :accepted(measurement) => {
      site.accept(measurement, @now, @window)
      site.turn = turn
    }
  }

  @insert(address, site)
}

// A site is taken out while it's changed, and then put back, so that it's listed in the right
// place.
fn Sites.remove(edit self, address: SiteAddress) -> Site {
  site = @kept.swap_remove(address) else panic("only a site that's kept is removed")
  _ = @line.remove(site.place())
  if site.accepted_at.first() is some(oldest) { _ = @by_age.remove((oldest, site.turn)) }
  site
}

fn Sites.insert(edit self, address: SiteAddress, take site: Site) {
  _ = @line.put(site.place(), address)
  if site.accepted_at.first() is some(oldest) { _ = @by_age.put((oldest, site.turn), address) }
  @kept[address] = site
}
