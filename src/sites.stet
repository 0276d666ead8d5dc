// What each site's judged trains add up to: its own counts, and its own figure.
import addr
import json { Json }
import sorted { SortedMap }
import ./addresses { AddressSet }
import ./median
import ./results { TrainCount }
import ./site { AgeKey, Place, Site }
import ./train { BitsPerSecond, Measurement, Reason, Verdict }
import ./window { estimates_of }

// An IPv4 address and its IPv4-mapped form are one site, which goes by the first.
pub type SiteAddress = addr.Addr where it == it.unmapped()

pub type SiteCount = Int where 1 <= it <= 100_000

pub data ListedSite { site: SiteAddress, capacity_bps: BitsPerSecond?, recent: Size }

pub ListedSite is Json { writes_null = true }

// Some of the kept sites, in order of address. If more follow them, `next` is the first of those.
pub data SiteList { kept: Size, sites: List<ListedSite>, next: SiteAddress? }

pub SiteList is Json

// Whether this has the first sites of `whole`, and `next` is the first that it leaves out.
pub spec fn SiteList.is_start_of(self, whole: SiteList) -> Bool {
  @kept == whole.kept
    and @sites.size <= whole.sites.size
    and @sites == whole.sites[..@sites.size]
    and if @sites.size < whole.sites.size {
      @next == whole.sites[@sites.size].site
    } else {
      @next == whole.next
    }
}

// The site that follows the first `count` of the list.
pub fn SiteList.site_after(self, count: Size) -> SiteAddress? { @sites.get(count)?.site else @next }

pub fn SiteList.cut_to(self, count: Size) -> SiteList {
  claim result.is_start_of(self) and result.sites.size == min(count, @sites.size)

  SiteList { kept: @kept, sites: @sites.first_items(count), next: @site_after(count) }
}

pub type Sites {
  pub readonly min_trains: TrainCount,
  pub readonly window: TrainCount,
  pub readonly max_age: Duration,
  pub readonly max_sites: SiteCount,

  // The time that they've been brought up to.
  pub readonly now: MonotonicTime = MonotonicTime.distant_past(),

  // How many trains have been counted for any site, which is also the next one's serial number.
  counted: Size = 0,
  kept: Map<SiteAddress, Site> = Map(),

  // Every site by its place, so the first is the next to be forgotten.
  line: SortedMap<Place, SiteAddress> = SortedMap.new(),

  // The sites that have a recent train, by when their oldest was accepted, and then by their turns.
  by_age: SortedMap<AgeKey, SiteAddress> = SortedMap.new(),

  // Every site in order of address, so that a list needs no sort, and only visits what it lists.
  by_address: AddressSet = AddressSet.new(),
}
  claim every method {
    @min_trains == old @min_trains
      and @window == old @window
      and @max_age == old @max_age
      and @max_sites == old @max_sites
  }
  claim @max_age > 0s and @kept.size <= @max_sites
  claim every _, site in @kept {
    site.turn < @counted and site.is_current(@window, @now, @max_age)
  }
  claim @line.is_valid() and @by_age.is_valid()
  claim every address, site in @kept { @line.get(site.place()) == address }
  claim every entry in @line.entries() {
    @kept.get(entry.value) is some(site) and entry.key == site.place()
  }
  claim every address, site in @kept {
    if site.age_key() is some(key) { @by_age.get(key) == address }
  }
  claim every entry in @by_age.entries() {
    @kept.get(entry.value) is some(site) and site.age_key() == entry.key
  }
  claim every pub method {
    if (old self).is_indexed() { @is_indexed() }
  }

  // A site that has a recent train is never forgotten.
  claim every pub method {
    every address: SiteAddress {
      if (old self).recent(address) > 0 { @kept.has(address) }
    }
  }

// This is false while a site is taken out to be changed, since it stays in `by_address`.
pub spec fn Sites.is_indexed(self) -> Bool {
  every address: addr.Addr {
    @by_address.has(address) == (address == address.unmapped() and @kept.has(address))
  }
}

// A site's recent trains, oldest first, and when each was accepted.
pub spec fn Sites.trains_of(self, address: SiteAddress) -> [Measurement] {
  if @kept.get(address) is some(site) { site.recent.trains() } else { [] }
}

spec fn Sites.times_of(self, address: SiteAddress) -> [MonotonicTime] {
  if @kept.get(address) is some(site) { site.accepted_at.items() } else { [] }
}

spec fn Sites.is_first_in_line(self, address: SiteAddress) -> Bool {
  @kept.get(address) is some(first) and every _, site in @kept {
    if (first.accepted == 0) == (site.accepted == 0) {
      first.turn <= site.turn
    } else {
      first.accepted == 0
    }
  }
}

// Whether these are the sites `before`, and all that they've lost is trains that had aged by `now`.
spec fn Sites.are_aged(self, before: Sites, now: MonotonicTime) -> Bool {
  every address: SiteAddress {
    if before.kept.get(address) is some(earlier) {
      @kept.get(address) is some(site) and site.is_aged(earlier, now, @max_age)
    } else {
      not @kept.has(address)
    }
  }
}

pub fn Sites.new(
  min_trains: TrainCount,
  window: TrainCount,
  max_age: Duration,
  max_sites: SiteCount,
) -> Sites {
  require max_age > 0s
  claim result.min_trains == min_trains and result.window == window
  claim result.max_age == max_age and result.max_sites == max_sites and result.kept.is_empty()
  claim result.is_indexed()

  Sites { min_trains, window, max_age, max_sites }
}

pub fn Sites.figure(self, address: SiteAddress) -> BitsPerSecond? {
  claim (result is none) == (@trains_of(address).size < @min_trains)
  claim if result is some(figure) {
    estimates = estimates_of(@trains_of(address))
    median.is_median(figure, estimates) and estimates.has(figure)
  }

  site = try @kept.get(address)
  if site.recent.size() < @min_trains { none } else { site.recent.median() }
}

pub fn Sites.accepted(self, address: SiteAddress) -> Size { @kept.get(address)?.accepted else 0 }

pub fn Sites.recent(self, address: SiteAddress) -> Size {
  claim result == @trains_of(address).size

  @kept.get(address)?.recent.size() else 0
}

pub fn Sites.coarse(self, address: SiteAddress) -> Size {
  claim result == @trains_of(address).count(measurement => measurement.spread_ns < 100_000)

  @kept.get(address)?.recent.coarse else 0
}

pub fn Sites.rejected_for(self, address: SiteAddress, reason: Reason) -> Int {
  @kept.get(address)?.rejected_for(reason) else 0
}

pub fn Sites.late(self, address: SiteAddress) -> Size { @kept.get(address)?.late else 0 }

// Whether `list` is right for a query that begins at `start`.
spec fn Sites.are_listed_by(self, list: SiteList, start: SiteAddress) -> Bool {
  list.kept == @kept.size
    and (every later in 0..list.sites.size {
      every earlier in 0..later { list.sites[earlier].site.is_before(list.sites[later].site) }
    })
    and (every listed in list.sites {
      @kept.has(listed.site)
        and list.covers(listed.site, start)
        and listed.capacity_bps == @figure(listed.site)
        and listed.recent == @recent(listed.site)
    })
    and (every address, _ in @kept {
      if list.covers(address, start) {
        any listed in list.sites { listed.site == address }
      }
    })
    and if list.next is some(next) { @kept.has(next) and not next.is_before(start) }
}

spec fn SiteList.covers(self, address: SiteAddress, start: SiteAddress) -> Bool {
  not address.is_before(start) and if @next is some(next) { address.is_before(next) }
}

// Lists the kept sites from `start` on, and stops after `limit` of them.
pub fn Sites.list(self, start: SiteAddress, limit: Size) -> SiteList {
  proved require @is_indexed()
  claim @are_listed_by(result, start)
  claim result.sites.size <= limit and (result.next is none or result.sites.size == limit)

  found = @by_address.first_from(start, limit + 1)
  sites = found.first_items(limit).map(site => {
    ListedSite { site, capacity_bps: @figure(site), recent: @recent(site) }
  })

  SiteList { kept: @kept.size, sites, next: found.get(limit) }
}

// A list that's cut short to fit its reply is still right.
pub proof fn Sites.start_of_list_is_right(
  self,
  list: SiteList,
  part: SiteList,
  start: SiteAddress,
) {
  require @are_listed_by(list, start) and part.is_start_of(list)
  claim @are_listed_by(part, start)
}

// When the next train will age out.
pub fn Sites.next_deadline(self) -> MonotonicTime? {
  (try @by_age.first()).key.accepted_at + @max_age
}

// Drops the trains that have aged out by `now`.
pub fn Sites.advance(edit self, now: MonotonicTime) {
  require now >= @now
  claim @now == now and @are_aged(old self, now)

  while @by_age.first() is some(oldest) and now - oldest.key.accepted_at >= @max_age {
    invariant @are_aged(old self, now)

    address = oldest.value
    var site = @remove(address)
    site.drop_oldest()
    @insert(address, site)
  }

  @now = now
}

// Counts a train that was judged at the time of the last `advance`. Returns false if its site is
// left out.
pub fn Sites.record(edit self, address: SiteAddress, verdict: Verdict) -> Bool {
  spec before = old self
  claim @now == before.now and result == @kept.has(address)

  // Only its own accepted train changes a site's figure, even when a train takes a site's place.
  claim every site: SiteAddress {
    (site == address and verdict is :accepted(_))
      or (@trains_of(site) == before.trains_of(site) and @times_of(site) == before.times_of(site))
  }

  // An accepted train joins its own site's latest.
  claim if result and verdict is :accepted(measurement) {
    gone = Int(before.recent(address) == @window)
    @trains_of(address) == before.trains_of(address)[gone..] + [measurement]
      and @times_of(address) == before.times_of(address)[gone..] + [@now]
  }

  // The site gets a place, unless it needs that of the first in line, which has a recent train.
  spec needs_room = not before.kept.has(address) and before.kept.size == before.max_sites
  claim if not result {
    identical(self, before) and needs_room and any first, site in before.kept {
      before.is_first_in_line(first) and site.recent.size() > 0
    }
  }

  // It's counted once. Its site gets the latest turn if it's new, or if the train is accepted.
  claim if @kept.get(address) is some(site) {
    site.accepted == before.accepted(address) + Int(verdict is :accepted(_))
      and site.late == before.late(address)
      and (every reason: Reason {
        @rejected_for(address, reason)
          == before.rejected_for(address, reason) + Int(verdict == :rejected(reason))
      })
      and if verdict is :rejected(_) and before.kept.get(address) is some(earlier) {
        site.turn == earlier.turn
      } else {
        every _, other in before.kept { other.turn < site.turn }
      }
  }

  // Another site is touched only if it's the first in line, and this one needs its place.
  claim every other: SiteAddress {
    other == address
      or identical(@kept.get(other), before.kept.get(other))
      or (needs_room and before.is_first_in_line(other) and not @kept.has(other))
  }

  if not @kept.has(address) and @kept.size == @max_sites {
    first = @line.first()?.value else panic("each site is in the line")
    if @recent(first) > 0 { return false }
    prove before.trains_of(first) == [] and before.times_of(first) == []
    _ = @remove(first)
    @by_address.remove(first)
  }

  prove every other: SiteAddress {
    @trains_of(other) == before.trains_of(other) and @times_of(other) == before.times_of(other)
  }

  if not @kept.has(address) { @by_address.add(address) }
  turn = @counted
  @counted += 1
  var site = if @kept.has(address) { @remove(address) } else { Site.new(turn) }
  prove site.recent.trains() == before.trains_of(address)
  prove site.accepted_at.items() == before.times_of(address)
  prove site.accepted == before.accepted(address)
  prove every reason: Reason {
    site.rejected_for(reason) == before.rejected_for(address, reason)
  }

  match verdict {
    :rejected(reason) => site.reject(reason)
    :accepted(measurement) => site.accept(measurement, turn, @now, @window)
  }

  @insert(address, site)
  true
}

// Whether these are the sites `before`, with one more late probe for this site if it's kept.
pub spec fn Sites.have_counted_late(self, address: SiteAddress, before: Sites) -> Bool {
  @now == before.now and every each: SiteAddress {
    if each == address and before.kept.get(each) is some(site) {
      @kept.get(each) is some(counted) and counted.has_counted_late(site)
    } else {
      identical(@kept.get(each), before.kept.get(each))
    }
  }
}

pub fn Sites.count_late(edit self, address: SiteAddress) {
  claim @have_counted_late(address, old self)

  if edit @kept.get(address) is some(site) { site.count_late() }
}

// A site is taken out while it's changed, and then put back, so that it's listed in the right
// place.
fn Sites.remove(edit self, address: SiteAddress) -> Site {
  proved require @kept.has(address)
  claim identical(some(result), (old @kept).get(address))
  claim not @kept.has(address) and @kept.size == (old @kept).size - 1
  claim every other: SiteAddress {
    other == address or identical(@kept.get(other), (old @kept).get(other))
  }

  claim every _, other in @kept { other.place() != result.place() }
  claim @now == old @now and @counted == old @counted and identical(@by_address, old @by_address)

  site = @kept.swap_remove(address) else panic("only a site that's kept is removed")
  _ = @line.remove(site.place())
  if site.age_key() is some(key) { _ = @by_age.remove(key) }
  site
}

fn Sites.insert(edit self, address: SiteAddress, take site: Site) {
  proved require not @kept.has(address) and @kept.size < @max_sites
  proved require site.turn < @counted and site.is_current(@window, @now, @max_age)
  proved require every _, other in @kept { other.place() != site.place() }
  claim identical(@kept.get(address), some(old site))
  claim every other: SiteAddress {
    other == address or identical(@kept.get(other), (old @kept).get(other))
  }

  claim @now == old @now and @counted == old @counted and identical(@by_address, old @by_address)

  _ = @line.put(site.place(), address)
  if site.age_key() is some(key) { _ = @by_age.put(key, address) }
  @kept[address] = site
}
