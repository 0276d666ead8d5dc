// The rules for which sites are kept, which of their trains are recent, and what their figures are.
import ./addresses { SiteAddress }
import ./median
import ./site_table { SiteTable }
import ./train { BitsPerSecond, Measurement, Reason, Verdict }
import ./window { TrainCount, estimates_of }

pub type SiteCount = Int where 1 <= it <= 100_000

pub type Sites {
  pub readonly min_trains: TrainCount,
  pub readonly window_size: TrainCount,
  pub readonly max_age: Duration,
  pub readonly max_sites: SiteCount,

  // The time that they've been brought up to.
  pub readonly now: MonotonicTime = MonotonicTime.distant_past(),
  table: SiteTable = SiteTable.new(),
}
  claim every method {
    @min_trains == old @min_trains
      and @window_size == old @window_size
      and @max_age == old @max_age
      and @max_sites == old @max_sites
  }
  claim @max_age > 0s and @table.sites.size <= @max_sites
  claim every _, site in @table.sites { site.is_current(@window_size, @now, @max_age) }

  // A site that has a recent train is never forgotten.
  claim every pub method {
    every address: SiteAddress {
      if (old self).recent(address) > 0 { @keeps(address) }
    }
  }

// A site's recent trains, oldest first, and when each was accepted.
pub spec fn Sites.trains_of(self, address: SiteAddress) -> [Measurement] {
  if @table.sites.get(address) is some(site) { site.window.trains() } else { [] }
}

spec fn Sites.times_of(self, address: SiteAddress) -> [MonotonicTime] {
  if @table.sites.get(address) is some(site) { site.accepted_at.items() } else { [] }
}

spec fn Sites.is_first_in_line(self, address: SiteAddress) -> Bool {
  @table.sites.get(address) is some(first) and every _, site in @table.sites {
    if (first.accepted == 0) == (site.accepted == 0) {
      first.turn <= site.turn
    } else {
      first.accepted == 0
    }
  }
}

spec fn Sites.is_first_in_line_recent(self) -> Bool {
  any first, site in @table.sites { @is_first_in_line(first) and site.window.size() > 0 }
}

// Whether these are the sites `before`, and all that they've lost is trains that had aged by `now`.
spec fn Sites.are_aged(self, before: Sites, now: MonotonicTime) -> Bool {
  every address: SiteAddress {
    if before.table.sites.get(address) is some(earlier) {
      @table.sites.get(address) is some(site) and site.is_aged(earlier, now, @max_age)
    } else {
      not @keeps(address)
    }
  }
}

pub fn Sites.new(
  min_trains: TrainCount,
  window_size: TrainCount,
  max_age: Duration,
  max_sites: SiteCount,
) -> Sites {
  require max_age > 0s
  claim result.min_trains == min_trains and result.window_size == window_size
  claim result.max_age == max_age and result.max_sites == max_sites and result.kept_count() == 0

  Sites { min_trains, window_size, max_age, max_sites }
}

pub fn Sites.keeps(self, address: SiteAddress) -> Bool { @table.sites.has(address) }

pub fn Sites.kept_count(self) -> Size { @table.sites.size }

pub fn Sites.figure(self, address: SiteAddress) -> BitsPerSecond? {
  claim (result is none) == (@trains_of(address).size < @min_trains)
  claim if result is some(figure) {
    estimates = estimates_of(@trains_of(address))
    median.is_median(figure, estimates) and estimates.has(figure)
  }

  site = try @table.sites.get(address)
  if site.window.size() < @min_trains { none } else { site.window.median() }
}

pub fn Sites.accepted(self, address: SiteAddress) -> Size {
  @table.sites.get(address)?.accepted else 0
}

pub fn Sites.recent(self, address: SiteAddress) -> Size {
  claim result == @trains_of(address).size

  @table.sites.get(address)?.window.size() else 0
}

pub fn Sites.coarse(self, address: SiteAddress) -> Size {
  claim result == @trains_of(address).count(measurement => measurement.spread_ns < 100_000)

  @table.sites.get(address)?.window.coarse else 0
}

pub fn Sites.rejected_for(self, address: SiteAddress, reason: Reason) -> Int {
  @table.sites.get(address)?.rejected_for(reason) else 0
}

pub fn Sites.late(self, address: SiteAddress) -> Size { @table.sites.get(address)?.late else 0 }

// The first `limit` kept sites from `start` on, in order of address.
pub fn Sites.addresses_from(self, start: SiteAddress, limit: Int) -> List<SiteAddress> {
  require limit > 0

  @table.by_address.first_from(start, limit)
}

// When the next train will age out.
pub fn Sites.next_deadline(self) -> MonotonicTime? { (try @table.oldest_train()).1 + @max_age }

// Drops the trains that have aged out by `now`.
pub fn Sites.advance(edit self, now: MonotonicTime) {
  require now >= @now
  claim @now == now and @are_aged(old self, now)

  while @table.oldest_train() is some((address, accepted_at)) and now - accepted_at >= @max_age {
    invariant @are_aged(old self, now)

    @table.drop_oldest(address)
  }

  @now = now
}

// Counts a train that was judged at the time of the last `advance`. Returns false if its site is
// left out.
pub fn Sites.record(edit self, address: SiteAddress, verdict: Verdict) -> Bool {
  spec before = old self
  claim @now == before.now and result == @keeps(address)

  // Only its own accepted train changes a site's figure, even when a train takes a site's place.
  claim every site: SiteAddress {
    (site == address and verdict is :accepted(_))
      or (@trains_of(site) == before.trains_of(site) and @times_of(site) == before.times_of(site))
  }

  // An accepted train joins its own site's latest.
  claim if result and verdict is :accepted(measurement) {
    gone = Int(before.recent(address) == @window_size)
    @trains_of(address) == before.trains_of(address)[gone..] + [measurement]
      and @times_of(address) == before.times_of(address)[gone..] + [@now]
  }

  // The site gets a place, unless it needs that of the first in line, which has a recent train.
  spec needs_room = not before.keeps(address) and before.kept_count() == before.max_sites
  claim if not result {
    identical(self, before) and needs_room and before.is_first_in_line_recent()
  }

  // It's counted once. Its site gets the latest turn if it's new, or if the train is accepted.
  claim if @table.sites.get(address) is some(site) {
    site.accepted == before.accepted(address) + Int(verdict is :accepted(_))
      and site.late == before.late(address)
      and (every reason: Reason {
        @rejected_for(address, reason)
          == before.rejected_for(address, reason) + Int(verdict == :rejected(reason))
      })
      and if verdict is :rejected(_) and before.table.sites.get(address) is some(earlier) {
        site.turn == earlier.turn
      } else {
        every _, other in before.table.sites { other.turn < site.turn }
      }
  }

  // Another site is touched only if it's the first in line, and this one needs its place.
  claim every other: SiteAddress {
    other == address
      or identical(@table.sites.get(other), before.table.sites.get(other))
      or (needs_room and before.is_first_in_line(other) and not @keeps(other))
  }

  if @keeps(address) {
    @table.count_train(address, verdict, @now, @window_size)
  } else {
    if not @make_room() { return false }
    @table.add(address, verdict, @now, @window_size)
  }

  true
}

// If every place is taken, forgets the first in line. Returns false if that has a recent train.
fn Sites.make_room(edit self) -> Bool {
  spec before = old self
  spec is_full = before.kept_count() == before.max_sites
  claim result == (@kept_count() < @max_sites)
  claim @now == before.now and @table.next_turn == before.table.next_turn
  claim if not result { identical(self, before) and before.is_first_in_line_recent() }

  claim every address: SiteAddress {
    identical(@table.sites.get(address), before.table.sites.get(address))
      or (is_full
        and before.is_first_in_line(address)
        and before.recent(address) == 0
        and not @keeps(address))
  }

  if @kept_count() < @max_sites { return true }
  first = @table.first_in_line()
  if @recent(first) > 0 { return false }
  @table.remove(first)
  true
}

// Whether these are the sites `before`, with one more late probe for this site if it's kept.
pub spec fn Sites.have_counted_late(self, address: SiteAddress, before: Sites) -> Bool {
  @now == before.now and every each: SiteAddress {
    if each == address and before.table.sites.get(each) is some(site) {
      @table.sites.get(each) is some(counted) and counted.has_counted_late(site)
    } else {
      identical(@table.sites.get(each), before.table.sites.get(each))
    }
  }
}

pub fn Sites.count_late(edit self, address: SiteAddress) {
  claim @have_counted_late(address, old self)

  @table.count_late(address)
}
