// The kept sites, and the three orders that they're looked up in. Every change to a site goes
// through here, so the indexes can't fall behind. The rules for who is kept are in `sites`.
import sorted { SortedMap }
import ./addresses { AddressSet, SiteAddress }
import ./site { AgeKey, Place, Site }
import ./train { Verdict }
import ./window { TrainCount }

// The two orders that a site moves in as its trains come and go.
type Queues {
  // Every site by its place, so the first is the next to be forgotten.
  line: SortedMap<Place, SiteAddress> = SortedMap.new(),

  // The sites that have a recent train, so the first has the next train to age out.
  by_age: SortedMap<AgeKey, SiteAddress> = SortedMap.new(),
}
  claim @line.is_valid() and @by_age.is_valid()

fn Queues.add(edit self, address: SiteAddress, site: Site) {
  claim every place: Place {
    @line.get(place) == if place == site.place() { some(address) } else { (old @line).get(place) }
  }

  claim every key: AgeKey {
    @by_age.get(key) == if site.age_key() == key { some(address) } else { (old @by_age).get(key) }
  }

  _ = @line.put(site.place(), address)
  if site.age_key() is some(key) { _ = @by_age.put(key, address) }
}

fn Queues.remove(edit self, site: Site) {
  claim every place: Place {
    @line.get(place) == if place == site.place() { none } else { (old @line).get(place) }
  }

  claim every key: AgeKey {
    @by_age.get(key) == if site.age_key() == key { none } else { (old @by_age).get(key) }
  }

  _ = @line.remove(site.place())
  if site.age_key() is some(key) { _ = @by_age.remove(key) }
}

pub type SiteTable {
  pub readonly sites: Map<SiteAddress, Site> = Map(),
  queues: Queues = Queues {},

  // Every site in order of address, so that a list needs no sort, and only visits what it lists.
  pub readonly by_address: AddressSet = AddressSet.new(),

  // How many trains have been counted for any site, which is also the next one's serial number.
  pub readonly next_turn: Size = 0,
}
  claim every _, site in @sites { site.turn < @next_turn }
  claim every address, site in @sites {
    every other_address, other in @sites { other_address == address or other.turn != site.turn }
  }

  // Each index has just the sites that it should, under their present keys.
  claim every address, site in @sites { @queues.line.get(site.place()) == address }
  claim every place: Place {
    if @queues.line.get(place) is some(address) {
      @sites.get(address) is some(site) and site.place() == place
    }
  }
  claim every address, site in @sites {
    if site.age_key() is some(key) { @queues.by_age.get(key) == address }
  }
  claim every key: AgeKey {
    if @queues.by_age.get(key) is some(address) {
      @sites.get(address) is some(site) and site.age_key() == key
    }
  }
  claim every address: SiteAddress { @by_address.has(address) == @sites.has(address) }

spec fn SiteTable.differs_only_at(self, address: SiteAddress, before: SiteTable) -> Bool {
  every other: SiteAddress {
    other == address or identical(@sites.get(other), before.sites.get(other))
  }
}

pub fn SiteTable.new() -> SiteTable { SiteTable {} }

pub fn SiteTable.first_in_line(self) -> SiteAddress {
  proved require not @sites.is_empty()
  claim @sites.get(result) is some(first)
    and every _, site in @sites { first.place() <= site.place() }

  @queues.line.first()?.value else panic("each site is in the line")
}

// Which site has the oldest recent train, and when that was accepted.
pub fn SiteTable.oldest_train(self) -> (SiteAddress, MonotonicTime)? {
  claim if result is some((address, time)) { @sites.get(address)?.accepted_at.first() == time }
  claim every _, site in @sites {
    if site.accepted_at.first() is some(oldest) { result is some((_, time)) and time <= oldest }
  }

  first = try @queues.by_age.first()
  (first.value, first.key.accepted_at)
}

// Adds a site, with its first train.
pub fn SiteTable.add(
  edit self,
  address: SiteAddress,
  verdict: Verdict,
  now: MonotonicTime,
  window_size: TrainCount,
) {
  proved require not @sites.has(address)
  spec turn = old @next_turn
  claim @differs_only_at(address, old self) and @sites.size == (old @sites).size + 1
  claim @sites.get(address) is some(site)
    and site.has_counted(verdict, turn, now, window_size, Site.new(turn))

  var site = Site.new(@next_turn)
  site.count_train(verdict, @next_turn, now, window_size)
  @next_turn += 1
  @queues.add(address, site)
  @by_address.add(address)
  @sites[address] = site
}

pub fn SiteTable.remove(edit self, address: SiteAddress) {
  proved require @sites.has(address)
  claim @differs_only_at(address, old self) and @sites.size == (old @sites).size - 1
  claim not @sites.has(address)

  site = @sites.swap_remove(address) else panic("only a site that's kept is removed")
  @queues.remove(site)
  @by_address.remove(address)
}

pub fn SiteTable.count_train(
  edit self,
  address: SiteAddress,
  verdict: Verdict,
  now: MonotonicTime,
  window_size: TrainCount,
) {
  proved require @sites.has(address)
  proved require every time in @sites[address].accepted_at.items() { time <= now }
  claim @differs_only_at(address, old self) and @sites.size == (old @sites).size
  claim @sites.get(address) is some(site)
    and site.has_counted(verdict, old @next_turn, now, window_size, (old @sites)[address])

  edit site = @sites[address]
  @queues.remove(site)
  site.count_train(verdict, @next_turn, now, window_size)
  @next_turn += 1
  @queues.add(address, site)
}

pub fn SiteTable.drop_oldest(edit self, address: SiteAddress) {
  proved require @sites.has(address) and @sites[address].window.size() > 0
  claim @differs_only_at(address, old self) and @sites.size == (old @sites).size
  claim @sites.get(address) is some(site) and site.has_dropped_oldest((old @sites)[address])

  edit site = @sites[address]
  @queues.remove(site)
  site.drop_oldest()
  @queues.add(address, site)
}

// This doesn't move the site in any order.
pub fn SiteTable.count_late(edit self, address: SiteAddress) {
  if edit @sites.get(address) is some(site) { site.count_late() }
}
