import sim
import ./helpers { accepted, site }
import ./site_list { ListedSite, SiteList }

// A slow version of the rules in README.md.
data ModelSite { address: SiteAddress, judged: List<(Verdict, MonotonicTime)>, late: Int = 0 }

data Model {
  min_trains: Int,
  window_size: Int,
  max_age: Duration,
  max_sites: Int,
  now: MonotonicTime,
  kept: List<ModelSite> = [],             // In the order that they were added.
  accepted_from: List<SiteAddress> = [],  // The sender of every accepted train, in order.
}

fn Model.judged_of(self, address: SiteAddress) -> List<(Verdict, MonotonicTime)> {
  @kept.first_where(each => each.address == address)?.judged else []
}

fn Model.accepted_of(self, address: SiteAddress) -> List<(Measurement, MonotonicTime)> {
  @judged_of(address).filter_map(((verdict, time)) => {
    if verdict is :accepted(measurement) { some((measurement, time)) } else { none }
  })
}

fn Model.recent_of(self, address: SiteAddress) -> List<Measurement> {
  trains = @accepted_of(address)
  trains.last_items(@window_size).filter(train => @now - train.1 < @max_age).map(train => train.0)
}

fn Model.first_in_line(self) -> SiteAddress {
  addresses = @kept.map(each => each.address)
  addresses.first_where(address => @accepted_of(address).is_empty())
    else addresses.min_by(
      address => @accepted_from.find_last_where(each => each == address)
        else panic("it had an accepted train")
    )
    else panic("a site is kept")
}

// Returns false if the site is left out.
fn Model.record(edit self, address: SiteAddress, verdict: Verdict) -> Bool {
  if verdict is :accepted(_) { @accepted_from.push(address) }
  if edit @kept.first_where(each => each.address == address) is some(kept) {
    kept.judged.push((verdict, @now))
    return true
  }

  if @kept.size == @max_sites {
    first = @first_in_line()
    if not @recent_of(first).is_empty() { return false }
    @kept.retain(each => each.address != first)
  }

  @kept.push(ModelSite { address, judged: [(verdict, @now)] })
  true
}

fn Model.count_late(edit self, address: SiteAddress) {
  if edit @kept.first_where(each => each.address == address) is some(kept) { kept.late += 1 }
}

fn Model.check(self, sites: Sites, address: SiteAddress) {
  recent = @recent_of(address)
  estimates = recent.map(measurement => measurement.estimate).sorted()
  if recent.size < @min_trains {
    expect sites.figure(address) is none
  } else {
    expect sites.figure(address) == estimates[estimates.size.ceil_div(2) - 1]
  }

  expect sites.accepted(address) == @accepted_of(address).size
  expect sites.recent(address) == recent.size
  expect sites.coarse(address) == recent.count(measurement => measurement.spread_ns < 100_000)
  expect sites.late(address) == (@kept.first_where(each => each.address == address)?.late else 0)
  verdicts = @judged_of(address).map(each => each.0)
  for reason in Reason.all {
    expect sites.rejected_for(address, reason) == verdicts.count(each => each == :rejected(reason))
  }
}

// `check` has compared each figure and count with the model's.
fn Model.check_list(self, sites: Sites, start: SiteAddress, limit: Size) {
  var addresses = @kept.map(each => each.address).filter(address => not address.is_before(start))
  addresses.sort_with((a, b) => a.is_before(b))
  listed = addresses.first_items(limit).map(address => {
    ListedSite { site: address, capacity_bps: sites.figure(address), recent: sites.recent(address) }
  })

  expect SiteList.new(sites, start, limit)
    == SiteList { kept: @kept.size, sites: listed, next: addresses.get(limit) }
}

fn draw_verdict() -> Verdict {
  if Sim.below(2) == 0 { return :rejected(sim.one_of(Reason.all)) }
  accepted(Sim.below(10), spread_ns: sim.one_of([99_999, 100_000]))
}

type SmallCount = Int where 1 <= it <= 5

test "the sites agree with a plain list" (
  min_trains: SmallCount,
  window_size: SmallCount,
  max_sites: SmallCount,
) {
  addresses = ["192.0.2.1", "192.0.2.2", "192.0.2.3", "::192.0.2.1", "2001:db8::1"].map(site)
  var sites = Sites.new(min_trains, window_size, max_age: 10s, max_sites)
  var model = Model { min_trains, window_size, max_age: 10s, max_sites, now: Clock.monotonic() }
  for _ in 0..100 {
    if Sim.below(4) == 0 {
      model.now += sim.one_of([1us, 1s, 1s, 2s, 5s, 10s - 1us, 10s])
    }

    sites.advance(model.now)
    if Sim.below(3) == 0 {
      late_sender = sim.one_of(addresses)
      sites.count_late(late_sender)
      model.count_late(late_sender)
    }

    for address in addresses { model.check(sites, address) }
    model.check_list(sites, start: sim.one_of(addresses), limit: Sim.below(6))
    sender = sim.one_of(addresses)
    verdict = draw_verdict()
    expect sites.record(sender, verdict) == model.record(sender, verdict)
    for address in addresses { model.check(sites, address) }
    model.check_list(sites, start: sim.one_of(addresses), limit: Sim.below(6))
  }
}

test "the next deadline is when the oldest recent train of any site ages out" {
  var sites = Sites.new(min_trains: 1, window_size: 2, max_age: 10s, max_sites: 2)
  start = Clock.monotonic()
  for second, sender in ["192.0.2.1", "192.0.2.2", "192.0.2.1", "192.0.2.1"] {
    sites.advance(start + 1s * second)
    expect sites.record(site(sender), accepted(10))
  }

  for deadline in [11s, 12s, 13s] {
    expect sites.next_deadline() == start + deadline
    sites.advance(start + deadline)
  }

  expect sites.next_deadline() is none
}

test "a train stays recent under the longest age" {
  var sites = Sites.new(
    min_trains: 1,
    window_size: 1,
    max_age: Duration.from_ms(Int.max_value()),
    max_sites: 1,
  )
  sites.advance(Clock.monotonic())
  expect sites.record(site("192.0.2.1"), accepted(10))
  sites.advance(Clock.monotonic() + 24h * 365 * 100)
  expect sites.figure(site("192.0.2.1")) == 10
}
