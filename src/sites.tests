import sim
import ./helpers { accepted, site }

// A slow version of the rules in README.md.
data ModelSite { address: SiteAddress, verdicts: List<Verdict> = [] }
data Model { min_trains: Int, window: Int, kept: List<ModelSite> = [] }

fn Model.verdicts_of(self, address: SiteAddress) -> List<Verdict> {
  @kept.first_where(each => each.address == address)?.verdicts else []
}

fn Model.accepted_of(self, address: SiteAddress) -> List<Measurement> {
  @verdicts_of(address).filter_map(verdict => {
    if verdict is :accepted(measurement) { some(measurement) } else { none }
  })
}

fn Model.recent_of(self, address: SiteAddress) -> List<Measurement> {
  trains = @accepted_of(address)
  copy trains.last_items(@window)
}

fn Model.record(edit self, address: SiteAddress, verdict: Verdict) {
  if edit @kept.first_where(each => each.address == address) is some(kept) {
    kept.verdicts.push(verdict)
    return
  }

  @kept.push(ModelSite { address, verdicts: [verdict] })
}

fn Model.check(self, sites: Sites, address: SiteAddress) {
  recent = @recent_of(address)
  estimates = recent.map(measurement => measurement.estimate).sorted()
  if recent.size < @min_trains {
    expect sites.figure(address) is none
  } else {
    expect sites.figure(address) == estimates[estimates.size.ceil_div(2) - 1]
  }

  expect sites.accepted(address) == @accepted_of(address).size
  expect sites.recent(address) == recent.size
  expect sites.coarse(address) == recent.count(measurement => measurement.spread_ns < 100_000)
  verdicts = @verdicts_of(address)
  for reason in Reason.all {
    expect sites.rejected_for(address, reason) == verdicts.count(each => each == :rejected(reason))
  }
}

fn draw_verdict() -> Verdict {
  if Sim.below(2) == 0 { return :rejected(sim.one_of(Reason.all)) }
  accepted(Sim.below(10), spread_ns: sim.one_of([99_999, 100_000]))
}

type SmallCount = Int where 1 <= it <= 4

test "the sites agree with a plain list" (min_trains: SmallCount, window: SmallCount) {
  addresses = ["192.0.2.1", "192.0.2.2", "192.0.2.3", "::192.0.2.1", "2001:db8::1"].map(site)
  var sites = Sites.new(min_trains, window), model = Model { min_trains, window }
  for _ in 0..100 {
    sender = sim.one_of(addresses)
    verdict = draw_verdict()
    sites.record(sender, verdict)
    model.record(sender, verdict)
    for address in addresses { model.check(sites, address) }
  }
}
