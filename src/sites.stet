// What each site's judged trains add up to: its own counts, and its own figure.
import addr
import ./results { TrainCount }
import ./train { BitsPerSecond, Measurement, Reason, Verdict }
import ./window { Window }

// An IPv4 address and its IPv4-mapped form are one site, which goes by the first.
pub type SiteAddress = addr.Addr where it == it.unmapped()

// The counts are since the site was added.
type Site { accepted: Size = 0, rejected: Map<Reason, Int> = Map(), recent: Window = Window.new() }

fn Site.accept(edit self, measurement: Measurement, window: TrainCount) {
  if @recent.size() == window { @recent.drop_oldest() }
  @recent.push(measurement)
  @accepted += 1
}

pub type Sites {
  pub readonly min_trains: TrainCount,
  pub readonly window: TrainCount,
  kept: Map<SiteAddress, Site> = Map(),
}

pub fn Sites.new(min_trains: TrainCount, window: TrainCount) -> Sites {
  Sites { min_trains, window }
}

pub fn Sites.figure(self, address: SiteAddress) -> BitsPerSecond? {
  site = try @kept.get(address)
  if site.recent.size() < @min_trains { none } else { site.recent.median() }
}

pub fn Sites.accepted(self, address: SiteAddress) -> Size { @kept.get(address)?.accepted else 0 }

pub fn Sites.recent(self, address: SiteAddress) -> Size { @kept.get(address)?.recent.size() else 0 }

pub fn Sites.coarse(self, address: SiteAddress) -> Size { @kept.get(address)?.recent.coarse else 0 }

pub fn Sites.rejected_for(self, address: SiteAddress, reason: Reason) -> Int {
  @kept.get(address)?.rejected.get(reason) else 0
}

pub fn Sites.record(edit self, address: SiteAddress, verdict: Verdict) {
  edit site = @kept.get_or_insert(address, Site {})
  match verdict {
    :rejected(reason) => site.rejected.get_or_insert(reason, 0) += 1
    :accepted(measurement) => site.accept(measurement, @window)
  }
}
