// A list of the kept sites: what it has to hold, how it's made, and how it's cut short.
import json { Json }
import ./addresses { SiteAddress, is_in_order }
import ./sites { Sites }
import ./train { BitsPerSecond }

pub data ListedSite { site: SiteAddress, capacity_bps: BitsPerSecond?, recent: Size }

pub ListedSite is Json { writes_null = true }

// Some of the kept sites, in order of address. If more follow them, `next` is the first of those.
pub data SiteList { kept: Size, sites: List<ListedSite>, next: SiteAddress? }

pub SiteList is Json

// Whether this is a right answer to a query that begins at `start`.
spec fn SiteList.is_right(self, sites: Sites, start: SiteAddress) -> Bool {
  @kept == sites.kept_count()
    and is_in_order(@sites.map(listed => listed.site))
    and (every listed in @sites {
      sites.keeps(listed.site)
        and @covers(listed.site, start)
        and listed.capacity_bps == sites.figure(listed.site)
        and listed.recent == sites.recent(listed.site)
    })
    and (every address: SiteAddress {
      if sites.keeps(address) and @covers(address, start) {
        any listed in @sites { listed.site == address }
      }
    })
    and if @next is some(next) { sites.keeps(next) and not next.is_before(start) }
}

spec fn SiteList.covers(self, address: SiteAddress, start: SiteAddress) -> Bool {
  not address.is_before(start) and if @next is some(next) { address.is_before(next) }
}

// Lists the kept sites from `start` on, and stops after `limit` of them.
pub fn SiteList.new(sites: Sites, start: SiteAddress, limit: Size) -> SiteList {
  claim result.is_right(sites, start)
  claim result.sites.size <= limit and (result.next is none or result.sites.size == limit)

  found = sites.addresses_from(start, limit + 1)
  listed = found.first_items(limit).map(site => {
    ListedSite { site, capacity_bps: sites.figure(site), recent: sites.recent(site) }
  })

  SiteList { kept: sites.kept_count(), sites: listed, next: found.get(limit) }
}

// Whether this has the first sites of `whole`, and `next` is the first that it leaves out.
pub spec fn SiteList.is_start_of(self, whole: SiteList) -> Bool {
  @kept == whole.kept
    and @sites.size <= whole.sites.size
    and @sites == whole.sites[..@sites.size]
    and if @sites.size < whole.sites.size {
      @next == whole.sites[@sites.size].site
    } else {
      @next == whole.next
    }
}

// The site that follows the first `count` of the list.
pub fn SiteList.site_after(self, count: Size) -> SiteAddress? { @sites.get(count)?.site else @next }

pub fn SiteList.cut_to(self, count: Size) -> SiteList {
  claim result.is_start_of(self) and result.sites.size == min(count, @sites.size)

  SiteList { kept: @kept, sites: @sites.first_items(count), next: @site_after(count) }
}

// A list that's cut short to fit its reply is still right.
pub proof fn start_of_list_is_right(
  part: SiteList,
  whole: SiteList,
  sites: Sites,
  start: SiteAddress,
) {
  require whole.is_right(sites, start) and part.is_start_of(whole)
  claim part.is_right(sites, start)
}
