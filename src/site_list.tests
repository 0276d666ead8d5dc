import ./helpers { site }

test "sites are listed by numeric value, with IPv4 first" {
  in_order = [
    "0.0.0.0",
    "9.0.0.0",
    "10.0.0.0",
    "128.0.0.0",
    "255.255.255.255",
    "::",
    "::1",
    "::ffff:ffff:ffff:ffff",
    "0:0:0:1::",
    "2001:db8::9",
    "2001:db8::10",
    "ffff:ffff:ffff:ffff:ffff:ffff:ffff:ffff",
  ].map(site)
  var sites = Sites.new(min_trains: 1, window_size: 1, max_age: 10s, max_sites: 20)
  for address in reverse in_order { expect sites.record(address, :rejected(:lost)) }
  for at, start in in_order {
    expect SiteList.new(sites, start, limit: 20).sites.map(listed => listed.site) == in_order[at..]
  }
}
