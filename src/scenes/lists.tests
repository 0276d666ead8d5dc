// Scenes of listing the sites.
import net
import server/scenarios { server_log, wait }
import ../main { with_server }
import ../site_list { SiteList }
import ./client {
  addresses_in, ask, ask_from, list, listed, query, query_site, send_probe, send_train, site_a,
  site_b, site_c, site_report, whole_list,
}

with scenarios

test "a new responder lists no sites, however often it's asked" {
  with_server(() => {
    for text in ["LIST".pad_end(512), "LIST".pad_end(512, '\0'), "LIST".pad_end(512)] {
      expect ask(text) == `{"kept":0,"sites":[]}` + "\n"
    }
  })
}

test "sites are listed in order of address, from any address, and asking changes nothing" {
  with_server("--min-trains 2", () => {
    send_train(site_b, 1, 10ms)
    send_train(site_b, 2, 10ms)
    send_train(site_a, 3, 1ms)
    before = (query(), query_site(site_a), query_site(site_b), server_log(0))
    expect ask("LIST".pad_end(512))
      == `{"kept":2,"sites":[{"site":"192.0.2.9","capacity_bps":null,"recent":1},`
        + `{"site":"192.0.2.10","capacity_bps":1000000,"recent":2}]}`
        + "\n"

    a = listed(site_a, none, 1)
    b = listed(site_b, 1_000_000, 2)
    expect list("LIST 192.0.2.10") == SiteList { kept: 2, sites: [b], next: none }
    expect list("LIST ::ffff:192.0.2.10") == SiteList { kept: 2, sites: [b], next: none }
    expect list("LIST 192.0.2.1") == SiteList { kept: 2, sites: [a, b], next: none }
    expect list("LIST 192.0.2.11") == SiteList { kept: 2, sites: [], next: none }
    expect (query(), query_site(site_a), query_site(site_b), server_log(0)) == before
  })
}

test "IPv4 sites are listed before IPv6 ones" {
  with_server(listen: "[::]:8090", () => {
    send_train("2001:db8::10", 1, 1ms)
    send_train("2001:db8::9", 2, 1ms)
    send_train(site_a, 3, 1ms)
    expect addresses_in(list()) == ["192.0.2.9", "2001:db8::9", "2001:db8::10"]
    expect addresses_in(list("LIST ::")) == ["2001:db8::9", "2001:db8::10"]
    expect addresses_in(list("LIST 2001:DB8:0:0:0:0:0:A")) == ["2001:db8::10"]
  })
}

test "a site with no figure is listed, but not one that has only an open train" {
  with_server("--min-trains 1 --site-age 10s", () => {
    send_train(site_a, 1, 1ms)
    send_train(site_b, 2, 1ms, [1, 0])
    send_probe(site_c, 3, sequence: 0)
    expect list() == whole_list([listed(site_a, 10_000_000, 1), listed(site_b, none, 0)])
    wait(11s)
    expect list()
      == whole_list([listed(site_a, none, 0), listed(site_b, none, 0), listed(site_c, none, 0)])
  })
}

test "a list doesn't show a site's rejections" {
  with_server("--min-trains 1", () => {
    reply = `{"kept":1,"sites":[{"site":"192.0.2.9","capacity_bps":10000000,"recent":1}]}` + "\n"
    send_train(site_a, 1, 1ms)
    expect ask("LIST".pad_end(512)) == reply
    for id in 2..=4 { send_train(site_a, id, 1ms, [1, 0]) }
    expect ask("LIST".pad_end(512)) == reply
    expect site_report(ask_from(site_a, "SITE")).rejected.get("reordered") == 3
  })
}

test "following `next` finds each site once, and no reply is larger than its query" {
  (size, replies) = each((512, 5), (1200, 2), (4000, 1))
  with_server("--min-trains 1", () => {
    addresses = List.filled_by(40, at => "192.0.2.{5 * at}")
    for address in reverse addresses { send_train(net.any_host(address), 1, 1ms) }
    var pages: List<SiteList> = [list("LIST", size)]
    while pages.last()?.next is some(next) { pages.push(list("LIST {next}", size)) }
    expect pages.size == replies and pages.all(page => page.kept == 40)
    expect pages.flat_map(page => page.sites)
      == addresses.map(address => listed(address, 10_000_000, 1))
  })
}
