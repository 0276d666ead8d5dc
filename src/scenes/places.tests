// Scenes of which sites keep a place, which are forgotten, and which are left out.
import net
import server/scenarios { wait }
import ../estimator { SiteReport }
import ../main { with_server }
import ./client {
  addresses_in, blank_report, left_out_lines, list, listed, query, query_site, send_probe,
  send_train, site_a, site_b, site_c, site_d, wait_until, whole_list,
}

with scenarios

test "a site keeps its place while it has a recent train, and then the oldest goes" {
  with_server("--min-trains 1 --max-sites 2 --site-age 10s", () => {
    for id, site in [site_a, site_b, site_a] { send_train(site, id, 1ms) }
    before = [query_site(site_a), query_site(site_b)]
    send_train(site_c, 3, 1ms, [1, 0])
    send_train(site_c, 5, 1ms)
    expect [query_site(site_a), query_site(site_b)] == before
    expect query_site(site_c) == blank_report(site_c, min_trains: 1)
    expect query().rejected.get("reordered") == 1

    wait(10s)
    expect query_site(site_b).accepted == 1
    send_train(site_c, 4, 10ms)
    expect query_site(site_b) == blank_report(site_b, min_trains: 1)
    expect query_site(site_a).accepted == 2
    c = query_site(site_c)
    expect c.capacity_bps == 1_000_000 and c.accepted == 1 and c.rejected.get("reordered") == 0

    send_train(site_b, 1, 1ms)
    expect query_site(site_b) == blank_report(site_b, min_trains: 1)
    all = query()
    expect all.accepted == 5 and all.ignored_datagrams == 2
  })
}

test "a rejected train takes the place of a site that has no recent one" {
  with_server("--min-trains 1 --max-sites 2 --site-age 10s", () => {
    send_train(site_a, 1, 1ms)
    send_train(site_b, 2, 1ms, [1, 0])
    send_train(site_c, 3, 1ms, [1, 0])
    expect query_site(site_a).capacity_bps == 10_000_000
    expect query_site(site_b).rejected.get("reordered") == 0
    expect query_site(site_c).rejected.get("reordered") == 1

    send_train(site_c, 4, 10ms)
    wait(11s)
    send_train(site_d, 5, 1ms, [1, 0])
    expect query_site(site_a).accepted == 0
    c = query_site(site_c)
    expect c.accepted == 1 and c.rejected.get("reordered") == 1
    expect query_site(site_d).rejected.get("reordered") == 1
  })
}

test "one site too many is left out, and the others get their figures" {
  with_server("--min-trains 2 --max-sites 2", () => {
    for round in 0..3 {
      for site in [site_a, site_b, site_c] { send_train(site, round, 1ms) }
    }

    for site in [site_a, site_b] {
      report = query_site(site)
      expect report.capacity_bps == 10_000_000 and report.accepted == 3 and report.recent == 3
    }

    expect query_site(site_c) == blank_report(site_c, min_trains: 2)
    expect list() == whole_list([listed(site_a, 10_000_000, 3), listed(site_b, 10_000_000, 3)])
    expect query().accepted == 9
    expect left_out_lines() == List<Text>.filled(3, `site="192.0.2.100"`)
  })
}

test "a site is left out, whatever its verdict, until the first in line has aged out" {
  with_server("--min-trains 1 --max-sites 2 --site-age 10s", () => {
    start = Clock.monotonic()
    send_train(site_a, 1, 1ms)
    wait_until(start + 5s)
    send_train(site_b, 2, 1ms)
    wait_until(start + 8s)
    send_train(site_c, 3, 1ms)
    send_train(site_c, 4, 1ms, [1, 0])
    wait_until(start + 11s)
    expect left_out_lines() == List<Text>.filled(2, `site="192.0.2.100"`)

    send_train(site_c, 5, 10ms)
    expect list() == whole_list([listed(site_b, 10_000_000, 1), listed(site_c, 1_000_000, 1)])
    c = query_site(site_c)
    expect c.accepted == 1 and c.rejected.get("reordered") == 0
    expect left_out_lines().size == 2
  })
}

test "a site isn't left out until its train is judged, and then its late probes don't count" {
  with_server("--min-trains 1 --max-sites 1", () => {
    send_train(site_a, 1, 1ms)
    send_probe(site_b, 2, sequence: 0)
    expect query_site(site_b).open == 1 and left_out_lines().is_empty()

    wait(1ms)
    send_train(site_b, 2, 0s, [1, 1])
    expect query_site(site_b) == blank_report(site_b, min_trains: 1)
    all = query()
    expect all.accepted == 2 and all.ignored_datagrams == 1
    expect left_out_lines() == [`site="192.0.2.10"`]
  })
}

test "a forgotten site's open train carries on, and adds it again" {
  with_server("--min-trains 1 --max-sites 1 --site-age 1s", () => {
    send_train(site_a, 1, 1ms)
    send_probe(site_a, 2, sequence: 0)
    send_train(site_b, 3, 1s)
    expect query_site(site_a) == SiteReport { ..blank_report(site_a, min_trains: 1), open: 1 }
    wait(1s)
    send_probe(site_a, 2, sequence: 1)
    a = query_site(site_a)
    expect a.capacity_bps == 5000 and a.accepted == 1 and a.open == 0
  })
}

test "a forgotten site isn't listed, and being listed doesn't save it" {
  with_server("--min-trains 1 --max-sites 2 --site-age 10s", () => {
    send_train(site_b, 1, 1ms)
    wait(10s)
    send_train(site_a, 2, 1ms)
    expect addresses_in(list("LIST 192.0.2.10")) == ["192.0.2.10"]
    send_train(site_c, 3, 10ms)
    expect list() == whole_list([listed(site_a, 10_000_000, 1), listed(site_c, 1_000_000, 1)])
  })
}

test "by default 1,000 sites are kept" {
  set_time_limit(120s)
  with_server(() => {
    for n in 0..1000 {
      send_train(net.any_host("127.1.{n / 256}.{n % 256}"), 1, 1ms)
    }

    expect query_site("127.1.0.0").accepted == 1
    wait(10m)
    send_train(site_a, 1, 1ms)
    expect query_site("127.1.0.0").accepted == 0 and query_site("127.1.0.1").accepted == 1
  })
}

test "1,000 strangers don't erase a site's figure" {
  set_time_limit(120s)
  with_server(() => {
    for id in 0..5 { send_train(site_a, id, 1ms) }
    for n in 0..1000 {
      send_train(net.any_host("127.1.{n / 256}.{n % 256}"), 1, 1ms, size: 16)
    }

    report = query_site(site_a)
    expect report.capacity_bps == 10_000_000 and report.recent == 5
    expect list().kept == 1000
    expect left_out_lines() == [`site="127.1.3.231"`]
  })
}
