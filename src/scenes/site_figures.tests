// Scenes of what a site is, and of its own figure and counts.
import server/scenarios { move_clock, server_log, wait }
import ../estimator { SiteReport }
import ../helpers
import ../main { with_server }
import ./client {
  ask, ask_from, blank_report, query, query_site, send_probe, send_train, site_a, site_b, site_c,
  site_report, wait_until,
}

with scenarios

// Returns a site's figure and `recent` at a given time.
fn reading_at(time: MonotonicTime, site: Str) -> (Int?, Int) {
  wait_until(time)
  report = query_site(site)
  (report.capacity_bps, report.recent)
}

test "each site has its own figure and counts, and QUERY covers them all" {
  with_server("--min-trains 2", () => {
    send_train(site_a, 1, 1ms, port: 4001)
    send_train(site_a, 2, 1ms, port: 4002)
    for id in 3..=5 { send_train(site_b, id, 10ms) }
    all = query()
    expect all.capacity_bps == 1_000_000 and all.accepted == 5
    reply_about_a = `{"site":"192.0.2.9","capacity_bps":10000000,"accepted":2,"recent":2,`
      + `"coarse":0,"min_trains":2,"open":0,"rejected":{"mismatched":0,"duplicated":0,"lost":0,`
      + `"reordered":0,"untimed":0,"outlier_gap":0,"crowded_out":0},"late":0}`
      + "\n"
    expect ask_from(site_b, "SITE 192.0.2.9") == reply_about_a
    own = site_report(ask_from(site_b, "SITE"))
    expect own.site == helpers.site(site_b) and own.capacity_bps == 1_000_000 and own.accepted == 3
    log = server_log(0).join("\n")
    expect log.count("site figure") == 3
    expect log.count(`site figure site="192.0.2.9" capacity_bps=10000000`) == 1
    expect log.count(`site figure site="192.0.2.10" capacity_bps=1000000`) == 2

    send_probe(site_c, 6, sequence: 0)
    expect query_site(site_c) == SiteReport { ..blank_report(site_c, min_trains: 2), open: 1 }
    wait(6s)
    send_train(site_c, 7, 1ms)
    send_train(site_c, 8, 1ms, [1, 0])
    c = query_site(site_c)
    expect c.capacity_bps is none and c.accepted == 1 and c.recent == 1 and c.open == 0
    expect c.rejected.get("lost") == 1 and c.rejected.get("reordered") == 1
    expect ask_from(site_b, "SITE 192.0.2.9") == reply_about_a
  })
}

test "a site's figure changes, and goes back to null, as its trains age out" {
  with_server("--min-trains 2 --site-age 10s", () => {
    start = Clock.monotonic() + 1s
    for id, (accepted_at, gap) in [(0s, 10ms), (1s, 10ms), (6s, 1ms), (7s, 1ms)] {
      wait_until(start + accepted_at - gap)
      send_train(site_a, id, gap)
    }

    expect reading_at(start + 9s, site_a) == (1_000_000, 4)
    expect reading_at(start + 10s - 1ms, site_a) == (1_000_000, 4)
    expect reading_at(start + 10s, site_a) == (10_000_000, 3)
    wait_until(start + 15s)
    send_train(site_a, 4, 1ms, [1, 0])
    expect reading_at(start + 16s, site_a) == (none, 1)
    expect reading_at(start + 17s, site_a) == (none, 0)
    report = query_site(site_a)
    expect report.accepted == 4 and report.rejected.get("reordered") == 1
    expect query().capacity_bps == 1_000_000
  })
}

test "by default a train is recent for ten minutes, whatever the date does" {
  change = each(-1h, 0s, 1h)
  with_server("--min-trains 1", () => {
    send_train(site_a, 1, 1ms)
    accepted_at = Clock.monotonic()
    expect query_site(site_a).recent == 1
    move_clock(change)
    expect reading_at(accepted_at + 10m - 1ms, site_a) == (10_000_000, 1)
    expect reading_at(accepted_at + 10m, site_a) == (none, 0)
  })
}

test "an IPv4 address and its mapped form are one site" {
  with_server(listen: "[::]:8090", () => {
    for _ in 0..2 { send_train(site_a, 1, 1ms) }
    for text in ["SITE 192.0.2.9", "SITE ::ffff:192.0.2.9", "SITE"] {
      report = site_report(ask_from(site_a, text))
      expect report.site == helpers.site(site_a) and report.accepted == 1 and report.late == 2
    }

    expect site_report(ask("SITE 2001:DB8:0:0:0:0:0:1".pad_end(512, '\0')))
      == blank_report("2001:db8::1", min_trains: 5)
  })
}

test "an IPv6 site is written in its standard short form" {
  with_server(() => {
    for (asked, written) in [
      ("2001:db8:0:0:1:0:0:1", "2001:db8::1:0:0:1"),
      ("2001:0:0:1:0:0:0:1", "2001:0:0:1::1"),
      ("2001:db8::1:1:1:1:1", "2001:db8:0:1:1:1:1:1"),
      ("0:0:0:0:0:0:0:0", "::"),
    ] {
      expect ask("SITE {asked}".pad_end(512)).starts_with("\{\"site\":\"{written}\",")
    }
  })
}
