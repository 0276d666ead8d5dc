// Scenes of probes that come after their train was judged.
import server/scenarios { wait }
import ../estimator { Report }
import ../main { with_server }
import ./client {
  addresses_in, ask_from, left_out_lines, list, query, query_site, send, send_probe, send_train,
  site_a, site_b, site_c, wait_until,
}

with scenarios

// Sends the first probe of A's train 1 at a given time, and returns the report that follows it.
fn report_after_first_probe(at: MonotonicTime) -> Report {
  wait_until(at)
  send_probe(site_a, 1, sequence: 0)
  query()
}

test "by default a train is remembered for a minute" {
  with_server(() => {
    send_train(site_a, 1, 10ms)
    judged = Clock.monotonic()
    within = report_after_first_probe(at: judged + 59s)
    expect within.accepted == 1 and within.open == 0 and within.ignored_datagrams == 1
    beyond = report_after_first_probe(at: judged + 61s)
    expect beyond.open == 1 and beyond.ignored_datagrams == 1
  })
}

test "a rejected train is remembered for a long timeout, and no longer" {
  with_server("--train-timeout 2m", () => {
    send_probe(site_a, 1, sequence: 1)
    judged = Clock.monotonic()
    expect report_after_first_probe(at: judged).rejected.get("reordered") == 1
    within = report_after_first_probe(at: judged + 119s)
    expect within.open == 0 and within.ignored_datagrams == 1
    beyond = report_after_first_probe(at: judged + 121s)
    expect beyond.open == 1 and beyond.ignored_datagrams == 1
  })
}

test "a copy of an accepted train that comes within a long timeout is ignored" {
  with_server("--min-trains 1 --train-timeout 2m", () => {
    send_train(site_a, 1, 10ms, size: 1000)
    wait(62s)
    send_train(site_a, 1, 100ms, size: 1000)
    report = query()
    expect report.capacity_bps == 800_000 and report.accepted == 1
    expect report.open == 0 and report.ignored_datagrams == 2
  })
}

test "a site's reply counts its late probes, and no other datagram that's ignored" {
  with_server(() => {
    for gap in [2ms, 20ms] {
      for id in 1..=7 { send_train(site_a, id, gap, count: 8) }
    }

    expect ask_from(site_a, "SITE")
      == `{"site":"192.0.2.9","capacity_bps":5000000,"accepted":7,"recent":7,"coarse":0,`
        + `"min_trains":5,"open":0,"rejected":{"mismatched":0,"duplicated":0,"lost":0,`
        + `"reordered":0,"untimed":0,"outlier_gap":0,"crowded_out":0},"late":56}`
        + "\n"

    send(site_a, "hello")
    send_train(site_b, 8, 1ms)
    send_probe(site_b, 8, sequence: 1)
    expect query_site(site_a).late == 56 and query_site(site_b).late == 1
    expect query().ignored_datagrams == 58
  })
}

test "a late probe doesn't bring back a forgotten site, and isn't counted once it's back" {
  with_server("--min-trains 1 --max-sites 2 --site-age 10s", () => {
    send_train(site_a, 1, 1ms)
    send_train(site_b, 2, 1ms, [1, 0])
    send_train(site_c, 3, 10ms)
    expect addresses_in(list()) == ["192.0.2.9", "192.0.2.100"] and left_out_lines().is_empty()

    send_probe(site_b, 2, sequence: 0)
    expect addresses_in(list()) == ["192.0.2.9", "192.0.2.100"] and left_out_lines().is_empty()
    expect query_site(site_b).late == 0 and query().ignored_datagrams == 1

    wait(10s)
    send_train(site_b, 4, 1ms)
    report = query_site(site_b)
    expect report.accepted == 1 and report.late == 0
  })
}

test "a late probe counts for a site that was forgotten and added again since its train" {
  with_server("--min-trains 1 --max-sites 1 --site-age 1s", () => {
    send_train(site_a, 1, 1ms)
    wait(2s)
    send_train(site_b, 2, 1ms)
    wait(2s)
    send_train(site_a, 3, 10ms)
    send_probe(site_a, 1, sequence: 1)
    a = query_site(site_a)
    expect a.capacity_bps == 1_000_000 and a.accepted == 1 and a.recent == 1 and a.late == 1
    all = query()
    expect all.accepted == 3 and all.ignored_datagrams == 1
  })
}
