// Scenes of how trains are told apart and judged, and of the figure for all senders.
import net
import tasks
import server/scenarios { move_clock, wait }
import ../estimator { SiteReport }
import ../main { with_server }
import ./client {
  ask, blank_report, query, query_site, send_probe, send_train, send_uneven_train, site_a, site_b,
}

with scenarios

test "senders that use the same id at once don't spoil each other's trains" {
  with_server(() => {
    simulate(only: [], () => {
      _ = tasks.map_index(
        5,
        at => send_train(site_a, 1, 200ms, count: 4, port: net.Port(4000 + at)),
      )
    })

    report = query()
    expect report.accepted == 5 and report.rejected.values().sum() == 0
  })
}

test "senders that differ only by address have their own trains" {
  with_server(() => {
    for sequence in [u16(0), 1] {
      for site in [site_a, site_b] {
        wait(1ms)
        send_probe(site, 1, sequence)
      }
    }

    report = query()
    expect report.accepted == 2 and report.ignored_datagrams == 0
  })
}

test "by default a gap may be three median gaps, and a train has five seconds" {
  with_server(() => {
    send_uneven_train(site_a, 1, [100ms, 300ms, 100ms])
    send_uneven_train(site_a, 2, [100ms, 301ms, 100ms])
    send_uneven_train(site_a, 3, [2s, 2s, 999ms])
    send_uneven_train(site_a, 4, [2s, 2s, 1s])
    report = query()
    expect report.accepted == 2 and report.ignored_datagrams == 1
    expect report.rejected.get("outlier_gap") == 1 and report.rejected.get("lost") == 1
  })
}

test "the gap multiple and the timeout can be set" {
  with_server("--gap-multiple 1.5 --train-timeout 1m", () => {
    send_uneven_train(site_a, 1, [10s, 15s, 10s])
    send_uneven_train(site_a, 2, [10s, 16s, 10s])
    report = query()
    expect report.accepted == 1 and report.rejected.get("outlier_gap") == 1
  })
}

// A scene's datagrams are stamped by a clock that move_clock leaves alone, so what a change of date
// does to a train's gaps is in train.tests.
test "a change of date doesn't move a train's deadline" {
  change = each(-1h, 1h)
  with_server(() => {
    send_train(site_a, 1, 1ms, [0, 1], count: 4)
    move_clock(change)
    wait(4s)
    expect query().open == 1
    wait(1s)
    expect query().rejected.get("lost") == 1
  })
}

test "a train that's crowded out counts for its own site, and not for the one that crowded it" {
  set_time_limit(120s)
  with_server("--train-timeout 1m", () => {
    send_probe(site_a, 0, sequence: 0)
    for id in 1..=4096 {
      wait(1ms)
      send_probe(site_b, id, sequence: 0)
    }

    var expected = blank_report(site_a, min_trains: 5)
    expected.rejected["crowded_out"] = 1
    expect query_site(site_a) == expected
    expect query_site(site_b) == SiteReport { ..blank_report(site_b, min_trains: 5), open: 4096 }
    expect ask("LIST".pad_end(512))
      == `{"kept":1,"sites":[{"site":"192.0.2.9","capacity_bps":null,"recent":0}]}` + "\n"
  })
}

test "a new responder has no figure" {
  with_server(() => {
    expect ask("QUERY".pad_end(512))
      == `{"capacity_bps":null,"accepted":0,"coarse":0,"min_trains":5,"open":0,"rejected":{`
        + `"mismatched":0,"duplicated":0,"lost":0,"reordered":0,"untimed":0,"outlier_gap":0,`
        + `"crowded_out":0},"ignored_datagrams":0}`
        + "\n"
  })
}

test "the fifth accepted train publishes the median, and rejected ones leave it alone" {
  with_server(() => {
    for id, gap in [1ms, 2ms, 3ms, 4ms, 50ms] {
      expect query().capacity_bps is none
      send_train(site_a, id, gap, count: 4)
    }

    expect query().capacity_bps == 3_333_333
    send_train(site_a, 10, 1ms, [0, 2, 1, 3], count: 4)
    send_train(site_a, 11, 1ms, [0, 1, 1, 2], count: 4)
    send_train(site_a, 12, 1ms, [0, 1, 3], count: 4)
    send_uneven_train(site_a, 13, [1ms, 4ms, 1ms])
    send_train(site_a, 14, 1ms, [0, 1], count: 4)
    send_train(site_a, 14, 1ms, [2, 3], count: 4, size: 1249)
    expect query().open == 1

    wait(5s)
    report = query()
    expect report.capacity_bps == 3_333_333 and report.accepted == 5 and report.open == 0
    for reason in ["reordered", "duplicated", "lost", "outlier_gap", "mismatched"] {
      expect report.rejected.get(reason) == 1
    }
  })
}

test "the minimum and the window can be set" {
  with_server("--min-trains 1 --window 1", () => {
    send_train(site_a, 1, 2ms, count: 4)
    expect query().capacity_bps == 5_000_000
    send_train(site_a, 2, 1ms, count: 4)
    expect query().capacity_bps == 10_000_000
  })
}

// The figure is the slow link's for as long as at least half of the window is.
test "by default the median is of the latest 1,000 trains" {
  set_time_limit(120s)
  with_server(() => {
    for id in 0..1000 { send_train(site_a, id, 2ms, count: 4) }
    for id in 1000..1500 { send_train(site_a, id, 1ms, count: 4) }
    expect query().capacity_bps == 5_000_000
    send_train(site_a, 1500, 1ms, count: 4)
    expect query().capacity_bps == 10_000_000
  })
}

test "the figure and the counts don't age" {
  with_server("--min-trains 1", () => {
    send_train(site_a, 1, 1ms, count: 4)
    send_train(site_a, 2, 1ms, [0, 2, 1, 3], count: 4)
    before = query()
    wait(24h * 400)
    expect before.capacity_bps == 10_000_000 and query() == before
  })
}
