// These tests run the real main on a simulated network and clock.
import addr
import json
import server/scenarios {
  Checkpoint, becomes_true, checkpoint, move_clock, run_command, send_sigterm, server_log,
  start_command, udp_connect_to, wait, write_bytes,
}
import ./estimator { Report, SiteReport }
import ./helpers { probe_datagram }
import ./site_list { ListedSite, SiteList }
import ./train { Reason }

with scenarios

// As text, the first three are in another order than they are as numbers.
const site_a: Host = "192.0.2.9"
const site_b: Host = "192.0.2.10"
const site_c: Host = "192.0.2.100"
const site_d: Host = "192.0.2.101"

fn with_server(options: Str = "", listen: Str = "127.0.0.1:8090", scenario: fn()) {
  arguments = "--listen {listen} {options}"
  scenarios.run(main, settings: arguments.words().list(), () => {
    expect becomes_true(1s, () => Checkpoint {}.output().contains("listening on"))
    scenario()
  })
}

// Sends a datagram, and returns the reply, which is empty if there's none.
fn ask(datagram: [u8]) -> Text {
  udp_connect_to("client", 8090)
  write_bytes("client", datagram, 100ms).bytes().utf8_lossy()
}

fn query() -> Report {
  json.try_decode<Report>(ask("QUERY".pad_end(512))) else panic("the query got no report")
}

fn send(site: Host, datagram: [u8], port: net.Port = 4000) {
  socket = net.listen_udp(site, port) catch e { panic("there's no socket: {e}") }
  responder: Host = if site.has(':') { "::1" } else { "127.0.0.1" }
  expect Udp.send(socket, responder, 8090, datagram) is :sent
}

// Sends one probe of a pair.
fn send_probe(site: Host, id: Int, sequence: u16) {
  send(site, probe_datagram(u64(id), sequence, 2, 1250))
}

// Sends probes `gap` apart, from a train of `count`. They're all sent in order, unless `sequences`
// says otherwise. At 1,250 bytes, a gap of 1 ms measures 10 Mbit/s, and one of 10 ms measures 1.
fn send_train(
  site: Host,
  id: Int,
  gap: Duration,
  sequences: [u16]? = none,
  count: u16 = 2,
  size: Size = 1250,
  port: net.Port = 4000,
) {
  in_order = List.filled_by(count, at => u16(at))
  for place, sequence in sequences else in_order {
    if place > 0 { _ = tasks.sleep(gap) }
    send(site, probe_datagram(u64(id), sequence, count, size), port)
  }
}

// Sends a whole train in order, with these gaps.
fn send_uneven_train(site: Host, id: Int, gaps: [Duration]) {
  for at, gap in [0s] + gaps {
    _ = tasks.sleep(gap)
    send(site, probe_datagram(u64(id), u16(at), u16(gaps.size + 1), 1250))
  }
}

test "a new responder has no figure" {
  with_server(() => {
    expect ask("QUERY".pad_end(512))
      == `{"capacity_bps":null,"accepted":0,"coarse":0,"min_trains":5,"open":0,"rejected":{`
        + `"mismatched":0,"duplicated":0,"lost":0,"reordered":0,"untimed":0,"outlier_gap":0,`
        + `"crowded_out":0},"ignored_datagrams":0}`
        + "\n"
  })
}

test "the fifth accepted train publishes the median, and rejected ones leave it alone" {
  with_server(() => {
    for id, gap in [1ms, 2ms, 3ms, 4ms, 50ms] {
      expect query().capacity_bps is none
      send_train(site_a, id, gap, count: 4)
    }

    expect query().capacity_bps == 3_333_333
    send_train(site_a, 10, 1ms, [0, 2, 1, 3], count: 4)
    send_train(site_a, 11, 1ms, [0, 1, 1, 2], count: 4)
    send_train(site_a, 12, 1ms, [0, 1, 3], count: 4)
    send_uneven_train(site_a, 13, [1ms, 4ms, 1ms])
    send_train(site_a, 14, 1ms, [0, 1], count: 4)
    send_train(site_a, 14, 1ms, [2, 3], count: 4, size: 1249)
    expect query().open == 1

    wait(5s)
    report = query()
    expect report.capacity_bps == 3_333_333 and report.accepted == 5 and report.open == 0
    for reason in ["reordered", "duplicated", "lost", "outlier_gap", "mismatched"] {
      expect report.rejected.get(reason) == 1
    }
  })
}

test "senders that use the same id at once don't spoil each other's trains" {
  with_server(() => {
    simulate(only: [], () => {
      _ = tasks.map_index(
        5,
        at => send_train(site_a, 1, 200ms, count: 4, port: net.Port(4000 + at)),
      )
    })

    report = query()
    expect report.accepted == 5 and report.rejected.values().sum() == 0
  })
}

test "senders that differ only by address have their own trains" {
  with_server(() => {
    for sequence in [u16(0), 1] {
      for site in [site_a, site_b] {
        wait(1ms)
        send_probe(site, 1, sequence)
      }
    }

    report = query()
    expect report.accepted == 2 and report.ignored_datagrams == 0
  })
}

test "only a padded query gets a reply" {
  with_server(() => {
    expect ask("QUERY".pad_end(511)) == ""
    expect ask(json.encode(query()).pad_end(512)) == ""
    expect ask(probe_datagram(1, 0, 2)) == ""
    expect query().ignored_datagrams == 2
  })
}

// Sends a query to one of the machine's addresses, and returns where the reply came from.
fn source_of_reply(host: Host, text: Str) -> Text {
  :ok(socket) = Udp.connect(host, 8090) else panic("there's no socket")
  expect Udp.write(socket, text.pad_end(512)) is :sent
  var reply = List<u8>()
  :ok(_, source) = tasks.limit_waits(1s, () => Udp.receive(socket, edit reply, 512))
    else panic("the query got no reply")
  "{source.endpoint() else panic("a UDP sender has an address")}"
}

// A real client's connected socket drops a reply from any other address. A simulated one doesn't.
test "on every IPv4 address, each reply comes from the address that was asked" {
  text = each("QUERY", "SITE", "LIST")
  with_server(listen: "0.0.0.0:8090", () => {
    hosts: List<Host> = ["127.0.0.1", "192.0.2.7", "198.51.100.7"]
    expect tasks.map(hosts, host => source_of_reply(host, text))
      == ["127.0.0.1:8090", "192.0.2.7:8090", "198.51.100.7:8090"]
  })
}

test "on every IPv6 and IPv4 address, each reply comes from the address that was asked" {
  text = each("QUERY", "SITE", "LIST")
  with_server(listen: "[::]:8090", () => {
    hosts: List<Host> = ["::1", "2001:db8::7", "192.0.2.7"]
    expect tasks.map(hosts, host => source_of_reply(host, text))
      == ["[::1]:8090", "[2001:db8::7]:8090", "192.0.2.7:8090"]
  })
}

test "a shutdown doesn't wait for an open train" {
  with_server(() => {
    send_train(site_a, 1, 1ms, [0], count: 4)
    expect query().open == 1
    since = checkpoint()
    send_sigterm()
    expect since.exit_codes() == [0] and checkpoint().at - since.at < 1000
  })
}

test "the minimum and the window can be set" {
  with_server("--min-trains 1 --window 1", () => {
    send_train(site_a, 1, 2ms, count: 4)
    expect query().capacity_bps == 5_000_000
    send_train(site_a, 2, 1ms, count: 4)
    expect query().capacity_bps == 10_000_000
  })
}

test "the gap multiple and the timeout can be set" {
  with_server("--gap-multiple 1.5 --train-timeout 1m", () => {
    send_uneven_train(site_a, 1, [10s, 15s, 10s])
    send_uneven_train(site_a, 2, [10s, 16s, 10s])
    report = query()
    expect report.accepted == 1 and report.rejected.get("outlier_gap") == 1
  })
}

test "by default a gap may be three median gaps, and a train has five seconds" {
  with_server(() => {
    send_uneven_train(site_a, 1, [100ms, 300ms, 100ms])
    send_uneven_train(site_a, 2, [100ms, 301ms, 100ms])
    send_uneven_train(site_a, 3, [2s, 2s, 999ms])
    send_uneven_train(site_a, 4, [2s, 2s, 1s])
    report = query()
    expect report.accepted == 2 and report.ignored_datagrams == 1
    expect report.rejected.get("outlier_gap") == 1 and report.rejected.get("lost") == 1
  })
}

test "a copy of an accepted train that comes within a long timeout is ignored" {
  with_server("--min-trains 1 --train-timeout 2m", () => {
    send_train(site_a, 1, 10ms, size: 1000)
    wait(62s)
    send_train(site_a, 1, 100ms, size: 1000)
    report = query()
    expect report.capacity_bps == 800_000 and report.accepted == 1
    expect report.open == 0 and report.ignored_datagrams == 2
  })
}

// Sends the first probe of A's train 1 at a given time, and returns the report that follows it.
fn report_after_first_probe(at: MonotonicTime) -> Report {
  wait_until(at)
  send_probe(site_a, 1, sequence: 0)
  query()
}

test "a rejected train is remembered for a long timeout, and no longer" {
  with_server("--train-timeout 2m", () => {
    send_probe(site_a, 1, sequence: 1)
    judged = Clock.monotonic()
    expect report_after_first_probe(at: judged).rejected.get("reordered") == 1
    within = report_after_first_probe(at: judged + 119s)
    expect within.open == 0 and within.ignored_datagrams == 1
    beyond = report_after_first_probe(at: judged + 121s)
    expect beyond.open == 1 and beyond.ignored_datagrams == 1
  })
}

test "by default a train is remembered for a minute" {
  with_server(() => {
    send_train(site_a, 1, 10ms)
    judged = Clock.monotonic()
    within = report_after_first_probe(at: judged + 59s)
    expect within.accepted == 1 and within.open == 0 and within.ignored_datagrams == 1
    beyond = report_after_first_probe(at: judged + 61s)
    expect beyond.open == 1 and beyond.ignored_datagrams == 1
  })
}

// The figure is the slow link's for as long as at least half of the window is.
test "by default the median is of the latest 1,000 trains" {
  set_time_limit(120s)
  with_server(() => {
    for id in 0..1000 { send_train(site_a, id, 2ms, count: 4) }
    for id in 1000..1500 { send_train(site_a, id, 1ms, count: 4) }
    expect query().capacity_bps == 5_000_000
    send_train(site_a, 1500, 1ms, count: 4)
    expect query().capacity_bps == 10_000_000
  })
}

test "the figure and the counts don't age" {
  with_server("--min-trains 1", () => {
    send_train(site_a, 1, 1ms, count: 4)
    send_train(site_a, 2, 1ms, [0, 2, 1, 3], count: 4)
    before = query()
    wait(24h * 400)
    expect before.capacity_bps == 10_000_000 and query() == before
  })
}

// A scene's datagrams are stamped by a clock that move_clock leaves alone, so what a change of date
// does to a train's gaps is in train.tests.
test "a change of date doesn't move a train's deadline" {
  change = each(-1h, 1h)
  with_server(() => {
    send_train(site_a, 1, 1ms, [0, 1], count: 4)
    move_clock(change)
    wait(4s)
    expect query().open == 1
    wait(1s)
    expect query().rejected.get("lost") == 1
  })
}

// A scene's network only delivers to its own machines, so this returns the reply as it was sent.
fn ask_from(site: Host, text: Str) -> Text {
  earlier = Datagrams.reply_from.calls.size
  send(site, text.pad_end(512), port: 5000)
  wait(1ms)
  expect Datagrams.reply_from.calls.size == earlier + 1
  reply = Datagrams.reply_from.calls[earlier].args
  expect reply.to.endpoint() == addr.parse_endpoint("{site}:5000")
  reply.bytes.utf8_lossy()
}

fn site_report(reply: Str) -> SiteReport {
  json.try_decode<SiteReport>(reply) else panic("the site query got no report")
}

// Unlike `ask`, this lets no time pass.
fn query_site(site: Str) -> SiteReport {
  :ok(socket) = Udp.connect("127.0.0.1", 8090) else panic("there's no socket")
  expect Udp.write(socket, "SITE {site}".pad_end(512)) is :sent
  var reply = List<u8>()
  expect tasks.limit_waits(1s, () => Udp.receive(socket, edit reply, 512)) is :ok(_, _)
  site_report(reply.utf8_lossy())
}

// The report on a site that isn't kept, and has no open train.
fn blank_report(site: Str, min_trains: Int) -> SiteReport {
  SiteReport {
    site,
    capacity_bps: none,
    accepted: 0,
    recent: 0,
    coarse: 0,
    min_trains,
    open: 0,
    rejected: Map.of(Reason.all, reason => (reason.name, 0)),
    late: 0,
  }
}

test "each site has its own figure and counts, and QUERY covers them all" {
  with_server("--min-trains 2", () => {
    send_train(site_a, 1, 1ms, port: 4001)
    send_train(site_a, 2, 1ms, port: 4002)
    for id in 3..=5 { send_train(site_b, id, 10ms) }
    all = query()
    expect all.capacity_bps == 1_000_000 and all.accepted == 5
    reply_about_a = `{"site":"192.0.2.9","capacity_bps":10000000,"accepted":2,"recent":2,`
      + `"coarse":0,"min_trains":2,"open":0,"rejected":{"mismatched":0,"duplicated":0,"lost":0,`
      + `"reordered":0,"untimed":0,"outlier_gap":0,"crowded_out":0},"late":0}`
      + "\n"
    expect ask_from(site_b, "SITE 192.0.2.9") == reply_about_a
    own = site_report(ask_from(site_b, "SITE"))
    expect own.site == "192.0.2.10" and own.capacity_bps == 1_000_000 and own.accepted == 3
    log = server_log(0).join("\n")
    expect log.count("site figure") == 3
    expect log.count(`site figure site="192.0.2.9" capacity_bps=10000000`) == 1
    expect log.count(`site figure site="192.0.2.10" capacity_bps=1000000`) == 2

    send_probe(site_c, 6, sequence: 0)
    expect query_site(site_c) == SiteReport { ..blank_report(site_c, min_trains: 2), open: 1 }
    wait(6s)
    send_train(site_c, 7, 1ms)
    send_train(site_c, 8, 1ms, [1, 0])
    c = query_site(site_c)
    expect c.capacity_bps is none and c.accepted == 1 and c.recent == 1 and c.open == 0
    expect c.rejected.get("lost") == 1 and c.rejected.get("reordered") == 1
    expect ask_from(site_b, "SITE 192.0.2.9") == reply_about_a
  })
}

fn wait_until(time: MonotonicTime) { wait(time - Clock.monotonic()) }

// Returns a site's figure and `recent` at a given time.
fn reading_at(time: MonotonicTime, site: Str) -> (Int?, Int) {
  wait_until(time)
  report = query_site(site)
  (report.capacity_bps, report.recent)
}

test "a site's figure changes, and goes back to null, as its trains age out" {
  with_server("--min-trains 2 --site-age 10s", () => {
    start = Clock.monotonic() + 1s
    for id, (accepted_at, gap) in [(0s, 10ms), (1s, 10ms), (6s, 1ms), (7s, 1ms)] {
      wait_until(start + accepted_at - gap)
      send_train(site_a, id, gap)
    }

    expect reading_at(start + 9s, site_a) == (1_000_000, 4)
    expect reading_at(start + 10s - 1ms, site_a) == (1_000_000, 4)
    expect reading_at(start + 10s, site_a) == (10_000_000, 3)
    wait_until(start + 15s)
    send_train(site_a, 4, 1ms, [1, 0])
    expect reading_at(start + 16s, site_a) == (none, 1)
    expect reading_at(start + 17s, site_a) == (none, 0)
    report = query_site(site_a)
    expect report.accepted == 4 and report.rejected.get("reordered") == 1
    expect query().capacity_bps == 1_000_000
  })
}

test "by default a train is recent for ten minutes, whatever the date does" {
  change = each(-1h, 0s, 1h)
  with_server("--min-trains 1", () => {
    send_train(site_a, 1, 1ms)
    accepted_at = Clock.monotonic()
    expect query_site(site_a).recent == 1
    move_clock(change)
    expect reading_at(accepted_at + 10m - 1ms, site_a) == (10_000_000, 1)
    expect reading_at(accepted_at + 10m, site_a) == (none, 0)
  })
}

test "a site keeps its place while it has a recent train, and then the oldest goes" {
  with_server("--min-trains 1 --max-sites 2 --site-age 10s", () => {
    for id, site in [site_a, site_b, site_a] { send_train(site, id, 1ms) }
    before = [query_site(site_a), query_site(site_b)]
    send_train(site_c, 3, 1ms, [1, 0])
    send_train(site_c, 5, 1ms)
    expect [query_site(site_a), query_site(site_b)] == before
    expect query_site(site_c) == blank_report(site_c, min_trains: 1)
    expect query().rejected.get("reordered") == 1

    wait(10s)
    expect query_site(site_b).accepted == 1
    send_train(site_c, 4, 10ms)
    expect query_site(site_b) == blank_report(site_b, min_trains: 1)
    expect query_site(site_a).accepted == 2
    c = query_site(site_c)
    expect c.capacity_bps == 1_000_000 and c.accepted == 1 and c.rejected.get("reordered") == 0

    send_train(site_b, 1, 1ms)
    expect query_site(site_b) == blank_report(site_b, min_trains: 1)
    all = query()
    expect all.accepted == 5 and all.ignored_datagrams == 2
  })
}

test "a rejected train takes the place of a site that has no recent one" {
  with_server("--min-trains 1 --max-sites 2 --site-age 10s", () => {
    send_train(site_a, 1, 1ms)
    send_train(site_b, 2, 1ms, [1, 0])
    send_train(site_c, 3, 1ms, [1, 0])
    expect query_site(site_a).capacity_bps == 10_000_000
    expect query_site(site_b).rejected.get("reordered") == 0
    expect query_site(site_c).rejected.get("reordered") == 1

    send_train(site_c, 4, 10ms)
    wait(11s)
    send_train(site_d, 5, 1ms, [1, 0])
    expect query_site(site_a).accepted == 0
    c = query_site(site_c)
    expect c.accepted == 1 and c.rejected.get("reordered") == 1
    expect query_site(site_d).rejected.get("reordered") == 1
  })
}

test "a forgotten site's open train carries on, and adds it again" {
  with_server("--min-trains 1 --max-sites 1 --site-age 1s", () => {
    send_train(site_a, 1, 1ms)
    send_probe(site_a, 2, sequence: 0)
    send_train(site_b, 3, 1s)
    expect query_site(site_a) == SiteReport { ..blank_report(site_a, min_trains: 1), open: 1 }
    wait(1s)
    send_probe(site_a, 2, sequence: 1)
    a = query_site(site_a)
    expect a.capacity_bps == 5000 and a.accepted == 1 and a.open == 0
  })
}

test "by default 1,000 sites are kept" {
  set_time_limit(120s)
  with_server(() => {
    for n in 0..1000 {
      send_train(net.any_host("127.1.{n / 256}.{n % 256}"), 1, 1ms)
    }

    expect query_site("127.1.0.0").accepted == 1
    wait(10m)
    send_train(site_a, 1, 1ms)
    expect query_site("127.1.0.0").accepted == 0 and query_site("127.1.0.1").accepted == 1
  })
}

test "an IPv4 address and its mapped form are one site" {
  with_server(listen: "[::]:8090", () => {
    for _ in 0..2 { send_train(site_a, 1, 1ms) }
    for text in ["SITE 192.0.2.9", "SITE ::ffff:192.0.2.9", "SITE"] {
      report = site_report(ask_from(site_a, text))
      expect report.site == "192.0.2.9" and report.accepted == 1 and report.late == 2
    }

    expect site_report(ask("SITE 2001:DB8:0:0:0:0:0:1".pad_end(512, '\0')))
      == blank_report("2001:db8::1", min_trains: 5)
  })
}

test "an IPv6 site is written in its standard short form" {
  with_server(() => {
    expect query_site("2001:db8:0:0:1:0:0:1").site == "2001:db8::1:0:0:1"
    expect query_site("2001:0:0:1:0:0:0:1").site == "2001:0:0:1::1"
    expect query_site("2001:db8::1:1:1:1:1").site == "2001:db8:0:1:1:1:1:1"
    expect query_site("0:0:0:0:0:0:0:0").site == "::"
  })
}

test "a site query that's short or malformed gets no reply, and is counted" {
  with_server(() => {
    expect ask("SITE".pad_end(511)) == ""
    for text in ["SITE 192.0.2.1:9000", "SITE 192.0.2.256", "SITE192.0.2.1", "SITE 192.0.2.1 x"] {
      expect ask(text.pad_end(512)) == ""
    }

    _ = query_site(site_a)
    expect query().ignored_datagrams == 5
  })
}

fn list(text: Str = "LIST", size: Size = 512) -> SiteList {
  reply = ask(text.pad_end(size))
  expect reply.size <= size
  json.try_decode<SiteList>(reply) else panic("the list query got no list")
}

fn addresses_in(list: SiteList) -> List<Text> { list.sites.map(listed => "{listed.site}") }

fn listed(address: Str, capacity_bps: Int?, recent: Size) -> ListedSite {
  ListedSite { site: helpers.site(address), capacity_bps, recent }
}

fn whole_list(sites: [ListedSite]) -> SiteList { SiteList { kept: sites.size, sites, next: none } }

test "a new responder lists no sites, however often it's asked" {
  with_server(() => {
    for text in ["LIST".pad_end(512), "LIST".pad_end(512, '\0'), "LIST".pad_end(512)] {
      expect ask(text) == `{"kept":0,"sites":[]}` + "\n"
    }
  })
}

test "sites are listed in order of address, from any address, and asking changes nothing" {
  with_server("--min-trains 2", () => {
    send_train(site_b, 1, 10ms)
    send_train(site_b, 2, 10ms)
    send_train(site_a, 3, 1ms)
    before = (query(), query_site(site_a), query_site(site_b), server_log(0))
    expect ask("LIST".pad_end(512))
      == `{"kept":2,"sites":[{"site":"192.0.2.9","capacity_bps":null,"recent":1},`
        + `{"site":"192.0.2.10","capacity_bps":1000000,"recent":2}]}`
        + "\n"

    a = listed(site_a, none, 1)
    b = listed(site_b, 1_000_000, 2)
    expect list("LIST 192.0.2.10") == SiteList { kept: 2, sites: [b], next: none }
    expect list("LIST ::ffff:192.0.2.10") == SiteList { kept: 2, sites: [b], next: none }
    expect list("LIST 192.0.2.1") == SiteList { kept: 2, sites: [a, b], next: none }
    expect list("LIST 192.0.2.11") == SiteList { kept: 2, sites: [], next: none }
    expect (query(), query_site(site_a), query_site(site_b), server_log(0)) == before
  })
}

test "IPv4 sites are listed before IPv6 ones" {
  with_server(listen: "[::]:8090", () => {
    send_train("2001:db8::10", 1, 1ms)
    send_train("2001:db8::9", 2, 1ms)
    send_train(site_a, 3, 1ms)
    expect addresses_in(list()) == ["192.0.2.9", "2001:db8::9", "2001:db8::10"]
    expect addresses_in(list("LIST ::")) == ["2001:db8::9", "2001:db8::10"]
    expect addresses_in(list("LIST 2001:DB8:0:0:0:0:0:A")) == ["2001:db8::10"]
  })
}

test "a site with no figure is listed, but not one that has only an open train" {
  with_server("--min-trains 1 --site-age 10s", () => {
    send_train(site_a, 1, 1ms)
    send_train(site_b, 2, 1ms, [1, 0])
    send_probe(site_c, 3, sequence: 0)
    expect list() == whole_list([listed(site_a, 10_000_000, 1), listed(site_b, none, 0)])
    wait(11s)
    expect list()
      == whole_list([listed(site_a, none, 0), listed(site_b, none, 0), listed(site_c, none, 0)])
  })
}

test "a forgotten site isn't listed, and being listed doesn't save it" {
  with_server("--min-trains 1 --max-sites 2 --site-age 10s", () => {
    send_train(site_b, 1, 1ms)
    wait(10s)
    send_train(site_a, 2, 1ms)
    expect addresses_in(list("LIST 192.0.2.10")) == ["192.0.2.10"]
    send_train(site_c, 3, 10ms)
    expect list() == whole_list([listed(site_a, 10_000_000, 1), listed(site_c, 1_000_000, 1)])
  })
}

// What follows the message on each `site left out` line.
fn left_out_lines() -> List<Text> {
  server_log(0).filter_map(line => line.cut_text("site left out ").1.map(rest => "{rest}"))
}

test "one site too many is left out, and the others get their figures" {
  with_server("--min-trains 2 --max-sites 2", () => {
    for round in 0..3 {
      for site in [site_a, site_b, site_c] { send_train(site, round, 1ms) }
    }

    for site in [site_a, site_b] {
      report = query_site(site)
      expect report.capacity_bps == 10_000_000 and report.accepted == 3 and report.recent == 3
    }

    expect query_site(site_c) == blank_report(site_c, min_trains: 2)
    expect list() == whole_list([listed(site_a, 10_000_000, 3), listed(site_b, 10_000_000, 3)])
    expect query().accepted == 9
    expect left_out_lines() == List<Text>.filled(3, `site="192.0.2.100"`)
  })
}

test "1,000 strangers don't erase a site's figure" {
  set_time_limit(120s)
  with_server(() => {
    for id in 0..5 { send_train(site_a, id, 1ms) }
    for n in 0..1000 {
      send_train(net.any_host("127.1.{n / 256}.{n % 256}"), 1, 1ms, size: 16)
    }

    report = query_site(site_a)
    expect report.capacity_bps == 10_000_000 and report.recent == 5
    expect list().kept == 1000
    expect left_out_lines() == [`site="127.1.3.231"`]
  })
}

test "a site is left out, whatever its verdict, until the first in line has aged out" {
  with_server("--min-trains 1 --max-sites 2 --site-age 10s", () => {
    start = Clock.monotonic()
    send_train(site_a, 1, 1ms)
    wait_until(start + 5s)
    send_train(site_b, 2, 1ms)
    wait_until(start + 8s)
    send_train(site_c, 3, 1ms)
    send_train(site_c, 4, 1ms, [1, 0])
    wait_until(start + 11s)
    expect left_out_lines() == List<Text>.filled(2, `site="192.0.2.100"`)

    send_train(site_c, 5, 10ms)
    expect list() == whole_list([listed(site_b, 10_000_000, 1), listed(site_c, 1_000_000, 1)])
    c = query_site(site_c)
    expect c.accepted == 1 and c.rejected.get("reordered") == 0
    expect left_out_lines().size == 2
  })
}

test "a list query that's short or malformed gets no reply, and is counted" {
  with_server(() => {
    expect ask("LIST".pad_end(511)) == ""
    for text in ["LISTS", "LIST 192.0.2.0/24", "LIST 192.0.2.9 x"] {
      expect ask(text.pad_end(512)) == ""
    }

    expect list().kept == 0
    expect query().ignored_datagrams == 4
  })
}

test "following `next` finds each site once, and no reply is larger than its query" {
  (size, replies) = each((512, 5), (1200, 2), (4000, 1))
  with_server("--min-trains 1", () => {
    addresses = List.filled_by(40, at => "192.0.2.{5 * at}")
    for address in reverse addresses { send_train(net.any_host(address), 1, 1ms) }
    var pages: List<SiteList> = [list("LIST", size)]
    while pages.last()?.next is some(next) { pages.push(list("LIST {next}", size)) }
    expect pages.size == replies and pages.all(page => page.kept == 40)
    expect pages.flat_map(page => page.sites)
      == addresses.map(address => listed(address, 10_000_000, 1))
  })
}

test "a site's reply counts its late probes, and no other datagram that's ignored" {
  with_server(() => {
    for gap in [2ms, 20ms] {
      for id in 1..=7 { send_train(site_a, id, gap, count: 8) }
    }

    expect ask_from(site_a, "SITE")
      == `{"site":"192.0.2.9","capacity_bps":5000000,"accepted":7,"recent":7,"coarse":0,`
        + `"min_trains":5,"open":0,"rejected":{"mismatched":0,"duplicated":0,"lost":0,`
        + `"reordered":0,"untimed":0,"outlier_gap":0,"crowded_out":0},"late":56}`
        + "\n"

    send(site_a, "hello")
    send_train(site_b, 8, 1ms)
    send_probe(site_b, 8, sequence: 1)
    expect query_site(site_a).late == 56 and query_site(site_b).late == 1
    expect query().ignored_datagrams == 58
  })
}

test "a late probe doesn't bring back a forgotten site, and isn't counted once it's back" {
  with_server("--min-trains 1 --max-sites 2 --site-age 10s", () => {
    send_train(site_a, 1, 1ms)
    send_train(site_b, 2, 1ms, [1, 0])
    send_train(site_c, 3, 10ms)
    expect addresses_in(list()) == ["192.0.2.9", "192.0.2.100"] and left_out_lines().is_empty()

    send_probe(site_b, 2, sequence: 0)
    expect addresses_in(list()) == ["192.0.2.9", "192.0.2.100"] and left_out_lines().is_empty()
    expect query_site(site_b).late == 0 and query().ignored_datagrams == 1

    wait(10s)
    send_train(site_b, 4, 1ms)
    report = query_site(site_b)
    expect report.accepted == 1 and report.late == 0
  })
}

// A real kernel's timestamps can be wrong in that time, though a scene's never are.
test "no train from a start's first half second counts, and the first after `listening on` does" {
  (pause, pairs) = each((0ms, 0), (1ms, 1), (250ms, 10), (495ms, 1), (0ms, 1), (0ms, 248))
  scenarios.run(main, autostart: false, () => {
    start = Clock.monotonic()
    responder = start_command("--listen 127.0.0.1:8090 --min-trains 1")
    wait(pause)
    for id in 0..pairs {
      send_train(site_a, id, 1ms)
      wait(1ms)
    }

    while not responder.stdout().contains("listening on") {
      expect Clock.monotonic() - start < 1s
      wait(1ms)
    }

    send_train(site_a, pairs, 1ms)
    wait(6s)
    report = query()
    expect report.accepted == 1 and report.capacity_bps == 10_000_000
    expect report.rejected.values().sum() == 0 and report.ignored_datagrams == 0
  })
}

test "a signal before `listening on` stops it at once" {
  scenarios.run(main, autostart: false, () => {
    responder = start_command("--listen 127.0.0.1:8090")
    wait(100ms)
    responder.signal(each(:term, :int))
    expect responder.wait_for_exit(100ms) == 0 and responder.stdout() == ""
  })
}

test "an option that makes no sense is refused by name" {
  option = each(
    "--min-trains 0",
    "--min-trains 1001",
    "--window 4",
    "--window 100001",
    "--gap-multiple 0.99",
    "--train-timeout 0s",
    "--site-age 0s",
    "--max-sites 0",
    "--max-sites 100001",
  )
  scenarios.run(main, autostart: false, () => {
    result = run_command("--listen 127.0.0.1:8090 {option}")
    expect result.exit_code == 2 and result.stderr.contains(option.cut(' ').0)
  })
}

test "a second responder can't have the port" {
  with_server(() => { expect run_command("--listen 127.0.0.1:8090").exit_code == 1 })
}

test "a late probe counts for a site that was forgotten and added again since its train" {
  with_server("--min-trains 1 --max-sites 1 --site-age 1s", () => {
    send_train(site_a, 1, 1ms)
    wait(2s)
    send_train(site_b, 2, 1ms)
    wait(2s)
    send_train(site_a, 3, 10ms)
    send_probe(site_a, 1, sequence: 1)
    a = query_site(site_a)
    expect a.capacity_bps == 1_000_000 and a.accepted == 1 and a.recent == 1 and a.late == 1
    all = query()
    expect all.accepted == 3 and all.ignored_datagrams == 1
  })
}

test "a train that's crowded out counts for its own site, and not for the one that crowded it" {
  set_time_limit(120s)
  with_server("--train-timeout 1m", () => {
    send_probe(site_a, 0, sequence: 0)
    for id in 1..=4096 {
      wait(1ms)
      send_probe(site_b, id, sequence: 0)
    }

    var expected = blank_report(site_a, min_trains: 5)
    expected.rejected["crowded_out"] = 1
    expect query_site(site_a) == expected
    expect query_site(site_b) == SiteReport { ..blank_report(site_b, min_trains: 5), open: 4096 }
    expect ask("LIST".pad_end(512))
      == `{"kept":1,"sites":[{"site":"192.0.2.9","capacity_bps":null,"recent":0}]}` + "\n"
  })
}

test "a site isn't left out until its train is judged, and then its late probes don't count" {
  with_server("--min-trains 1 --max-sites 1", () => {
    send_train(site_a, 1, 1ms)
    send_probe(site_b, 2, sequence: 0)
    expect query_site(site_b).open == 1 and left_out_lines().is_empty()

    wait(1ms)
    send_train(site_b, 2, 0s, [1, 1])
    expect query_site(site_b) == blank_report(site_b, min_trains: 1)
    all = query()
    expect all.accepted == 2 and all.ignored_datagrams == 1
    expect left_out_lines() == [`site="192.0.2.10"`]
  })
}

test "a list doesn't show a site's rejections" {
  with_server("--min-trains 1", () => {
    reply = `{"kept":1,"sites":[{"site":"192.0.2.9","capacity_bps":10000000,"recent":1}]}` + "\n"
    send_train(site_a, 1, 1ms)
    expect ask("LIST".pad_end(512)) == reply
    for id in 2..=4 { send_train(site_a, id, 1ms, [1, 0]) }
    expect ask("LIST".pad_end(512)) == reply
    expect site_report(ask_from(site_a, "SITE")).rejected.get("reordered") == 3
  })
}

test "all that comes before `listening on` is dropped, so a train that's under way then is lost" {
  scenarios.run(main, autostart: false, () => {
    responder = start_command("--listen 127.0.0.1:8090")
    wait(250ms)
    send_probe(site_a, 1, sequence: 0)
    send(site_a, "QUERY".pad_end(512))
    send(site_a, "hello")
    expect becomes_true(1s, () => responder.stdout().contains("listening on"))
    send_probe(site_a, 1, sequence: 1)
    wait(6s)
    expect Datagrams.reply_from never called
    report = query()
    expect report.accepted == 0 and report.rejected.get("lost") == 1
    expect report.ignored_datagrams == 0
    expect query_site(site_a).rejected.get("lost") == 1
  })
}

test "QUERY may be padded with anything, to any size" {
  with_server(() => {
    expect ask("QUERY".pad_end(2000, 'x')) == ask("QUERY".pad_end(512))
    expect query().ignored_datagrams == 0
  })
}

test "without --listen, or with a third decimal in the multiple, it doesn't start" {
  (arguments, option) =
    each(("", "--listen"), ("--listen 127.0.0.1:9000 --gap-multiple 1.555", "--gap-multiple"))
  scenarios.run(main, autostart: false, () => {
    result = run_command(arguments)
    expect result.exit_code == 2 and result.stderr.contains(option)
    expect not result.stdout.contains("listening on") and not result.stderr.contains("listening on")
  })
}
