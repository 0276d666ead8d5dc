// What the scenes send to the responder, and how they read its answers.
import addr
import json
import net
import tasks
import server/scenarios { server_log, udp_connect_to, wait, write_bytes }
import ../estimator { Report, SiteReport }
import ../helpers { probe_datagram }
import ../site_list { ListedSite, SiteList }
import ../train { Reason }

// As text, the first three are in another order than they are as numbers.
pub const site_a: Host = "192.0.2.9"
pub const site_b: Host = "192.0.2.10"
pub const site_c: Host = "192.0.2.100"
pub const site_d: Host = "192.0.2.101"

pub fn wait_until(time: MonotonicTime) { wait(time - Clock.monotonic()) }

pub fn send(site: Host, datagram: [u8], port: net.Port = 4000) {
  socket = net.listen_udp(site, port) catch e { panic("there's no socket: {e}") }
  responder: Host = if site.has(':') { "::1" } else { "127.0.0.1" }
  expect Udp.send(socket, responder, 8090, datagram) is :sent
}

// Sends one probe of a pair.
pub fn send_probe(site: Host, id: Int, sequence: u16) {
  send(site, probe_datagram(u64(id), sequence, 2, 1250))
}

// Sends probes `gap` apart, from a train of `count`. They're all sent in order, unless `sequences`
// says otherwise. At 1,250 bytes, a gap of 1 ms measures 10 Mbit/s, and one of 10 ms measures 1.
pub fn send_train(
  site: Host,
  id: Int,
  gap: Duration,
  sequences: [u16]? = none,
  count: u16 = 2,
  size: Size = 1250,
  port: net.Port = 4000,
) {
  in_order = List.filled_by(count, at => u16(at))
  for place, sequence in sequences else in_order {
    if place > 0 { _ = tasks.sleep(gap) }
    send(site, probe_datagram(u64(id), sequence, count, size), port)
  }
}

// Sends a whole train in order, with these gaps.
pub fn send_uneven_train(site: Host, id: Int, gaps: [Duration]) {
  for at, gap in [0s] + gaps {
    _ = tasks.sleep(gap)
    send(site, probe_datagram(u64(id), u16(at), u16(gaps.size + 1), 1250))
  }
}

// Sends a datagram, and returns the reply, which is empty if there's none.
pub fn ask(datagram: [u8]) -> Text {
  udp_connect_to("client", 8090)
  write_bytes("client", datagram, 100ms).bytes().utf8_lossy()
}

// A scene's network only delivers to its own machines, so this returns the reply as it was sent.
pub fn ask_from(site: Host, text: Str) -> Text {
  earlier = Datagrams.reply_from.calls.size
  send(site, text.pad_end(512), port: 5000)
  wait(1ms)
  expect Datagrams.reply_from.calls.size == earlier + 1
  reply = Datagrams.reply_from.calls[earlier].args
  expect reply.to.endpoint() == addr.parse_endpoint("{site}:5000")
  reply.bytes.utf8_lossy()
}

pub fn query() -> Report {
  json.try_decode<Report>(ask("QUERY".pad_end(512))) else panic("the query got no report")
}

// Decoding takes an address in any spelling, so this checks the reply's own.
pub fn site_report(reply: Str) -> SiteReport {
  report = json.try_decode<SiteReport>(reply) else panic("the site query got no report")
  expect reply.starts_with("\{\"site\":\"{report.site}\",")
  report
}

// Unlike `ask`, this lets no time pass.
pub fn query_site(site: Str) -> SiteReport {
  :ok(socket) = Udp.connect("127.0.0.1", 8090) else panic("there's no socket")
  expect Udp.write(socket, "SITE {site}".pad_end(512)) is :sent
  var reply = List<u8>()
  expect tasks.limit_waits(1s, () => Udp.receive(socket, edit reply, 512)) is :ok(_, _)
  site_report(reply.utf8_lossy())
}

// The report on a site that isn't kept, and has no open train.
pub fn blank_report(site: Str, min_trains: Int) -> SiteReport {
  SiteReport {
    site: helpers.site(site),
    capacity_bps: none,
    accepted: 0,
    recent: 0,
    coarse: 0,
    min_trains,
    open: 0,
    rejected: Map.of(Reason.all, reason => (reason.name, 0)),
    late: 0,
  }
}

pub fn list(text: Str = "LIST", size: Size = 512) -> SiteList {
  reply = ask(text.pad_end(size))
  expect reply.size <= size
  json.try_decode<SiteList>(reply) else panic("the list query got no list")
}

pub fn addresses_in(list: SiteList) -> List<Text> { list.sites.map(listed => "{listed.site}") }

pub fn listed(address: Str, capacity_bps: Int?, recent: Size) -> ListedSite {
  ListedSite { site: helpers.site(address), capacity_bps, recent }
}

pub fn whole_list(sites: [ListedSite]) -> SiteList {
  SiteList { kept: sites.size, sites, next: none }
}

// What follows the message on each `site left out` line.
pub fn left_out_lines() -> List<Text> {
  server_log(0).filter_map(line => line.cut_text("site left out ").1.map(rest => "{rest}"))
}
