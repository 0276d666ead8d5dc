// Checks the built responder, for what a simulation can't show: the kernel's timestamps and
// buffer, the largest sizes, and a log that nobody reads.
import exec
import io
import json { Json }
import net
import settings
import tasks
import unix

data Report is Json {
  capacity_bps: Int?,
  accepted: Int,
  coarse: Int,
  open: Int,
  rejected: Map<Text, Int>,
}

fn Report.rejected_for(self, reason: Str) -> Int {
  @rejected.get(reason) else panic("a report lists every reason")
}

data SiteReport is Json { capacity_bps: Int?, accepted: Int, recent: Int }
data ListedSite { site: Text, capacity_bps: Int?, recent: Int }
data SiteList is Json { kept: Int, sites: List<ListedSite>, next: Text? }

fn start(port: net.Port, log: exec.Stdio) -> (exec.Child, net.Socket) {
  program = Env.get("PROGRAM") else panic("PROGRAM isn't set")

  // The multiple and the timeout are so large that a busy machine can't get a train rejected.
  command = exec.any_program(program, [
    "--listen=127.0.0.1:{port}",
    "--min-trains=1",
    "--window=100000",
    "--gap-multiple=100000000",
    "--train-timeout=1h",
    "--site-age=1h",
    "--max-sites=100000",
  ])
  :started(server) = exec.start(command, exec.Start { output: :pipe, error: log })
    else panic("the server didn't start")
  output = Exec.stream(server, :output)?.next() else panic("the server didn't start")
  number = output.trim().cut_last(':').1?.to_int() else panic("the server didn't say its port")
  listening = net.Port.of(number) else panic("{number} isn't a port")
  :ok(socket) = Udp.connect("127.0.0.1", listening) else panic("there's no socket")
  (server, socket)
}

fn pause(server: exec.Child) {
  if Exec.signal(server, :stop, false) is not :done { panic("the server didn't pause") }
}

fn resume(server: exec.Child) {
  if Exec.signal(server, :cont, false) is not :done { panic("the server didn't resume") }
}

fn stop(server: exec.Child, signal: unix.SignalKind = :term, patience: Duration = 10s) {
  if exec.stop(server, signal, patience) is not :exited(0) {
    panic("{signal} didn't stop the server cleanly")
  }
}

// The reply also shows that all earlier probes have been read, so a sender that asks often enough
// never overflows the responder's socket.
fn ask(socket: net.Socket, text: Str, size: Size = 512) -> Text {
  if Udp.write(socket, text.pad_end(size)) is not :sent { panic("the query wasn't sent") }
  var reply = List<u8>()
  if tasks.limit_waits(30s, () => Udp.receive(socket, edit reply, 65_535)) is not :ok(_, _) {
    panic("the query got no reply")
  }

  if reply.size > size { panic("a query of {size} bytes got a reply of {reply.size}") }
  reply.utf8_lossy()
}

fn query(socket: net.Socket) -> Report {
  json.try_decode<Report>(ask(socket, "QUERY")) else panic("the reply isn't a report")
}

fn query_site(socket: net.Socket, site: Str) -> SiteReport {
  json.try_decode<SiteReport>(ask(socket, "SITE {site}"))
    else panic("the reply isn't a site's report")
}

fn probe(id: Int, sequence: Int, count: u16, size: Size) -> List<u8> {
  var bytes = copy "PROB".bytes
  bytes.put_be64(u64(id))
  bytes.put_be16(u16(sequence))
  bytes.put_be16(count)
  bytes.grow_to(size, 0)
  bytes
}

fn send_probe(socket: net.Socket, id: Int, sequence: Int, count: u16, size: Size) {
  if Udp.write(socket, probe(id, sequence, count, size)) is not :sent {
    panic("a probe wasn't sent")
  }
}

// The responder is paused, so it reads both probes at once and only the kernel saw their spread. On
// loopback a probe arrives during its send, which puts exact bounds on the figure.
fn check_kernel_timestamps(server: exec.Child, socket: net.Socket) {
  pause(server)
  before_first = Clock.now()
  send_probe(socket, 0, 0, count: 2, size: 1500)
  after_first = Clock.now()
  _ = tasks.sleep(100ms)
  before_last = Clock.now()
  send_probe(socket, 0, 1, count: 2, size: 1500)
  after_last = Clock.now()
  resume(server)

  lowest = 12_000_000_000 / (after_last - before_first).micros()
  highest = 12_000_000_000 / (before_last - after_first).micros()
  figure = query(socket).capacity_bps else panic("there's no figure")
  if not (lowest <= figure <= highest) { panic("{figure} isn't from {lowest} to {highest}") }
}

fn check_largest_train(socket: net.Socket) {
  accepted = query(socket).accepted
  for sequence in 0..1024 {
    send_probe(socket, 1, sequence, count: 1024, size: 65_507)
    _ = query(socket)
  }

  if query(socket).accepted != accepted + 1 { panic("the largest train wasn't accepted") }
}

fn check_full_table(socket: net.Socket) {
  for id in 10_000..15_000 {
    send_probe(socket, id, 0, count: 2, size: 16)
    if id % 50 == 0 { _ = query(socket) }
  }

  report = query(socket)
  if report.open != 4096 or report.rejected_for("crowded_out") != 5000 - 4096 {
    panic("wrong counts for a full table: {json.encode(report)}")
  }
}

// Sends trains of two probes. Each stays open for one query's round trip, so its spread is never
// too short to measure.
fn send_pairs(socket: net.Socket, trains: Size) {
  for batch in 100_000..100_000 + trains by 50 {
    for sequence in 0..2 {
      for id in batch..batch + 50 { send_probe(socket, id, sequence, count: 2, size: 16) }
      _ = query(socket)
    }
  }
}

fn check_largest_window(socket: net.Socket) {
  accepted = query(socket).accepted
  send_pairs(socket, 110_000)
  if query(socket).accepted != accepted + 110_000 { panic("a train wasn't accepted") }
  if query_site(socket, "127.0.0.1").recent != 100_000 { panic("the site's window isn't full") }
}

fn loopback_site(number: Int) -> Text {
  "127.{1 + number / 65_536}.{number / 256 % 256}.{number % 256}"
}

// Sends one train from each of more sites than there's room for. 127.0.0.1 already has a place.
fn check_most_sites(socket: net.Socket, port: net.Port) {
  for batch in 0..100_050 by 50 {
    senders = List.filled_by(50, at => net.listen_udp(net.any_host(loopback_site(batch + at)), 0))
    for sequence in 0..2 {
      for sender in senders {
        if Udp.send(sender, "127.0.0.1", port, probe(0, sequence, count: 2, size: 16))
            is not :sent {
          panic("a probe wasn't sent")
        }
      }

      _ = query(socket)
    }
  }

  for number in [0, 99_998, 99_999, 100_049] {
    report = query_site(socket, loopback_site(number))
    is_kept = number < 99_999
    if report.accepted != Int(is_kept) or (report.capacity_bps is not none) != is_kept {
      panic("wrong report for site {number}: {json.encode(report)}")
    }
  }
}

// Lists the sites that check_most_sites left, with queries of one size.
fn check_longest_list(socket: net.Socket, query_size: Size) {
  var sites = List<ListedSite>(), text = "LIST"
  loop {
    list =
      json.try_decode<SiteList>(ask(socket, text, query_size)) else panic("the reply isn't a list")
    if list.kept != 100_000 or list.sites.is_empty() { panic("wrong reply to {text}") }
    sites.extend(list.sites)
    next = list.next else break
    text = "LIST {next}"
  }

  if sites.size != 100_000 { panic("{sites.size} sites were listed") }
  for at, listed in sites {
    expected: Text = if at == 0 { "127.0.0.1" } else { loopback_site(at - 1) }
    if listed.site != expected { panic("{listed.site} is out of place") }
    if at % 1000 != 0 { continue }
    report = query_site(socket, listed.site)
    if listed.capacity_bps != report.capacity_bps or listed.recent != report.recent {
      panic("{listed.site} isn't listed as it's reported")
    }
  }
}

// The log of these trains is many times what the pipe and the responder's own buffer hold.
fn check_unread_log(socket: net.Socket) {
  send_pairs(socket, 110_000)
  if query(socket).accepted != 110_000 { panic("a full log held up a train") }
}

// On loopback, a pair that's sent with no pause takes a few microseconds. A busy machine can
// stretch any of them, so the reply is compared with the spreads that were logged.
fn check_coarse_trains(port: net.Port) {
  (server, socket) = start(port, log: :file("coarse.log", :truncate))
  for id in 0..200 {
    send_probe(socket, id, 0, count: 2, size: 1500)
    if id % 10 == 0 { _ = tasks.sleep(1ms) }
    send_probe(socket, id, 1, count: 2, size: 1500)
    _ = query(socket)
  }

  report = query(socket)
  stop(server)
  log = io.read_text("coarse.log")
  spreads = log.lines().filter_map(line => line.cut_text("spread_ns=").1?.to_int())
  coarse = spreads.count(spread => spread < 100_000)
  if spreads.size != report.accepted or coarse != report.coarse or coarse == 0 {
    panic("{coarse} of {spreads.size} logged trains are coarse: {json.encode(report)}")
  }
}

// Returns how many 1,500-byte probes the socket of a paused responder holds.
fn probes_held(port: net.Port) -> Int {
  (server, socket) = start(port, log: :discard)
  pause(server)
  _ = tasks.sleep(200ms)
  for id in 0..4000 { send_probe(socket, id, 0, count: 2, size: 1500) }
  resume(server)
  _ = tasks.sleep(1s)  // A query would be lost while the socket is still full.
  held = query(socket).open
  stop(server)
  held
}

fn check_buffer_on_any_port(port: net.Port) {
  fixed = probes_held(port)
  picked = probes_held(0)
  if picked != fixed {
    panic("port 0 holds {picked} probes, and a fixed port {fixed}")
  }
}

fn main() {
  port = settings.port("PORT") else panic("PORT isn't set")
  (server, socket) = start(port, log: :discard)
  check_kernel_timestamps(server, socket)
  check_largest_train(socket)
  check_full_table(socket)
  check_largest_window(socket)
  check_most_sites(socket, port)
  for query_size in [512, 65_507] { check_longest_list(socket, query_size) }
  stop(server)

  check_coarse_trains(port)
  check_buffer_on_any_port(port)

  (unread_server, unread_socket) = start(port, log: :pipe)
  check_unread_log(unread_socket)
  stop(unread_server, :int, patience: 30s)
}
