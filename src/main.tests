// These tests run the real main on a simulated network and clock.
import json
import server/scenarios {
  checkpoint, move_clock, run_command, send_sigterm, udp_connect_to, wait, write_bytes,
}
import ./estimator { Report }
import ./helpers { probe_datagram }

with scenarios

fn with_server(options: Str = "", scenario: fn()) {
  arguments = "--listen 127.0.0.1:8090 {options}"
  scenarios.run(main, settings: arguments.words().list(), scenario)
}

// Sends a datagram, and returns the reply, which is empty if there's none.
fn ask(datagram: [u8]) -> Text {
  udp_connect_to("client", 8090)
  write_bytes("client", datagram, 100ms).bytes().utf8_lossy()
}

fn query() -> Report {
  json.try_decode<Report>(ask("QUERY".pad_end(512))) else panic("the query got no report")
}

fn new_sender() -> net.Socket {
  :ok(socket) = Udp.connect("127.0.0.1", 8090) else panic("there's no socket")
  socket
}

// Sends a train of four probes. Each is a sequence number, and the pause before it.
fn send_train(sender: net.Socket, id: u64, probes: [(u16, Duration)], size: Size = 1500) {
  for (sequence, pause) in probes {
    _ = tasks.sleep(pause)
    expect Udp.write(sender, probe_datagram(id, sequence, 4, size)) is :sent
  }
}

// Sends a train of two probes.
fn send_pair(sender: net.Socket, id: u64, spread: Duration, size: Size = 1500) {
  expect Udp.write(sender, probe_datagram(id, 0, 2, size)) is :sent
  _ = tasks.sleep(spread)
  expect Udp.write(sender, probe_datagram(id, 1, 2, size)) is :sent
}

fn spaced(gap: Duration, sequences: [u16] = [0, 1, 2, 3]) -> List<(u16, Duration)> {
  sequences.map(sequence => (sequence, gap))
}

test "a new responder has no figure" {
  with_server(() => {
    expect ask("QUERY".pad_end(512))
      == `{"capacity_bps":null,"accepted":0,"coarse":0,"min_trains":5,"open":0,"rejected":{`
        + `"mismatched":0,"duplicated":0,"lost":0,"reordered":0,"untimed":0,"outlier_gap":0,`
        + `"crowded_out":0},"ignored_datagrams":0}`
        + "\n"
  })
}

test "the fifth accepted train publishes the median, and rejected ones leave it alone" {
  with_server(() => {
    sender = new_sender()
    for id, gap in [1ms, 2ms, 3ms, 4ms, 50ms] {
      expect query().capacity_bps is none
      send_train(sender, u64(id), spaced(gap))
    }

    expect query().capacity_bps == 4_000_000
    send_train(sender, 10, spaced(1ms, [0, 2, 1, 3]))
    send_train(sender, 11, spaced(1ms, [0, 1, 1, 2]))
    send_train(sender, 12, spaced(1ms, [0, 1, 3]))
    send_train(sender, 13, [(0, 1ms), (1, 1ms), (2, 4ms), (3, 1ms)])
    send_train(sender, 14, spaced(1ms, [0, 1]))
    send_train(sender, 14, spaced(1ms, [2, 3]), size: 1499)
    expect query().open == 1

    wait(5s)
    report = query()
    expect report.capacity_bps == 4_000_000 and report.accepted == 5 and report.open == 0
    for reason in ["reordered", "duplicated", "lost", "outlier_gap", "mismatched"] {
      expect report.rejected.get(reason) == 1
    }
  })
}

test "senders that use the same id at once don't spoil each other's trains" {
  with_server(() => {
    simulate(only: [], () => {
      _ = tasks.map_index(5, _ => send_train(new_sender(), 1, spaced(200ms)))
    })

    report = query()
    expect report.accepted == 5 and report.rejected.values().sum() == 0
  })
}

test "senders that differ only by address have their own trains" {
  with_server(() => {
    senders = [net.listen_udp("127.0.0.2", 4000), net.listen_udp("127.0.0.3", 4000)]
    for sequence in [u16(0), 1] {
      for sender in senders {
        wait(1ms)
        expect Udp.send(sender, "127.0.0.1", 8090, probe_datagram(1, sequence, 2)) is :sent
      }
    }

    report = query()
    expect report.accepted == 2 and report.ignored_datagrams == 0
  })
}

test "only a padded query gets a reply" {
  with_server(() => {
    expect ask("QUERY".pad_end(511)) == ""
    expect ask(json.encode(query()).pad_end(512)) == ""
    expect ask(probe_datagram(1, 0, 2)) == ""
    expect query().ignored_datagrams == 2
  })
}

// Sends a query to one of the machine's addresses, and returns where the reply came from.
fn source_of_reply(host: Host) -> Text {
  :ok(socket) = Udp.connect(host, 8090) else panic("there's no socket")
  expect Udp.write(socket, "QUERY".pad_end(512)) is :sent
  var reply = List<u8>()
  :ok(_, source) = tasks.limit_waits(1s, () => Udp.receive(socket, edit reply, 512))
    else panic("the query got no reply")
  "{source.endpoint() else panic("a UDP sender has an address")}"
}

// A real client's connected socket drops a reply from any other address. A simulated one doesn't.
test "on every IPv4 address, each reply comes from the address that was asked" {
  scenarios.run(main, settings: ["--listen", "0.0.0.0:8090"], () => {
    hosts: List<Host> = ["127.0.0.1", "192.0.2.7", "198.51.100.7"]
    expect tasks.map(hosts, source_of_reply)
      == ["127.0.0.1:8090", "192.0.2.7:8090", "198.51.100.7:8090"]
  })
}

test "on every IPv6 and IPv4 address, each reply comes from the address that was asked" {
  scenarios.run(main, settings: ["--listen", "[::]:8090"], () => {
    hosts: List<Host> = ["::1", "2001:db8::7", "192.0.2.7"]
    expect tasks.map(hosts, source_of_reply)
      == ["[::1]:8090", "[2001:db8::7]:8090", "192.0.2.7:8090"]
  })
}

test "a shutdown doesn't wait for an open train" {
  with_server(() => {
    send_train(new_sender(), 1, spaced(1ms, [0]))
    expect query().open == 1
    since = checkpoint()
    send_sigterm()
    expect since.exit_codes() == [0] and checkpoint().at - since.at < 1000
  })
}

test "the minimum and the window can be set" {
  with_server("--min-trains 1 --window 1", () => {
    sender = new_sender()
    send_train(sender, 1, spaced(2ms))
    expect query().capacity_bps == 6_000_000
    send_train(sender, 2, spaced(1ms))
    expect query().capacity_bps == 12_000_000
  })
}

test "the gap multiple and the timeout can be set" {
  with_server("--gap-multiple 1.5 --train-timeout 1m", () => {
    sender = new_sender()
    send_train(sender, 1, [(0, 0s), (1, 10s), (2, 15s), (3, 10s)])
    send_train(sender, 2, [(0, 0s), (1, 10s), (2, 16s), (3, 10s)])
    report = query()
    expect report.accepted == 1 and report.rejected.get("outlier_gap") == 1
  })
}

test "by default a gap may be three median gaps, and a train has five seconds" {
  with_server(() => {
    sender = new_sender()
    send_train(sender, 1, [(0, 0s), (1, 100ms), (2, 300ms), (3, 100ms)])
    send_train(sender, 2, [(0, 0s), (1, 100ms), (2, 301ms), (3, 100ms)])
    send_train(sender, 3, [(0, 0s), (1, 2s), (2, 2s), (3, 999ms)])
    send_train(sender, 4, [(0, 0s), (1, 2s), (2, 2s), (3, 1s)])
    report = query()
    expect report.accepted == 2 and report.ignored_datagrams == 1
    expect report.rejected.get("outlier_gap") == 1 and report.rejected.get("lost") == 1
  })
}

test "a copy of an accepted train that comes within a long timeout is ignored" {
  with_server("--min-trains 1 --train-timeout 2m", () => {
    sender = new_sender()
    send_pair(sender, 1, spread: 10ms, size: 1000)
    wait(62s)
    send_pair(sender, 1, spread: 100ms, size: 1000)
    report = query()
    expect report.capacity_bps == 800_000 and report.accepted == 1
    expect report.open == 0 and report.ignored_datagrams == 2
  })
}

// Sends one probe of train 1 at a given time, and returns the report that follows it.
fn report_after_probe(sender: net.Socket, sequence: u16, at: MonotonicTime) -> Report {
  wait(at - Clock.monotonic())
  expect Udp.write(sender, probe_datagram(1, sequence, 2)) is :sent
  query()
}

test "a rejected train is remembered for a long timeout, and no longer" {
  with_server("--train-timeout 2m", () => {
    sender = new_sender()
    expect Udp.write(sender, probe_datagram(1, 1, 2)) is :sent
    judged = Clock.monotonic()
    expect report_after_probe(sender, 0, at: judged).rejected.get("reordered") == 1
    within = report_after_probe(sender, 0, at: judged + 119s)
    expect within.open == 0 and within.ignored_datagrams == 1
    beyond = report_after_probe(sender, 0, at: judged + 121s)
    expect beyond.open == 1 and beyond.ignored_datagrams == 1
  })
}

test "by default a train is remembered for a minute" {
  with_server(() => {
    sender = new_sender()
    send_pair(sender, 1, spread: 10ms)
    judged = Clock.monotonic()
    within = report_after_probe(sender, 0, at: judged + 59s)
    expect within.accepted == 1 and within.open == 0 and within.ignored_datagrams == 1
    beyond = report_after_probe(sender, 0, at: judged + 61s)
    expect beyond.open == 1 and beyond.ignored_datagrams == 1
  })
}

// The figure is the slow link's for as long as at least half of the window is.
test "by default the median is of the latest 1,000 trains" {
  set_time_limit(120s)
  with_server(() => {
    sender = new_sender()
    for id in 0..1000 { send_train(sender, u64(id), spaced(2ms)) }
    for id in 1000..1500 { send_train(sender, u64(id), spaced(1ms)) }
    expect query().capacity_bps == 6_000_000
    send_train(sender, 1500, spaced(1ms))
    expect query().capacity_bps == 12_000_000
  })
}

test "the figure and the counts don't age" {
  with_server("--min-trains 1", () => {
    sender = new_sender()
    send_train(sender, 1, spaced(1ms))
    send_train(sender, 2, spaced(1ms, [0, 2, 1, 3]))
    before = query()
    wait(24h * 400)
    expect before.capacity_bps == 12_000_000 and query() == before
  })
}

// A scene's datagrams are stamped by a clock that move_clock leaves alone, so what a change of date
// does to a train's gaps is in train.tests.
test "a change of date doesn't move a train's deadline" {
  change = each(-1h, 1h)
  with_server(() => {
    send_train(new_sender(), 1, spaced(1ms, [0, 1]))
    move_clock(change)
    wait(4s)
    expect query().open == 1
    wait(1s)
    expect query().rejected.get("lost") == 1
  })
}

test "an option that makes no sense is refused by name" {
  option = each(
    "--min-trains 0",
    "--min-trains 1001",
    "--window 4",
    "--window 100001",
    "--gap-multiple 0.99",
    "--train-timeout 0s",
  )
  scenarios.run(main, autostart: false, () => {
    result = run_command("--listen 127.0.0.1:8090 {option}")
    expect result.exit_code == 2 and result.stderr.contains(option.cut(' ').0)
  })
}

test "a second responder can't have the port" {
  with_server(() => { expect run_command("--listen 127.0.0.1:8090").exit_code == 1 })
}
