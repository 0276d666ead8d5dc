// A scene runs the real main on a simulated network and clock. These are of starting and stopping,
// and the rest are in scenes/.
import server/scenarios {
  Checkpoint, becomes_true, checkpoint, run_command, send_sigterm, start_command, wait,
}
import ./scenes/client { query, query_site, send, send_probe, send_train, site_a }

with scenarios

pub fn with_server(options: Str = "", listen: Str = "127.0.0.1:8090", scenario: fn()) {
  arguments = "--listen {listen} {options}"
  scenarios.run(main, settings: arguments.words().list(), () => {
    expect becomes_true(1s, () => Checkpoint {}.output().contains("listening on"))
    scenario()
  })
}

test "an option that makes no sense is refused by name" {
  option = each(
    "--min-trains 0",
    "--min-trains 1001",
    "--window 4",
    "--window 100001",
    "--gap-multiple 0.99",
    "--train-timeout 0s",
    "--site-age 0s",
    "--max-sites 0",
    "--max-sites 100001",
  )
  scenarios.run(main, autostart: false, () => {
    result = run_command("--listen 127.0.0.1:8090 {option}")
    expect result.exit_code == 2 and result.stderr.contains(option.cut(' ').0)
  })
}

test "without --listen, or with a third decimal in the multiple, it doesn't start" {
  (arguments, option) =
    each(("", "--listen"), ("--listen 127.0.0.1:9000 --gap-multiple 1.555", "--gap-multiple"))
  scenarios.run(main, autostart: false, () => {
    result = run_command(arguments)
    expect result.exit_code == 2 and result.stderr.contains(option)
    expect not result.stdout.contains("listening on") and not result.stderr.contains("listening on")
  })
}

test "a second responder can't have the port" {
  with_server(() => { expect run_command("--listen 127.0.0.1:8090").exit_code == 1 })
}

test "on a system that lacks a socket option, it says which and doesn't start" {
  (granted, message) = each(
    (1, "this system can't timestamp datagrams"),
    (2, "this system can't say where a datagram was sent"),
  )
  scenarios.run(main, autostart: false, () => {
    for _ in 0..granted { Datagrams.set_option.answer_next(:done) }
    Datagrams.set_option.answer_next(:failed(:absent))
    result = run_command("--listen 127.0.0.1:8090")
    expect result.exit_code == 1 and result.stderr == "dispersion: {message}\n"
  })
}

// A real kernel's timestamps can be wrong in that time, though a scene's never are.
test "no train from a start's first half second counts, and the first after `listening on` does" {
  (pause, pairs) = each((0ms, 0), (1ms, 1), (250ms, 10), (495ms, 1), (0ms, 1), (0ms, 248))
  scenarios.run(main, autostart: false, () => {
    start = Clock.monotonic()
    responder = start_command("--listen 127.0.0.1:8090 --min-trains 1")
    wait(pause)
    for id in 0..pairs {
      send_train(site_a, id, 1ms)
      wait(1ms)
    }

    while not responder.stdout().contains("listening on") {
      expect Clock.monotonic() - start < 1s
      wait(1ms)
    }

    send_train(site_a, pairs, 1ms)
    wait(6s)
    report = query()
    expect report.accepted == 1 and report.capacity_bps == 10_000_000
    expect report.rejected.values().sum() == 0 and report.ignored_datagrams == 0
  })
}

test "all that comes before `listening on` is dropped, so a train that's under way then is lost" {
  scenarios.run(main, autostart: false, () => {
    responder = start_command("--listen 127.0.0.1:8090")
    wait(250ms)
    send_probe(site_a, 1, sequence: 0)
    send(site_a, "QUERY".pad_end(512))
    send(site_a, "hello")
    expect becomes_true(1s, () => responder.stdout().contains("listening on"))
    send_probe(site_a, 1, sequence: 1)
    wait(6s)
    expect Datagrams.reply_from never called
    report = query()
    expect report.accepted == 0 and report.rejected.get("lost") == 1
    expect report.ignored_datagrams == 0
    expect query_site(site_a).rejected.get("lost") == 1
  })
}

test "a signal before `listening on` stops it at once" {
  scenarios.run(main, autostart: false, () => {
    responder = start_command("--listen 127.0.0.1:8090")
    wait(100ms)
    responder.signal(each(:term, :int))
    expect responder.wait_for_exit(100ms) == 0 and responder.stdout() == ""
  })
}

test "a shutdown doesn't wait for an open train" {
  with_server(() => {
    send_train(site_a, 1, 1ms, [0], count: 4)
    expect query().open == 1
    since = checkpoint()
    send_sigterm()
    expect since.exit_codes() == [0] and checkpoint().at - since.at < 1000
  })
}
