// These tests run the real main on a simulated network and clock.
import server/scenarios { checkpoint, send_sigterm, udp_connect_to, write_bytes }

with scenarios

fn with_server(scenario: fn()) {
  scenarios.run(main, settings: ["--listen", "127.0.0.1:8090"], scenario)
}

// Sends a datagram, and returns the reply, which is empty if there's none.
fn ask(datagram: [u8]) -> Text {
  udp_connect_to("client", 8090)
  write_bytes("client", datagram, 100ms).bytes().utf8_lossy()
}

fn query() -> Text { ask("QUERY".pad_end(512)) }

test "a query gets the report" {
  with_server(() => { expect query() == `{"accepted":0}` + "\n" })
}

test "a query that isn't padded gets no reply, and nor does a report" {
  with_server(() => {
    expect ask("QUERY".pad_end(511)) == ""
    expect ask(query().pad_end(512)) == ""
  })
}

test "a shutdown is prompt and clean" {
  with_server(() => {
    since = checkpoint()
    send_sigterm()
    expect since.exit_codes() == [0] and checkpoint().at - since.at < 1000
  })
}
