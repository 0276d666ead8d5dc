// Scenes of which datagrams get a reply, and where it comes from.
import json
import tasks
import server/scenarios
import ../helpers { probe_datagram }
import ../main { with_server }
import ./client { ask, list, query, query_site, site_a }

with scenarios

// Sends a query to one of the machine's addresses, and returns where the reply came from.
fn source_of_reply(host: Host, text: Str) -> Text {
  :ok(socket) = Udp.connect(host, 8090) else panic("there's no socket")
  expect Udp.write(socket, text.pad_end(512)) is :sent
  var reply = List<u8>()
  :ok(_, source) = tasks.limit_waits(1s, () => Udp.receive(socket, edit reply, 512))
    else panic("the query got no reply")
  "{source.endpoint() else panic("a UDP sender has an address")}"
}

test "only a padded query gets a reply" {
  with_server(() => {
    expect ask("QUERY".pad_end(511)) == ""
    expect ask(json.encode(query()).pad_end(512)) == ""
    expect ask(probe_datagram(1, 0, 2)) == ""
    expect query().ignored_datagrams == 2
  })
}

test "QUERY may be padded with anything, to any size" {
  with_server(() => {
    expect ask("QUERY".pad_end(2000, 'x')) == ask("QUERY".pad_end(512))
    expect query().ignored_datagrams == 0
  })
}

test "a site query that's short or malformed gets no reply, and is counted" {
  with_server(() => {
    expect ask("SITE".pad_end(511)) == ""
    for text in ["SITE 192.0.2.1:9000", "SITE 192.0.2.256", "SITE192.0.2.1", "SITE 192.0.2.1 x"] {
      expect ask(text.pad_end(512)) == ""
    }

    _ = query_site(site_a)
    expect query().ignored_datagrams == 5
  })
}

test "a list query that's short or malformed gets no reply, and is counted" {
  with_server(() => {
    expect ask("LIST".pad_end(511)) == ""
    for text in ["LISTS", "LIST 192.0.2.0/24", "LIST 192.0.2.9 x"] {
      expect ask(text.pad_end(512)) == ""
    }

    expect list().kept == 0
    expect query().ignored_datagrams == 4
  })
}

// A real client's connected socket drops a reply from any other address. A simulated one doesn't.
test "on every IPv4 address, each reply comes from the address that was asked" {
  text = each("QUERY", "SITE", "LIST")
  with_server(listen: "0.0.0.0:8090", () => {
    hosts: List<Host> = ["127.0.0.1", "192.0.2.7", "198.51.100.7"]
    expect tasks.map(hosts, host => source_of_reply(host, text))
      == ["127.0.0.1:8090", "192.0.2.7:8090", "198.51.100.7:8090"]
  })
}

test "on every IPv6 and IPv4 address, each reply comes from the address that was asked" {
  text = each("QUERY", "SITE", "LIST")
  with_server(listen: "[::]:8090", () => {
    hosts: List<Host> = ["::1", "2001:db8::7", "192.0.2.7"]
    expect tasks.map(hosts, host => source_of_reply(host, text))
      == ["[::1]:8090", "[2001:db8::7]:8090", "192.0.2.7:8090"]
  })
}
