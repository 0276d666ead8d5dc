import ./helpers { probe_datagram, site }
import ./site_list { ListedSite }
import ./train { Reason }

test "a probe's fields are big-endian, and what follows them is padding" {
  expect parse(concat(["PROB", [1, 2, 3, 4, 5, 6, 7, 8, 1, 2, 4, 0], each("", "padding")]))
    == :probe(ProbeHeader { train_id: 0x0102_0304_0506_0708, sequence: 258, count: 1024 })
}

test "a probe reads back as it was written" (header: ProbeHeader) {
  expect parse(probe_datagram(header.train_id, header.sequence, header.count)) == :probe(header)
}

test "a probe that's cut short, or whose numbers can't be right, is unreadable" {
  for size in 0..16 { expect parse(probe_datagram(1, 0, 2)[..size]) is none }
  for count in [u16(0), 1, 1025, 65_535] { expect parse(probe_datagram(1, 0, count)) is none }
  expect parse(probe_datagram(1, 2, 2)) is none
  expect parse(probe_datagram(1, 0, 2).replace("PROB", "prob")) is none
}

fn padded(text: Str, padding: u8 = ' ', size: Size = 512) -> List<u8> {
  var bytes = copy text.bytes
  bytes.grow_to(size, padding)
  bytes
}

test "a site query names its site in any standard spelling, or else means the asker's" {
  (text, topic) = each(
    ("SITE", Topic.own_site),
    ("SITE ", Topic.own_site),
    ("SITE 192.0.2.1", Topic.site(site("192.0.2.1"))),
    ("SITE 192.0.2.1 \0 ", Topic.site(site("192.0.2.1"))),
    ("SITE ::ffff:192.0.2.1", Topic.site(site("192.0.2.1"))),
    ("SITE 0:0:0:0:0:FFFF:C000:0201", Topic.site(site("192.0.2.1"))),
    ("SITE 2001:0DB8:0000:0000:0000:0000:0000:0001", Topic.site(site("2001:db8::1"))),
    ("SITE 64:ff9b::192.0.2.1", Topic.site(site("64:ff9b::c000:201"))),
    ("SITE ::", Topic.site(site("::"))),
  )
  expect parse(padded(text, each(' ', 0), each(512, 65_527))) == :query(topic)
  expect parse(padded(text, size: 511)) is none
}

test "anything else that begins with SITE or LIST is unreadable" {
  text = each(
    "SITES",
    "SITE  192.0.2.1",
    "SITE\0192.0.2.1",
    "SITE 192.0.2.1\n",
    "SITE 192.0.2.1\0x",
    "SITE 192.0.2",
    "SITE 192.0.2.01",
    "SITE [2001:db8::1]",
    "SITE fe80::1%eth0",
    "SITE".pad_end(600) + "x",
    "SITE 192.0.2.1".pad_end(600) + "x",
  )
  expect parse(padded(text.replace("SITE", each("SITE", "LIST")), each(' ', 0), size: 700)) is none
}

test "a list query begins at its address, or else at the lowest" {
  (text, start) = each(
    ("LIST", "0.0.0.0"),
    ("LIST \0 ", "0.0.0.0"),
    ("LIST 192.0.2.1", "192.0.2.1"),
    ("LIST ::ffff:192.0.2.1", "192.0.2.1"),
    ("LIST 2001:DB8:0:0:0:0:0:A", "2001:db8::a"),
    ("LIST ::", "::"),
  )
  expect parse(padded(text, each(' ', 0), each(512, 65_527))) == :query(:sites_from(site(start)))
  expect parse(padded(text, size: 511)) is none
}

test "any address can be asked about, as a reply writes it" (address: addr.Addr) {
  expect parse(padded("SITE {address}")) == :query(:site(address.unmapped()))
  expect parse(padded("LIST {address}")) == :query(:sites_from(address.unmapped()))
}

test "the longest site report is no larger than the shortest query" {
  most = Int.max_value()
  report = SiteReport {
    site: site("ffff:ffff:ffff:ffff:ffff:ffff:ffff:ffff"),
    capacity_bps: most,
    accepted: most,
    recent: most,
    coarse: most,
    min_trains: most,
    open: most,
    rejected: Map.of(Reason.all, reason => (reason.name, most)),
    late: most,
  }

  expect encode_site_report(report).size <= min_query_size
}

test "the longest report is no larger than the shortest query" {
  most = Int.max_value()
  report = Report {
    capacity_bps: most,
    accepted: most,
    coarse: most,
    min_trains: most,
    open: most,
    rejected: Map.of(Reason.all, reason => (reason.name, most)),
    ignored_datagrams: most,
  }

  expect encode_report(report).size <= min_query_size
}

test "a list has `next` only when its query has no room for the rest" {
  sites: List<ListedSite> = [
    ListedSite { site: site("192.0.2.9"), capacity_bps: none, recent: 0 },
    ListedSite { site: site("2001:db8::9"), capacity_bps: 1_000_000, recent: 2 },
  ]
  list = SiteList { kept: 2, sites, next: none }
  start = `{"kept":2,"sites":[{"site":"192.0.2.9","capacity_bps":null,"recent":0}`
  whole = start + `,{"site":"2001:db8::9","capacity_bps":1000000,"recent":2}]}` + "\n"
  expect encode_list(list, whole.size) == whole
  expect encode_list(list, whole.size - 1) == start + `],"next":"2001:db8::9"}` + "\n"
}

type QuerySize = Int where 512 <= it <= 2000

test "a list's reply is the longest start of it that fits" (list: SiteList, size: QuerySize) {
  var expected = list
  while json.encode(expected).size + 1 > size { expected.next = expected.sites.pop()?.site }
  expect encode_list(list, size) == json.encode(expected) + "\n"
}

test "the shortest query has room for four of the longest sites" {
  longest = site("ffff:ffff:ffff:ffff:ffff:ffff:ffff:ffff")
  listed = ListedSite { site: longest, capacity_bps: Int.max_value(), recent: 100_000 }
  reply = encode_list(SiteList { kept: 100_000, sites: List.filled(5, listed), next: none }, 512)
  expect reply.size <= 512 and json.decode<SiteList>(reply).sites.size == 4
}

test "a reply never has room for more sites than are looked up" {
  size = each(512, 1472, 65_527)
  shortest = ListedSite { site: site("::"), capacity_bps: 0, recent: 0 }
  sites = List.filled(most_sites_in(size) + 1, shortest)
  expect json.decode<SiteList>(encode_list(SiteList { kept: 0, sites, next: none }, size)).next
    is not none
}

test "a list writes an address as a site query's reply does" (address: SiteAddress) {
  listed = ListedSite { site: address, capacity_bps: none, recent: 0 }
  reply = encode_list(SiteList { kept: 2, sites: [listed], next: address }, 512)
  expect reply.contains("\"site\":\"{address}\"") and reply.contains("\"next\":\"{address}\"")
}
