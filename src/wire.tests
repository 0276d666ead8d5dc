import ./helpers { probe_datagram }
import ./train { Reason }

test "a probe's fields are big-endian, and what follows them is padding" {
  expect parse(concat(["PROB", [1, 2, 3, 4, 5, 6, 7, 8, 1, 2, 4, 0], each("", "padding")]))
    == :probe(ProbeHeader { train_id: 0x0102_0304_0506_0708, sequence: 258, count: 1024 })
}

test "a probe reads back as it was written" (header: ProbeHeader) {
  expect parse(probe_datagram(header.train_id, header.sequence, header.count)) == :probe(header)
}

test "a probe that's cut short, or whose numbers can't be right, is unreadable" {
  for size in 0..16 { expect parse(probe_datagram(1, 0, 2)[..size]) is none }
  for count in [u16(0), 1, 1025, 65_535] { expect parse(probe_datagram(1, 0, count)) is none }
  expect parse(probe_datagram(1, 2, 2)) is none
  expect parse(probe_datagram(1, 0, 2).replace("PROB", "prob")) is none
}

test "the longest report is no larger than the shortest query" {
  most = Int.max_value()
  report = Report {
    capacity_bps: most,
    accepted: most,
    coarse: most,
    min_trains: most,
    open: most,
    rejected: Map.of(Reason.all, reason => (reason.name, most)),
    ignored_datagrams: most,
  }

  expect encode_report(report).size <= min_query_size
}
