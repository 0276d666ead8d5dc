// The datagrams that the responder reads and writes. README.md has their layout.
import addr
import json { Json }
import ./addresses { SiteAddress }
import ./estimator { Report, SiteReport }
import ./site_list { SiteList }
import ./train { ProbeCount }

pub const max_datagram_size = 65_535

// A sender's address can be forged, so a query has to be padded to the size of the longest report.
// Claims spell this number out, so that a slip here fails their proofs.
const min_query_size = 512

const lowest_address: SiteAddress = :v4(0)

pub data ProbeHeader { train_id: u64, sequence: u16, count: ProbeCount } where sequence < count

// What a query asks about.
pub type Topic = all_senders | own_site | site(SiteAddress) | sites_from(SiteAddress)

pub type Message = probe(ProbeHeader) | query(Topic)

// What a site query or a list query has between its word and its padding.
type Argument = absent | address(SiteAddress)

spec fn is_padding(bytes: [u8]) -> Bool {
  every byte in bytes { byte == ' ' or byte == 0 }
}

pub fn parse(datagram: [u8]) -> Message? {
  claim never panics
  claim (result is some(:query(:all_senders)))
    == (datagram.starts_with("QUERY") and datagram.size >= 512)
  claim if datagram.starts_with("SITE") and datagram.size >= 512 {
    match parse_argument(datagram[4..]) {
      some(:absent) => result == :query(:own_site)
      some(:address(site)) => result == :query(:site(site))
      none => result is none
    }
  } else {
    result is not some(:query(:own_site | :site(_)))
  }

  claim if datagram.starts_with("LIST") and datagram.size >= 512 {
    match parse_argument(datagram[4..]) {
      some(:absent) => result is some(:query(:sites_from(start)))
        and every site: SiteAddress { not site.is_before(start) }
      some(:address(start)) => result == :query(:sites_from(start))
      none => result is none
    }
  } else {
    result is not some(:query(:sites_from(_)))
  }

  claim (result is some(:probe(_)))
    == (datagram.starts_with("PROB")
      and datagram.size >= 16
      and 2 <= big_endian(datagram[14..16]) <= 1024
      and big_endian(datagram[12..14]) < big_endian(datagram[14..16]))
  claim if result is some(:probe(header)) {
    header.train_id == big_endian(datagram[4..12])
      and header.sequence == big_endian(datagram[12..14])
      and header.count == big_endian(datagram[14..16])
  }

  if datagram.size >= min_query_size {
    if datagram.starts_with("QUERY") { return :query(:all_senders) }
    if datagram.strip_prefix("SITE") is some(rest) {
      return match try parse_argument(rest) {
        :absent => :query(:own_site)
        :address(site) => :query(:site(site))
      }
    }

    if datagram.strip_prefix("LIST") is some(rest) {
      return match try parse_argument(rest) {
        :absent => :query(:sites_from(lowest_address))
        :address(start) => :query(:sites_from(start))
      }
    }
  }

  if not datagram.starts_with("PROB") { return none }
  train_id = try datagram.be64(4)
  sequence = try datagram.be16(12)
  count = try ProbeCount.of(try datagram.be16(14))
  if sequence < count { :probe(ProbeHeader { train_id, sequence, count }) } else { none }
}

// Reads what follows `SITE` or `LIST`.
fn parse_argument(rest: [u8]) -> Argument? {
  claim (result is some(:absent)) == is_padding(rest)

  // Otherwise, all that's before the padding has to be a space and an address.
  claim every end in 1..=rest.size {
    if is_padding(rest[end..]) and rest[end - 1] != ' ' and rest[end - 1] != 0 {
      if rest[0] == ' ' and addr.parse(rest[1..end]) is some(address) {
        result == :address(address.unmapped())
      } else {
        result is none
      }
    }
  }

  last = rest.find_last_where(byte => byte != ' ' and byte != 0) else return :absent
  address = try addr.parse(try rest[..last + 1].strip_prefix(" "))
  :address(address.unmapped())
}

fn json_line<T: Json>(value: T) -> Text { "{json.encode(value)}\n" }

// Every reply is made here. A proof can't see how long JSON is, so its size is checked each time.
fn reply_of<T: Json>(value: T, max_size: Size) -> Text {
  claim result == json_line(value) and result.size <= max_size

  reply = json_line(value)
  if reply.size > max_size { panic("a reply fits in its query") }
  reply
}

pub fn encode_report(report: Report) -> Text {
  claim result.size <= 512

  reply_of(report, min_query_size)
}

pub fn encode_site_report(report: SiteReport) -> Text {
  claim result.size <= 512

  reply_of(report, min_query_size)
}

// No site takes fewer bytes in a list than this one does.
const shortest_listed_site = `{"site":"::","capacity_bps":0,"recent":0}`

// A reply of this size never has room for more sites, so there's no need to look up more.
pub fn most_sites_in(reply_size: Size) -> Size { reply_size / shortest_listed_site.size }

pub fn encode_list(list: SiteList, query_size: Size) -> Text {
  claim result == json_line(cut_to_fit(list, query_size)) and result.size <= query_size

  reply_of(cut_to_fit(list, query_size), query_size)
}

// A whole list can be far longer than its query, so this leaves out the sites that don't fit. Any
// query has room for the first, so asking again from `next` always gets further.
fn cut_to_fit(list: SiteList, query_size: Size) -> SiteList {
  claim result.is_start_of(list) and result.sites.is_empty() == list.sites.is_empty()

  var sites_size = 0
  for at, listed in list.sites {
    sites_size += json.encode(listed).size + Int(at > 0)  // A comma comes before all but the first.
    frame = SiteList { kept: list.kept, sites: [], next: list.site_after(at + 1) }
    if at > 0 and json_line(frame).size + sites_size > query_size { return list.cut_to(at) }
  }

  list
}
