// The datagrams that the responder reads and writes.
import json { Json }

// A sender's address can be forged, so a query has to be padded to the size of the longest reply.
pub const min_query_size = 512

pub data Report is Json { accepted: Size }

pub fn is_query(datagram: [u8]) -> Bool {
  datagram.starts_with("QUERY") and datagram.size >= min_query_size
}

pub fn encode_report(report: Report) -> Text { "{json.encode(report)}\n" }
