// Reads the socket, once `startup` has made it ready. It feeds probes to the estimator, and answers
// queries.
import net
import sockets
import tasks
import ./estimator
import ./grouping { Probe, TrainKey }
import ./addresses { SiteAddress }
import ./train { Arrival }
import ./wire { ProbeHeader, Topic, max_datagram_size }

data Query { topic: Topic, received: sockets.Received }

pub type Ending = canceled | socket_failed

fn stamped_probe(header: ProbeHeader, received: sockets.Received) -> Probe {
  claim result.train.sender == received.sender.endpoint() and result.train.id == header.train_id
  claim result.arrival.sequence == header.sequence and result.arrival.count == header.count
  claim result.arrival.size == received.size
  claim received.time is some(time)
    and result.arrival.time == 1000 * (time - Moment.epoch()).micros()

  sender = received.sender.endpoint() else panic("a UDP sender has an address")
  moment = received.time else panic("the socket has timestamps enabled")
  Probe {
    train: TrainKey { sender, id: header.train_id },
    arrival: Arrival {
      sequence: header.sequence,
      count: header.count,
      size: u16(received.size),
      time: (moment - Moment.epoch()).micros() * 1000,
    },
  }
}

// Submits probes until a query comes, and returns it. They're submitted one at a time, because a
// task for each could reorder them.
fn receive_until_query(socket: net.Socket) -> tasks.Next<Query> {
  // No datagram is too long to be read, since UDP carries 65,527 bytes at most.
  claim before Datagrams.receive(_, into, limit) { into.is_empty() and limit >= 65_527 }

  claim after wire.parse(_) returned some(:probe(_)) { estimator.submit called }
  claim before estimator.submit(probe) {
    last wire.parse returned some(:probe(header))
      and last Datagrams.receive returned :ok(received)
      and probe == stamped_probe(header, received)
  }

  claim if succeeds and result is :ok(query) {
    last wire.parse returned some(:query(topic))
      and last Datagrams.receive returned :ok(received)
      and query == Query { topic, received }
  }

  var bytes = List<u8>()
  loop {
    bytes.clear()
    :ok(received) = Datagrams.receive(socket, edit bytes, max_datagram_size) else return :done
    match wire.parse(bytes) {
      some(:query(topic)) => return :ok(Query { topic, received })
      some(:probe(header)) => estimator.submit(stamped_probe(header, received))
      none => estimator.count_unreadable()
    }
  }
}

fn site_of_sender(received: sockets.Received) -> SiteAddress {
  sender = received.sender.endpoint() else panic("a UDP sender has an address")
  sender.address.unmapped()
}

// Fails if the estimator has stopped.
fn reply_to(query: Query) -> Text {
  claim before estimator.query_site(site) {
    match query.topic {
      :all_senders | :sites_from(_) => false
      :own_site => site == query.received.sender.endpoint()?.address.unmapped()
      :site(named) => site == named
    }
  }

  claim before estimator.list_sites(start, limit) {
    query.topic == :sites_from(start) and (query.received.size < 512 or limit > 0)
  }

  // The reply is the estimator's report.
  claim before wire.encode_report(report) {
    last estimator.query returned answer and identical(report, answer)
  }

  claim before wire.encode_site_report(report) {
    last estimator.query_site returned answer and identical(report, answer)
  }

  claim before wire.encode_list(list, query_size) {
    last estimator.list_sites returned answer
      and list == answer
      and query_size == query.received.size
  }

  claim if succeeds {
    match query.topic {
      :all_senders => last wire.encode_report returned reply and result == reply
      :own_site | :site(_) => last wire.encode_site_report returned reply and result == reply
      :sites_from(_) => last wire.encode_list returned reply and result == reply
    }
  }

  match query.topic {
    :all_senders => wire.encode_report(estimator.query())
    :own_site => wire.encode_site_report(estimator.query_site(site_of_sender(query.received)))
    :site(site) => wire.encode_site_report(estimator.query_site(site))
    :sites_from(start) => {
      size = query.received.size
      wire.encode_list(estimator.list_sites(start, wire.most_sites_in(size)), size)
    }
  }
}

// A client that gets no reply asks again, as it must when the network loses one.
fn answer_query(socket: net.Socket, query: Query) {
  claim never uses network except [Datagrams.reply_from]
  claim Datagrams.reply_from.calls.size <= 1
  claim before Datagrams.reply_from(_, to, from, bytes) {
    to == query.received.sender
      and from == query.received.sent_to
      and bytes.size <= if query.topic is :sites_from(_) { query.received.size } else { 512 }
  }

  claim before Datagrams.reply_from(_, _, _, bytes) {
    last reply_to(query) returned reply and bytes == reply.bytes
  }

  reply = reply_to(query) catch _ { return }  // The responder is stopping.

  // Udp.reply would let the system pick the source, since the query came by Datagrams.receive.
  _ = Datagrams.reply_from(socket, query.received.sender, query.received.sent_to, reply)
}

// Each query has a task of its own, so a reply that has to wait doesn't hold up the datagrams
// behind it.
pub fn serve(socket: net.Socket) -> Ending {
  claim before answer_query(_, query) { receive_until_query returned :ok(query) }

  // Whatever is sent goes back the way that a query came, or the client wouldn't take it.
  claim never uses network except [Datagrams.receive, Datagrams.reply_from]
  claim before Datagrams.reply_from(_, to, from, _) {
    any Datagrams.receive(_, _, _) returned :ok(received) {
      to == received.sender and from == received.sent_to
    }
  }

  tasks.workers<Query>(
    limits: tasks.request_limits,
    () => receive_until_query(socket) catch _ { :done },  // The responder is stopping.
    query => answer_query(socket, query),
  )
  if tasks.is_canceled() { :canceled } else { :socket_failed }
}
