// Reads the socket, and answers queries.
import net
import tasks
import ./wire

const max_datagram_size = 65_535

// Returns the sender of the next query.
fn next_query(socket: net.Socket) -> tasks.Next<net.Peer> {
  var bytes = List<u8>()
  loop {
    bytes.clear()
    :ok(_, sender) = Udp.receive(socket, edit bytes, max_datagram_size) else return :done
    if wire.is_query(bytes) { return :ok(sender) }
  }
}

fn answer_query(socket: net.Socket, client: net.Peer) {
  // A client that gets no reply asks again, as it must when the network loses one.
  _ = Udp.reply(socket, client, wire.encode_report(wire.Report { accepted: 0 }))
}

// Each query has a task of its own, so a reply that has to wait doesn't hold up the datagrams
// behind it. Returns true if it was canceled, and false if the socket failed.
pub fn serve(socket: net.Socket) -> Bool {
  tasks.workers<net.Peer>(
    limits: tasks.request_limits,
    () => next_query(socket),
    client => answer_query(socket, client),
  )
  tasks.is_canceled()
}
