// Gets the socket ready for the responder. `open_socket` opens it and sets its options, and then
// `warm_up` waits until its timestamps can be trusted.
import net
import sockets
import ./wire { max_datagram_size }

// main's claims spell out these two numbers, so that a slip here fails their proofs.
const buffer_size = 1_048_576

// How long Linux is given to turn timestamps on. It doesn't say when it has.
const warm_up_time = 500ms

// The socket never holds more datagrams than this. Linux doubles its buffer, and charges over 256
// bytes for each.
const max_queued = 2 * buffer_size / 256

// An option that the responder can't do without, and that this system doesn't have.
pub type Unsupported = timestamps | destinations

pub Unsupported is Shown {
  fn text(self) -> LogLine {
    match self {
      :timestamps => "this system can't timestamp datagrams"
      :destinations => "this system can't say where a datagram was sent"
    }
  }
}

pub type WarmUp = ready | canceled

pub fn open_socket(address: net.Address) -> net.Socket {
  socket = net.listen_udp(address.host, address.port)

  // This makes room for a long, fast train, which `Udp.listen` doesn't do on port 0. A system that
  // grants less still works for shorter trains.
  _ = Datagrams.set_option(socket, :receive_buffer, :number(buffer_size))

  // The kernel stamps each datagram as it arrives. A clock that was read here would measure how
  // fast this program empties the socket, and not the link.
  if Datagrams.set_option(socket, :timestamps, :on) is not :done { fail Unsupported.timestamps }

  // It also says which of this machine's addresses each was sent to, for a reply to come from.
  if Datagrams.set_option(socket, :packet_info, :on) is not :done { fail Unsupported.destinations }
  socket
}

// Linux turns timestamps on in the background, and a datagram that came before then is stamped when
// it's read, however much later that is. So this waits, and then drops all that has come.
pub fn warm_up(socket: net.Socket) -> WarmUp {
  if Timer.sleep(warm_up_time) is not :woke { return :canceled }

  // Under a flood the socket may never be empty, so this can't wait for that.
  var bytes = List<u8>()
  for _ in 0..max_queued {
    bytes.clear()
    if Udp.receive_now(socket, edit bytes, max_datagram_size) is not :ok(_, _) { break }
  }

  :ready
}
