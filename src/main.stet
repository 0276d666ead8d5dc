// dispersion --listen HOST:PORT
import cli
import io
import net
import serving
import tasks
import server/mailbox
import ./estimator { Inbox, Settings }
import ./responder

// Estimates the capacity of a path's narrowest link from trains of UDP probes.
data Options is cli.Cli {
  listen: net.Address,  // where probes and queries arrive
}

// The exit code is 2 for a bad option, and 1 for any other failure.
fn main() -> u8 {
  options = cli.read<Options>("dispersion") catch e { return cli.report(e) }
  _serving = serving.begin()
  socket = net.listen_udp(options.listen.host, options.listen.port) catch e {
    return io.report(1, "dispersion: {e}")
  }

  if not responder.enable_timestamps(socket) {
    return io.report(1, "dispersion: this system can't timestamp datagrams")
  }

  port = LocalPort.of_socket(socket) else panic("a listening socket has a port")
  Console.line("listening on {options.listen.line_with_port(port)}")
  settings = Settings { min_trains: 5, window: 1000, gap_multiple: 3, train_timeout: 5s }
  was_told_to_stop =
    tasks.cancel_when(() => serve(socket, settings), () => { _ = Signal.wait_for_term() })
  if was_told_to_stop { 0 } else { io.report(1, "dispersion: the socket failed") }
}

fn serve(socket: net.Socket, settings: Settings) -> Bool {
  with Inbox = mailbox.new() {
    tasks.cancel_when(() => responder.serve(socket), () => estimator.run(settings))
  }
}
