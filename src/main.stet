import cli
import io
import net
import serving
import tasks
import server/mailbox
import ./estimator { Inbox, Settings }
import ./responder
import ./sites { SiteCount }
import ./startup
import ./train { GapMultiple }
import ./window { TrainCount }

// Nothing is ever sent but the reply to a query, so the responder can't be used to flood anyone.
claim never uses network except [
  net.listen_udp,
  LocalPort.of_socket,
  Datagrams.set_option,
  Datagrams.receive,
  Udp.receive_now,
  responder.answer_query,
]

claim never uses responder.answer_query except [responder.serve]

// Estimates the capacity of a path's narrowest link from trains of UDP probes.
data Options is cli.Cli {
  listen: net.Address,            // where probes and queries arrive
  min_trains: TrainCount = 5,     // how many trains to accept before publishing a figure
  window: TrainCount = 1000,      // how many of the latest accepted trains the median is of
  gap_multiple: GapMultiple = 3,  // reject a train with a gap beyond this many median gaps
  train_timeout: Duration = 5s,   // how long a train has to arrive, from its first probe
  site_age: Duration = 10m,       // how long an accepted train counts toward its site's figure
  max_sites: SiteCount = 1000,    // how many sites to keep
}
  where min_trains <= window, "--min-trains is above --window",
    train_timeout > 0s, "--train-timeout has to be more than 0s",
    site_age > 0s, "--site-age has to be more than 0s"

fn Options.settings(self) -> Settings {
  Settings {
    min_trains: @min_trains,
    window_size: @window,
    gap_multiple: @gap_multiple,
    train_timeout: @train_timeout,
    site_age: @site_age,
    max_sites: @max_sites,
  }
}

// The exit code is 2 for a bad option, and 1 for any other failure.
fn main() -> u8 {
  claim before estimator.run(settings) {
    any cli.read<Options>(_, _, _, _, _) returned options {
      settings.min_trains == options.min_trains
        and settings.window_size == options.window
        and settings.gap_multiple == options.gap_multiple
        and settings.train_timeout == options.train_timeout
        and settings.site_age == options.site_age
        and settings.max_sites == options.max_sites
    }
  }

  // Without these, a datagram doesn't say when it arrived, or at which address.
  claim before responder.serve(_) {
    Datagrams.set_option(_, :timestamps, :on) returned :done
      and Datagrams.set_option(_, :packet_info, :on) returned :done
  }

  // Whatever the port, a 1 MiB buffer has been asked for.
  claim before responder.serve(_) {
    Datagrams.set_option(_, :receive_buffer, :number(1_048_576)) called
  }

  // Linux turns timestamps on in the background, so nothing is measured for half a second.
  claim before responder.serve(_) {
    any Timer.sleep(time) returned :woke { time >= 500ms }
  }

  claim before Timer.sleep(_) { Datagrams.set_option(_, :timestamps, :on) returned :done }

  options = cli.read<Options>("dispersion") catch e { return cli.report(e) }
  _serving = serving.begin()
  socket = startup.open_socket(options.listen) catch e { return io.report(1, "dispersion: {e}") }
  if cancel_at_signal(() => startup.warm_up(socket)) is :canceled { return 0 }

  port = LocalPort.of_socket(socket) else panic("a listening socket has a port")
  Console.line("listening on {options.listen.line_with_port(port)}")
  match cancel_at_signal(() => run_tasks(socket, options.settings())) {
    :canceled => 0
    :socket_failed => io.report(1, "dispersion: the socket failed")
  }
}

// Runs `work`, and cancels it at SIGTERM or SIGINT.
fn cancel_at_signal<R>(work: fn() -> R) -> R {
  tasks.cancel_when(work, () => { _ = Signal.wait_for_term() })
}

// Runs the responder and the estimator side by side, with a mailbox between them.
fn run_tasks(socket: net.Socket, settings: Settings) -> responder.Ending {
  with Inbox = mailbox.new() {
    tasks.cancel_when(() => responder.serve(socket), () => estimator.run(settings))
  }
}
