// Starts the built responder again and again while pairs arrive nonstop, and checks that no
// estimate is too high. It takes about three minutes, so the gate doesn't run it:
//
//     stet build && PROGRAM=tmp/main PORT=9000 stet run slow/starts.stet
//
// It only shows something while no other socket on the machine has timestamps on.
import exec
import io
import net
import settings
import tasks

const log_file: Path = "tmp/starts.log"

fn probe(id: u64, sequence: u16) -> List<u8> {
  var bytes = copy "PROB".bytes
  bytes.put_be64(id)
  bytes.put_be16(sequence)
  bytes.put_be16(2)
  bytes.grow_to(1250, 0)
  bytes
}

// On loopback a probe arrives during its send, so no pair's spread is under 100 microseconds.
fn send_pairs(port: net.Port) {
  :ok(socket) = Udp.connect("127.0.0.1", port) else panic("there's no socket")
  var id: u64 = 0
  loop {
    for sequence in [u16(0), 1] {
      _ = Udp.write(socket, probe(id, sequence))  // It's refused while no responder runs.
      if Timer.sleep(100us) is not :woke { return }
    }

    id += 1
  }
}

// Lets the responder run only a few microseconds at a time, as a busy machine might. On an idle one
// its start can be over before a second probe comes.
fn stall(server: exec.Child) {
  for _ in 0..300 {
    if Exec.signal(server, :stop, false) is not :done { panic("the server didn't pause") }
    _ = Timer.sleep(500us)
    if Exec.signal(server, :cont, false) is not :done { panic("the server didn't resume") }
    until = Clock.monotonic() + 30us
    while Clock.monotonic() < until {}
  }
}

// Runs the responder until a tenth of a second after it says that it's listening, and returns the
// spreads of the trains that it accepted.
fn spreads_of_one_start(port: net.Port, is_stalled: Bool) -> List<Int> {
  program = Env.get("PROGRAM") else panic("PROGRAM isn't set")
  command = exec.any_program(program, ["--listen=127.0.0.1:{port}"])
  :started(server) = exec.start(command, exec.Start {
    output: :pipe,
    error: :file(log_file, :truncate),
  }) else panic("the server didn't start")

  if is_stalled { stall(server) }
  if Exec.stream(server, :output)?.next() is none { panic("the server didn't start") }
  _ = tasks.sleep(100ms)
  if exec.stop(server, :term, 10s) is not :exited(0) { panic("the server didn't stop cleanly") }
  io.read_text(log_file).lines().filter_map(line => line.cut_text("spread_ns=").1?.to_int())
}

fn check_starts(port: net.Port) {
  for start in 0..250 {
    shortest = spreads_of_one_start(port, is_stalled: start >= 200).min()
      else panic("start {start} accepted no train")
    if shortest < 99_000 { panic("start {start} accepted a spread of {shortest} ns") }
  }
}

fn main() {
  port = settings.port("PORT") else panic("PORT isn't set")
  tasks.cancel_when(() => check_starts(port), () => send_pairs(port))
}
