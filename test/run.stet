// Checks the built responder, for what a simulation can't show.
import exec
import net
import settings
import tasks

fn query(socket: net.Socket) -> Text {
  if Udp.write(socket, "QUERY".pad_end(512)) is not :sent { panic("the query wasn't sent") }
  var reply = List<u8>()
  if tasks.limit_waits(10s, () => Udp.receive(socket, edit reply, 512)) is not :ok(_, _) {
    panic("the query got no reply")
  }

  reply.utf8_lossy()
}

fn main() {
  program = Env.get("PROGRAM") else panic("PROGRAM isn't set")
  port = settings.port("PORT") else panic("PORT isn't set")
  command = exec.any_program(program, ["--listen", "127.0.0.1:{port}"])
  :started(server) = exec.start(command, exec.Start { output: :pipe, error: :inherit })
    else panic("the server didn't start")
  if Exec.stream(server, :output)?.next() is none { panic("the server didn't start") }

  :ok(socket) = Udp.connect("127.0.0.1", port) else panic("there's no socket")
  if not query(socket).contains(`"accepted":0`) { panic("wrong report") }
  if exec.stop(server, :term, 10s) is not :exited(0) { panic("the server didn't stop cleanly") }
}
