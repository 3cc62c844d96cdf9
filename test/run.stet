// Checks the built server on real sockets, with many clients at once. It's run with the program's
// path in PROGRAM and a free port in PORT.
import exec
import net
import settings
import unix

fn read_reply(client: net.Conn) -> Text {
  var reply = List<u8>()
  while not reply.ends_with("\n") { reply.extend(client.next() else panic("no reply")) }
  reply.utf8_lossy()
}

fn main() {
  program = Env.get("PROGRAM") else panic("PROGRAM isn't set")
  port = settings.port("PORT") else panic("PORT isn't set")
  command = exec.any_program(program, ["--listen", "127.0.0.1:{port}"])
  :started(server) = exec.start(command, exec.Start { output: :pipe, error: :inherit })
    else panic("the server didn't start")
  if Exec.stream(server, :output)?.next() is none { panic("the server didn't start") }

  // The brightest source, with the widest window.
  student = net.connect("127.0.0.1", port)
  for line in ["source 2000000", "window 500", "count 0.5", "wait"] {
    student.add("{line}\n".bytes)
    if not read_reply(student).starts_with("ok") { panic("{line} was refused") }
  }

  // Everyone asks for the largest histogram at once, and gets the same one.
  var clients = List<net.Conn>(), replies = List<Text>()
  for _ in 0..100 { clients.push(net.connect("127.0.0.1", port)) }
  for client in clients { client.add("histogram 1 -500 0.1 10001\n".bytes) }
  for client in clients { replies.push(read_reply(client)) }
  if replies.any(reply => reply != replies[0]) { panic("the replies differ") }

  bins = (replies[0].cut_text("bins=").1 else panic("no bins")).trim().split(',').list()
  total = bins.sum(bin => bin.to_int() else panic("a bin isn't a number"))
  if bins.size != 10_001 or total < 100_000 { panic("wrong bins") }
  if not replies[0].contains(" included={total} below=0 above=0 ") { panic("wrong total") }

  // On Windows, :term is a kill.
  stopped = exec.stop(server, :term, 10s)
  if stopped is not :exited(0) and Process.system() is not :windows {
    panic("the server didn't stop cleanly")
  }
}
