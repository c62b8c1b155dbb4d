// Checks that slow readers get their results over real sockets, whose system gives up on a closed
// one after a few minutes. It takes seven minutes:
//
//     stet build && PROGRAM=tmp/main PORT=9000 stet run slow/readers.stet
import exec
import net
import settings
import tasks

const slow_for = 7m

fn main() {
  port = settings.port("PORT") else panic("PORT isn't set")
  program = Env.get("PROGRAM") else panic("PROGRAM isn't set")
  command = exec.any_program(program, ["--listen", "127.0.0.1:{port}", "--min-lap", "30s"])
  :started(server) = exec.start(command, exec.Start { output: :pipe, error: :inherit })
    else panic("the server didn't start")
  if Exec.stream(server, :output)?.next() is none { panic("the server didn't start") }

  _ = tasks.map(
    [(0, false), (0, true), (200, false), (200, true)],
    ((bytes_a_second, closes_its_side)) => read_slowly(port, bytes_a_second, closes_its_side),
  )
  if exec.stop(server, :term, 10s) is not :exited(0) { panic("the server didn't stop cleanly") }
}

fn read_slowly(port: net.Port, bytes_a_second: Int, closes_its_side: Bool) {
  client = net.connect("127.0.0.1", port)
  client.add("histogram event bins 1000 from 0 to 1e7\n".bytes)
  if closes_its_side { Net.shutdown(client) }

  var received = List<u8>()
  for _ in 0..slow_for.seconds() {
    if bytes_a_second > 0 { _ = Net.read_some(client, edit received, bytes_a_second) }
    _ = tasks.sleep(1s)
  }

  while not received.ends_with("\nsurvived 10000000 all events\nend\n") {
    received.extend(client.next() else panic("the connection closed before the result"))
  }
}
