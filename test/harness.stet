// What the scripts share: starting the built server, and calling it.
import exec
import net
import sockets { Sockets }

pub const light_call = "histogram met bins 10 from 0 to 100"
pub const memory_is_short = "error busy: memory is short"

// `check` is given the server's process id.
pub fn with_server<E>(
  port: net.Port,
  options: [Text],
  variables: List<exec.EnvVar> = [],
  check: fn(Int) fails E,
) {
  program = Env.get("PROGRAM") else panic("PROGRAM isn't set")
  command = exec.any_program(program, ["--listen", "127.0.0.1:{port}"] + options)
  :started(server) = exec.start(command, exec.Start {
    output: :pipe,
    error: :inherit,
    settings: variables,
  }) else panic("the server didn't start")

  if Exec.stream(server, :output)?.next() is none { panic("the server didn't start") }

  check(Exec.pid(server))
  if exec.stop(server, :term, 10s) is not :exited(0) { panic("the server didn't stop cleanly") }
}

// What a call counts for doesn't depend on the events, so one is usually enough, and makes a lap
// quick.
pub fn with_memory<E>(
  port: net.Port,
  limit: Setting,
  min_lap: Str = "0s",
  event_count: Str = "1",
  check: fn() fails E,
) {
  with_server(
    port,
    ["--events", event_count, "--min-lap", min_lap],
    [exec.EnvVar { name: "STET_MEMORY", value: limit }],
    _ => check(),
  )
}

pub fn connect_from(address: net.Host, port: net.Port) -> net.Conn? {
  :ok(client) = Sockets.open(:ipv4) else panic("can't open a socket")
  if Sockets.bind(client, address, 0) is not :done { panic("can't use that address") }
  if Sockets.connect(client, "127.0.0.1", port) is :connected { client } else { none }
}

// Returns one of this machine's addresses. Each number from 1 to 254 has its own.
pub fn address(number: Int) -> net.Host { net.any_host("127.0.0.{number}") }

// Reads a line, and nothing after it.
pub fn read_line(client: net.Conn) -> Text {
  var line = List<u8>()
  while not line.ends_with("\n") {
    if Net.read(client, edit line, 1) is not :ok(_) { panic("the server ended") }
  }

  line.trim().utf8_lossy()
}

// Reads a call's first line, and returns its ticket.
pub fn read_ticket(client: net.Conn) -> Text {
  reply = read_line(client)
  reply.strip_prefix("ticket ") else panic("a call was refused: {reply}")
}

// The server answers another command once it knows that the last result has arrived.
pub fn confirm_delivery(client: net.Conn) {
  client.add("status\n".bytes)
  _ = first_line(client)
}

// Makes a call and reads its result, and returns its ticket.
pub fn call_and_read(client: net.Conn, call: Str = light_call) -> Text {
  client.add("{call}\n".bytes)
  ticket = read_ticket(client)
  _ = read_result(client)
  ticket
}

// Makes calls in turn on one connection, reads each, and returns their tickets.
pub fn run_script(
  port: net.Port,
  from: net.Host,
  call_count: Int,
  call: Str = light_call,
) -> List<Text> {
  client = connect_from(from, port) else panic("can't connect")
  tickets = List.filled_by(call_count, _ => call_and_read(client, call))
  confirm_delivery(client)
  tickets
}

// Makes a call from a machine that can take in only a kilobyte or two of the reply.
pub fn stalled_reader(port: net.Port, call: Str) -> net.Conn {
  :ok(reader) = Sockets.open(:ipv4) else panic("can't open a socket")
  if Sockets.set_option(reader, :receive_buffer, :number(1024)) is not :done {
    panic("can't shrink the buffer")
  }

  if Sockets.connect(reader, "127.0.0.1", port) is not :connected { panic("can't connect") }
  reader.add("{call}\n".bytes)
  reader
}

// Fetches a finished call's result, and returns false if it's gone.
pub fn fetch(port: net.Port, ticket: Str, from: net.Host = "127.0.0.1") -> Bool {
  reply = first_line(send(port, "watch {ticket}", from))
  if reply == "error ticket: there's no such call" { return false }
  if not reply.starts_with("final ") { panic("a watch got {reply}") }
  true
}

pub fn expect_kept(port: net.Port, tickets: [Text]) {
  for ticket in tickets {
    if not fetch(port, ticket) { panic("a result went too soon") }
  }
}

pub fn first_line(client: net.Conn) -> Text {
  "{(client.next() else panic("the server ended")).utf8_lossy().lines()[0]}"
}

pub fn send(port: net.Port, line: Str, from: net.Host = "127.0.0.1") -> net.Conn {
  client = connect_from(from, port) else panic("can't connect")
  client.add("{line}\n".bytes)
  client
}

// Reads to the end of a call, and returns its final line and its table.
pub fn read_result(client: net.Conn) -> Text {
  var received = List<u8>()
  while not received.ends_with("\nend\n") {
    received.extend(client.next() else panic("the connection closed before the result"))
  }

  received[(received.find_bytes("final ") else panic("there's no result"))..].utf8_lossy()
}
