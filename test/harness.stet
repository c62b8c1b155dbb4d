// What the scripts share: starting the built server, and calling it.
import exec
import io
import net
import sockets { Sockets }
import tasks
import ./calls { light_call }

pub const memory_is_short = "error busy: memory is short"
pub const over_share = "error busy: your calls and unread results need too much memory"
pub const too_many_running = "error busy: too many calls are running"

pub const too_many_kept =
  "error busy: too many results are being kept, so forget those that you have"

// `check` is given the server's process id.
pub fn with_server<E>(
  port: net.Port,
  options: [Text],
  variables: List<exec.EnvVar> = [],
  check: fn(Int) fails E,
) {
  program = Env.get("PROGRAM") else panic("PROGRAM isn't set")
  command = exec.any_program(program, ["--listen", "127.0.0.1:{port}"] + options)
  :started(server) = exec.start(command, exec.Start {
    output: :pipe,
    error: :inherit,
    settings: variables,
  }) else panic("the server didn't start")

  if Exec.stream(server, :output)?.next() is none { panic("the server didn't start") }

  check(Exec.pid(server))
  if exec.stop(server, :term, 10s) is not :exited(0) { panic("the server didn't stop cleanly") }
}

// What a call counts for doesn't depend on the events, so one is usually enough, and makes a lap
// quick.
pub fn with_memory<E>(
  port: net.Port,
  limit: Setting,
  min_lap: Str = "0s",
  event_count: Str = "1",
  check: fn(Int) fails E,
) {
  with_server(
    port,
    ["--events", event_count, "--min-lap", min_lap],
    [exec.EnvVar { name: "STET_MEMORY", value: limit }],
    check,
  )
}

pub fn open_file_count(process: Int) -> Int { io.list_names("/proc/{process}/fd").size }

// Waits until the server has let go of enough connections to have only this many files open.
pub fn wait_for_open_files(process: Int, at_most: Int) {
  deadline = Clock.monotonic() + 70s
  while open_file_count(process) > at_most {
    if Clock.monotonic() > deadline { panic("the server still holds connections that have ended") }
    _ = tasks.sleep(1ms)
  }
}

pub fn connect_from(address: net.Host, port: net.Port) -> net.Conn? {
  :ok(client) = Sockets.open(:ipv4) else panic("can't open a socket")
  if Sockets.bind(client, address, 0) is not :done { panic("can't use that address") }
  if Sockets.connect(client, "127.0.0.1", port) is :connected { client } else { none }
}

// Returns one of this machine's addresses. Each number from 1 to 254 has its own.
pub fn address(number: Int) -> net.Host { net.any_host("127.0.0.{number}") }

// Sends a line on a new connection.
pub fn send(port: net.Port, line: Str, from: net.Host = "127.0.0.1") -> net.Conn {
  client = connect_from(from, port) else panic("can't connect")
  client.add("{line}\n".bytes)
  client
}

// Reads a line, and leaves whatever follows it for the next read.
pub fn read_line(client: net.Conn) -> Text {
  var line = List<u8>()
  while not line.ends_with("\n") {
    if Net.read(client, edit line, 1) is not :ok(_) { panic("the server ended") }
  }

  line.trim().utf8_lossy()
}

// Reads a call's first line. Returns its ticket, or none if it got just this refusal.
pub fn read_ticket_unless(client: net.Conn, refusal: Str?) -> Text? {
  reply = read_line(client)
  if reply == refusal { return none }
  reply.strip_prefix("ticket ") else panic("a call got {reply}")
}

pub fn read_ticket(client: net.Conn) -> Text {
  read_ticket_unless(client, refusal: none) else panic("no refusal was allowed")
}

pub fn expect_refusal(client: net.Conn, refusal: Str) {
  if read_ticket_unless(client, refusal) is not none { panic("a call didn't get {refusal}") }
}

// Reads to the end of a call, and returns its final line and its table.
pub fn read_result(client: net.Conn) -> Text {
  reply = read_rest(client)
  "final {reply.cut_text("final ").1 else panic("there's no result, but {reply}")}"
}

// Reads each connection's result, whose table has to end with this row.
pub fn expect_last_row(clients: [net.Conn], row: Str) {
  for client in clients {
    if not read_result(client).ends_with("\n{row}\nend\n") {
      panic("a table didn't end with {row}")
    }
  }
}

// Reads the rest of a reply, which ends with a result or is an error.
fn read_rest(client: net.Conn) -> Text {
  var received = List<u8>()
  loop {
    received.extend(client.next() else panic("the connection closed before the result"))
    is_error = received.starts_with("error ") and received.ends_with("\n")
    if is_error or received.ends_with("\nend\n") { return received.utf8_lossy() }
  }
}

pub fn ask_status(client: net.Conn) -> Text {
  client.add("status\n".bytes)
  reply = read_line(client)
  if not reply.starts_with("status ") { panic("status got {reply}") }
  reply
}

pub fn expect_open(client: net.Conn) { _ = ask_status(client) }

// The server answers another command only once it knows that the last result has arrived.
pub fn wait_until_delivered(client: net.Conn) { _ = ask_status(client) }

pub fn forget(port: net.Port, tickets: [Text], from: net.Host = "127.0.0.1") {
  client = connect_from(from, port) else panic("can't connect")
  for ticket in tickets {
    client.add("forget {ticket}\n".bytes)
    if read_line(client) != "ok" { panic("a call went before it was forgotten") }
  }
}

// Makes a call and reads its result, and returns its ticket.
pub fn call_and_read(client: net.Conn, call: Str = light_call) -> Text {
  client.add("{call}\n".bytes)
  ticket = read_ticket(client)
  _ = read_result(client)
  ticket
}

// Makes calls in turn on one connection, reads each, and returns their tickets.
pub fn run_script(
  port: net.Port,
  from: net.Host,
  call_count: Int,
  call: Str = light_call,
) -> List<Text> {
  client = connect_from(from, port) else panic("can't connect")
  tickets = List.filled_by(call_count, _ => call_and_read(client, call))
  wait_until_delivered(client)
  tickets
}

// Makes a call from a machine that can take in only a kilobyte or two of the reply.
pub fn stalled_reader(port: net.Port, call: Str) -> net.Conn {
  :ok(reader) = Sockets.open(:ipv4) else panic("can't open a socket")
  if Sockets.set_option(reader, :receive_buffer, :number(1024)) is not :done {
    panic("can't shrink the buffer")
  }

  if Sockets.connect(reader, "127.0.0.1", port) is not :connected { panic("can't connect") }
  reader.add("{call}\n".bytes)
  reader
}

// Fetches a finished call's result, and returns false if it's gone.
pub fn fetch(port: net.Port, ticket: Str) -> Bool {
  fetch_on(net.connect("127.0.0.1", port), ticket)
}

fn fetch_on(client: net.Conn, ticket: Str) -> Bool {
  client.add("watch {ticket}\n".bytes)
  reply = read_rest(client)
  if reply == "error ticket: there's no such call\n" { return false }
  if not reply.starts_with("final ") { panic("a watch got {reply}") }
  true
}

// This keeps to one connection, since a small server allows only a few.
pub fn expect_kept(port: net.Port, tickets: [Text]) {
  client = net.connect("127.0.0.1", port)
  for ticket in tickets {
    if not fetch_on(client, ticket) { panic("a result went too soon") }
  }
}
