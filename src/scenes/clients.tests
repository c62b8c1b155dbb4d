// What the scenes share: calling the server, and reading its replies.
import net
import tasks
import server/scenarios { host, wait, write_bytes, write_bytes_until }

// A call that gives each of the 1000 events a bin of its own.
pub const each_event = "histogram event bins 1000 from 0 to 1000\n"

pub const good_jets = "pick good from jets if pt(good) > 30 and abs(eta(good)) < 1;"

// Sends text on the named connection, which stays open, and returns what first arrives.
pub fn send(connection: Str, text: Str) -> Text {
  write_bytes(connection, text, 1s).bytes().utf8_lossy()
}

// Sends text, and returns the lines that arrive up to the end of a result or an error.
pub fn ask(connection: Str, text: Str) -> List<Text> {
  reply = write_bytes_until(connection, text, 60s, so_far => {
    so_far.bytes().ends_with("end\n") or so_far.bytes().contains("error ")
  })

  reply.bytes().utf8_lossy().lines().map(line => "{line}")
}

// Makes a call, and returns its ticket.
pub fn start_call(connection: Str) -> Text {
  send(connection, each_event).lines()[0].strip_prefix("ticket ") else panic("there's no ticket")
}

pub fn final_for(call: Str) -> Text { final_line(ask("ann", "histogram {call}\n")) }

// Makes a call, and returns its counts and then its table's, as in "selected=3 … bins=1,2 | 9,3".
pub fn counts_for(call: Str) -> Text {
  lines = ask("ann", "histogram {call}\n")
  counts = final_line(lines).words().filter(word => not word.ends_with("=0") or word == "bins=0")
  table = lines.filter_map(line => line.strip_prefix("survived ")?.cut(' ').0)
  "{counts.filter(word => is_a_count(word)).join(" ")} | {table.join(",")}"
}

fn is_a_count(word: Str) -> Bool {
  word.cut('=').0 is "selected" | "underflow" | "overflow" | "undefined" | "bins"
}

// Opens a connection from the named machine, which has an address of its own.
pub fn connect_from(machine: Str) -> net.Conn {
  host(machine).run_function(() => {
    net.connect("server", 8090) catch e { panic("can't connect: {e}") }
  })
}

pub fn send_on(client: net.Conn, text: Str) {
  client.add(text.bytes) catch e { panic("can't send: {e}") }
}

// Opens a connection, and leaves replies unread on it until it has about `room` bytes to spare.
pub fn clogged_connection(machine: Str, room: Int) -> net.Conn {
  client = connect_from(machine)
  error_count = ((64 << 10) - room) / "error query: column 11: unknown name x\n".size
  send_on(client, "histogram x\n".repeat(error_count))
  wait(1s)
  client
}

// Reads at this pace until the server closes the connection, and returns the lines.
pub fn read_slowly(client: net.Conn, bytes_a_minute: Int) -> List<Text> {
  var received = List<u8>()
  while Net.read(client, edit received, bytes_a_minute) is :ok(_) { _ = tasks.sleep(1m) }

  received.utf8_lossy().lines().map(line => "{line}")
}

pub fn field(line: Str, name: Str) -> Text {
  line.words().filter_map(word => word.strip_prefix("{name}=")).first() else panic("no {name}")
}

pub fn number(line: Str, name: Str) -> Int { field(line, name).to_int() else panic("not a number") }

pub fn bins(line: Str) -> List<Int> {
  field(line, "bins").split(',').map(count => count.to_int() else panic("not a number"))
}

pub fn mean(line: Str) -> F64 { field(line, "mean").to_float() else panic("not a number") }

pub fn final_line(lines: [Text]) -> Text {
  lines.first_where(line => line.starts_with("final ")) else panic("there's no result")
}
