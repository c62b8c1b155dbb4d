// Checks the built server, for what a simulation can't show: real sockets, cores and sizes.
import exec
import net
import settings
import tasks
import ./harness {
  address, ask_status, connect_from, expect_open, expect_refusal, light_call, memory_is_short,
  read_line, read_result, read_ticket, read_ticket_unless, send, too_many_running, with_server,
}

// It takes this many to fill a listener.
const address_count = 6

fn main() {
  port = settings.port("PORT") else panic("PORT isn't set")
  with_server(port, [], _ => dozens_share_the_full_scan(port))
  with_server(port, ["--events", "20000", "--min-lap", "10s"], _ => largest_calls_finish(port))
  with_server(
    port,
    ["--events", "100000", "--min-lap", "3s"],
    [exec.EnvVar { name: "STET_MEMORY", value: "64M" }],
    _ => short_memory_refuses_calls(port),
  )
  with_server(port, ["--events", "1000000"], _ => every_jet_is_entered(port))
  with_server(
    port,
    ["--events", "100000", "--min-lap", "3s"],
    [exec.EnvVar { name: "STET_MEMORY", value: "1G" }],
    _ => widest_calls_finish_or_are_refused(port),
  )
  with_server(
    port,
    [],
    [exec.EnvVar { name: "STET_MEMORY", value: "256M" }],
    _ => one_address_leaves_connections_for_others(port),
  )

  // These allow the scan one, two, three and four cores.
  limits: List<(Setting, Int)> = [("32M", 32), ("128M", 128), ("150M", 150), ("200M", 200)]
  for (limit, megabytes) in limits {
    with_server(
      port,
      [],
      [exec.EnvVar { name: "STET_MEMORY", value: limit }],
      _ => full_connections_leave_the_scan_running(port, megabytes),
    )
  }
}

fn dozens_share_the_full_scan(port: net.Port) {
  each_event = "histogram event bins 1000 from 0 to 1e7"
  z_peak = "histogram mass(muon1 + muon2) bins 60 from 60 to 120 where muons >= 2; pt(muon2) > 20"
  even_bins = "mean=4999999.5 bins=" + List.filled(1000, "10000").join(",") + "\n"

  // This client closes its sending side, and reads nothing until all the others have finished.
  stalled = send(port, each_event)
  _ = Net.shutdown(stalled)

  results = tasks.map_index(48, i => {
    _ = tasks.sleep(20ms * i)
    read_result(send(port, if i % 2 == 0 { each_event } else { z_peak }))
  })

  if Set.of(results.map(result => "{result.words().get(1) else ""}")).size < 2 {
    panic("the calls all boarded at the same event")
  }

  for i, result in results {
    if i % 2 == 0 and not result.contains(even_bins) { panic("an event wasn't seen once") }
    if after_start(result) != after_start(results[i % 2]) { panic("the same call had two answers") }
  }

  if not read_result(stalled).contains(even_bins) { panic("the stalled reader lost its result") }
}

// Fills the scan with calls that are at every limit. Half are one address's share, which has to be
// four calls over and over, and the other half share little.
fn largest_calls_finish(port: net.Port) {
  var clients = List.filled_by(128, i => with_ticket(send(port, largest_call(i % 4))))
  expect_refusal(send(port, light_call), too_many_running)
  for i in 0..128 { clients.push(with_ticket(send_largest_call(port, i))) }

  for client in clients {
    if not read_result(client).ends_with("survived 20000 met > 0\nend\n") { panic("wrong table") }
  }
}

fn with_ticket(take client: net.Conn) -> net.Conn {
  _ = read_ticket(client)
  client
}

// These calls are within the quotas, but together they'd need several times the server's memory.
fn short_memory_refuses_calls(port: net.Port) {
  var clients = List<net.Conn>()
  for i in 0..128 {
    client = send_largest_call(port, i)
    if read_ticket_unless(client, memory_is_short) is not none { clients.push(client) }
  }

  if not (5 <= clients.size < 128) { panic("{clients.size} calls were let in") }
  for client in clients {
    if not read_result(client).ends_with("survived 100000 met > 0\nend\n") { panic("wrong table") }
  }

  // Their memory is free again.
  _ = read_result(send(port, largest_call(0)))
}

fn every_jet_is_entered(port: net.Port) {
  result = read_result(send(port, "histogram each jet: jets bins 8 from 1 to 9"))
  if not result.contains(" selected=399381 underflow=0 overflow=0 undefined=0 ")
      or not result.contains(" bins=102251,243558,44856,7376,1095,216,21,8\n") {
    panic("a jet wasn't entered once: {result}")
  }
}

// Nearly all of these calls' 500 calculations are done for every two of an event's particles and
// pairs. Together they'd need over twice the server's memory, and any two are over an address's
// share.
fn widest_calls_finish_or_are_refused(port: net.Port) {
  picks =
    "pick a from muons, electrons, photons, jets; pick b from as, pairs of as; pick c from bs;"
  var clients = List<net.Conn>()
  for i in 0..64 {
    term = "sin(".repeat(253) + "mass(b) + mass(c) + {i + 2}" + ")".repeat(253) + " / 9".repeat(215)
    call = "histogram {picks} each c: sum(b: {term}) bins 1000 from -1 to 1"
    client = send(port, call, from: address(2 + i))
    if read_ticket_unless(client, memory_is_short) is not none { clients.push(client) }
  }

  if not (2 <= clients.size < 64) { panic("{clients.size} calls were let in") }
  for client in clients {
    if not read_result(client).ends_with("survived 100000 all events\nend\n") {
      panic("wrong table")
    }
  }
}

// Takes all the calls that the server allows, and then all the connections, with their buffers
// full.
fn full_connections_leave_the_scan_running(port: net.Port, megabytes: Int) {
  var last_ticket = "", count = 0
  loop {
    client = send(port, largest_call(count), from: address(2 + count))
    last_ticket = read_ticket_unless(client, memory_is_short) else break
    count += 1
  }

  if count < 5 { panic("only {count} calls were let in") }
  observer = net.connect("127.0.0.1", port)
  while not next_status(observer).contains(" aboard={count} ") {}

  // Each grows its stack by a deep formula, and then watches while its input piles up. Together
  // they send most of the server's memory.
  input = "histogram {"sin(".repeat(255)}\nwatch {last_ticket}\n" + "x".repeat(128 << 10)
  var clients = List<net.Conn>()
  for number in 1..=address_count {
    for _ in 0..megabytes {
      // A full listener may reset a client before its connect returns.
      client = connect_from(address(number), port) else continue
      _ = Net.write_some(client, input.bytes)
      clients.push(client)
    }
  }

  var statuses = Set<Text>()
  while statuses.size < 6 {
    status = next_status(observer)
    if not status.contains(" aboard={count} ") { panic("the scan lost a call: {status}") }
    statuses.add(status)
  }
}

fn one_address_leaves_connections_for_others(port: net.Port) {
  var clients = List<net.Conn>()
  loop {
    client = send(port, "status")
    if read_line(client) == "error busy: too many connections" { break }
    clients.push(client)
  }

  if clients.size < 128 {
    panic("an address can't have a connection for each of its calls")
  }

  for _ in 0..24 {
    client = connect_from(address(2), port) else panic("can't connect")
    expect_open(client)
    clients.push(client)
  }
}

fn next_status(client: net.Conn) -> Text {
  _ = tasks.sleep(50ms)
  ask_status(client)
}

// An address's budget has room for four of these.
fn send_largest_call(port: net.Port, i: Int) -> net.Conn {
  send(port, largest_call(i), from: address(2 + i / 4))
}

fn largest_call(i: Int) -> Text {
  quantity = "sin(".repeat(255) + "met + {i + 1}" + ")".repeat(255) + " * met".repeat(235)
  conditions = List.filled(32, "met > 0").join("; ")
  "histogram {quantity} bins 1000 from -1 to 1 where {conditions}".pad_end(4096)
}

fn after_start(result: Str) -> Str { result.cut_text(" seen=").1 else panic("there's no count") }
