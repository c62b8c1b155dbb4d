// Checks the built server, for what a simulation can't show: real sockets, cores and sizes.
import net
import settings
import tasks
import ./calls { largest_call, light_call }
import ./harness {
  address, connect_from, expect_last_row, expect_open, expect_refusal, read_line, read_result,
  read_ticket, send, too_many_running, with_memory, with_server,
}

fn main() {
  port = settings.port("PORT") else panic("PORT isn't set")
  with_server(port, [], _ => dozens_share_the_full_scan(port))
  with_server(port, ["--events", "20000", "--min-lap", "10s"], _ => largest_calls_finish(port))
  with_server(port, ["--events", "1000000"], _ => every_jet_is_entered(port))

  // The limit on connections comes from the one on memory.
  with_memory(port, "256M", _ => one_address_leaves_connections_for_others(port))
}

fn dozens_share_the_full_scan(port: net.Port) {
  each_event = "histogram event bins 1000 from 0 to 1e7"
  z_peak = "histogram mass(muon1 + muon2) bins 60 from 60 to 120 where muons >= 2; pt(muon2) > 20"
  even_bins = "mean=4999999.5 bins=" + List.filled(1000, "10000").join(",") + "\n"

  // This client closes its sending side, and reads nothing until all the others have finished.
  stalled = send(port, each_event)
  _ = Net.shutdown(stalled)

  results = tasks.map_index(48, i => {
    _ = tasks.sleep(20ms * i)
    read_result(send(port, if i % 2 == 0 { each_event } else { z_peak }))
  })

  if Set.of(results.map(result => "{result.words().get(1) else ""}")).size < 2 {
    panic("the calls all boarded at the same event")
  }

  for i, result in results {
    if i % 2 == 0 and not result.contains(even_bins) { panic("an event wasn't seen once") }
    if after_start(result) != after_start(results[i % 2]) { panic("the same call had two answers") }
  }

  if not read_result(stalled).contains(even_bins) { panic("the stalled reader lost its result") }
}

// Fills the scan with calls that are at every limit. Half are one address's share, which has to be
// four calls over and over, and the other half share little.
fn largest_calls_finish(port: net.Port) {
  var clients = List.filled_by(128, i => with_ticket(send(port, largest_call(i % 4))))
  expect_refusal(send(port, light_call), too_many_running)
  for i in 0..128 {
    clients.push(with_ticket(send(port, largest_call(i), from: address(2 + i / 4))))
  }

  expect_last_row(clients, "survived 20000 met > 0")
}

fn with_ticket(take client: net.Conn) -> net.Conn {
  _ = read_ticket(client)
  client
}

fn every_jet_is_entered(port: net.Port) {
  result = read_result(send(port, "histogram each jet: jets bins 8 from 1 to 9"))
  if not result.contains(" selected=399381 underflow=0 overflow=0 undefined=0 ")
      or not result.contains(" bins=102251,243558,44856,7376,1095,216,21,8\n") {
    panic("a jet wasn't entered once: {result}")
  }
}

fn one_address_leaves_connections_for_others(port: net.Port) {
  var clients = List<net.Conn>()
  loop {
    client = send(port, "status")
    if read_line(client) == "error busy: too many connections" { break }
    clients.push(client)
  }

  if clients.size < 128 {
    panic("an address can't have a connection for each of its calls")
  }

  for _ in 0..24 {
    client = connect_from(address(2), port) else panic("can't connect")
    expect_open(client)
    clients.push(client)
  }
}

fn after_start(result: Str) -> Str { result.cut_text(" seen=").1 else panic("there's no count") }
