// Checks whose calls the built server lets in when memory is short. A scene has no memory limit.
import exec
import net
import settings
import ./harness {
  address, call_and_read, fetch, first_line, light_call, read_result, read_ticket, run_script, send,
  stalled_reader, with_server,
}

const z_peak = "histogram mass(muon1 + muon2) bins 1000 from 76 to 106"
  + " where muons >= 2; charge(muon1 + muon2) == 0; pt(muon2) > 20"

const memory_is_short = "error busy: memory is short"

fn main() {
  port = settings.port("PORT") else panic("PORT isn't set")
  with_memory(port, "64M", () => scripts_go_on_calling(port))
  with_memory(port, "128M", () => scripts_go_on_calling(port))
  with_memory(port, "1G", () => plenty_of_memory_keeps_2048_results(port))
  with_memory(port, "64M", () => a_refused_call_makes_none_give_way(port))
  with_memory(port, "256M", () => _ = read_result(send(port, large_call())))
}

fn with_memory<E>(port: net.Port, limit: Setting, min_lap: Str = "0s", check: fn() fails E) {
  with_server(
    port,
    ["--events", "1000", "--min-lap", min_lap],
    [exec.EnvVar { name: "STET_MEMORY", value: limit }],
    _ => check(),
  )
}

// This needs about 100 MB.
fn large_call() -> Text {
  "histogram pick p from muons, electrons, photons, jets; pick b from pairs of ps; pick c from bs;"
    + " each b: sum(c: {sines(200, "mass(b) + mass(c)")}) bins 1 from 0 to 1"
}

fn sines(count: Int, operand: Str) -> Text { "{"sin(".repeat(count)}{operand}{")".repeat(count)}" }

fn expect_kept(port: net.Port, tickets: [Text]) {
  for ticket in tickets {
    if not fetch(port, ticket) { panic("a result went too soon") }
  }
}

fn scripts_go_on_calling(port: net.Port) {
  // Its table is more than its reader can take in.
  undelivered = read_ticket(stalled_reader(port, "{z_peak}; met > 0.{"0".repeat(3900)}"))

  var tickets = List<Text>()
  for number in 2..=4 { tickets += run_script(port, address(number), 2500, z_peak) }

  expect_kept(port, tickets.last_items(100))
  expect_kept(port, [undelivered])
}

fn plenty_of_memory_keeps_2048_results(port: net.Port) {
  tickets = run_script(port, address(1), 2500, z_peak)
  if fetch(port, tickets[451]) { panic("an address has over 2048 results") }
  expect_kept(port, [tickets[452]])
}

fn a_refused_call_makes_none_give_way(port: net.Port) {
  client = net.connect("127.0.0.1", port)
  tickets = List.filled_by(100, _ => call_and_read(client, z_peak))
  client.add("{large_call()}\n".bytes)
  if first_line(client) != memory_is_short { panic("the large call wasn't refused for memory") }
  expect_kept(port, tickets)
}
