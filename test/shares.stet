// Checks that the built server doesn't let one address take all of its memory.
import net
import random
import settings
import tasks
import ./calls { draw_call, large_call, z_peak }
import ./harness {
  address, call_and_read, connect_from, expect_open, expect_refusal, forget, light_call, over_share,
  read_result, read_ticket, read_ticket_unless, run_script, send, stalled_reader, too_many_running,
  wait_until_delivered, with_memory,
}

fn main() {
  port = settings.port("PORT") else panic("PORT isn't set")
  with_memory(port, "1G", min_lap: "3s", () => a_scan_of_cuts_leaves_room(port))
  with_memory(port, "4G", min_lap: "1h", () => {
    for cut in 0..120 { _ = read_ticket(send(port, clean_jets(cut))) }
  })

  with_memory(port, "64M", min_lap: "20ms", () => unread_results_leave_room(port))
  with_memory(port, "256M", () => only_an_undelivered_result_keeps_a_large_call_out(port))
  with_memory(
    port,
    "320M",
    min_lap: "1h",
    event_count: "1000",
    () => the_share_is_named_first(port),
  )

  // With the long lap its calls are all running, and with the short one they're unread results.
  for min_lap in ["1h", "5ms"] {
    with_memory(port, "24M", min_lap, () => a_second_address_gets_as_much(port))
  }
}

fn clean_jets(cut: Int) -> Text {
  "histogram pick lepton from muons, electrons;"
    + " pick z from pairs of leptons if charge(z) == 0 and 76 < mass(z) < 106;"
    + " pick clean from jets if abs(eta(clean)) < 2.5"
    + " and not any(lepton: delta_r(lepton, clean) < 0.4);"
    + " each clean: pt(clean) bins 20 from 20 to 120 where zs >= 1; sum(clean: pt(clean)) > {cut}"
}

// All of its calls are sent before any reply is read.
fn a_scan_of_cuts_leaves_room(port: net.Port) {
  var running = List<net.Conn>()
  clients = List.filled_by(120, cut => send(port, clean_jets(cut)))
  for client in take clients {
    if read_ticket_unless(client, over_share) is none {
      expect_open(client)
    } else {
      running.push(client)
    }
  }

  if not (50 <= running.size <= 60) { panic("{running.size} calls were let in") }
  for call in [clean_jets(50), z_peak, light_call] {
    _ = read_ticket(send(port, call, from: address(2)))
  }

  for client in running { _ = read_result(client) }
}

fn unread_results_leave_room(port: net.Port) {
  tickets = use_up_share(port, address(1), z_peak)
  _ = run_script(port, address(2), 1, z_peak)

  client = connect_from(address(1), port) else panic("can't connect")
  for ticket in tickets {
    client.add("watch {ticket}\n".bytes)
    _ = read_result(client)
  }

  wait_until_delivered(client)
  _ = run_script(port, address(1), 1, z_peak)
}

// After a few calls, a reader's machine starts to delay its acknowledgments.
fn only_an_undelivered_result_keeps_a_large_call_out(port: net.Port) {
  (first, second) = (net.connect("127.0.0.1", port), net.connect("127.0.0.1", port))
  for _ in 0..30 { _ = call_and_read(first) }

  _ = call_and_read(second, large_call())
  wait_until_delivered(second)

  reader = stalled_reader(port, "{z_peak}; met > 0.{"0".repeat(3900)}")
  _ = read_ticket(reader)
  expect_refusal(send(port, large_call()), over_share)
  _ = read_result(reader)
  _ = call_and_read(second, large_call())
}

// The large call is over both its address's share and its quota of running calls.
fn the_share_is_named_first(port: net.Port) {
  for _ in 0..128 { _ = read_ticket(send(port, light_call)) }

  expect_refusal(send(port, light_call), too_many_running)
  expect_refusal(send(port, large_call()), over_share)
  _ = read_ticket(send(port, large_call(), from: address(2)))
}

// Whatever one address calls for, and however often, another can then do the same.
fn a_second_address_gets_as_much(port: net.Port) {
  var rng = random.new(1)
  for _ in 0..5 {
    call = draw_call(edit rng)
    first = use_up_share(port, address(1), call)
    second = use_up_share(port, address(2), call)
    if first.size < 2 or second.size < first.size * 9 / 10 {
      panic("one address got {first.size} tickets, and then another got {second.size}")
    }

    forget(port, first + second, from: address(3))
  }
}

// Calls and hangs up, until that's refused even after many laps, and returns the tickets.
fn use_up_share(port: net.Port, from: net.Host, call: Str) -> List<Text> {
  var tickets = List<Text>(), refusals = 0
  while refusals < 20 {
    client = send(port, call, from)
    answer = read_ticket_unless(client, over_share)

    // After a plain close, the server would hold the connection until the lap ends.
    net.reset(client)
    if answer is some(ticket) {
      tickets.push(ticket)
      refusals = 0
    } else {
      refusals += 1
      _ = tasks.sleep(15ms)
    }
  }

  tickets
}
