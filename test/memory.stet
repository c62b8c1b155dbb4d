// Checks whose calls the built server lets in when memory is short. A scene has no memory limit.
import net
import random
import settings
import ./calls { draw_call, large_call, z_peak }
import ./harness {
  address, call_and_read, expect_kept, expect_refusal, fetch, forget, memory_is_short, read_result,
  read_ticket, read_ticket_unless, run_script, send, stalled_reader, wait_until_delivered,
  with_memory,
}

fn main() {
  port = settings.port("PORT") else panic("PORT isn't set")
  with_memory(port, "64M", () => scripts_go_on_calling(port))
  with_memory(port, "128M", () => scripts_go_on_calling(port))
  with_memory(port, "1G", () => plenty_of_memory_keeps_2048_results(port))
  with_memory(port, "64M", () => a_refused_call_makes_none_give_way(port))
  with_memory(port, "256M", () => _ = read_result(send(port, large_call())))
  with_memory(port, "32M", () => read_results_change_no_answer(port))
  with_memory(port, "16M", () => scattered_results_leave_the_server_running(port))
}

fn scripts_go_on_calling(port: net.Port) {
  // Its table is more than its reader can take in.
  undelivered = read_ticket(stalled_reader(port, "{z_peak}; met > 0.{"0".repeat(3900)}"))

  var tickets = List<Text>()
  for number in 2..=4 { tickets += run_script(port, address(number), 2500, z_peak) }

  expect_kept(port, tickets.last_items(100))
  expect_kept(port, [undelivered])
}

fn plenty_of_memory_keeps_2048_results(port: net.Port) {
  tickets = run_script(port, address(1), 2500, z_peak)
  if fetch(port, tickets[451]) { panic("an address has over 2048 results") }
  expect_kept(port, [tickets[452]])
}

fn a_refused_call_makes_none_give_way(port: net.Port) {
  client = net.connect("127.0.0.1", port)
  tickets = List.filled_by(100, _ => call_and_read(client, z_peak))
  client.add("{large_call()}\n".bytes)
  expect_refusal(client, memory_is_short)
  expect_kept(port, tickets)
}

// Whatever has been read before, and by whom, the server lets in just what it did when it was new.
fn read_results_change_no_answer(port: net.Port) {
  var most_sines = 0
  while is_answered(port, large_call(most_sines + 1)) { most_sines += 1 }

  if most_sines == 0 { panic("a new server let nothing in") }

  var rng = random.new(1)
  for _ in 0..6 {
    for number in 1..=3 {
      _ = run_script(port, address(number), rng.below(400), draw_call(edit rng))
    }

    if is_answered(port, large_call(most_sines + 1)) { panic("too large a call was let in") }
    if not is_answered(port, large_call(most_sines)) { panic("read results got a call refused") }
  }

  // The few small results that aren't forgotten keep the pages of the rest in use.
  conditions = List.filled(32, "met > 0.{"0".repeat(100)}").join("; ")
  small = "histogram met bins 200 from 0 to 1 where {conditions}"
  tickets = run_script(port, address(1), 800, small)
  for chunk in tickets.chunks(25) { forget(port, chunk[1..]) }

  if not is_answered(port, large_call(most_sines)) { panic("scattered results got a call refused") }
}

// An unread result among many that go keeps their pages in use, and the next round's results are of
// other sizes, so they can't use those pages. Calls may be refused, but nothing may be lost.
fn scattered_results_leave_the_server_running(port: net.Port) {
  var unread = List<Text>()
  for condition_count in [32, 24, 16, 12, 8, 6, 4, 3, 2, 1] {
    condition = "met > 0.{"0".repeat(3500 / condition_count)}"
    call = "histogram met bins {40 + 12 * condition_count} from 0 to 1"
      + " where {List.filled(condition_count, condition).join("; ")}"
    for n in 0..400 {
      if n % 25 > 0 {
        _ = is_answered(port, call, from: address(2))
      } else if read_ticket_unless(stalled_reader(port, call), memory_is_short) is some(ticket) {
        unread.push(ticket)
      }
    }
  }

  expect_kept(port, unread)
}

// Returns false if memory is short.
fn is_answered(port: net.Port, call: Str, from: net.Host = "127.0.0.1") -> Bool {
  client = send(port, call, from)
  if read_ticket_unless(client, memory_is_short) is none { return false }
  _ = read_result(client)
  wait_until_delivered(client)
  true
}
