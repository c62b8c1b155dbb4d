// Checks whose calls the built server lets in when memory is short. A scene has no memory limit.
import net
import random
import settings
import tasks
import ./calls {
  clean_jets, deep_bad_call, draw_call, large_call, largest_call, light_call, long_table_call,
  widest_call, z_peak,
}
import ./harness {
  address, ask_status, call_and_read, connect_from, expect_kept, expect_last_row, expect_open,
  expect_refusal, fetch, forget, memory_is_short, open_file_count, over_share, read_result,
  read_ticket, read_ticket_unless, run_script, send, stalled_reader, too_many_running,
  wait_for_open_files, wait_until_delivered, with_memory,
}

// It takes this many to fill a listener.
const address_count = 6

// Each subject has a port of its own, since one after another they'd take over a minute.
fn main() {
  port = settings.port("PORT") else panic("PORT isn't set")
  _ = tasks.all(
    () => check_running_calls(port),
    () => check_kept_results(port + 1),
    () => check_shares(port + 2),
  )
}

// However many calls are made, those that are let in have the memory to finish.
fn check_running_calls(port: net.Port) {
  with_memory(
    port,
    "64M",
    min_lap: "3s",
    event_count: "100000",
    _ => short_memory_refuses_calls(port),
  )
  with_memory(
    port,
    "1G",
    min_lap: "3s",
    event_count: "100000",
    _ => widest_calls_finish_or_are_refused(port),
  )

  // These allow the scan one, two, three and four cores.
  limits: List<(Setting, Int)> = [("32M", 32), ("128M", 128), ("150M", 150), ("200M", 200)]
  for (limit, megabytes) in limits {
    with_memory(
      port,
      limit,
      event_count: "10000000",
      _ => full_connections_leave_the_scan_running(port, megabytes),
    )
  }
}

// These calls are within the quotas, but together they'd need several times the server's memory.
fn short_memory_refuses_calls(port: net.Port) {
  clients = those_let_in(128, i => send(port, largest_call(i), from: address(2 + i / 4)))
  if not (5 <= clients.size < 128) { panic("{clients.size} calls were let in") }
  expect_last_row(clients, "survived 100000 met > 0")

  // Their memory is free again.
  _ = read_result(send(port, largest_call(0)))
}

// Together they'd need over twice the server's memory, and any two are over an address's share.
fn widest_calls_finish_or_are_refused(port: net.Port) {
  clients = those_let_in(64, i => send(port, widest_call(i), from: address(2 + i)))
  if not (2 <= clients.size < 64) { panic("{clients.size} calls were let in") }
  expect_last_row(clients, "survived 100000 all events")
}

// Makes calls in turn, and returns the connections of those that there was memory for.
fn those_let_in<E>(call_count: Int, send_call: fn(Int) -> net.Conn fails E) -> List<net.Conn> {
  var clients = List<net.Conn>()
  for i in 0..call_count {
    client = send_call(i)
    if read_ticket_unless(client, memory_is_short) is not none { clients.push(client) }
  }

  clients
}

// Takes all the calls that the server allows, and then all the connections, with their buffers
// full.
fn full_connections_leave_the_scan_running(port: net.Port, megabytes: Int) {
  var last_ticket = "", count = 0
  loop {
    client = send(port, largest_call(count), from: address(2 + count))
    last_ticket = read_ticket_unless(client, memory_is_short) else break
    count += 1
  }

  if count < 5 { panic("only {count} calls were let in") }
  observer = net.connect("127.0.0.1", port)
  while not next_status(observer).contains(" aboard={count} ") {}

  // Each grows its stack by a deep formula, and then watches while its input piles up. Together
  // they send most of the server's memory.
  input = "{deep_bad_call()}\nwatch {last_ticket}\n" + "x".repeat(128 << 10)
  var clients = List<net.Conn>()
  for number in 1..=address_count {
    for _ in 0..megabytes {
      // A full listener may reset a client before its connect returns.
      client = connect_from(address(number), port) else continue
      _ = Net.write_some(client, input.bytes)
      clients.push(client)
    }
  }

  var statuses = Set<Text>()
  while statuses.size < 6 {
    status = next_status(observer)
    if not status.contains(" aboard={count} ") { panic("the scan lost a call: {status}") }
    statuses.add(status)
  }
}

fn next_status(client: net.Conn) -> Text {
  _ = tasks.sleep(50ms)
  ask_status(client)
}

// Delivered results give way to new calls, and unread ones don't.
fn check_kept_results(port: net.Port) {
  with_memory(port, "64M", _ => scripts_go_on_calling(port))
  with_memory(port, "128M", _ => scripts_go_on_calling(port))
  with_memory(port, "1G", _ => plenty_of_memory_keeps_2048_results(port))
  with_memory(port, "64M", _ => a_refused_call_makes_none_give_way(port))
  with_memory(port, "256M", _ => _ = read_result(send(port, large_call())))
  with_memory(port, "32M", _ => read_results_change_no_answer(port))
  with_memory(port, "16M", _ => scattered_results_leave_the_server_running(port))
}

fn scripts_go_on_calling(port: net.Port) {
  undelivered = read_ticket(stalled_reader(port, long_table_call()))

  var tickets = List<Text>()
  for number in 2..=4 { tickets += run_script(port, address(number), 2500, z_peak) }

  expect_kept(port, tickets.last_items(100))
  expect_kept(port, [undelivered])
}

fn plenty_of_memory_keeps_2048_results(port: net.Port) {
  tickets = run_script(port, address(1), 2500, z_peak)
  if fetch(port, tickets[451]) { panic("an address has over 2048 results") }
  expect_kept(port, [tickets[452]])
}

fn a_refused_call_makes_none_give_way(port: net.Port) {
  client = net.connect("127.0.0.1", port)
  tickets = List.filled_by(100, _ => call_and_read(client, z_peak))
  client.add("{large_call()}\n".bytes)
  expect_refusal(client, memory_is_short)
  expect_kept(port, tickets)
}

// Whatever has been read before, and by whom, the server lets in just what it did when it was new.
fn read_results_change_no_answer(port: net.Port) {
  client = net.connect("127.0.0.1", port)
  var most_sines = 0
  while is_answered(client, large_call(most_sines + 1)) { most_sines += 1 }

  if most_sines == 0 { panic("a new server let nothing in") }

  var rng = random.new(1)
  for _ in 0..6 {
    for number in 1..=3 {
      _ = run_script(port, address(number), rng.below(400), draw_call(edit rng))
    }

    if is_answered(client, large_call(most_sines + 1)) { panic("too large a call was let in") }
    if not is_answered(client, large_call(most_sines)) { panic("read results got a call refused") }
  }

  // The few small results that aren't forgotten keep the pages of the rest in use.
  conditions = List.filled(32, "met > 0.{"0".repeat(100)}").join("; ")
  small = "histogram met bins 200 from 0 to 1 where {conditions}"
  tickets = run_script(port, address(1), 800, small)
  for chunk in tickets.chunks(25) { forget(port, chunk[1..]) }

  if not is_answered(client, large_call(most_sines)) {
    panic("scattered results got a call refused")
  }
}

// An unread result among many that go keeps their pages in use, and the next round's results are of
// other sizes, so they can't use those pages. Calls may be refused, but nothing may be lost.
fn scattered_results_leave_the_server_running(port: net.Port) {
  reader = connect_from(address(2), port) else panic("can't connect")
  var unread = List<Text>()
  for condition_count in [32, 24, 16, 12, 8, 6, 4, 3, 2, 1] {
    condition = "met > 0.{"0".repeat(3500 / condition_count)}"
    call = "histogram met bins {40 + 12 * condition_count} from 0 to 1"
      + " where {List.filled(condition_count, condition).join("; ")}"
    for n in 0..400 {
      if n % 25 > 0 {
        _ = is_answered(reader, call)
      } else if read_ticket_unless(stalled_reader(port, call), memory_is_short) is some(ticket) {
        unread.push(ticket)
      }
    }
  }

  expect_kept(port, unread)
}

// Returns false if memory is short.
fn is_answered(client: net.Conn, call: Str) -> Bool {
  client.add("{call}\n".bytes)
  if read_ticket_unless(client, memory_is_short) is none { return false }
  _ = read_result(client)
  wait_until_delivered(client)
  true
}

// One address can't take all of the memory.
fn check_shares(port: net.Port) {
  with_memory(port, "1G", min_lap: "3s", _ => a_scan_of_cuts_leaves_room(port))
  with_memory(port, "4G", min_lap: "1h", _ => {
    for cut in 0..120 { _ = read_ticket(send(port, clean_jets(cut))) }
  })

  with_memory(port, "64M", min_lap: "20ms", process => unread_results_leave_room(port, process))
  with_memory(port, "256M", _ => only_an_undelivered_result_keeps_a_large_call_out(port))
  with_memory(port, "320M", min_lap: "1h", event_count: "1000", _ => the_share_is_named_first(port))

  // With the long lap its calls are all running, and with the short one they're unread results.
  for min_lap in ["1h", "5ms"] {
    with_memory(port, "24M", min_lap, process => a_second_address_gets_as_much(port, process))
  }
}

// All of its calls are sent before any reply is read.
fn a_scan_of_cuts_leaves_room(port: net.Port) {
  var running = List<net.Conn>()
  clients = List.filled_by(120, cut => send(port, clean_jets(cut)))
  for client in take clients {
    if read_ticket_unless(client, over_share) is none {
      expect_open(client)
    } else {
      running.push(client)
    }
  }

  if not (50 <= running.size <= 60) { panic("{running.size} calls were let in") }
  for call in [clean_jets(50), z_peak, light_call] {
    _ = read_ticket(send(port, call, from: address(2)))
  }

  for client in running { _ = read_result(client) }
}

fn unread_results_leave_room(port: net.Port, process: Int) {
  tickets = use_up_share(port, process, address(1), z_peak)
  _ = run_script(port, address(2), 1, z_peak)

  client = connect_from(address(1), port) else panic("can't connect")
  for ticket in tickets {
    client.add("watch {ticket}\n".bytes)
    _ = read_result(client)
  }

  wait_until_delivered(client)
  _ = run_script(port, address(1), 1, z_peak)
}

// After a few calls, a reader's machine starts to delay its acknowledgments.
fn only_an_undelivered_result_keeps_a_large_call_out(port: net.Port) {
  (first, second) = (net.connect("127.0.0.1", port), net.connect("127.0.0.1", port))
  for _ in 0..30 { _ = call_and_read(first) }

  _ = call_and_read(second, large_call())
  wait_until_delivered(second)

  reader = stalled_reader(port, long_table_call())
  _ = read_ticket(reader)
  expect_refusal(send(port, large_call()), over_share)
  _ = read_result(reader)
  _ = call_and_read(second, large_call())
}

// The large call is over both its address's share and its quota of running calls.
fn the_share_is_named_first(port: net.Port) {
  for _ in 0..128 { _ = read_ticket(send(port, light_call)) }

  expect_refusal(send(port, light_call), too_many_running)
  expect_refusal(send(port, large_call()), over_share)
  _ = read_ticket(send(port, large_call(), from: address(2)))
}

// Whatever one address calls for, and however often, another can then do the same.
fn a_second_address_gets_as_much(port: net.Port, process: Int) {
  var rng = random.new(1)
  for _ in 0..5 {
    call = draw_call(edit rng)
    first = use_up_share(port, process, address(1), call)
    second = use_up_share(port, process, address(2), call)
    if first.size < 2 or second.size < first.size * 9 / 10 {
      panic("one address got {first.size} tickets, and then another got {second.size}")
    }

    forget(port, first + second, from: address(3))
  }
}

// Calls and hangs up, until that's refused even after many laps, and returns the tickets.
fn use_up_share(port: net.Port, process: Int, from: net.Host, call: Str) -> List<Text> {
  files_before = open_file_count(process)
  var tickets = List<Text>(), refusals = 0
  while refusals < 20 {
    client = send(port, call, from)
    answer = read_ticket_unless(client, over_share)

    // After a plain close, the server would hold the connection until the lap ends. Even a reset
    // takes it a moment to notice, and the connections that it hasn't noticed count against its
    // limit.
    net.reset(client)
    wait_for_open_files(process, at_most: files_before + 4)
    if answer is some(ticket) {
      tickets.push(ticket)
      refusals = 0
    } else {
      refusals += 1
      _ = tasks.sleep(15ms)
    }
  }

  tickets
}
