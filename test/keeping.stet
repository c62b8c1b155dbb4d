// Checks which results the built server keeps when it's full, with real readers.
import net
import settings
import tasks
import ./calls { light_call }
import ./harness {
  address, ask_status, expect_refusal, fetch, read_result, read_ticket, run_script, send,
  too_many_kept, wait_until_delivered, with_server,
}

fn main() {
  port = settings.port("PORT") else panic("PORT isn't set")
  with_server(port, ["--events", "1000"], _ => a_script_can_go_on_calling(port))
  with_server(port, ["--events", "1000"], _ => two_scripts_shut_nobody_out(port))
  with_server(port, ["--events", "1000", "--min-lap", "1s"], _ => {
    tickets = List.filled_by(16, _ => leave_results_unread(port)).flat_map(round => round)
    only_a_delivered_result_gives_way(port, tickets)
    watchers_get_a_result_that_gives_way(port)
    if not fetch(port, tickets[0]) { panic("a result went that nobody had received") }
  })
}

fn a_script_can_go_on_calling(port: net.Port) {
  tickets = run_script(port, address(1), 2500)
  if fetch(port, tickets[451]) or not fetch(port, tickets[452]) {
    panic("the last 2048 results aren't the ones that were kept")
  }
}

fn two_scripts_shut_nobody_out(port: net.Port) {
  first = run_script(port, address(1), 2048)
  second = run_script(port, address(2), 2048)
  _ = run_script(port, address(3), 1)
  if fetch(port, first[0]) or not fetch(port, first[1]) or not fetch(port, second[0]) {
    panic("the oldest result isn't the one that went")
  }
}

// Makes 128 calls, hangs up on each, and returns their tickets once their laps have ended.
fn leave_results_unread(port: net.Port) -> List<Text> {
  tickets = List.filled_by(128, _ => read_ticket(send(port, light_call)))
  observer = net.connect("127.0.0.1", port)
  loop {
    _ = tasks.sleep(100ms)
    if ask_status(observer).contains(" aboard=0 ") { return tickets }
  }
}

fn only_a_delivered_result_gives_way(port: net.Port, tickets: [Text]) {
  expect_refusal(send(port, light_call), too_many_kept)

  reader = send(port, "watch {tickets[99]}", from: address(2))
  _ = read_result(reader)
  wait_until_delivered(reader)

  _ = run_script(port, address(1), 1)
  if fetch(port, tickets[99]) { panic("the delivered result didn't give way") }
}

// The address's only delivered result will be the one that they're watching, and each needs a place
// as soon as it has that.
fn watchers_get_a_result_that_gives_way(port: net.Port) {
  _ = tasks.sleep(500ms)  // The last result's acknowledgment may still be on its way.
  ticket = read_ticket(send(port, light_call))
  watchers = List.filled_by(20, _ => send(port, "watch {ticket}\n{light_call}"))
  for watcher in watchers {
    var received = List<u8>()
    while not received.contains("\nend\n") {
      if received.contains("error ticket") { panic("a watcher lost its result") }
      received.extend(watcher.next() else panic("the server ended"))
    }
  }

  _ = tasks.sleep(500ms)
  if fetch(port, ticket) { panic("the watched result didn't give way") }
}
