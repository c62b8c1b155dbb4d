// Readers that are slow, or stall.
import net
import runtime
import server/scenarios { checkpoint, host, wait }
import ../main { with_server }
import ./clients {
  ask, bins, clogged_connection, each_event, final_line, read_slowly, send, send_on, start_call,
}

with scenarios

test "a reader that stalls holds up nobody, misses pictures, and still gets its result" {
  with_server(min_lap: "30s", () => {
    _ = send("slow", each_event)
    since = checkpoint()
    prompt = ask("prompt", each_event)
    expect checkpoint().at - since.at < 31_000

    late = ask("slow", "")
    expect late.size < prompt.size / 2
    expect bins(final_line(late)) == List.filled(1000, 1)
    expect late.last_items(2) == ["survived 1000 all events", "end"]
  })
}

test "a reader that stalls for minutes still gets its result, which its ticket also fetches" {
  with_server(min_lap: "100s", () => {
    ticket = start_call("slow")
    wait(3m)
    expect ask("slow", "").last_items(2) == ["survived 1000 all events", "end"]

    expect bins(final_line(ask("again", "watch {ticket}\n"))) == List.filled(1000, 1)
  })
}

// Forty results are more than a connection holds, and two hours is longer than a result is kept.
test "however late and slowly a client reads, it gets every result that it asked for" {
  (min_lap, call_count) = each(("0s", 40), ("20s", 1), ("100s", 2))
  (stall, bytes_a_minute) = each((0s, 20_000), (2h, 1_000_000))
  closes_its_side = each(false, true)
  with_server(min_lap, () => {
    client = host("slow").run_function(() => {
      opened = net.connect("server", 8090) catch e { panic("can't connect: {e}") }
      opened.add(each_event.repeat(call_count).bytes) catch e { panic("can't send: {e}") }
      if closes_its_side { Net.shutdown(opened) }
      opened
    })

    wait(min(stall, 2m))
    wait(stall, jumps: 5)
    _ = start_call("other")  // This clears out the expired results.

    lines = host("slow").run_function(() => read_slowly(client, bytes_a_minute))
    expect lines.filter(line => line.starts_with("final ")).map(line => bins(line))
      == List.filled(call_count, List.filled(1000, 1))
    expect lines.last() == "end"
  })
}

// The server is held up at the ticket, at the replies before a watch, or at the result itself.
test "however full its connection is when it calls or watches, a reader gets its result hours later" {
  room = each(0, 100, 3000)
  is_caller = each(false, true)
  with_server(min_lap: "10s", () => {
    client = clogged_connection("slow", room)
    send_on(client, if is_caller { each_event } else { "status\nwatch {start_call("ann")}\n" })
    wait(1m)
    wait(2h, jumps: 5)
    _ = start_call("other")  // This clears out the expired results.

    lines = host("slow").run_function(() => read_slowly(client, 1_000_000))
    expect bins(final_line(lines)) == List.filled(1000, 1)
  })
}

test "when memory is short, an expired result is still kept for its watcher" {
  with_server(() => {
    client = clogged_connection("slow", room: 0)
    send_on(client, each_event)
    wait(1m)
    wait(2h, jumps: 5)
    runtime.simulate_memory_shortage(true)
    expect send("bob", each_event) == "error busy: memory is short\n"
    expect host("slow").run_function(() => read_slowly(client, 1_000_000)).last() == "end"
  })
}
