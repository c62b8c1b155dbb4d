// Watching, forgetting and keeping a call by its ticket.
import tasks
import server/scenarios { close, wait }
import ../main { with_server }
import ./clients { ask, bins, each_event, final_line, send, start_call }

with scenarios

test "a result is kept for an hour after its lap ends, and then goes when a call is made" {
  with_server(() => {
    ticket = start_call("ann")
    _ = ask("ann", "")
    wait(59m, jumps: 5)
    _ = start_call("bob")
    expect ask("bob's other", "watch {ticket}\n").last() == "end"

    wait(2m, jumps: 5)
    _ = start_call("cat")
    expect ask("cat's other", "watch {ticket}\n") == ["error ticket: there's no such call"]
  })
}

test "a call outlives its connection, and can be watched from others, more than once" {
  with_server(() => {
    ticket = start_call("ann")
    close("ann")
    lines = ask("bob", "watch {ticket}\n")
    expect lines[0].starts_with("partial ")
    expect bins(final_line(lines)) == List.filled(1000, 1)
    expect ask("cat", "watch {ticket}\n") == lines.last_items(3)
  })
}

test "forgetting a call takes it off the scan, tells its watcher, and leaves the others alone" {
  with_server(() => {
    ticket = start_call("ann")
    _ = start_call("bob")
    expect send("cat", "forget {ticket}\n") == "ok\n"
    expect ask("ann", "").last() == "error ticket: there's no such call"
    expect send("cat", "status\n").contains(" aboard=1 ")
    expect send("cat", "{each("forget", "watch")} {ticket}\n")
      == "error ticket: there's no such call\n"
    expect bins(final_line(ask("bob", ""))) == List.filled(1000, 1)
  })
}

test "of two clients that forget a call at once, one succeeds, while a third boards" {
  with_server(min_lap: "400ms", () => {
    ticket = start_call("ann")
    (first, second, lines) = simulate(
      only: [],
      () => tasks.all(
        () => send("bob", "forget {ticket}\n"),
        () => send("cat", "forget {ticket}\n"),
        () => ask("dan", each_event),
      ),
    )

    expect [first, second].sorted() == ["error ticket: there's no such call\n", "ok\n"]
    expect bins(final_line(lines)) == List.filled(1000, 1)
  })
}
