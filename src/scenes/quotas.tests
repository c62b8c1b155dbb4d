// Which calls are refused because the server is busy.
import net
import runtime
import tasks
import server/scenarios { wait }
import ../helpers { heavy }
import ../main { with_server }
import ./clients {
  ask, bins, connect_from, each_event, final_line, number, send, send_on, start_call,
}

with scenarios

const over_budget = "error busy: your running calls need too many calculations"

// Sends a command, and returns the first line of the reply.
fn first_reply(client: net.Conn, command: Str) -> Text {
  send_on(client, "{command}\n")
  reply = client.next() catch e { panic("can't read: {e}") }
  "{(reply else panic("there's no reply")).utf8_lossy().lines()[0]}"
}

// Makes a call from the named machine, hangs up, and returns the first line of the reply.
fn call_from(machine: Str, query: Str = "jets bins 1 from 0 to 1") -> Text {
  first_reply(connect_from(machine), "histogram {query}")
}

test "one address can't lock out the others, however many connections it opens" {
  with_server(min_lap: "1h", () => {
    for _ in 0..128 { expect call_from("greedy").starts_with("ticket ") }

    expect call_from("greedy") == "error busy: too many calls are running"
    expect call_from("other").starts_with("ticket ")
  })
}

test "each address has a budget of calculations, which a forgotten call gives back" {
  with_server(min_lap: "8s", () => {
    replies = List.filled_by(7, i => call_from("ann", heavy(i + 1)))
    expect replies.all(reply => reply.starts_with("ticket "))

    client = connect_from("ann")
    expect first_reply(client, "histogram {heavy(8)}") == over_budget
    expect call_from("ann", heavy(1)).starts_with("ticket ")
    expect call_from("bob", heavy(8)).starts_with("ticket ")
    expect first_reply(client, "histogram {heavy(8)}") == over_budget

    expect first_reply(client, replies[1].replace("ticket", "forget")) == "ok"
    expect first_reply(client, "histogram {heavy(8)}").starts_with("ticket ")
  })
}

test "what's calculated for members counts towards a call's limit and an address's budget" {
  (start, end) = each(("pick a from jets by", "; as"), ("each jet:", ""), ("sum(jet:", ")"))
  member = if start.starts_with("pick") { "a" } else { "jet" }
  with_server(min_lap: "8s", () => {
    calls = List.filled_by(5, i => {
      "{start} (mass({member}) + {i + 2}){" / 9".repeat(470)}{end}"
    })

    range = "bins 1 from 0 to 1"
    for call in calls[..4] {
      expect call_from("ann", "{call} {range}").starts_with("ticket ")
    }

    expect call_from("ann", "{calls[4]} {range}") == over_budget
    expect call_from("bob", "{calls[4]}{" + 1".repeat(30)} {range}").contains("500 calculations")
  })
}

test "calls that arrive at once can't go over the budget between them" {
  with_server(min_lap: "1h", event_count: "1", () => {
    for i in 1..=6 { expect call_from("ann", heavy(i)).starts_with("ticket ") }

    replies = simulate(only: [], () => tasks.map_index(3, i => call_from("ann", heavy(7 + i))))
    expect replies.count(reply => reply.starts_with("ticket ")) == 1
    expect replies.count(reply => reply == over_budget) == 2
  })
}

test "a scan of cuts is within the budget, since what its calls share counts once" {
  with_server(min_lap: "8s", () => {
    z_peak =
      "mass(muon1 + muon2) bins 6 from 76 to 106 where muons >= 2; charge(muon1 + muon2) == 0"
    for x in 20..=35 {
      for y in 10..=17 {
        expect call_from("ann", "{z_peak}; pt(muon1) > {x}; pt(muon2) > {y}").starts_with("ticket ")
      }
    }

    wait(200ms)
    status = send("cat", "status\n").trim()
    expect number(status, "aboard") == 128 and number(status, "unshared") > 5000
  })
}

test "when memory is short, a new call is refused, and one that's aboard still finishes" {
  with_server(() => {
    ticket = start_call("ann")
    runtime.simulate_memory_shortage(true)
    expect send("bob", each_event) == "error busy: memory is short\n"
    expect bins(final_line(ask("cat", "watch {ticket}\n"))) == List.filled(1000, 1)
    expect bins(final_line(ask("ann", ""))) == List.filled(1000, 1)
    expect ask("bob", "watch {ticket}\n").last() == "end"
    expect send("bob", "forget {ticket}\n") == "ok\n"

    runtime.simulate_memory_shortage(false)
    expect ask("bob", each_event).last() == "end"
  })
}
