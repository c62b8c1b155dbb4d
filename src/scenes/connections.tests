// The lines that a connection may send, and when it's closed.
import server/scenarios { checkpoint, wait, write_bytes, write_bytes_until }
import ../main { with_quick_server, with_server }
import ./clients { each_event, send }

with scenarios

test "requests that are sent together are answered in turn" {
  with_server(() => {
    reply = write_bytes_until(
      "ann",
      each_event + "status\n",
      10s,
      so_far => so_far.bytes().contains("status"),
    )
    expect reply.bytes().contains("\npartial ") and reply.bytes().contains("\nend\nstatus ")
  })
}

test "a line may end in a carriage return and a line feed" {
  with_quick_server(() => {
    expect send("ann", "histogram met bins 1 from 0 to 1 where jets >= 1\r\n")
      .ends_with("\nsurvived 233 jets >= 1\nend\n")
    expect send("ann", "status\r\n").starts_with("status ")
  })
}

test "a bad query is explained, and the connection stays open" {
  with_server(() => {
    expect send("ann", "histogram pt(tau1)\n") == "error query: column 14: unknown name tau1\n"
    expect send("ann", "status\n").starts_with("status ")
  })
}

test "`histogram` alone is a bad query, and the connection stays open" {
  with_quick_server(() => {
    reply = write_bytes("ann", "histogram\n", 1s)
    expect reply.bytes() == "error query: column 10: expected a number, a name or (\n"
    expect not reply.is_closed() and send("ann", "status\n").starts_with("status ")
  })
}

test "a line that isn't a command, or is too long, closes the connection" {
  with_server(() => {
    unknown = write_bytes("ann", "plot met\nstatus\n", 1s)
    expect unknown.bytes() == "error command: expected histogram, watch, forget or status\n"
    expect unknown.is_closed()

    long = write_bytes("bob", "x".repeat(4097) + "\n", 1s)
    expect long.bytes() == "error command: a line may have 4096 bytes\n"
    expect long.is_closed()
  })
}

test "a command has to be in lowercase and have just its own words, or the connection closes" {
  line = each("", "watch", "status now", "forget a b", "Status")
  with_quick_server(() => {
    reply = write_bytes("ann", "{line}\n", 1s)
    expect reply.bytes() == "error command: expected histogram, watch, forget or status\n"
    expect reply.is_closed()
  })
}

test "a silent client's connection is closed after a minute, with nothing more sent" {
  with_quick_server(() => {
    since = checkpoint()
    expect send("ann", "status\n").starts_with("status ")
    rest = write_bytes("ann", "", 2m)
    expect rest.is_closed() and rest.bytes().is_empty()
    expect 60_000 <= checkpoint().at - since.at < 61_000
  })
}

test "a lap may outlast the timeout for a silent client, who can then call again" {
  with_server(min_lap: "90s", () => {
    reply = write_bytes_until("ann", each_event, 2m, so_far => so_far.bytes().ends_with("end\n"))
    expect reply.bytes().ends_with("survived 1000 all events\nend\n")
    wait(10s)
    expect send("ann", "status\n").starts_with("status ")
  })
}
