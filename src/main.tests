// These tests run the real main on a simulated network and clock. Work takes no time there.
import server/scenarios { checkpoint, send_sigterm, write_bytes }

with scenarios

fn with_server(scenario: fn()) {
  scenarios.run(main, settings: ["--listen", "127.0.0.1:8090", "--events", "1000"], scenario)
}

// Sends text on the named connection, which stays open, and returns what first arrives.
fn send(connection: Str, text: Str) -> Text {
  write_bytes(connection, text, 1s).bytes().utf8_lossy()
}

test "status says how many events there are" {
  with_server(() => { expect send("ann", "status\n") == "status events=1000\n" })
}

test "a line that isn't a command, or is too long, closes the connection" {
  with_server(() => {
    unknown = write_bytes("ann", "plot met\nstatus\n", 1s)
    expect unknown.bytes() == "error command: expected status\n"
    expect unknown.is_closed()

    long = write_bytes("bob", "x".repeat(4097) + "\n", 1s)
    expect long.bytes() == "error command: a line may have 4096 bytes\n"
    expect long.is_closed()
  })
}

test "a shutdown doesn't wait for an idle client" {
  with_server(() => {
    expect send("ann", "status\n").starts_with("status ")
    since = checkpoint()
    send_sigterm()
    expect since.exit_codes() == [0]
    elapsed_ms = checkpoint().at - since.at
    expect elapsed_ms < 1000
  })
}
