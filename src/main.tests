// Starting and stopping the server. These scenes, and those in scenes/, run the real main on a
// simulated network and clock. Work takes no time there.
import server/scenarios { checkpoint, run_command, send_sigterm, wait }
import ./scenes/clients { ask, each_event, send }

with scenarios

pub fn with_server(
  min_lap: Str = "2s",
  event_count: Str = "1000",
  seed: Str = "7",
  scenario: fn(),
) {
  scenarios.run(
    main,
    settings: [
      "--listen",
      "0.0.0.0:8090",
      "--events",
      event_count,
      "--seed",
      seed,
      "--min-lap",
      min_lap,
    ],
    scenario,
  )
}

// Its laps take no time, and its events are the first 1000 of the default set.
pub fn with_quick_server(scenario: fn()) { with_server(min_lap: "0s", seed: "1", scenario) }

test "the program exits with 2 for a bad or missing option, and with 1 if its port is in use" {
  (arguments, exit_code) = each(
    ("--listen 0.0.0.0:8091 --events 0", 2),
    ("--listen 0.0.0.0:8091 --events 1000000000001", 2),
    ("--events 1000", 2),
    ("--listen 0.0.0.0:8090 --events 1000", 1),
  )

  with_quick_server(() => { expect run_command(arguments).exit_code == exit_code })
}

test "a shutdown doesn't wait for an idle client" {
  with_server(() => {
    expect send("ann", "status\n").starts_with("status ")
    since = checkpoint()
    send_sigterm()
    expect since.exit_codes() == [0]
    elapsed_ms = checkpoint().at - since.at
    expect elapsed_ms < 1000
  })
}

test "a shutdown tells a caller that its lap won't finish" {
  with_server(min_lap: "1h", () => {
    _ = send("ann", each_event)
    since = checkpoint()
    send_sigterm()
    expect since.exit_codes() == [0]
    expect ask("ann", "").last() == "error stopping: the server is shutting down"
  })
}

test "a stalled reader delays a shutdown by seconds at most, whether or not its lap has ended" {
  with_server(min_lap: each("30s", "1h"), () => {
    _ = send("slow", each_event)
    wait(2m)
    since = checkpoint()
    send_sigterm()
    expect since.exit_codes() == [0]
    expect checkpoint().at - since.at < 5000
  })
}
