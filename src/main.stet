// An analysis server. Its calls board one circling scan of made-up collision events, and each gets
// its histogram after exactly one lap.

import cli
import net
import tasks
import server/listener
import ./desk { Shared }
import ./driver
import ./events { EventCount }
import ./talk

// Serves histograms of made-up particle collisions, from one scan that all calls share.
data Options is cli.Cli {
  listen: net.Address,              // where clients connect
  events: EventCount = 10_000_000,  // how many events there are
  seed: Int = 1,                    // which set of events to make up
  min_lap: Duration = 0s,           // slow the scan down, so that a lap takes at least this long
}

// The exit code is 2 for a bad option, and 1 for any other failure.
fn main() {
  Options { listen: address, events: event_count, seed, min_lap } = cli.read<Options>("histograms")
  with Shared = desk.new(event_count) {
    has_listened = listener.serve(
      address.host,
      address.port,
      talk.options,
      port => Console.line("listening on {address.line_with_port(port)}"),
      connection => talk.handle_connection(edit connection),
      talk.send_goodbye,
      background: () => driver.run(seed, event_count, min_lap),
    )
    if not has_listened { tasks.quit(1) }
  }
}
