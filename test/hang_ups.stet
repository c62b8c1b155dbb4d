// Checks that the built server lets go of stalled readers that hang up, and keeps their results.
import net
import settings
import tasks
import ./harness {
  call_and_read, fetch, open_file_count, stalled_reader, wait_for_open_files, with_server,
}

const reader_count = 20

fn main() {
  port = settings.port("PORT") else panic("PORT isn't set")
  with_server(port, ["--events", "100000"], process => {
    stalled_readers_are_let_go(port, process)
    their_results_are_not_delivered(port)
  })

  // These hang up before their laps end.
  with_server(
    port,
    ["--events", "100000", "--min-lap", "100s"],
    process => stalled_readers_are_let_go(port, process),
  )
}

fn stalled_readers_are_let_go(port: net.Port, process: Int) {
  var readers = List<net.Conn>()
  for _ in 0..reader_count {
    readers.push(stalled_reader(port, "histogram event bins 1000 from 0 to 1e5"))
  }

  _ = tasks.sleep(2s)
  without_readers = open_file_count(process) - reader_count
  readers.clear()
  wait_for_open_files(process, at_most: without_readers)
}

// Their results are the oldest, so one of them would give way first if it counted as delivered.
fn their_results_are_not_delivered(port: net.Port) {
  first_delivered = call_and_read(net.connect("127.0.0.1", port))
  _ = tasks.map_index(
    2048 - reader_count,
    max_tasks: 100,
    _ => call_and_read(net.connect("127.0.0.1", port)),
  )
  if fetch(port, first_delivered) { panic("a result gave way that no reader had received") }
}
