// Handles one connection: it reads each line, and sends the replies.
import codec
import cores
import net
import scan
import shared_state
import tasks
import server/listener
import ./calls { Call }
import ./desk { Shared }
import ./memory { Footprint, Room }
import ./queries
import ./replies

const max_line_size = 4096
const picture_interval = 200ms
const max_acknowledgment_delay = 500ms
const no_such_call = "error ticket: there's no such call\n"

pub const options: listener.Options = listener.Options {
  shutdown_timeout: 4s,
  write_timeout: forever,  // A reader may take any time. TCP drops one whose machine has gone.
  files_per_connection: 0,

  // When connections are short, an address may still have one for each call that it can run.
  max_per_address: 128,

  // The listener gives half of memory to connections, so doubling this keeps them to a quarter.
  memory_per_connection: 2 * memory.connection_bytes,
  limits: tasks.Limits { cpu: :per_slice(10s), memory: 4 << 20 },
}

pub fn handle_connection(edit connection: listener.Connection) {
  claim never uses desk.Desk.mark_delivered except [watch]

  loop {
    connection.mark_idle()
    line = connection.read_line(max_line_size).utf8_lossy()
    match line.words().list() {
      ["histogram", ..] => start_call(edit connection, line)
      ["watch", ticket] => match start_watch(ticket) {
        some(watcher) => watch(edit connection, watcher)
        none => connection.send(no_such_call)
      }
      ["forget", ticket] => {
        was_known = shared_state.change(Shared, (state, tx) => state.forget(edit tx, ticket))
        connection.send(if was_known { "ok\n" } else { no_such_call })
      }
      ["status"] =>
        connection.send(replies.status(shared_state.read(Shared, state => state.status)))

      // This closes the connection, since the client may be speaking some other protocol.
      else => return connection.send("error command: expected histogram, watch, forget or status\n")
    }
  }
}

fn start_call(edit connection: listener.Connection, line: Str) {
  // The scanner gets the whole line, so that an error's column is the one that the client sees.
  var input = scan.new(line)
  _ = input.eat_token("histogram")
  query = Frozen.of(queries.parse(edit input) catch e {
    return connection.send("error query: column {e.column}: {e.message}\n")
  })

  shared_state.change(Shared, (state, _) => state.drop_expired(Clock.monotonic()))

  source = connection.source()
  footprint = memory.footprint(query.value, cores.count())
  wait_for_acknowledgments(edit connection, footprint)
  room = measure_room()

  // Whoever has the ticket can read or cancel the call, so it mustn't be guessable.
  ticket = codec.hex(Random.bytes(16))
  shared_state.change(
    Shared,
    (state, tx) => state.submit(edit tx, ticket, source, query, footprint, room),
  ) catch refusal {
    return connection.send("error busy: {refusal.reason}\n")
  }

  // This comes first, since even sending the ticket may have to wait for the reader.
  watcher = start_watch(ticket) else panic("the call was filed just now")
  connection.send("ticket {ticket}\n")
  watch(edit connection, watcher)
}

// Results that readers already have mustn't get a new call refused, so if they might, this gives
// their acknowledgments time to come.
fn wait_for_acknowledgments(edit connection: listener.Connection, footprint: Footprint) {
  deadline = Clock.monotonic() + max_acknowledgment_delay
  while Clock.monotonic() < deadline and awaits_delivery(connection.source(), footprint) {
    connection.flush()
    if tasks.sleep(10ms) is not :woke { fail listener.EndReason.aborted }
  }
}

fn awaits_delivery(source: u64, footprint: Footprint) -> Bool {
  room = measure_room()
  shared_state.read(Shared, state => memory.awaits_delivery(state.calls, source, footprint, room))
}

fn measure_room() -> Room {
  on_desk = shared_state.read(Shared, state => memory.bytes_on_desk(state.calls))
  memory.measure_room(options.effective_max_connections(), on_desk)
}

// For as long as this lasts, the call's result is kept for its reader, unless it's forgotten.
unique type Watcher { ticket: Text } cleanup end_watch(ticket)

// Returns none if there's no such call.
fn start_watch(ticket: Str) -> Watcher? {
  claim if result is some(watcher) { watcher.ticket == ticket }

  is_known = shared_state.change(Shared, (state, _) => state.start_watch(ticket))
  if is_known { Watcher { ticket } } else { none }
}

// A cleanup that's interrupted runs again, so this mustn't do anything after its one change.
fn end_watch(ticket: Str) {
  shared_state.change(Shared, (state, _) => state.end_watch(ticket))
}

// Sends a call's pictures, and then its result. A reader that hasn't received the last picture
// skips the next, so none pile up.
fn watch(edit connection: listener.Connection, watcher: Watcher) {
  // However slow the reader is, all that this changes is whether its result has been delivered.
  claim never uses shared_state.change except [mark_delivered]

  // A result is delivered when it has been sent and the reader's machine has it, and only then.
  claim before mark_delivered(delivered) {
    delivered == watcher.ticket
      and replies.final_result called
      and after replies.final_result returned text {
        listener.Connection.send(_, text) returned _
          and after listener.Connection.send returned _ { wait_until_received returned true }
      }
  }

  claim after wait_until_received returned true { mark_delivered called }

  // Unless the connection ends or the call is gone, it only stops when it has sent the result.
  claim if succeeds {
    replies.final_result called or last find_call(watcher.ticket) returned none
  }

  // The result is that of the call that was asked for.
  claim before replies.final_result(lap) {
    last find_call(watcher.ticket) returned some(call)
      and call.lap is some(kept)
      and identical(kept.value, lap)
  }

  claim after replies.final_result returned text { listener.Connection.send(_, text) called }

  // Sending isn't enough, since the system gives up on a slow reader once its connection is closed.
  // So only a shutdown lets this return before the reader's machine has the whole result.
  claim if succeeds {
    after replies.final_result returned _ {
      last Net.unacked_bytes returned 0 or listener.is_draining returned true
    }
  }

  ticket = watcher.ticket
  var last_seen = 0
  loop {
    invariant replies.final_result never called

    call = find_call(ticket) else return connection.send(no_such_call)
    if call.lap is some(lap) and lap.tally.seen() > last_seen {
      if lap.is_finished() {
        connection.send(replies.final_result(lap.value))
        if wait_until_received(edit connection) { mark_delivered(ticket) }
        return
      }

      if not is_behind(connection) {
        connection.send(replies.partial_result(lap.value))
        last_seen = lap.tally.seen()
      }
    }

    connection.flush()
    if listener.is_draining() {
      connection.mark_idle()
      fail listener.EndReason.draining
    }

    // A client that has closed its sending side may still be reading, so that isn't an end.
    _ = connection.wait_for(desk.call_ended(ticket), picture_interval, () => has_ended(ticket))
  }
}

// Waits until the reader's machine has all that was sent. Returns false if a shutdown begins first.
fn wait_until_received(edit connection: listener.Connection) -> Bool {
  claim before is_behind(_) { listener.Connection.flush returned _ }
  claim if succeeds {
    if result {
      last is_behind returned false and last Net.unacked_bytes returned 0
    } else {
      listener.is_draining returned true
    }
  }

  connection.flush()

  // Nothing announces that, so this polls, and quickly at first for a prompt reader's sake.
  var interval = 1ms
  while is_behind(connection) {
    if listener.is_draining() { return false }
    if tasks.sleep(interval) is not :woke { fail listener.EndReason.aborted }
    interval = min(interval * 2, picture_interval)
  }

  true
}

// Returns whether the reader's machine has yet to receive something, and fails if it never will.
fn is_behind(connection: listener.Connection) -> Bool {
  // Nobody goes on waiting for a reader that has hung up.
  claim if succeeds { last Net.peek returned state and state is not :broken }

  // This comes first, since a connection that's reset may no longer report what was lost.
  unacked = Net.unacked_bytes(connection.socket)
  if Net.peek(connection.socket) is :broken { fail listener.EndReason.aborted }
  unacked > 0
}

fn mark_delivered(ticket: Str) {
  shared_state.change(Shared, (state, _) => state.mark_delivered(ticket))
}

fn find_call(ticket: Str) -> Call? {
  shared_state.read(Shared, state => state.watched_call(ticket))
}

fn has_ended(ticket: Str) -> Bool { find_call(ticket)?.is_finished() else true }

// The listener calls this whenever a connection ends, unless handle_connection returned normally.
pub fn send_goodbye(socket: net.Conn, reason: listener.EndReason) {
  match reason {
    :full => _ = Net.write(socket, "error busy: too many connections\n")
    :too_long => _ = Net.write(socket, "error command: a line may have {max_line_size} bytes\n")
    :draining => _ = Net.write(socket, "error stopping: the server is shutting down\n")
    :idle | :stopped(_) | :closed | :aborted => {}
  }
}
