// Handles one connection: it reads each line, and sends the replies.
import net
import shared_state
import tasks
import server/listener
import ./desk { Shared }

const max_line_size = 4096

pub const options: listener.Options = listener.Options {
  shutdown_timeout: 4s,
  files_per_connection: 0,
  memory_per_connection: 128 << 10,
  limits: tasks.Limits { cpu: :per_slice(10s), memory: 4 << 20 },
}

pub fn handle_connection(edit connection: listener.Connection) {
  loop {
    connection.mark_idle()
    line = connection.read_line(max_line_size).utf8_lossy()
    match line.trim().cut(' ') {
      ("status", none) => {
        connection.send("status events={shared_state.read(Shared, state => state.events)}\n")
      }

      // This closes the connection, since the client may be speaking some other protocol.
      else => return connection.send("error command: expected status\n")
    }
  }
}

// The listener calls this whenever a connection ends, unless handle_connection returned normally.
pub fn send_goodbye(socket: net.Conn, reason: listener.EndReason) {
  match reason {
    :full => _ = Net.write(socket, "error busy: too many connections\n")
    :too_long => _ = Net.write(socket, "error command: a line may have {max_line_size} bytes\n")
    :draining => _ = Net.write(socket, "error stopping: the server is shutting down\n")
    :idle | :stopped(_) | :closed | :aborted => {}
  }
}
