// Reads the first line of each connection, which says what the connection is for.
import net
import tasks
import server/listener
import ./arrival
import ./command
import ./control
import ./visit

const max_line_size = 4096

pub const options: listener.Options = listener.Options {
  shutdown_timeout: 4s,
  queues_new_callers: arrival.queues_new_callers,
  files_per_connection: 0,
  memory_per_connection: 512 << 10,
  // The longest sweep needs about half of this memory, for its places, plans and runs.
  limits: tasks.Limits { cpu: :per_slice(10s), memory: 64 << 20 },
}

pub fn handle_connection(edit connection: listener.Connection) {
  id = arrival.count_connection()
  connection.mark_idle()
  line = connection.read_line(max_line_size).utf8_lossy()
  parsed = command.parse(line) catch bad { return connection.send("error {bad.reason}\n") }
  match parsed {
    :control(job) => control.serve(edit connection, job)
    :join(side, key) => visit.serve(edit connection, id, side, key)
  }
}

// The listener calls this whenever a connection ends, unless handle_connection returned normally.
pub fn send_goodbye(socket: net.Conn, reason: listener.EndReason) {
  match reason {
    :full => _ = Net.write(socket, "error the relay is full\n")
    :too_long => _ = Net.write(socket, "error the line is too long\n")
    :draining | :idle | :stopped(_) | :closed | :aborted => {}
  }
}
