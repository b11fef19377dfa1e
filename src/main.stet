// cut-the-stream --listen HOST:PORT
//
// A test relay that cuts a TCP stream at awkward places. README.md has the protocol.

import cli
import net
import tasks
import server/listener
import ./arrival { Connections, Counter }
import ./lobby { Hunts }
import ./talk

data Options is cli.Cli {
  listen: net.Address,  // where test clients and test servers dial in
}

// No sender can keep the core to itself. Input is only consumed by a connection's read methods,
// which let other tasks run every millisecond, even if they never have to wait.
claim never uses listener.Connection.skip

claim never uses Net.read except [
  listener.serve,
  listener.Connection.read_line,
  listener.Connection.read_some,
  listener.Connection.peek,
  listener.Connection.wait_for,
  listener.Connection.wait_for_input_or,
]

// The exit code is 2 for a bad option, and 1 for any other failure.
fn main() {
  Options { listen: address } = cli.read<Options>("cut-the-stream")
  with Hunts = lobby.new(), Connections = Counter() {
    has_listened = listener.serve(
      address.host,
      address.port,
      talk.options,
      port => Console.line("listening on {address.line_with_port(port)}"),
      connection => talk.handle_connection(edit connection),
      talk.send_goodbye,
    )
    if not has_listened { tasks.quit(1) }
  }
}
