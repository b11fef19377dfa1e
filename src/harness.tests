// Helpers for scenes that need sockets of their own, to half-close one or tell a reset from an end.
import net
import tasks
import server/scenarios
import ./main
import ./plan { Side }

pub fn with_relay(scene: fn()) {
  scenarios.run(main.main, settings: ["--listen", "127.0.0.1:8090"], scene)
}

pub fn put(socket: net.Conn, bytes: [u8]) { expect Net.write(socket, bytes) is :sent }

pub fn dial(greeting: Str) -> net.Conn {
  :ok(socket) = Net.connect("127.0.0.1", 8090) else panic("the relay isn't listening")
  put(socket, "{greeting}\n")
  socket
}

// Reads a byte at a time, so that it takes nothing that follows the line.
pub fn read_line(socket: net.Conn) -> Text {
  var line = List<u8>()
  while not line.ends_with("\n") { expect Net.read(socket, edit line, 1) is :ok(_) }
  line.utf8_lossy().trim()
}

pub type End = open | closed | reset
pub data Heard { text: Text, end: End }

// Reads until the stream ends, or `time` has passed.
pub fn listen_to(socket: net.Conn, time: Duration = 5s) -> Heard {
  var bytes = List<u8>()
  end: End = tasks.limit_waits(time, () => {
    loop {
      match Net.read(socket, edit bytes, 64 << 10) {
        :ok(_) => {}
        :closed => return :closed
        :malformed => return :reset
        :timed_out | :canceled => return :open
      }
    }
  })

  Heard { text: bytes.utf8_lossy(), end }
}

// Sends a whole stream, and returns what its receiver gets.
pub fn send_all(sender: net.Conn, receiver: net.Conn, text: Str) -> Heard {
  (_, heard) = tasks.all(
    () => {
      put(sender, text)
      Net.shutdown(sender)
    },
    () => listen_to(receiver, 1h),
  )
  expect text.starts_with(heard.text) and heard.end is :closed
  heard
}

// What a client can report of a run.
pub type Word = pass | fail | skip

pub data Run { key: Text, control: net.Conn, client: net.Conn, server: net.Conn }

// Returns the control connection and the key, once the first run has been announced.
pub fn open_hunt(command: Str) -> (net.Conn, Text) {
  control = dial(command)
  key: Text = read_line(control).trim_prefix("key ")
  expect read_line(control).starts_with("run ")
  (control, key)
}

// Opens a hunt, and dials in to its first run.
pub fn start_run(command: Str) -> Run {
  (control, key) = open_hunt(command)
  client = dial("client {key}")
  server = dial("server {key}")
  expect read_line(client) == "go" and read_line(server) == "go"
  Run { key, control, client, server }
}

// Returns the sender's and the receiver's sockets.
pub fn Run.direction(self, sender: Side) -> (net.ConnId, net.ConnId) {
  if sender is :client { (@client.id(), @server.id()) } else { (@server.id(), @client.id()) }
}
