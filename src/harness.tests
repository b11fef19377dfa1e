// Helpers for scenes, which run the real main on a simulated network and clock. They use sockets of
// their own, so that a scene can half-close one, or tell a reset from an end.
import net
import tasks
import server/scenarios
import ./main
import ./plan { Side }

pub fn with_relay(scene: fn()) {
  scenarios.run(main.main, settings: ["--listen", "127.0.0.1:8090"], scene)
}

pub fn put(socket: net.Conn, bytes: [u8]) { expect Net.write(socket, bytes) is :sent }

pub fn connect() -> net.Conn {
  :ok(socket) = Net.connect("127.0.0.1", 8090) else panic("the relay isn't listening")
  socket
}

pub fn dial(greeting: Str) -> net.Conn {
  socket = connect()
  put(socket, "{greeting}\n")
  socket
}

// Reads a byte at a time, so that it takes nothing that follows the line.
pub fn read_line(socket: net.Conn) -> Text {
  var line = List<u8>()
  while not line.ends_with("\n") { expect Net.read(socket, edit line, 1) is :ok(_) }
  line.utf8_lossy().trim_suffix("\n")
}

pub type End = open | closed | reset
pub data Heard { text: Text, end: End }

pub const silence = Heard { text: "", end: :open }

pub fn error_reply(reason: Str) -> Heard { Heard { text: "error {reason}\n", end: :closed } }

// Reads until the stream ends, or `time` has passed.
pub fn listen_to(socket: net.Conn, time: Duration = 5s) -> Heard {
  var bytes = List<u8>()
  end: End = tasks.limit_waits(time, () => {
    loop {
      match Net.read(socket, edit bytes, 64 << 10) {
        :ok(_) => {}
        :closed => return :closed
        :malformed => return :reset
        :timed_out | :canceled => return :open
      }
    }
  })

  Heard { text: bytes.utf8_lossy(), end }
}

// Sends a whole stream, and returns what its receiver gets.
pub fn send_all(sender: net.Conn, receiver: net.Conn, text: Str) -> Heard {
  (_, heard) = tasks.all(
    () => {
      put(sender, text)
      Net.shutdown(sender)
    },
    () => listen_to(receiver, 1h),
  )
  expect text.starts_with(heard.text) and heard.end is :closed
  heard
}

// Returns the control connection and the key. It leaves the first `run` line to be read.
pub fn send_command(command: Str) -> (net.Conn, Text) {
  control = dial(command)
  key: Text = read_line(control).strip_prefix("key ") else panic("no key for {command}")
  (control, key)
}

// Returns the control connection and the key, once the first run has been announced.
pub fn open_hunt(command: Str) -> (net.Conn, Text) {
  (control, key) = send_command(command)
  expect read_line(control).starts_with("run ")
  (control, key)
}

pub fn expect_go(client: net.Conn, server: net.Conn) {
  expect read_line(client) == "go" and read_line(server) == "go"
}

// Dials in to a run that has been announced, and returns the client's and the server's sockets.
pub fn join_run(key: Str) -> (net.Conn, net.Conn) {
  (client, server) = (dial("client {key}"), dial("server {key}"))
  expect_go(client, server)
  (client, server)
}

// A run that has started. A hunt's runs are numbered from 1.
pub data Run {
  control: net.Conn,
  key: Text,
  number: Int,
  recipe: Text,
  client: net.Conn,
  server: net.Conn,
}

// Opens a hunt, and dials in to its first run.
pub fn start_run(command: Str) -> Run {
  (control, key) = send_command(command)
  recipe: Text = read_line(control).strip_prefix("run ") else panic("no run for {command}")
  (client, server) = join_run(key)
  Run { control, key, number: 1, recipe, client, server }
}

// Returns the sender's and the receiver's sockets.
pub fn Run.direction(self, sender: Side) -> (net.ConnId, net.ConnId) {
  if sender is :client { (@client.id(), @server.id()) } else { (@server.id(), @client.id()) }
}

pub const usual_request = "GET 1234\r\n"

// The client sends its request, the server answers, and the client reads to the end of that.
pub fn Run.exchange(self, request: Str = usual_request) {
  _ = send_all(@client, @server, request)
  _ = send_all(@server, @client, "OK\r\n")
}

// What a client can report of a run.
pub type Word = pass | fail | skip

pub fn fail_if(is_bug: Bool) -> Word {
  if is_bug { :fail } else { :pass }
}

pub fn skip_if(is_spoiled: Bool) -> Word {
  if is_spoiled { :skip } else { :pass }
}

pub data Report { recipe: Text, word: Word }

// There's a report for every run. `closing_lines` are all that the relay said after the last.
pub data Transcript { reports: List<Report>, closing_lines: List<Text> }

pub fn Transcript.recipes(self) -> List<Text> { @reports.map(report => report.recipe) }

// Plays a whole hunt, sweep or replay. `act` plays both ends of each run, and returns its report.
// Unless it closes their sockets, they stay open until the relay's next line.
pub fn play_ends(command: Str, act: fn(Run) -> Word) -> Transcript {
  var (control, key) = send_command(command)
  var line = read_line(control), reports = List<Report>()
  if not command.starts_with("replay") { expect line == "run uncut" }
  while line.strip_prefix("run ") is some(recipe) {
    (client, server) = join_run(key)
    run = Run { control, key, number: reports.size + 1, recipe, client, server }
    word = act(run)
    reports.push(Report { recipe, word })
    put(run.control, "{word.name}\n")
    line = read_line(run.control)
    control = take run.control
  }

  rest = listen_to(control)
  closing_lines = "{line}\n{rest.text}".split('\n').map(part => "{part}")
  expect rest.end is :closed and closing_lines.last() == ""
  Transcript { reports, closing_lines: closing_lines[..closing_lines.size - 1] }
}

// Like `play_ends`, where each run is the usual exchange.
pub fn play(command: Str, report: fn(Run) -> Word) -> Transcript {
  play_ends(command, run => {
    run.exchange()
    report(run)
  })
}

// A recipe of short pauses in the client's stream.
pub fn splits(offsets: [Int]) -> Text { offsets.map(offset => "client:{offset}:20ms").join(" ") }
