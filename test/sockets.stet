// Tries the built relay on real sockets, for what a scene can't show: the system's own half-closes
// and resets, large streams and many hunts at once.
import exec
import net
import random
import settings
import tasks

// A run's key, and its three connections.
type Run { key: Text, control: net.Conn, client: net.Conn, server: net.Conn }

fn check(holds: Bool, what: Str) {
  if not holds { panic("expected that {what}") }
}

// Reads a byte at a time, so that it takes nothing that follows the line.
fn read_line(socket: net.Conn) -> Text {
  var line = List<u8>()
  while not line.ends_with("\n") {
    check(Net.read(socket, edit line, 1) is :ok(_), "a line arrives")
  }

  line.utf8_lossy().trim()
}

fn read_to_end(socket: net.Conn) -> List<u8> {
  var bytes = List<u8>()
  while socket.next() is some(chunk) { bytes.extend(chunk) }
  bytes
}

fn dial(port: net.Port, greeting: Str) -> net.Conn {
  socket = net.connect("127.0.0.1", port)
  socket.add("{greeting}\n")
  socket
}

// Returns the control connection and the key. It leaves the first `run` line to be read.
fn send_command(port: net.Port, command: Str) -> (net.Conn, Text) {
  control = dial(port, command)
  key: Text = read_line(control).trim_prefix("key ")
  (control, key)
}

// Returns the client's and the server's sockets.
fn join_run(port: net.Port, key: Str) -> (net.Conn, net.Conn) {
  (client, server) = (dial(port, "client {key}"), dial(port, "server {key}"))
  check(read_line(client) == "go" and read_line(server) == "go", "the run starts")
  (client, server)
}

fn start_run(port: net.Port, command: Str) -> Run {
  (control, key) = send_command(port, command)
  (client, server) = join_run(port, key)
  Run { key, control, client, server }
}

// Returns the sender's and the receiver's sockets.
fn Run.direction(self, side: Str) -> (net.ConnId, net.ConnId) {
  if side == "client" { (@client.id(), @server.id()) } else { (@server.id(), @client.id()) }
}

// The sender goes on with far more than the sockets can buffer, before it reads its answer.
fn planned_close(port: net.Port, side: Str, offset: Size) {
  run = start_run(port, "replay {side}:{offset}:close")
  (sender, receiver) = run.direction(side)
  sender.add("abcdef")
  check(read_to_end(receiver) == "abcdef".bytes[..offset], "a close comes after its prefix")
  sender.add(List.filled(32 << 20, u8('x')))
  receiver.add("still here")
  Net.shutdown(receiver)
  check(read_to_end(sender) == "still here", "the other direction outlasts a planned close")
}

// The second close ends the run while both ends have sent bytes that will never be carried.
fn close_both(port: net.Port, offset: Size) {
  run = start_run(port, "replay client:{offset}:close server:{offset}:close")
  stream = "abcdef".repeat(20_000)
  run.client.add(stream)
  check(read_to_end(run.server) == stream.bytes[..offset], "the first close comes after its prefix")
  run.server.add(stream)
  check(read_to_end(run.client) == stream.bytes[..offset], "the second close is clean too")
}

fn own_close(port: net.Port) {
  run = start_run(port, "replay client:2:50ms server:3:50ms")
  run.client.add("request")
  Net.shutdown(run.client)
  check(read_to_end(run.server) == "request", "a sender's close follows its bytes")
  run.server.add("response")
  Net.shutdown(run.server)
  check(read_to_end(run.client) == "response", "the other direction outlasts a sender's close")
}

// The client's bytes bounce off the closed server while its last words are still held by a pause.
fn last_words(port: net.Port) {
  run = start_run(port, "replay server:2:300ms")
  run.server.add("go")
  _ = tasks.sleep(50ms)
  run.server.add("odbye")
  Net.close(run.server)
  for _ in 0..3 {
    _ = tasks.sleep(20ms)
    run.client.add("hello?")
  }

  check(read_to_end(run.client) == "goodbye", "a closed server's last words arrive")
}

fn reset(port: net.Port) {
  run = start_run(port, "hunt")
  net.reset(run.server)
  var bytes = List<u8>()
  check(Net.read(run.client, edit bytes, 1) is :malformed, "a reset is passed on as a reset")
}

type Stop = report | hang_up

// The receiver is already in a read, so it sees a clean end even if a reset comes right behind it.
fn stopped_run(port: net.Port, side: Str, stop: Stop, is_half_closed: Bool) {
  run = start_run(port, "replay {side}:1:60000ms")
  (sender, receiver) = run.direction(side)
  sender.add("ab")
  if is_half_closed { Net.shutdown(receiver) }
  var bytes = List<u8>()
  check(Net.read(receiver, edit bytes, 2) is :ok(1), "the byte before the pause arrives")
  match stop {
    :report => run.control.add("fail\n")
    :hang_up => Net.shutdown(run.control)
  }

  check(Net.read(receiver, edit bytes, 1) is :malformed, "a stream that's stopped is reset")
}

fn stopped_runs(port: net.Port) {
  for side in ["client", "server"] {
    for stop in Stop.all {
      stopped_run(port, side, stop, is_half_closed: false)
      stopped_run(port, side, stop, is_half_closed: true)
    }
  }
}

// The relay closes the server's socket after two seconds, with much of the request still unsent.
fn slow_reader(port: net.Port) {
  run = start_run(port, "hunt")
  request = List.filled(300_000, u8('x'))
  run.client.add(request)
  Net.shutdown(run.client)
  Net.shutdown(run.server)
  run.control.add("fail\n")
  _ = tasks.sleep(3s)
  check(read_to_end(run.server) == request, "a stream that has ended outlasts its hunt")
}

// Much of the answer is still unsent when the client, after a long silence, sends again.
fn slow_sender(port: net.Port) {
  run = start_run(port, "replay client:2:close")
  answer = List.filled(300_000, u8('x'))
  run.client.add("abc")
  run.server.add(answer)
  Net.shutdown(run.server)
  _ = tasks.sleep(3s)
  run.client.add("def")
  _ = tasks.sleep(100ms)
  check(read_to_end(run.client) == answer, "an answer waits for a sender that was cut off")
}

// The server's socket is closed while bytes are held for it, and the system reuses its number.
fn held_for_lost_server(port: net.Port) {
  run = start_run(port, "replay client:1:500ms")
  run.client.add("\nprivate")
  check(read_line(run.server) == "", "the byte before the pause arrives")
  net.reset(run.server)
  _ = tasks.sleep(100ms)
  other = start_run(port, "hunt")
  _ = tasks.sleep(600ms)
  check(read_line(other.control) == "run uncut", "the other hunt goes on")
  for socket in [other.control.id(), other.client.id(), other.server.id()] {
    check(Net.peek(socket) is :quiet, "held bytes never reach another hunt")
  }
}

// The relay often has both of a server's greetings to read before it sees the hang-up between them.
fn redial(port: net.Port) {
  _ = tasks.map_index(50, _ => {
    run = start_run(port, "replay client:0:1ms")
    for _ in 0..2 { Net.close(dial(port, "server {run.key}")) }
    server = dial(port, "server {run.key}")
    _ = tasks.sleep(500ms)
    check(Net.peek(server) is :quiet, "a server that hung up has made way for another")
  })
}

// The other side dials in before the relay has had time to see the hang-up.
fn redial_as_run_starts(port: net.Port, side: Str, other_side: Str) {
  for _ in 0..500 {
    (_control, key) = send_command(port, "hunt")
    Net.close(dial(port, "{side} {key}"))
    second = dial(port, "{side} {key}")
    other = dial(port, "{other_side} {key}\nGET 1234\r")
    lines = tasks.limit_waits(5s, () => [read_line(second), read_line(second)])
    check(lines == ["go", "GET 1234"] and read_line(other) == "go", "the live caller gets the run")
  }
}

const block_size = 1_000_003  // A prime, so that a lost or repeated chunk shifts what follows.

fn send_blocks(socket: net.Conn, block: [u8], count: Int) {
  for _ in 0..count { socket.add(block) }
  Net.shutdown(socket)
}

// Returns how many bytes arrived.
fn check_blocks(socket: net.Conn, block: [u8]) -> Int {
  twice = concat([block, block])
  var size = 0
  while socket.next() is some(chunk) {
    check(twice[size % block.size..].starts_with(chunk), "bytes arrive unchanged")
    size += chunk.size
  }

  size
}

// Sends 100 MB each way at once, and returns how much the server and the client received.
fn exchange_large_streams(port: net.Port, command: Str) -> (Int, Int) {
  run = start_run(port, command)
  var rng = random.new(1)
  request = rng.bytes(block_size)
  response = rng.bytes(block_size)
  (_, _, at_server, at_client) = tasks.all(
    () => send_blocks(run.client, request, 100),
    () => send_blocks(run.server, response, 100),
    () => check_blocks(run.server, request),
    () => check_blocks(run.client, response),
  )
  (at_server, at_client)
}

fn large_streams(port: net.Port) {
  whole = 100 * block_size
  check(exchange_large_streams(port, "hunt") == (whole, whole), "a surveyed stream is whole")

  // This recipe nearly fills a line.
  pauses = List.filled_by(200, at => "client:{at * 65_537}:1ms").join(" ")
  check(
    exchange_large_streams(port, "replay {pauses} server:70000001:close") == (whole, 70_000_001),
    "a cut stream is whole up to its close",
  )
}

// Plays a hunt in which the client sends `message`, and fails unless the server gets all of it.
// Returns the finding.
fn play_hunt(port: net.Port, message: Str) -> Text {
  (control, key) = send_command(port, "hunt split=off stall=off tries=1000")
  loop {
    line = read_line(control)
    if not line.starts_with("run ") { return line }
    (client, server) = join_run(port, key)
    client.add(message)
    Net.shutdown(client)
    received = read_to_end(server)
    Net.shutdown(server)
    check(message.bytes.starts_with(received), "a hunt gets only its own bytes")
    control.add(if received.size == message.size { "pass\n" } else { "fail\n" })
  }
}

fn many_hunts(port: net.Port) {
  findings = tasks.map_index(100, at => play_hunt(port, "{at} is this hunt's number"))
  check(findings.all(line => line.starts_with("reliable client:")), "each hunt finds a recipe")
}

// Plays a sweep in which the client sends `request`, and the report comes the moment that the
// server has all that it will get. Returns the lines that follow the last run.
fn play_sweep(port: net.Port, options: Str, request: [u8], passes: fn(Str) -> Bool) -> Text {
  (control, key) = send_command(port, "sweep server=off {options}")
  loop {
    line = read_line(control)
    recipe = line.strip_prefix("run ") else return "{line}\n{read_to_end(control).utf8_lossy()}"
    (client, server) = join_run(port, key)
    var left = recipe.trim_prefix("client:").trim_suffix(":close").to_int() else request.size
    _ = tasks.all(
      () => while left > 0 {
        left -= (server.next() else panic("the stream ended early")).size
      },
      () => client.add(request),
    )
    control.add(if passes(recipe) { "pass\n" } else { "fail\n" })
  }
}

// A report that follows hard on a cut mustn't get in ahead of the record of it.
fn many_sweeps(port: net.Port) {
  endings = tasks.map_index(20, at => {
    cut = if at % 2 == 0 { "close" } else { "1ms" }
    play_sweep(port, "cut={cut} batch=2", "x".repeat(101), _ => true)
  })

  check(endings.all(lines => lines == "clean\ncovered client 100/100\n"), "each sweep is clean")
}

fn large_sweeps(port: net.Port) {
  stream = List.filled(50_000_000, u8('7'))
  check(
    play_sweep(port, "", stream, _ => true) == "error too many places 49999999\n",
    "all of a large stream's places are counted",
  )
  check(
    play_sweep(port, "client=49999990-60000000", stream, _ => true)
      == "clean\ncovered client 10/10\n",
    "a short range works in a large stream",
  )

  lines =
    play_sweep(port, "batch=1", stream[..100_001], recipe => recipe != "client:2:20ms").lines()
  check(lines.last() == "covered client 1/100000 missed 2 3 4 5 6", "100,000 places are allowed")
}

// The most repeats that there can be, each after as many skips as are allowed.
fn longest_replay(port: net.Port) {
  (control, key) = send_command(port, "replay repeats=100 client:1:close")
  for run in 1..=1010 {
    (recipe, verdict) = if run <= 1000 { ("client:1:close", "fail") } else { ("uncut", "pass") }
    check(read_line(control) == "run {recipe}", "a skipped run is made again")
    (client, server) = join_run(port, key)
    Net.shutdown(client)
    Net.shutdown(server)
    control.add(if run % 10 == 0 { "{verdict}\n" } else { "skip\n" })
  }

  check(read_to_end(control) == "reliable client:1:close\nskipped 909\n", "every skip is counted")
}

fn main() {
  program = Env.get("PROGRAM") else panic("PROGRAM isn't set")
  port = settings.port("PORT") else panic("PORT isn't set")
  command = exec.any_program(program, ["--listen", "127.0.0.1:{port}"])
  :started(relay) = exec.start(command, exec.Start { output: :pipe, error: :inherit })
    else panic("the relay didn't start")
  if Exec.stream(relay, :output)?.next() is none { panic("the relay didn't start") }

  tasks.limit_waits(50s, () => {
    for offset in [0, 4, 6] {
      planned_close(port, "client", offset)
      planned_close(port, "server", offset)
      close_both(port, offset)
    }

    own_close(port)
    last_words(port)
    reset(port)
    stopped_runs(port)
    slow_reader(port)
    slow_sender(port)
    held_for_lost_server(port)
    redial(port)
    redial_as_run_starts(port, "server", "client")
    redial_as_run_starts(port, "client", "server")
    large_streams(port)
    many_hunts(port)
    many_sweeps(port)
    large_sweeps(port)
    longest_replay(port)
  })

  check(exec.stop(relay, :term, 10s) is :exited(0), "the relay stops cleanly")
}
