// Scenes about what a run's streams deliver, and when. Examples come first, and then generated
// runs, which are held against a slow model of what a recipe means.
import net
import tasks
import server/scenarios { wait }
import ./harness { End, Heard, dial, listen_to, put, silence, start_run, with_relay }
import ./plan { Side }

test "a run carries bytes both ways, and its report ends it" with scenarios {
  with_relay(() => {
    run = start_run("hunt")
    put(run.client, "GET / HTTP/1.1\r\n\r\n")
    expect listen_to(run.client, 1s) == silence
    put(run.server, "pong")
    expect listen_to(run.server, 1s).text == "GET / HTTP/1.1\r\n\r\n"
    expect listen_to(run.client, 1s).text == "pong"
    put(run.control, "fail\n")
    expect listen_to(run.control, 1s).text == "broken uncut\n"
    expect listen_to(run.client, 1s).end is :reset and listen_to(run.server, 1s).end is :reset
  })
}

test "a pause holds back the bytes after its offset, for as long as it says" with scenarios {
  with_relay(() => {
    run = start_run("replay client:7:1500ms client:2:700ms")
    put(run.client, "id=12345\r\n")
    expect listen_to(run.server, 690ms).text == "id"
    expect listen_to(run.server, 110ms).text == "=1234"
    expect listen_to(run.server, 1390ms).text == ""
    expect listen_to(run.server, 110ms).text == "5\r\n"
  })
}

test "a pause in one direction doesn't hold up the other" with scenarios {
  with_relay(() => {
    run = start_run("replay server:0:60000ms")
    put(run.server, "held")
    expect listen_to(run.server, 1s) == silence
    put(run.client, "free")
    expect listen_to(run.client, 1s) == silence
    expect listen_to(run.server, 1s).text == "free"
  })
}

test "a close delivers the bytes before its offset, and no more" with scenarios {
  with_relay(() => {
    run = start_run("replay client:3:close")
    put(run.server, "hello")
    expect listen_to(run.server, 1s) == silence
    put(run.client, "abcdef")
    expect listen_to(run.client, 1s).text == "hello"
    expect listen_to(run.server, 1s) == Heard { text: "abc", end: :closed }
  })
}

test "a run's held bytes never reach a server that has dialed in for the next" with scenarios {
  with_relay(() => {
    run = start_run("replay client:2:5000ms")
    next_server = dial("server {run.key}")
    expect listen_to(next_server, 1s) == silence
    put(run.client, "first")
    wait(100ms)
    put(run.control, "fail\n")
    expect listen_to(run.control, 1s).text == "run client:2:5000ms\n"
    next_client = dial("client {run.key}")
    put(next_client, "second")
    expect listen_to(next_client, 1s).text == "go\n"
    expect listen_to(next_server, 10s).text == "go\nsecond"
  })
}

// Offsets and sizes are small, so that cuts often tie, or fall at an end of the stream.
type Few = Int where 0 <= it <= 4
type Effect = short_pause | long_pause | close
data Mark { sender: Side, offset: Few, effect: Effect }
type Marks = List<Mark> where 1 <= it.size <= 6

// An end sends `early` bytes at once, and `late` ones a second later. It may then shut down.
data Script { early: Few, late: Few, shuts_down: Bool }

// Time is counted in ticks, which are far longer than the network's delays.
const tick = 100ms
const late_tick = 10
const last_tick = 60

table ticks_held(effect: Effect) -> Int {
  :short_pause => 1
  :long_pause  => 7
  :close       => 0
}

fn recipe_of(marks: [Mark]) -> Text {
  words = marks.map(mark => {
    action = if mark.effect is :close {
      "close"
    } else {
      "{(tick * ticks_held(mark.effect)).ms()}ms"
    }

    "{mark.sender.name}:{mark.offset}:{action}"
  })

  words.join(" ")
}

fn stream_of(sender: Side) -> Str {
  if sender is :client { "abcdefgh" } else { "stuvwxyz" }
}

// What a receiver sees, with the tick at which it does.
type Event = byte(Int, u8) | ended(Int, End)

// Walks one direction a byte at a time. It never looks at the other.
fn expected_events(sender: Side, script: Script, marks: [Mark]) -> List<Event> {
  var events = List<Event>(), now = 0
  size = script.early + script.late
  for offset in 0..=size {
    for mark in marks {
      if mark.sender != sender or mark.offset != offset { continue }
      if mark.effect is :close { return events + [:ended(now, :closed)] }
      now += ticks_held(mark.effect)
    }

    if offset >= script.early { now = max(now, late_tick) }
    if offset < size { events.push(:byte(now, stream_of(sender)[offset])) }
  }

  if script.shuts_down { events.push(:ended(now, :closed)) }
  events
}

fn act(socket: net.Conn, stream: Str, script: Script) {
  put(socket, stream[..script.early])
  _ = tasks.sleep(tick * late_tick)
  put(socket, stream[script.early..][..script.late])
  if script.shuts_down { Net.shutdown(socket) }
}

fn watch(socket: net.Conn) -> List<Event> {
  start = Clock.monotonic()
  var events = List<Event>()
  tasks.limit_waits(tick * last_tick, () => {
    loop {
      var bytes = List<u8>()
      outcome = Net.read(socket, edit bytes, 1)
      now = (Clock.monotonic() - start + tick / 2).ms() / tick.ms()
      match outcome {
        :ok(_) => events.push(:byte(now, bytes[0]))
        :closed => return events.push(:ended(now, :closed))
        :malformed => return events.push(:ended(now, :reset))
        :timed_out | :canceled => return
      }
    }
  })

  events
}

test "each direction delivers what its own script and cuts say, and on time" (
  marks: Marks,
  client: Script,
  server: Script,
) with scenarios {
  with_relay(() => {
    run = start_run("replay {recipe_of(marks)}")
    (_, _, at_server, at_client) = tasks.all(
      () => act(run.client, stream_of(:client), client),
      () => act(run.server, stream_of(:server), server),
      () => watch(run.server),
      () => watch(run.client),
    )
    expect at_server == expected_events(:client, client, marks)
    expect at_client == expected_events(:server, server, marks)
  })
}

// An end sends its next byte after each of these silences, which may outlast any wait in the relay.
type Silence = Int where 0 <= it <= 12
type Silences = List<Silence> where it.size <= 4
data SlowEnd { silences: Silences, shuts_down: Bool, close_at: Few? }

fn send_slowly(socket: net.Conn, stream: Str, end: SlowEnd) {
  for at, seconds in end.silences {
    _ = tasks.sleep(1s * seconds)
    put(socket, stream[at..at + 1])
  }

  if end.shuts_down { Net.shutdown(socket) }
}

// It depends on the sender alone.
fn expected_from(stream: Str, end: SlowEnd) -> Heard {
  sent = end.silences.size
  if end.close_at is some(offset) and offset <= sent {
    return Heard { text: stream[..offset], end: :closed }
  }

  Heard { text: stream[..sent], end: if end.shuts_down { :closed } else { :open } }
}

test "however slowly the ends send, and however late they read, neither loses a byte" (
  client: SlowEnd,
  server: SlowEnd,
) with scenarios {
  with_relay(() => {
    run = start_run(
      "replay client:{client.close_at else 9}:close server:{server.close_at else 9}:close"
    )
    _ = tasks.all(
      () => send_slowly(run.client, stream_of(:client), client),
      () => send_slowly(run.server, stream_of(:server), server),
    )
    _ = tasks.sleep(20s)
    expect listen_to(run.server) == expected_from(stream_of(:client), client)
    expect listen_to(run.client) == expected_from(stream_of(:server), server)
  })
}
