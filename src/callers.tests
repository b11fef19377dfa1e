// Scenes about callers that dial in and wait, and which of them get a run.
import net
import tasks
import server/scenarios { wait }
import ./plan { Side }
import ./harness {
  Heard, connect, dial, error_reply, expect_go, join_run, listen_to, open_hunt, put, read_line,
  send_all, silence, start_run, usual_request, with_relay,
}

test "a caller needs the key, and nobody else waiting on its side" with scenarios {
  with_relay(() => {
    (_control, key) = open_hunt("hunt")
    expect listen_to(dial("client guess"), 1s) == error_reply("no such hunt")
    first = dial("server {key}")
    expect listen_to(first, 1s) == silence
    expect listen_to(dial("server {key}"), 1s) == error_reply("a server is already waiting")
    Net.close(first)
    server = dial("server {key}")
    expect listen_to(server, 1s) == silence
    expect_go(dial("client {key}"), server)
  })
}

test "bytes that are sent before the go aren't lost" with scenarios {
  with_relay(() => {
    (_control, key) = open_hunt("hunt")
    client = dial("client {key}")
    for piece in ["early", " bird"] {
      put(client, piece)
      expect listen_to(client, 1s) == silence
    }

    Net.close(client)
    expect listen_to(dial("server {key}"), 1s).text == "go\nearly bird"
  })
}

test "callers who dial at once are paired within their own hunts" with scenarios {
  with_relay(() => {
    hunts = [open_hunt("hunt"), open_hunt("hunt")]
    sides = ["client", "server"]
    replies = simulate(only: [], () => tasks.map_index(4, i => {
      caller = dial("{sides[i % 2]} {hunts[i / 2].1}")
      put(caller, "from {i}")
      listen_to(caller).text
    }))

    expect replies == ["go\nfrom 1", "go\nfrom 0", "go\nfrom 3", "go\nfrom 2"]
  })
}

test "of the servers who dial at once, just one may wait" with scenarios {
  with_relay(() => {
    (_control, key) = open_hunt("hunt")
    servers = simulate(only: [], () => tasks.map_index(3, _ => {
      server = dial("server {key}")
      reply = listen_to(server, 1s).text
      (server, reply)
    }))

    replies = servers.map(((_, reply)) => reply)
    refusal = "error a server is already waiting\n"
    expect replies.sorted() == ["", refusal, refusal]

    client = dial("client {key}")
    put(client, "hi")
    expect listen_to(client, 1s).text == "go\n"
    (waiting, _) = servers[replies.find("") else panic("nobody waits")]
    expect listen_to(waiting, 1s).text == "go\nhi"
  })
}

// Gives `scene` each first line with which a caller has to wait. Only a server may during a run.
fn with_each_wait(scene: fn(Str)) {
  (side, is_in_run) = each((Side.client, false), (Side.server, false), (Side.server, true))
  with_relay(() => {
    (_control, key) = open_hunt("hunt")
    _ends: (net.Conn, net.Conn)? = if is_in_run { join_run(key) } else { none }
    scene("{side.name} {key}")
  })
}

test "a caller that hangs up while it waits makes way for another" with scenarios {
  with_each_wait(greeting => {
    first = dial(greeting)
    Net.shutdown(first)
    expect listen_to(first) == Heard { text: "", end: :closed }
    expect listen_to(dial(greeting)) == silence
  })
}

test "a caller that hangs up and dials again at once may wait again" with scenarios {
  hang_ups = each(1, 2)
  with_each_wait(greeting => {
    heard = simulate(only: [], () => {
      for _ in 0..hang_ups { Net.close(dial(greeting)) }
      listen_to(dial(greeting))
    })

    expect heard == silence
  })
}

test "a server that greeted and closed gives way to a new one, and one that stayed doesn't"
    with scenarios {
  has_closed = each(true, false)
  with_relay(() => {
    (_control, key) = open_hunt("hunt")
    first = dial("server {key}\n220 old\r")
    if has_closed { Net.close(first) }
    wait(200ms)
    second = dial("server {key}\n220 new\r")
    wait(200ms)
    client = dial("client {key}")
    expect listen_to(client).text == if has_closed { "go\n220 new\r\n" } else { "go\n220 old\r\n" }
    expect listen_to(second).text
      == if has_closed { "go\n" } else { "error a server is already waiting\n" }
  })
}

test "a client that sent its request and half-closed still gets the run" with scenarios {
  with_relay(() => {
    (_control, key) = open_hunt("hunt")
    client = dial("client {key}\nGET 1234\r")
    Net.shutdown(client)
    wait(300ms)
    server = dial("server {key}")
    expect listen_to(server) == Heard { text: "go\nGET 1234\r\n", end: :closed }
    put(server, "OK\r\n")
    expect listen_to(client).text == "go\nOK\r\n"
  })
}

test "a client's retry is refused, and doesn't become the next run" with scenarios {
  with_relay(() => {
    (control, key) = open_hunt("replay repeats=2 server:1:close")
    for (answer, report, next_line) in [
      ("O", "fail", "run server:1:close"),
      ("O", "fail", "run uncut"),
      ("OK\r\n", "pass", "reliable server:1:close"),
    ] {
      (server, client) = (dial("server {key}"), dial("client {key}"))
      expect_go(client, server)
      put(client, "GET 1234\r\n")
      expect listen_to(server).text == "GET 1234\r\n"
      put(server, "OK\r\n")
      Net.shutdown(server)
      expect listen_to(client) == Heard { text: answer, end: :closed }

      retry = dial("client {key}")
      put(retry, "retry")
      expect listen_to(retry) == error_reply("a run is under way")
      put(control, "{report}\n")
      expect read_line(control) == next_line
    }
  })
}

// When a stray client dials in.
type Timing = before_start | while_carrying | after_streams | after_report

test "a stray client never gets a later run, and one that waits for its run line does"
    with scenarios {
  timing = each(Timing.all)
  habit = each(Habit.all)
  with_relay(() => {
    (control, key) = open_hunt("replay repeats=2 client:9:1ms")
    client = dial("client {key}")
    wait(10ms)
    var strays = List<net.Conn>()
    if timing is :before_start { strays.push(dial_and_act(:client, key, habit, "stray")) }
    server = dial("server {key}")
    expect_go(client, server)
    next_server = dial("server {key}")
    if timing is :while_carrying { strays.push(dial_and_act(:client, key, habit, "stray")) }

    // An open stream holds the next run back for half a second after the report.
    if timing is not :after_report { Net.shutdown(client) }
    Net.shutdown(server)
    if timing is :after_streams { strays.push(dial_and_act(:client, key, habit, "stray")) }
    put(control, "fail\n")
    if timing is :after_report {
      wait(400ms)
      strays.push(dial_and_act(:client, key, habit, "stray"))
    }

    expect read_line(control) == "run client:9:1ms"
    wait(1s)
    next_client = dial_and_act(:client, key, :greets, "real")
    expect read_line(next_client) == "go" and listen_to(next_server).text == "go\nreal"
    expect listen_to(strays[0])
      == if timing is :before_start {
        error_reply("a client is already waiting")
      } else {
        error_reply("a run is under way")
      }
  })
}

test "a server may dial ahead during a run" with scenarios {
  with_relay(() => {
    run = start_run("hunt")
    put(run.client, "GET 1234\r\n")
    server = dial("server {run.key}")
    expect listen_to(server) == silence
    put(run.control, "pass\n")
    expect read_line(run.control).starts_with("run ")
    client = dial("client {run.key}")
    expect_go(client, server)
  })
}

test "a client has dialed in when its first line arrives, and not when it connects" with scenarios {
  with_relay(() => {
    run = start_run("replay repeats=2 client:9:1ms")
    client = connect()
    run.exchange()
    put(run.control, "pass\n")
    expect read_line(run.control) == "run client:9:1ms"
    put(client, "client {run.key}\n")
    expect_go(client, dial("server {run.key}"))
  })
}

test "a second server waits for the next run, if this one starts before it's refused"
    with scenarios {
  with_relay(() => {
    (control, key) = open_hunt("replay repeats=2 client:9:1ms")
    first = dial("server {key}")
    wait(200ms)
    second = dial("server {key}")
    wait(20ms)
    client = dial("client {key}")
    expect_go(client, first)
    _ = send_all(client, first, usual_request)
    _ = send_all(first, client, "OK\r\n")
    expect listen_to(second) == silence
    put(control, "pass\n")
    expect read_line(control) == "run client:9:1ms"
    expect_go(dial("client {key}"), second)
  })
}

// What a caller does straight after its first line.
table Habit   | sends: Bool | closes: Bool {
  listens     | false       | false
  greets      | true        | false
  hangs_up    | false       | true
  greets_once | true        | true
}

fn dial_and_act(side: Side, key: Str, habit: Habit, greeting: Str) -> net.Conn {
  caller = dial("{side.name} {key}")
  if habit.sends { put(caller, greeting) }
  if habit.closes { Net.shutdown(caller) }
  caller
}

type Habits = List<Habit> where 1 <= it.size <= 5

// Follows README.md, and uses none of the relay's code. Returns all that each caller is to hear, if
// they dial one by one, and the other side then dials and sends "!".
fn expected_fates(side: Side, habits: [Habit]) -> List<Heard> {
  var fates = List<Heard>(), holder: Int? = none
  for at, habit in habits {
    if holder is some(held) and not habits[held].closes {
      fates.push(error_reply("a {side.name} is already waiting"))
      continue
    }

    if holder is some(held) { fates[held] = Heard { text: "", end: :reset } }
    if habit is :hangs_up {
      holder = none
      fates.push(Heard { text: "", end: :closed })
    } else {
      holder = at
      fates.push(Heard { text: "go\n!", end: :open })
    }
  }

  fates
}

test "whoever dials on a side, the run goes to the right one, with only its bytes" (
  side: Side,
  habits: Habits,
) with scenarios {
  with_relay(() => {
    (_control, key) = open_hunt("hunt")
    var callers = List<net.Conn>()
    for at, habit in habits {
      callers.push(dial_and_act(side, key, habit, "from {at}"))
      wait(200ms)
    }

    other = dial("{if side is :client { "server" } else { "client" }} {key}")
    put(other, "!")
    fates = expected_fates(side, habits)
    expect tasks.map(callers, caller => listen_to(caller)) == fates
    expect listen_to(other).text == match fates.find_where(fate => fate.end is :open) {
      some(at) => if habits[at].sends { "go\nfrom {at}" } else { "go\n" }
      none => ""
    }
  })
}
