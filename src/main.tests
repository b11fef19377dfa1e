// These tests run the real main on a simulated network and clock.
import tasks
import server/scenarios { checkpoint, close, send_sigterm, wait, write_bytes, write_bytes_until }
import ./harness { with_relay }

// Sends text on the named connection, which stays open, and returns what arrives within a second.
fn send(connection: Str, text: Str) -> Text {
  write_bytes(connection, text, 1s).bytes().utf8_lossy()
}

fn receive(connection: Str) -> Text { send(connection, "") }

fn is_closed(connection: Str) -> Bool { write_bytes(connection, "", 1s).is_closed() }

// Dials in on the connections "client" and "server", to a run that has been announced.
fn start_run(key: Str) {
  expect send("server", "server {key}\n") == ""
  expect send("client", "client {key}\n") == "go\n"
  expect receive("server") == "go\n"
}

// Opens a hunt on the named control connection, and returns its key.
fn open(control: Str, command: Str) -> Text {
  reply = send(control, "{command}\n")
  reply.lines()[0].strip_prefix("key ") else panic("no key in {reply}")
}

test "each hunt gets a key of its own" with scenarios {
  with_relay(() => {
    key = open("a", "hunt")
    expect key.size == 32
    expect open("b", "hunt") != key
  })
}

test "a bad first line is refused, and closes the connection" with scenarios {
  with_relay(() => {
    reply = write_bytes("a", "dance\nhunt\n", 1s)
    expect reply.bytes() == "error unknown command\n"
    expect reply.is_closed()
    expect send("b", "replay\n") == "error a recipe needs at least one cut\n"
    expect send("c", "replay client:1\n").starts_with("error a cut looks like")
    expect send("e", "replay repeats=1 client:1:close\n") == "error repeats is from 2 to 100\n"
    expect send("d", "x".repeat(5000)) == "error the line is too long\n"
  })
}

test "a run carries bytes both ways, and its report ends it" with scenarios {
  with_relay(() => {
    start_run(open("control", "hunt"))
    expect send("client", "GET / HTTP/1.1\r\n\r\n") == ""
    expect send("server", "pong") == "GET / HTTP/1.1\r\n\r\n"
    expect receive("client") == "pong"
    expect send("control", "fail\n") == "broken uncut\n"
    expect is_closed("client") and is_closed("server")
  })
}

test "a pause holds back the bytes after its offset, for as long as it says" with scenarios {
  with_relay(() => {
    start_run(open("control", "replay client:7:1500ms client:2:700ms"))
    _ = write_bytes("client", "id=12345\r\n", 1ms)
    since = checkpoint()
    expect receive("server") == "id"
    expect receive("server") == "=1234"
    expect 700 <= checkpoint().at - since.at < 900
    expect receive("server") == ""
    expect receive("server") == "5\r\n"
    expect 2200 <= checkpoint().at - since.at < 2400
  })
}

test "a pause in one direction doesn't hold up the other" with scenarios {
  with_relay(() => {
    start_run(open("control", "replay server:0:60000ms"))
    expect send("server", "held") == ""
    expect send("client", "free") == ""
    expect receive("server") == "free"
  })
}

test "a close delivers the bytes before its offset, and no more" with scenarios {
  with_relay(() => {
    start_run(open("control", "replay client:3:close"))
    expect send("server", "hello") == ""
    expect send("client", "abcdef") == "hello"
    reply = write_bytes("server", "", 1s)
    expect reply.bytes() == "abc" and reply.is_closed()
  })
}

// Hangs up on both of the run's connections, and returns the answer to its report.
fn report(verdict: Str) -> Text {
  close("client")
  close("server")
  send("control", "{verdict}\n")
}

test "a replay repeats its recipe, and then tries an uncut run" with scenarios {
  with_relay(() => {
    key = open("control", "replay repeats=2 client:1:20ms")
    start_run(key)
    expect report("fail") == "run client:1:20ms\n"
    start_run(key)
    expect report("fail") == "run uncut\n"
    start_run(key)
    reply = write_bytes("control", "pass\n", 1s)
    expect reply.bytes() == "reliable client:1:20ms\n" and reply.is_closed()
  })
}

// Plays a whole hunt, and returns its last lines. The client sends one request. The server takes
// its first read for the whole of it, and `is_fine` says whether that works out.
fn play_hunt(command: Str, request: Str, is_fine: fn(Text) -> Bool) -> Text {
  key = open("control", command)
  loop {
    expect write_bytes("server", "server {key}\n", 1ms).bytes().is_empty()
    expect write_bytes("client", "client {key}\n{request}", 1s).bytes() == "go\n"
    first_read = receive("server").trim_prefix("go\n")
    answer = report(if is_fine(first_read) { "pass" } else { "fail" })
    if not answer.starts_with("run ") { return answer }
  }
}

test "a hunt finds the one cut that breaks a character" with scenarios {
  with_relay(() => {
    expect play_hunt("hunt split=400ms", "café 12\r\n", seen => not seen.contains("\u{fffd}"))
      == "reliable client:4:400ms\nnote client:4:400ms is inside a multibyte character\n"
  })
}

test "a hunt that finds nothing is clean" with scenarios {
  with_relay(() => {
    expect play_hunt("hunt tries=6", "hi\n", _ => true) == "clean\n"
  })
}

test "a run's held bytes never reach a server that has dialed in for the next" with scenarios {
  with_relay(() => {
    key = open("control", "replay client:2:5000ms")
    start_run(key)
    expect send("next server", "server {key}\n") == ""
    _ = write_bytes("client", "first", 1ms)
    expect send("control", "fail\n") == "run client:2:5000ms\n"
    expect send("next client", "client {key}\nsecond") == "go\n"
    wait(10s)
    expect receive("next server") == "go\nsecond"
  })
}

test "bytes that are sent before the go aren't lost" with scenarios {
  with_relay(() => {
    key = open("control", "hunt")
    expect send("client", "client {key}\nearly") == ""
    expect send("client", " bird") == ""
    close("client")
    expect send("server", "server {key}\n") == "go\nearly bird"
  })
}

test "a caller needs the key, and a free place" with scenarios {
  with_relay(() => {
    key = open("control", "hunt")
    expect send("stranger", "client guess\n") == "error no such hunt\n"
    expect send("first", "server {key}\n") == ""
    expect send("second", "server {key}\n") == "error a server is already waiting\n"
    close("first")
    start_run(key)
  })
}

test "a hunt ends with its control connection" with scenarios {
  with_relay(() => {
    key = open("control", "hunt")
    start_run(key)
    expect send("next", "server {key}\n") == ""
    close("control")
    for connection in ["client", "server", "next"] {
      reply = write_bytes(connection, "", 1s)
      expect reply.bytes() == "" and reply.is_closed()
    }

    expect send("late", "server {key}\n") == "error no such hunt\n"
  })
}

test "a report needs a run that took place" with scenarios {
  with_relay(() => {
    key = open("a", "hunt")
    expect send("alone", "client {key}\n") == ""
    expect send("a", "fail\n") == "error the client and the server haven't both dialed in\n"

    start_run(open("b", "hunt"))
    expect send("b", "maybe\n") == "error expected pass, fail or skip\n"
  })
}

test "callers who dial at once are paired within their own hunts" with scenarios {
  with_relay(() => {
    keys = [open("a", "hunt"), open("b", "hunt")]
    sides = ["client", "server"]
    replies = simulate(only: [], () => tasks.map_index(4, i => {
      greeting = "{sides[i % 2]} {keys[i / 2]}\nfrom {i}"
      write_bytes_until("caller-{i}", greeting, 5s, reply => reply.bytes().size >= 9)
        .bytes()
        .utf8_lossy()
    }))

    expect replies == ["go\nfrom 1", "go\nfrom 0", "go\nfrom 3", "go\nfrom 2"]
  })
}

test "of the servers who dial at once, one gets the place" with scenarios {
  with_relay(() => {
    key = open("control", "hunt")
    replies =
      simulate(only: [], () => tasks.map_index(3, i => send("server-{i}", "server {key}\n")))
    refusal = "error a server is already waiting\n"
    expect replies.sorted() == ["", refusal, refusal]

    expect send("client", "client {key}\nhi") == "go\n"
    expect receive("server-{replies.find("") else panic("nobody waits")}") == "go\nhi"
  })
}

test "a client that never reports loses its hunt after an hour" with scenarios {
  with_relay(() => {
    start_run(open("control", "hunt"))
    wait(59m)
    expect send("client", "still here") == "" and receive("server") == "still here"
    wait(2m)
    expect is_closed("control") and is_closed("client") and is_closed("server")
  })
}

test "a shutdown doesn't wait for a hunt" with scenarios {
  with_relay(() => {
    key = open("control", "hunt")
    start_run(key)
    expect send("next", "server {key}\n") == ""
    since = checkpoint()
    send_sigterm()
    expect since.exit_codes() == [0]
    expect checkpoint().at - since.at < 1000
  })
}

test "a shutdown doesn't wait for a run that's half closed" with scenarios {
  with_relay(() => {
    start_run(open("control", "hunt"))
    close("client")
    expect receive("control") == ""
    since = checkpoint()
    send_sigterm()
    expect since.exit_codes() == [0]
    expect checkpoint().at - since.at < 1000
  })
}

// Returns what a stranger is told for each of some wrong keys, most of them close to `key`.
fn replies_to_guesses(key: Str) -> List<Text> {
  guesses = ["guess", "0".repeat(32), key.first_bytes(31), "{key}0", "{key.first_bytes(31)}g"]
  ["client", "server"].flat_map(side => guesses.map(guess => {
    reply = send("stranger", "{side} {guess}\n")
    close("stranger")
    reply
  }))
}

test "a stranger learns nothing of a hunt, and its key isn't logged" with scenarios {
  with_relay(() => {
    since = checkpoint()
    without_hunt = replies_to_guesses("a".repeat(32))
    expect without_hunt.all(reply => reply == "error no such hunt\n")

    key = open("control", "hunt")
    expect replies_to_guesses(key) == without_hunt
    start_run(key)
    expect send("next", "server {key}\n") == ""
    expect replies_to_guesses(key) == without_hunt
    expect send("control", "fail\n") == "broken uncut\n"
    expect since.places_reached(key).is_empty()
  })
}

test "a report only counts in its own hunt" with scenarios {
  with_relay(() => {
    other = open("other", "hunt")
    start_run(open("control", "hunt"))
    expect report("fail") == "broken uncut\n"
    expect receive("other") == ""
    start_run(other)
    expect send("other", "pass\n").starts_with("run ")
  })
}
