// These tests run the real main on a simulated network and clock.
import tasks
import server/scenarios { checkpoint, send_sigterm, wait }
import ./harness {
  Heard, connect, dial, error_reply, expect_go, fail_if, join_run, listen_to, open_hunt, play,
  play_ends, put, send_all, silence, start_run, with_relay,
}

test "each hunt gets a key of its own" with scenarios {
  with_relay(() => {
    (_first, key) = open_hunt("hunt")
    (_second, other_key) = open_hunt("hunt")
    expect key.size == 32 and other_key != key
  })
}

test "a bad first line is refused, and closes the connection" with scenarios {
  with_relay(() => {
    expect listen_to(dial("dance\nhunt"), 1s) == error_reply("unknown command")
    expect listen_to(dial("replay"), 1s) == error_reply("a recipe needs at least one cut")
    expect listen_to(dial("replay client:1"), 1s).text.starts_with("error a cut looks like")
    expect listen_to(dial("replay repeats=1 client:1:close"), 1s)
      == error_reply("repeats is from 2 to 100")

    endless = connect()
    put(endless, "x".repeat(5000))
    expect listen_to(endless, 1s) == error_reply("the line is too long")
  })
}

test "a run carries bytes both ways, and its report ends it" with scenarios {
  with_relay(() => {
    run = start_run("hunt")
    put(run.client, "GET / HTTP/1.1\r\n\r\n")
    expect listen_to(run.client, 1s) == silence
    put(run.server, "pong")
    expect listen_to(run.server, 1s).text == "GET / HTTP/1.1\r\n\r\n"
    expect listen_to(run.client, 1s).text == "pong"
    put(run.control, "fail\n")
    expect listen_to(run.control, 1s).text == "broken uncut\n"
    expect listen_to(run.client, 1s).end is :reset and listen_to(run.server, 1s).end is :reset
  })
}

test "a pause holds back the bytes after its offset, for as long as it says" with scenarios {
  with_relay(() => {
    run = start_run("replay client:7:1500ms client:2:700ms")
    put(run.client, "id=12345\r\n")
    expect listen_to(run.server, 690ms).text == "id"
    expect listen_to(run.server, 110ms).text == "=1234"
    expect listen_to(run.server, 1390ms).text == ""
    expect listen_to(run.server, 110ms).text == "5\r\n"
  })
}

test "a pause in one direction doesn't hold up the other" with scenarios {
  with_relay(() => {
    run = start_run("replay server:0:60000ms")
    put(run.server, "held")
    expect listen_to(run.server, 1s) == silence
    put(run.client, "free")
    expect listen_to(run.client, 1s) == silence
    expect listen_to(run.server, 1s).text == "free"
  })
}

test "a close delivers the bytes before its offset, and no more" with scenarios {
  with_relay(() => {
    run = start_run("replay client:3:close")
    put(run.server, "hello")
    expect listen_to(run.server, 1s) == silence
    put(run.client, "abcdef")
    expect listen_to(run.client, 1s).text == "hello"
    expect listen_to(run.server, 1s) == Heard { text: "abc", end: :closed }
  })
}

test "a replay repeats its recipe, and then tries an uncut run" with scenarios {
  with_relay(() => {
    transcript = play("replay repeats=2 client:1:20ms", run => fail_if(run.number < 3))
    expect transcript.recipes() == ["client:1:20ms", "client:1:20ms", "uncut"]
    expect transcript.closing_lines == ["reliable client:1:20ms"]
  })
}

test "a hunt finds the one cut that breaks a character" with scenarios {
  with_relay(() => {
    // The server takes the first piece that it gets for the whole request.
    transcript = play_ends("hunt split=400ms", run => {
      put(run.client, "café 12\r\n")
      fail_if(listen_to(run.server, 100ms).text.contains("\u{fffd}"))
    })

    expect transcript.closing_lines
      == ["reliable client:4:400ms", "note client:4:400ms is inside a multibyte character"]
  })
}

test "a hunt that finds nothing is clean" with scenarios {
  with_relay(() => {
    transcript = play_ends("hunt tries=6", run => {
      _ = send_all(run.client, run.server, "hi\n")
      :pass
    })

    expect transcript.closing_lines == ["clean"]
  })
}

test "a run's held bytes never reach a server that has dialed in for the next" with scenarios {
  with_relay(() => {
    run = start_run("replay client:2:5000ms")
    next_server = dial("server {run.key}")
    expect listen_to(next_server, 1s) == silence
    put(run.client, "first")
    wait(100ms)
    put(run.control, "fail\n")
    expect listen_to(run.control, 1s).text == "run client:2:5000ms\n"
    next_client = dial("client {run.key}")
    put(next_client, "second")
    expect listen_to(next_client, 1s).text == "go\n"
    expect listen_to(next_server, 10s).text == "go\nsecond"
  })
}

test "bytes that are sent before the go aren't lost" with scenarios {
  with_relay(() => {
    (_control, key) = open_hunt("hunt")
    client = dial("client {key}")
    for piece in ["early", " bird"] {
      put(client, piece)
      expect listen_to(client, 1s) == silence
    }

    Net.close(client)
    expect listen_to(dial("server {key}"), 1s).text == "go\nearly bird"
  })
}

test "a caller needs the key, and a free place" with scenarios {
  with_relay(() => {
    (_control, key) = open_hunt("hunt")
    expect listen_to(dial("client guess"), 1s) == error_reply("no such hunt")
    first = dial("server {key}")
    expect listen_to(first, 1s) == silence
    expect listen_to(dial("server {key}"), 1s) == error_reply("a server is already waiting")
    Net.close(first)
    server = dial("server {key}")
    expect listen_to(server, 1s) == silence
    expect_go(dial("client {key}"), server)
  })
}

test "a hunt ends with its control connection" with scenarios {
  with_relay(() => {
    run = start_run("hunt")
    next = dial("server {run.key}")
    expect listen_to(next, 1s) == silence
    Net.close(run.control)
    expect listen_to(run.client, 1s) == Heard { text: "", end: :reset }
    expect listen_to(run.server, 1s) == Heard { text: "", end: :reset }
    expect listen_to(next, 1s) == Heard { text: "", end: :closed }
    expect listen_to(dial("server {run.key}"), 1s) == error_reply("no such hunt")
  })
}

test "a report needs a run that took place" with scenarios {
  with_relay(() => {
    (control, key) = open_hunt("hunt")
    alone = dial("client {key}")
    expect listen_to(alone, 1s) == silence
    put(control, "fail\n")
    expect listen_to(control, 1s) == error_reply("the client and the server haven't both dialed in")

    run = start_run("hunt")
    put(run.control, "maybe\n")
    expect listen_to(run.control, 1s) == error_reply("expected pass, fail or skip")
  })
}

test "callers who dial at once are paired within their own hunts" with scenarios {
  with_relay(() => {
    hunts = [open_hunt("hunt"), open_hunt("hunt")]
    sides = ["client", "server"]
    replies = simulate(only: [], () => tasks.map_index(4, i => {
      caller = dial("{sides[i % 2]} {hunts[i / 2].1}")
      put(caller, "from {i}")
      listen_to(caller).text
    }))

    expect replies == ["go\nfrom 1", "go\nfrom 0", "go\nfrom 3", "go\nfrom 2"]
  })
}

test "of the servers who dial at once, one gets the place" with scenarios {
  with_relay(() => {
    (_control, key) = open_hunt("hunt")
    servers = simulate(only: [], () => tasks.map_index(3, _ => {
      server = dial("server {key}")
      reply = listen_to(server, 1s).text
      (server, reply)
    }))

    replies = servers.map(((_, reply)) => reply)
    refusal = "error a server is already waiting\n"
    expect replies.sorted() == ["", refusal, refusal]

    client = dial("client {key}")
    put(client, "hi")
    expect listen_to(client, 1s).text == "go\n"
    (waiting, _) = servers[replies.find("") else panic("nobody waits")]
    expect listen_to(waiting, 1s).text == "go\nhi"
  })
}

test "a client that never reports loses its hunt after an hour" with scenarios {
  with_relay(() => {
    run = start_run("hunt")
    wait(59m)
    put(run.client, "still here")
    expect listen_to(run.client, 1s) == silence and listen_to(run.server, 1s).text == "still here"
    wait(2m)
    expect listen_to(run.control, 1s).end is not :open
    expect listen_to(run.client, 1s).end is :reset and listen_to(run.server, 1s).end is :reset
  })
}

fn expect_prompt_shutdown() {
  since = checkpoint()
  send_sigterm()
  expect since.exit_codes() == [0]
  expect checkpoint().at - since.at < 1000
}

test "a shutdown doesn't wait for a hunt" with scenarios {
  with_relay(() => {
    run = start_run("hunt")
    next = dial("server {run.key}")
    expect listen_to(next, 1s) == silence
    expect_prompt_shutdown()
  })
}

test "a shutdown doesn't wait for a run that's half closed" with scenarios {
  with_relay(() => {
    run = start_run("hunt")
    Net.close(run.client)
    expect listen_to(run.control, 1s) == silence
    expect_prompt_shutdown()
  })
}

// Returns what a stranger is told for each of some wrong keys, most of them close to `key`.
fn replies_to_guesses(key: Str) -> List<Heard> {
  guesses = ["guess", "0".repeat(32), key.first_bytes(31), "{key}0", "{key.first_bytes(31)}g"]
  ["client", "server"].flat_map(side => guesses.map(guess => listen_to(dial("{side} {guess}"), 1s)))
}

test "a stranger learns nothing of a hunt, and its key isn't logged" with scenarios {
  with_relay(() => {
    since = checkpoint()
    without_hunt = replies_to_guesses("a".repeat(32))
    expect without_hunt.all(reply => reply == error_reply("no such hunt"))

    (control, key) = open_hunt("hunt")
    expect replies_to_guesses(key) == without_hunt
    _ends = join_run(key)
    next = dial("server {key}")
    expect listen_to(next, 1s) == silence
    expect replies_to_guesses(key) == without_hunt
    put(control, "fail\n")
    expect listen_to(control, 1s).text == "broken uncut\n"
    expect since.places_reached(key).is_empty()
  })
}

test "a report only counts in its own hunt" with scenarios {
  with_relay(() => {
    (other, other_key) = open_hunt("hunt")
    expect play("hunt", _ => :fail).closing_lines == ["broken uncut"]
    expect listen_to(other, 1s) == silence
    _ends = join_run(other_key)
    put(other, "pass\n")
    expect listen_to(other, 1s).text.starts_with("run ")
  })
}
