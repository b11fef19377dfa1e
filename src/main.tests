// Scenes about the relay as a whole: first lines, keys, strangers and shutdowns.
import server/scenarios { checkpoint, send_sigterm }
import ./harness {
  Heard, connect, dial, error_reply, join_run, listen_to, open_hunt, put, read_line, send_all,
  send_command, silence, start_run, usual_request, with_relay,
}

test "each hunt gets a key of its own" with scenarios {
  with_relay(() => {
    (_first, key) = open_hunt("hunt")
    (_second, other_key) = open_hunt("hunt")
    expect key.size == 32 and other_key != key
  })
}

test "a bad first line is refused, and closes the connection" with scenarios {
  with_relay(() => {
    expect listen_to(dial("dance\nhunt"), 1s) == error_reply("unknown command")
    expect listen_to(dial("replay"), 1s) == error_reply("a recipe needs at least one cut")
    expect listen_to(dial("replay client:1"), 1s).text.starts_with("error a cut looks like")
    expect listen_to(dial("replay repeats=1 client:1:close"), 1s)
      == error_reply("repeats is from 2 to 100")

    endless = connect()
    put(endless, "x".repeat(5000))
    expect listen_to(endless, 1s) == error_reply("the line is too long")
  })
}

test "a first line may have 4096 bytes, not counting its ending" with scenarios {
  ending = each("\n", "\r\n")
  with_relay(() => {
    (longest, too_long) = (connect(), connect())
    put(longest, "hunt".pad_end(4096) + ending)
    expect read_line(longest).starts_with("key ")
    put(too_long, "hunt".pad_end(4097) + ending)
    expect listen_to(too_long) == error_reply("the line is too long")
  })
}

test "the relay reads CR LF, leading zeros and a repeated option, and answers plainly"
    with scenarios {
  with_relay(() => {
    // `dial` adds the LF, and `read_line` would keep a CR.
    (control, key) = send_command("replay repeats=9 client:007:01ms repeats=2\r")
    expect key.size == 32
    for (recipe, report) in [
      ("client:7:1ms", "fail"),
      ("client:7:1ms", "fail"),
      ("uncut", "pass"),
    ] {
      expect read_line(control) == "run {recipe}"
      (client, server) = join_run("{key}\r")
      expect send_all(client, server, usual_request).text == usual_request
      expect send_all(server, client, "OK\r\n").text == "OK\r\n"
      put(control, "{report}\r\n")
    }

    expect listen_to(control) == Heard { text: "reliable client:7:1ms\n", end: :closed }
  })
}

test "a hunt ends with its control connection" with scenarios {
  with_relay(() => {
    run = start_run("hunt")
    next = dial("server {run.key}")
    expect listen_to(next, 1s) == silence
    Net.close(run.control)
    expect listen_to(run.client, 1s) == Heard { text: "", end: :reset }
    expect listen_to(run.server, 1s) == Heard { text: "", end: :reset }
    expect listen_to(next, 1s) == Heard { text: "", end: :closed }
    expect listen_to(dial("server {run.key}"), 1s) == error_reply("no such hunt")
  })
}

fn expect_prompt_shutdown() {
  since = checkpoint()
  send_sigterm()
  expect since.exit_codes() == [0]
  expect checkpoint().at - since.at < 1000
}

test "a shutdown doesn't wait for a hunt" with scenarios {
  with_relay(() => {
    run = start_run("hunt")
    next = dial("server {run.key}")
    expect listen_to(next, 1s) == silence
    expect_prompt_shutdown()
  })
}

test "a shutdown doesn't wait for a run that's half closed" with scenarios {
  with_relay(() => {
    run = start_run("hunt")
    Net.close(run.client)
    expect listen_to(run.control, 1s) == silence
    expect_prompt_shutdown()
  })
}

// Returns what a stranger is told for each of some wrong keys, most of them close to `key`.
fn replies_to_guesses(key: Str) -> List<Heard> {
  guesses = ["guess", "0".repeat(32), key.first_bytes(31), "{key}0", "{key.first_bytes(31)}g"]
  ["client", "server"].flat_map(side => guesses.map(guess => listen_to(dial("{side} {guess}"), 1s)))
}

test "a stranger learns nothing of a hunt, and its key isn't logged" with scenarios {
  with_relay(() => {
    since = checkpoint()
    without_hunt = replies_to_guesses("a".repeat(32))
    expect without_hunt.all(reply => reply == error_reply("no such hunt"))

    (control, key) = open_hunt("hunt")
    expect replies_to_guesses(key) == without_hunt
    _ends = join_run(key)
    next = dial("server {key}")
    expect listen_to(next, 1s) == silence
    expect replies_to_guesses(key) == without_hunt
    put(control, "fail\n")
    expect listen_to(control, 1s).text == "broken uncut\n"
    expect since.places_reached(key).is_empty()
  })
}
