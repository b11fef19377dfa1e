// These tests run the real main on a simulated network and clock.
import server/scenarios { checkpoint, send_sigterm, write_bytes }

fn with_relay(scene: fn()) {
  scenarios.run(main, settings: ["--listen", "127.0.0.1:8090"], scene)
}

// Sends text on the named connection, which stays open, and returns what arrives within a second.
fn send(connection: Str, text: Str) -> Text {
  write_bytes(connection, text, 1s).bytes().utf8_lossy()
}

// Opens a hunt on the named control connection, and returns its key.
fn open(control: Str, command: Str) -> Text {
  reply = send(control, "{command}\n")
  reply.lines()[0].strip_prefix("key ") else panic("no key in {reply}")
}

test "each hunt gets a key of its own" with scenarios {
  with_relay(() => {
    key = open("a", "hunt")
    expect key.size == 32
    expect open("b", "hunt") != key
  })
}

test "a bad first line is refused, and closes the connection" with scenarios {
  with_relay(() => {
    reply = write_bytes("a", "dance\nhunt\n", 1s)
    expect reply.bytes() == "error unknown command\n"
    expect reply.is_closed()
    expect send("b", "x".repeat(5000)) == "error the line is too long\n"
  })
}

test "a shutdown doesn't wait for a hunt" with scenarios {
  with_relay(() => {
    _ = open("control", "hunt")
    since = checkpoint()
    send_sigterm()
    expect since.exit_codes() == [0]
    expect checkpoint().at - since.at < 1000
  })
}
