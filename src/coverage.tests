// Scenes that play whole sweeps.
import net
import tasks
import server/scenarios
import ./harness { Heard, dial, listen_to, put, read_line, with_relay }

// A run that has started. The first, which is uncut, has the number 0.
data Turn { number: Int, recipe: Text, client: net.Conn, server: net.Conn }

// `runs` are those after the first.
data Transcript { runs: List<Text> = [], closing_lines: List<Text> }

// `passes` plays both ends of each run. Their sockets stay open until the relay's next line.
fn play(command: Str, passes: fn(Turn) -> Bool) -> Transcript {
  control = dial(command)
  key: Text = read_line(control).trim_prefix("key ")
  var line = read_line(control), runs = List<Text>()
  while line.strip_prefix("run ") is some(recipe) {
    turn = Turn {
      number: runs.size,
      recipe,
      client: dial("client {key}"),
      server: dial("server {key}"),
    }

    runs.push(recipe)
    expect read_line(turn.client) == "go" and read_line(turn.server) == "go"
    put(control, if passes(turn) { "pass\n" } else { "fail\n" })
    line = read_line(control)
  }

  rest = listen_to(control)
  expect runs[0] == "uncut" and rest.end is :closed
  Transcript { runs: runs[1..], closing_lines: [line] + rest.text.lines().map(part => "{part}") }
}

fn send_all(sender: net.Conn, receiver: net.Conn, text: Str) -> Heard {
  (_, heard) = tasks.all(
    () => {
      put(sender, text)
      Net.shutdown(sender)
    },
    () => listen_to(receiver, 1h),
  )
  expect text.starts_with(heard.text) and heard.end is :closed
  heard
}

// The server answers the client's line, and the client reads to the end of that.
fn Turn.ask(self, request: Str = "GET 1234\r\n") -> Bool {
  _ = send_all(@client, @server, request)
  _ = send_all(@server, @client, "OK\r\n")
  true
}

test "a sweep deals out every place of both sides" with scenarios {
  with_relay(() => {
    expect play("sweep batch=4", turn => turn.ask()) == Transcript {
      runs: [
        "client:1:20ms client:4:20ms client:7:20ms server:1:20ms",
        "client:2:20ms client:5:20ms client:8:20ms server:2:20ms",
        "client:3:20ms client:6:20ms client:9:20ms server:3:20ms",
      ],
      closing_lines: ["clean", "covered client 9/9", "covered server 3/3"],
    }
  })
}

test "a sweep can keep to the awkward places" with scenarios {
  with_relay(() => {
    expect play("sweep places=awkward server=off batch=1 cut=5ms", turn => turn.ask())
      == Transcript {
        runs: [5, 6, 7, 8, 9].map(offset => "client:{offset}:5ms"),
        closing_lines: ["clean", "covered client 5/5"],
      }
  })
}

test "a sweep stops at a reliable recipe, and says what it missed" with scenarios {
  with_relay(() => {
    transcript =
      play("sweep server=off batch=1", turn => turn.ask() and not turn.recipe.contains("client:6:"))
    expect transcript == Transcript {
      runs: [1, 2, 3, 4, 5, 6, 6, 6, 6, 6, 6].map(offset => "client:{offset}:20ms") + ["uncut"],
      closing_lines: [
        "reliable client:6:20ms",
        "note client:6:20ms is inside a number",
        "covered client 5/9 missed 6 7 8 9",
      ],
    }
  })
}

test "a sweep makes one close in each run" with scenarios {
  with_relay(() => {
    var answers = List<Text>()
    transcript = play("sweep client=off server=2-50 cut=close", turn => {
      _ = send_all(turn.client, turn.server, "GET 1234\r\n")
      answers.push(send_all(turn.server, turn.client, "OK\r\n").text)
      true
    })

    expect answers == ["OK\r\n", "OK", "OK\r"]
    expect transcript == Transcript {
      runs: ["server:2:close", "server:3:close"],
      closing_lines: ["clean", "covered server 2/2"],
    }
  })
}

test "a stream that has become shorter leaves places uncovered" with scenarios {
  with_relay(() => {
    transcript = play("sweep server=off", turn => if turn.number == 0 {
      turn.ask()
    } else {
      turn.ask("GET 1\r\n")
    })

    expect transcript == Transcript {
      runs: [List.filled_by(9, at => "client:{at + 1}:20ms").join(" ")],
      closing_lines: ["partial", "covered client 6/9 missed 7 8 9"],
    }
  })
}

test "a pause that ends after the report doesn't cover its place" with scenarios {
  with_relay(() => {
    transcript = play("sweep client=off server=3-3 cut=300ms", turn => {
      if turn.number == 0 { return turn.ask() }
      _ = send_all(turn.client, turn.server, "GET 1234\r\n")
      put(turn.server, "OK\r\n")
      listen_to(turn.client, 10ms).text == "OK\r"
    })

    expect transcript == Transcript {
      runs: ["server:3:300ms"],
      closing_lines: ["partial", "covered server 0/1 missed 3"],
    }
  })
}

test "a long stream has too many places, but a short range of it works" with scenarios {
  request = "x".repeat(999_998) + "\r\n"
  with_relay(() => {
    expect play("sweep server=off", turn => turn.ask(request))
      == Transcript { closing_lines: ["error too many places 999999"] }
    expect play("sweep server=off client=999990-2000000", turn => turn.ask(request)) == Transcript {
      runs: [List.filled_by(10, at => "client:{999_990 + at}:20ms").join(" ")],
      closing_lines: ["clean", "covered client 10/10"],
    }
  })
}

test "a bad sweep gets an error and no key" with scenarios {
  options = each("client=5-4", "batch=101", "tries=5", "client=off server=off")
  with_relay(() => {
    heard = listen_to(dial("sweep {options}"))
    expect heard.text.starts_with("error ") and heard.text.lines().size == 1
    expect heard.end is :closed
  })
}

test "a sweep ends after its first run if that fails, or has no places" with scenarios {
  with_relay(() => {
    expect play("sweep client=10-20 server=off", turn => turn.ask())
      == Transcript { closing_lines: ["error no places"] }
    for command in ["sweep", "sweep client=10-20 server=off"] {
      expect play(command, turn => not turn.ask()) == Transcript { closing_lines: ["broken uncut"] }
    }
  })
}
