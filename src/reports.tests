// Scenes that give each run a report, and look at the runs and the lines that follow from those.
import net
import tasks
import server/scenarios
import ./harness { Heard, dial, listen_to, put, read_line, send_all, start_run, with_relay }

// `runs` has the recipe of every run.
data Transcript { runs: List<Text>, closing_lines: List<Text> }

const usual_request = "GET 1234\r\n"

// Dials in to a run that has been announced, and returns the client's and the server's sockets.
fn join_run(key: Str) -> (net.Conn, net.Conn) {
  (client, server) = (dial("client {key}"), dial("server {key}"))
  expect read_line(client) == "go" and read_line(server) == "go"
  (client, server)
}

// `report` is given each run's number, from 1, and its recipe. The client sends `first_request` in
// the first run, and the usual one after that.
fn play(
  command: Str,
  report: fn(Int, Str) -> Text,
  first_request: Str = usual_request,
) -> Transcript {
  control = dial(command)
  key: Text = read_line(control).trim_prefix("key ")
  var line = read_line(control), runs = List<Text>()
  while line.strip_prefix("run ") is some(recipe) {
    runs.push(recipe)
    (client, server) = join_run(key)
    _ = send_all(client, server, if runs.size == 1 { first_request } else { usual_request })
    _ = send_all(server, client, "OK\r\n")
    put(control, "{report(runs.size, recipe)}\n")
    line = read_line(control)
  }

  rest = listen_to(control)
  expect rest.end is :closed
  Transcript { runs, closing_lines: [line] + rest.text.lines().map(part => "{part}") }
}

fn fail_if(is_bug: Bool) -> Text {
  if is_bug { "fail" } else { "pass" }
}

// A recipe of short pauses in the client's stream.
fn splits(offsets: [Int]) -> Text { offsets.map(offset => "client:{offset}:20ms").join(" ") }

// The next three transcripts are from the relay as it was before there was `skip`.
test "a hunt without skips makes the runs that it always has" with scenarios {
  with_relay(() => {
    command = "hunt tries=4 stall=off repeats=2 seed=2"
    expect play(command, (_, recipe) => fail_if(recipe.contains("close"))) == Transcript {
      runs: [
        "uncut",
        "client:8:20ms server:2:20ms",
        "client:6:20ms client:7:20ms client:9:20ms server:3:20ms",
        "server:0:close",
        "server:0:close",
        "server:0:close",
        "uncut",
      ],
      closing_lines: ["reliable server:0:close", "note server:0:close is at an end of the stream"],
    }
  })
}

test "a sweep without skips makes the runs that it always has" with scenarios {
  with_relay(() => {
    command = "sweep client=5-8 server=off batch=2 repeats=2"
    transcript = play(command, (run, recipe) => fail_if(run == 2 or recipe.contains("client:6:")))
    stray: List<Text> = [splits([5, 7]), splits([7]), splits([5]), splits([5, 7]), splits([5, 7])]
    steady: List<Text> = [splits([6, 8]), splits([8]), splits([6]), splits([6]), splits([6])]
    expect transcript.runs == ["uncut"] + stray + ["uncut"] + steady + ["uncut"]
    expect transcript.closing_lines == [
      "reliable client:6:20ms",
      "note client:6:20ms is inside a number",
      "covered client 3/4 missed 6",
    ]
  })
}

test "a replay without skips makes the runs that it always has" with scenarios {
  with_relay(() => {
    expect play("replay repeats=3 client:6:20ms", (run, _) => fail_if(run == 2)) == Transcript {
      runs: List.filled(3, splits([6])) + ["uncut"],
      closing_lines: ["flaky 1/3 client:6:20ms"],
    }
  })
}

test "a skip is an error at the same times as any other report" with scenarios {
  command = each("hunt", "sweep", "replay client:1:20ms")
  with_relay(() => {
    control = dial(command)
    key: Text = read_line(control).trim_prefix("key ")
    expect read_line(control).starts_with("run ")
    _client = dial("client {key}")
    put(control, "skip\n")
    expect listen_to(control).text == "error the client and the server haven't both dialed in\n"

    run = start_run(command)
    put(run.control, "skip\nskip\n")
    expect listen_to(run.control).text == "error a report came before its run\n"

    expect play(command, (_, _) => "skipped").closing_lines == ["error expected pass, fail or skip"]
  })
}

test "a skip ends its run, and resets the streams that are still open" with scenarios {
  with_relay(() => {
    run = start_run("hunt")
    put(run.control, "skip\n")
    expect listen_to(run.client, 400ms).end is :open
    expect listen_to(run.client, 200ms).end is :reset and listen_to(run.server, 1ms).end is :reset
    expect read_line(run.control) == "run uncut"
  })
}

test "a client that skips every run gets an error after ten" with scenarios {
  (command, recipe) =
    each(("hunt", "uncut"), ("sweep", "uncut"), ("replay client:1:20ms", "client:1:20ms"))
  with_relay(() => {
    expect play(command, (_, _) => "skip")
      == Transcript { runs: List.filled(10, "{recipe}"), closing_lines: ["error too many skips"] }
  })
}

test "the tenth skip in a row ends a sweep with no finding, whatever its runs were for"
    with scenarios {
  // The skips start among the plans, in narrowing, or in the repeats.
  (batch, first_skip) = each((1, 2), (4, 4), (4, 7))
  with_relay(() => {
    transcript = play("sweep batch={batch}", (run, recipe) => {
      if run >= first_skip { "skip" } else { fail_if(recipe.contains("client:5:")) }
    })

    expect transcript.runs.size == first_skip + 9
    expect transcript.closing_lines == ["error too many skips"]
  })
}

// Skips the first nine runs of a hunt. Returns its control connection and its key, at the tenth.
fn skip_nine_runs() -> (net.Conn, Text) {
  control = dial("hunt")
  key: Text = read_line(control).trim_prefix("key ")
  for _ in 0..9 {
    expect read_line(control) == "run uncut"
    _ = join_run(key)
    put(control, "skip\n")
  }

  expect read_line(control) == "run uncut"
  (control, key)
}

test "the tenth skip needs a run that took place" with scenarios {
  with_relay(() => {
    (control, _) = skip_nine_runs()
    put(control, "skip\n")
    expect listen_to(control).text == "error the client and the server haven't both dialed in\n"
  })
}

test "the tenth skip leaves time for its run's last bytes" with scenarios {
  with_relay(() => {
    (control, key) = skip_nine_runs()
    (client, server) = join_run(key)
    put(control, "skip\n")
    _ = tasks.sleep(100ms)
    expect send_all(client, server, "late").text == "late"
    expect listen_to(control) == Heard { text: "error too many skips\n", end: :closed }
  })
}

fn skip_if(is_spoiled: Bool) -> Text {
  if is_spoiled { "skip" } else { "pass" }
}

test "a skipped plan changes none of a hunt's runs" with scenarios {
  command = "hunt tries=6 stall=off close=off"
  with_relay(() => {
    plain = play(command, (_, _) => "pass")
    expect plain.runs.size == 7 and plain.closing_lines == ["clean"]
    expect play(command, (run, _) => skip_if(run == 3))
      == Transcript { runs: plain.runs, closing_lines: ["clean", "skipped 1"] }
  })
}

test "a hunt whose plans were all skipped is partial, and one pass makes it clean" with scenarios {
  passing = each(2..=10)
  with_relay(() => {
    expect play("hunt tries=9", (run, _) => skip_if(run > 1)).closing_lines
      == ["partial", "skipped 9"]
    expect play("hunt tries=9", (run, _) => skip_if(run > 1 and run != passing)).closing_lines
      == ["clean", "skipped 8"]
  })
}

test "a hunt with nowhere to cut is clean" with scenarios {
  with_relay(() => {
    run = start_run("hunt stall=off close=off")
    _ = send_all(run.client, run.server, "?")
    _ = send_all(run.server, run.client, "!")
    put(run.control, "pass\n")
    expect listen_to(run.control) == Heard { text: "clean\n", end: :closed }
  })
}

test "a hunt finds its bug past a skipped plan, or a skip while narrowing" with scenarios {
  first_reports = each("pass skip", "pass fail skip").words().list()
  with_relay(() => {
    transcript = play("hunt stall=off close=off", (run, recipe) => {
      first_reports.get(run - 1) else fail_if(recipe.contains("client:6:"))
    })

    expect transcript.closing_lines
      == ["reliable client:6:20ms", "note client:6:20ms is inside a number", "skipped 1"]
  })
}

test "a sweep's places come from the uncut run that passes" with scenarios {
  with_relay(() => {
    expect play("sweep server=off batch=1", (run, _) => skip_if(run == 1), "GET 1\r\n")
      == Transcript {
        runs: ["uncut", "uncut"] + List.filled_by(9, at => splits([at + 1])),
        closing_lines: ["clean", "covered client 9/9", "skipped 1"],
      }
  })
}

test "a hunt's places come from the uncut run that passes" with scenarios {
  first_request = each("", "7".repeat(2000))
  with_relay(() => {
    plain = play("hunt tries=6", (_, _) => "pass")
    expect play("hunt tries=6", (run, _) => skip_if(run == 1), first_request)
      == Transcript { runs: ["uncut"] + plain.runs, closing_lines: ["clean", "skipped 1"] }
  })
}

test "a first run that's skipped twice and then fails is broken" with scenarios {
  command = each("hunt", "sweep")
  with_relay(() => {
    expect play(command, (run, _) => if run < 3 { "skip" } else { "fail" }) == Transcript {
      runs: ["uncut", "uncut", "uncut"],
      closing_lines: ["broken uncut", "skipped 2"],
    }
  })
}

test "a pass starts the count of skips in a row again" with scenarios {
  with_relay(() => {
    transcript =
      play("hunt split=1ms stall=off close=off", (run, _) => skip_if(run is 2..=10 | 12..=20))
    expect transcript.closing_lines == ["clean", "skipped 18"]
  })
}

test "a fail starts that count again too, and a replay makes each skipped run again"
    with scenarios {
  with_relay(() => {
    transcript = play("replay repeats=2 client:6:20ms", (run, recipe) => {
      if run % 10 == 0 { fail_if(recipe != "uncut") } else { "skip" }
    })

    expect transcript == Transcript {
      runs: List.filled(20, splits([6])) + List.filled(10, "uncut"),
      closing_lines: ["reliable client:6:20ms", "skipped 27"],
    }
  })
}

test "a skipped run covers none of its places" with scenarios {
  with_relay(() => {
    transcript = play("sweep batch=4", (run, _) => skip_if(run == 3))
    expect transcript.runs.size == 4
    expect transcript.closing_lines
      == ["partial", "covered client 6/9 missed 2 5 8", "covered server 2/3 missed 2", "skipped 1"]
  })
}

test "an error isn't followed by a count of skips" with scenarios {
  with_relay(() => {
    expect play("sweep client=10-20 server=off", (run, _) => skip_if(run == 1)).closing_lines
      == ["error no places"]
    expect play("hunt", (run, _) => if run == 1 { "skip" } else { "maybe" }).closing_lines
      == ["error expected pass, fail or skip"]
  })
}

test "hunts that run at once each count only their own skips" with scenarios {
  with_relay(() => {
    lines = tasks.map([9, 0, 10, 4], skips => {
      play("hunt tries=3", (run, _) => skip_if(run <= skips)).closing_lines
    })

    expect lines
      == [["clean", "skipped 9"], ["clean"], ["error too many skips"], ["clean", "skipped 4"]]
  })
}
