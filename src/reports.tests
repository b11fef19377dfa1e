// Scenes that give each run a report, and look at the runs and the lines that follow from those.
import server/scenarios
import ./harness { dial, listen_to, put, read_line, send_all, with_relay }

// `runs` has the recipe of every run.
data Transcript { runs: List<Text>, closing_lines: List<Text> }

const usual_request = "GET 1234\r\n"

// `report` is given each run's number, from 1, and its recipe.
fn play(command: Str, report: fn(Int, Str) -> Text) -> Transcript {
  control = dial(command)
  key: Text = read_line(control).trim_prefix("key ")
  var line = read_line(control), runs = List<Text>()
  while line.strip_prefix("run ") is some(recipe) {
    runs.push(recipe)
    (client, server) = (dial("client {key}"), dial("server {key}"))
    expect read_line(client) == "go" and read_line(server) == "go"
    _ = send_all(client, server, usual_request)
    _ = send_all(server, client, "OK\r\n")
    put(control, "{report(runs.size, recipe)}\n")
    line = read_line(control)
  }

  rest = listen_to(control)
  expect rest.end is :closed
  Transcript { runs, closing_lines: [line] + rest.text.lines().map(part => "{part}") }
}

fn fail_if(is_bug: Bool) -> Text {
  if is_bug { "fail" } else { "pass" }
}

// A recipe of short pauses in the client's stream.
fn splits(offsets: [Int]) -> Text { offsets.map(offset => "client:{offset}:20ms").join(" ") }

// The next three transcripts are from the relay as it was before there was `skip`.
test "a hunt without skips makes the runs that it always has" with scenarios {
  with_relay(() => {
    command = "hunt tries=4 stall=off repeats=2 seed=2"
    expect play(command, (_, recipe) => fail_if(recipe.contains("close"))) == Transcript {
      runs: [
        "uncut",
        "client:8:20ms server:2:20ms",
        "client:6:20ms client:7:20ms client:9:20ms server:3:20ms",
        "server:0:close",
        "server:0:close",
        "server:0:close",
        "uncut",
      ],
      closing_lines: ["reliable server:0:close", "note server:0:close is at an end of the stream"],
    }
  })
}

test "a sweep without skips makes the runs that it always has" with scenarios {
  with_relay(() => {
    command = "sweep client=5-8 server=off batch=2 repeats=2"
    transcript = play(command, (run, recipe) => fail_if(run == 2 or recipe.contains("client:6:")))
    stray: List<Text> = [splits([5, 7]), splits([7]), splits([5]), splits([5, 7]), splits([5, 7])]
    steady: List<Text> = [splits([6, 8]), splits([8]), splits([6]), splits([6]), splits([6])]
    expect transcript.runs == ["uncut"] + stray + ["uncut"] + steady + ["uncut"]
    expect transcript.closing_lines == [
      "reliable client:6:20ms",
      "note client:6:20ms is inside a number",
      "covered client 3/4 missed 6",
    ]
  })
}

test "a replay without skips makes the runs that it always has" with scenarios {
  with_relay(() => {
    expect play("replay repeats=3 client:6:20ms", (run, _) => fail_if(run == 2)) == Transcript {
      runs: List.filled(3, splits([6])) + ["uncut"],
      closing_lines: ["flaky 1/3 client:6:20ms"],
    }
  })
}
