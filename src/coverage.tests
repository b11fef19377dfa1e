// Scenes that play whole sweeps.
import net
import tasks
import server/scenarios { wait }
import ./harness {
  Transcript, Word, dial, fail_if, join_run, listen_to, play, play_ends, put, read_line, send_all,
  start_run, usual_request, with_relay,
}

// Every run passes. The client sends `first` in the first, and `later` in the others.
fn play_requests(command: Str, first: Str, later: Str) -> Transcript {
  play_ends(command, run => {
    run.exchange(if run.number == 1 { first } else { later })
    :pass
  })
}

test "a sweep deals out every place of both sides" with scenarios {
  with_relay(() => {
    transcript = play("sweep batch=4", _ => :pass)
    expect transcript.recipes() == [
      "uncut",
      "client:1:20ms client:4:20ms client:7:20ms server:1:20ms",
      "client:2:20ms client:5:20ms client:8:20ms server:2:20ms",
      "client:3:20ms client:6:20ms client:9:20ms server:3:20ms",
    ]
    expect transcript.closing_lines == ["clean", "covered client 9/9", "covered server 3/3"]
  })
}

test "a sweep can keep to the awkward places" with scenarios {
  with_relay(() => {
    transcript = play("sweep places=awkward server=off batch=1 cut=5ms", _ => :pass)
    expect transcript.recipes() == ["uncut"] + [5, 6, 7, 8, 9].map(offset => "client:{offset}:5ms")
    expect transcript.closing_lines == ["clean", "covered client 5/5"]
  })
}

test "only plain decimals are numbers to a sweep of awkward places" with scenarios {
  request = "1a [1e10]\r\n"
  with_relay(() => {
    transcript = play_requests("sweep server=off places=awkward cut=1ms", request, request)
    expect transcript.recipes() == ["uncut", "client:7:1ms client:9:1ms client:10:1ms"]
    expect transcript.closing_lines == ["clean", "covered client 3/3"]
  })
}

test "a sweep stops at a reliable recipe, and says what it missed" with scenarios {
  with_relay(() => {
    transcript = play("sweep server=off batch=1", run => fail_if(run.recipe.contains("client:6:")))
    expect transcript.recipes()
      == ["uncut"]
        + [1, 2, 3, 4, 5, 6, 6, 6, 6, 6, 6].map(offset => "client:{offset}:20ms")
        + ["uncut"]
    expect transcript.closing_lines == [
      "reliable client:6:20ms",
      "note client:6:20ms is inside a number",
      "covered client 5/9 missed 6 7 8 9",
    ]
  })
}

test "a sweep makes one close in each run" with scenarios {
  with_relay(() => {
    var answers = List<Text>()
    transcript = play_ends("sweep client=off server=2-50 cut=close", run => {
      _ = send_all(run.client, run.server, "GET 1234\r\n")
      answers.push(send_all(run.server, run.client, "OK\r\n").text)
      :pass
    })

    expect answers == ["OK\r\n", "OK", "OK\r"]
    expect transcript.recipes() == ["uncut", "server:2:close", "server:3:close"]
    expect transcript.closing_lines == ["clean", "covered server 2/2"]
  })
}

test "a stream that has become shorter leaves places uncovered" with scenarios {
  with_relay(() => {
    transcript = play_requests("sweep server=off", usual_request, "GET 1\r\n")
    expect transcript.recipes()
      == ["uncut", List.filled_by(9, at => "client:{at + 1}:20ms").join(" ")]
    expect transcript.closing_lines == ["partial", "covered client 6/9 missed 7 8 9"]
  })
}

test "a pause that ends after the report doesn't cover its place" with scenarios {
  with_relay(() => {
    transcript = play_ends("sweep client=off server=3-3 cut=300ms", run => {
      if run.number == 1 {
        run.exchange()
        return :pass
      }

      _ = send_all(run.client, run.server, "GET 1234\r\n")
      put(run.server, "OK\r\n")
      fail_if(listen_to(run.client, 10ms).text != "OK\r")
    })

    expect transcript.recipes() == ["uncut", "server:3:300ms"]
    expect transcript.closing_lines == ["partial", "covered server 0/1 missed 3"]
  })
}

test "a long stream has too many places, but a short range of it works" with scenarios {
  request = "x".repeat(999_998) + "\r\n"
  with_relay(() => {
    whole = play_requests("sweep server=off", request, request)
    expect whole.recipes() == ["uncut"] and whole.closing_lines == ["error too many places 999999"]

    transcript = play_requests("sweep server=off client=999990-2000000", request, request)
    expect transcript.recipes()
      == ["uncut", List.filled_by(10, at => "client:{999_990 + at}:20ms").join(" ")]
    expect transcript.closing_lines == ["clean", "covered client 10/10"]
  })
}

test "a bad sweep gets an error and no key" with scenarios {
  options = each("client=5-4", "batch=101", "tries=5", "client=off server=off")
  with_relay(() => {
    heard = listen_to(dial("sweep {options}"))
    expect heard.text.starts_with("error ") and heard.text.lines().size == 1
    expect heard.end is :closed
  })
}

test "a sweep ends after its first run if that fails, or has no places" with scenarios {
  with_relay(() => {
    empty = play("sweep client=10-20 server=off", _ => :pass)
    expect empty.recipes() == ["uncut"] and empty.closing_lines == ["error no places"]
    for command in ["sweep", "sweep client=10-20 server=off"] {
      transcript = play(command, _ => :fail)
      expect transcript.recipes() == ["uncut"]
      expect transcript.closing_lines == ["broken uncut"]
    }
  })
}

test "the limit of 100,000 places is on both sides together" with scenarios {
  (size, answer) = each((99_998, "run client:1:20ms"), (99_999, "error too many places 100001"))
  with_relay(() => {
    run = start_run("sweep batch=1")
    _ = send_all(run.client, run.server, "x".repeat(size))
    _ = send_all(run.server, run.client, "OK\r\n")
    put(run.control, "pass\n")
    expect read_line(run.control) == answer
  })
}

test "every cut of a recipe gets its note, however late in the stream" with scenarios {
  with_relay(() => {
    transcript = play_ends("sweep client=4990-5010 server=1-1", run => {
      run.exchange("7".repeat(5001))
      fail_if(run.recipe.contains("client:4999:") and run.recipe.contains("server:1:"))
    })

    expect transcript.closing_lines[..3] == [
      "reliable client:4999:20ms server:1:20ms",
      "note client:4999:20ms is inside a number",
      "note server:1:20ms is between ordinary bytes",
    ]
  })
}

test "a sweep stops at its third flaky recipe, or at a broken server" with scenarios {
  with_relay(() => {
    // Each plan fails once, and then passes five times before the uncut run.
    flaky = play("sweep batch=1", run => fail_if(run.number % 7 == 2))
    expect flaky.closing_lines == [
      "flaky 1/6 client:1:20ms",
      "covered client 3/9 missed 4 5 6 7 8",
      "covered server 0/3 missed 1 2 3",
    ]

    broken = play("sweep batch=1 client=off", run => fail_if(run.number > 2))
    expect broken.closing_lines == ["broken server:2:20ms", "covered server 1/3 missed 2 3"]
  })
}

test "broken may name the recipe after the one that wedged the server" with scenarios {
  with_relay(() => {
    transcript = play("sweep server=off batch=1 cut=1ms", run => fail_if(run.number > 7))
    plans = [1, 2, 3, 4, 5, 6, 7, 7, 7, 7, 7, 7].map(offset => "client:{offset}:1ms")
    expect transcript.recipes() == ["uncut"] + plans + ["uncut"]
    expect transcript.closing_lines == ["broken client:7:1ms", "covered client 6/9 missed 7 8 9"]
  })
}

test "a cut isn't made by a byte that's sent after the report" with scenarios {
  cut = each("20ms", "close")
  with_relay(() => {
    run = start_run("sweep server=off client=2-2 cut={cut}")
    _ = send_all(run.client, run.server, "abc")
    put(run.control, "pass\n")
    expect read_line(run.control) == "run client:2:{cut}"

    (client, _server) = join_run(run.key)
    put(client, if cut == "close" { "a" } else { "ab" })
    wait(1s)
    put(run.control, "pass\n")
    wait(10ms)  // The network may delay the report by a few milliseconds.
    put(client, "c")
    expect listen_to(run.control).text == "partial\ncovered client 0/1 missed 2\n"
  })
}

test "a cut that was made still counts if its sender then resets" with scenarios {
  with_relay(() => {
    transcript = play_ends("sweep server=off", run => {
      if run.number == 1 {
        run.exchange("abcd")
        return :pass
      }

      put(run.client, "ab")
      wait(1s)
      net.reset(run.client)
      :pass
    })

    expect transcript.closing_lines == ["partial", "covered client 1/3 missed 2 3"]
  })
}

test "a pause covers its place even if its receiver has hung up" with scenarios {
  with_relay(() => {
    transcript = play_ends("sweep server=off client=4-4 cut=200ms", run => {
      if run.number == 1 {
        run.exchange()
        return :pass
      }

      put(run.client, usual_request)
      var bytes = List<u8>()
      while bytes.size < 4 { expect Net.read(run.server, edit bytes, 1) is :ok(_) }
      Net.close(run.server)
      wait(400ms)
      :pass
    })

    expect transcript.recipes() == ["uncut", "client:4:200ms"]
    expect transcript.closing_lines == ["clean", "covered client 1/1"]
  })
}

test "sweeps that run at once each cover only their own places" with scenarios {
  with_relay(() => {
    lines = tasks.map(["abcd", "ab", "", "abc"], later => {
      play_requests("sweep server=off batch=2", "abcd", later).closing_lines
    })

    expect lines == [
      ["clean", "covered client 3/3"],
      ["partial", "covered client 1/3 missed 2 3"],
      ["partial", "covered client 0/3 missed 1 2 3"],
      ["partial", "covered client 2/3 missed 3"],
    ]
  })
}

type Length = Int where 0 <= it <= 7
type Tenths = Int where 0 <= it <= 4

// In a run, each side sends so many bytes at once, and the report comes so long afterward.
data Habit { client: Length, server: Length, report_after: Tenths, report: Word }
type Habits = List<Habit> where 1 <= it.size <= 4

// Follows README.md, and uses none of the relay's code. Pauses take a tenth of a second.
fn is_made(recipe: Str, side: Str, offset: Int, habit: Habit) -> Bool {
  sent = if side == "client" { habit.client } else { habit.server }
  cuts = recipe.words().filter(cut => cut.starts_with(side))
  if cuts.has("{side}:{offset}:close") { return sent >= offset }
  earlier_pauses = cuts.find("{side}:{offset}:100ms") else return false
  earlier_pauses + 1 <= habit.report_after and sent > offset
}

test "whatever the runs do, a place is covered just if one that passed made its cut in time" (
  habits: Habits,
  batch: Tenths,
  closes: Bool,
) with scenarios {
  first = Habit { client: 7, server: 4, report_after: 0, report: :pass }
  with_relay(() => {
    var passed = List<(Text, Habit)>(), has_failed = false, skips = 0
    command = "sweep repeats=2 batch={batch + 1} cut={if closes { "close" } else { "100ms" }}"
    transcript = play_ends(command, run => {
      habit = if run.number == 1 { first } else { habits[(run.number - 1) % habits.size] }
      put(run.client, "x".repeat(habit.client))
      put(run.server, "x".repeat(habit.server))
      _ = tasks.sleep(100ms * habit.report_after + 50ms)
      match habit.report {
        :pass => passed.push((run.recipe, habit))
        :fail => has_failed = true
        :skip => skips += 1
      }

      habit.report
    })

    var expected = List<Text>()
    for (side, chosen) in [("client", 6), ("server", 3)] {
      missed = List
        .filled_by(chosen, at => at + 1)
        .filter(offset => not passed.any(((recipe, habit)) => is_made(recipe, side, offset, habit)))
      var line = "covered {side} {chosen - missed.size}/{chosen}"
      if not missed.is_empty() { line.add(" missed") }
      for offset in missed.first_items(5) { line.add(" {offset}") }
      expected.push(line)
    }

    finding = transcript.closing_lines[0]
    is_whole = expected.all(line => not line.contains("missed"))
    if skips > 0 { expected.push("skipped {skips}") }
    expect transcript.closing_lines.last_items(expected.size) == expected
    expect (finding == "clean") == (not has_failed and is_whole)
    expect (finding == "partial") == (not has_failed and not is_whole)
  })
}
