// Scenes in which the client skips runs.
import net
import tasks
import server/scenarios
import ./harness {
  Transcript, Word, dial, error_reply, fail_if, join_run, listen_to, open_hunt, play, play_ends,
  put, read_line, send_all, send_command, skip_if, splits, start_run, usual_request, with_relay,
}

test "a skip is an error at the same times as any other report" with scenarios {
  command = each("hunt", "sweep", "replay client:1:20ms")
  with_relay(() => {
    (control, key) = open_hunt(command)
    _client = dial("client {key}")
    put(control, "skip\n")
    expect listen_to(control).text == "error the client and the server haven't both dialed in\n"

    run = start_run(command)
    put(run.control, "skip\nskip\n")
    expect listen_to(run.control).text == "error a report came before its run\n"

    misspelled = start_run(command)
    misspelled.exchange()
    put(misspelled.control, "skipped\n")
    expect listen_to(misspelled.control) == error_reply("expected pass, fail or skip")
  })
}

test "a skip ends its run, and resets the streams that are still open" with scenarios {
  with_relay(() => {
    run = start_run("hunt")
    put(run.control, "skip\n")
    expect listen_to(run.client, 400ms).end is :open
    expect listen_to(run.client, 200ms).end is :reset and listen_to(run.server, 1ms).end is :reset
    expect read_line(run.control) == "run uncut"
  })
}

test "a client that skips every run gets an error after ten" with scenarios {
  (command, recipe) =
    each(("hunt", "uncut"), ("sweep", "uncut"), ("replay client:1:20ms", "client:1:20ms"))
  with_relay(() => {
    transcript = play(command, _ => :skip)
    expect transcript.recipes() == List.filled(10, "{recipe}")
    expect transcript.closing_lines == ["error too many skips"]
  })
}

test "the tenth skip in a row ends a sweep with no finding, whatever its runs were for"
    with scenarios {
  // The skips start among the plans, in narrowing, or in the repeats.
  (batch, first_skip) = each((1, 2), (4, 4), (4, 7))
  with_relay(() => {
    transcript = play("sweep batch={batch}", run => {
      if run.number >= first_skip { :skip } else { fail_if(run.recipe.contains("client:5:")) }
    })

    expect transcript.recipes().size == first_skip + 9
    expect transcript.closing_lines == ["error too many skips"]
  })
}

// Skips the first nine runs of a hunt. Returns its control connection and its key, at the tenth.
fn skip_nine_runs() -> (net.Conn, Text) {
  (control, key) = send_command("hunt")
  for _ in 0..9 {
    expect read_line(control) == "run uncut"
    _ = join_run(key)
    put(control, "skip\n")
  }

  expect read_line(control) == "run uncut"
  (control, key)
}

test "the tenth skip needs a run that took place" with scenarios {
  with_relay(() => {
    (control, _) = skip_nine_runs()
    put(control, "skip\n")
    expect listen_to(control).text == "error the client and the server haven't both dialed in\n"
  })
}

test "the tenth skip leaves time for its run's last bytes" with scenarios {
  with_relay(() => {
    (control, key) = skip_nine_runs()
    (client, server) = join_run(key)
    put(control, "skip\n")
    _ = tasks.sleep(100ms)
    expect send_all(client, server, "late").text == "late"
    expect listen_to(control) == error_reply("too many skips")
  })
}

test "a skipped plan changes none of a hunt's runs" with scenarios {
  command = "hunt tries=6 stall=off close=off"
  with_relay(() => {
    plain = play(command, _ => :pass)
    expect plain.recipes().size == 7 and plain.closing_lines == ["clean"]
    transcript = play(command, run => skip_if(run.number == 3))
    expect transcript.recipes() == plain.recipes()
    expect transcript.closing_lines == ["clean", "skipped 1"]
  })
}

test "a hunt whose plans were all skipped is partial, and one pass makes it clean" with scenarios {
  passing = each(2..=10)
  with_relay(() => {
    expect play("hunt tries=9", run => skip_if(run.number > 1)).closing_lines
      == ["partial", "skipped 9"]
    with_a_pass = play("hunt tries=9", run => skip_if(run.number > 1 and run.number != passing))
    expect with_a_pass.closing_lines == ["clean", "skipped 8"]
  })
}

test "a hunt finds its bug past a skipped plan, or a skip while narrowing" with scenarios {
  first_reports = each<List<Word>>([:pass, :skip], [:pass, :fail, :skip])
  with_relay(() => {
    transcript = play("hunt stall=off close=off", run => {
      first_reports.get(run.number - 1) else fail_if(run.recipe.contains("client:6:"))
    })

    expect transcript.closing_lines
      == ["reliable client:6:20ms", "note client:6:20ms is inside a number", "skipped 1"]
  })
}

// The first run has a request of its own, and is skipped. The others pass.
fn play_after_skip(command: Str, first_request: Str) -> Transcript {
  play_ends(command, run => {
    run.exchange(if run.number == 1 { first_request } else { usual_request })
    skip_if(run.number == 1)
  })
}

test "a sweep's places come from the uncut run that passes" with scenarios {
  with_relay(() => {
    transcript = play_after_skip("sweep server=off batch=1", "GET 1\r\n")
    expect transcript.recipes() == ["uncut", "uncut"] + List.filled_by(9, at => splits([at + 1]))
    expect transcript.closing_lines == ["clean", "covered client 9/9", "skipped 1"]
  })
}

test "a hunt's places come from the uncut run that passes" with scenarios {
  first_request = each("", "7".repeat(2000))
  with_relay(() => {
    plain = play("hunt tries=6", _ => :pass)
    transcript = play_after_skip("hunt tries=6", first_request)
    expect transcript.recipes() == ["uncut"] + plain.recipes()
    expect transcript.closing_lines == ["clean", "skipped 1"]
  })
}

test "a first run that's skipped twice and then fails is broken" with scenarios {
  command = each("hunt", "sweep")
  with_relay(() => {
    transcript = play(command, run => if run.number < 3 { :skip } else { :fail })
    expect transcript.recipes() == ["uncut", "uncut", "uncut"]
    expect transcript.closing_lines == ["broken uncut", "skipped 2"]
  })
}

test "a pass starts the count of skips in a row again" with scenarios {
  with_relay(() => {
    transcript =
      play("hunt split=1ms stall=off close=off", run => skip_if(run.number is 2..=10 | 12..=20))
    expect transcript.closing_lines == ["clean", "skipped 18"]
  })
}

test "a fail starts that count again too, and a replay makes each skipped run again"
    with scenarios {
  with_relay(() => {
    transcript = play("replay repeats=2 client:6:20ms", run => {
      if run.number % 10 == 0 { fail_if(run.recipe != "uncut") } else { :skip }
    })

    expect transcript.recipes() == List.filled(20, splits([6])) + List.filled(10, "uncut")
    expect transcript.closing_lines == ["reliable client:6:20ms", "skipped 27"]
  })
}

test "a skipped run covers none of its places" with scenarios {
  with_relay(() => {
    transcript = play("sweep batch=4", run => skip_if(run.number == 3))
    expect transcript.recipes().size == 4
    expect transcript.closing_lines
      == ["partial", "covered client 6/9 missed 2 5 8", "covered server 2/3 missed 2", "skipped 1"]
  })
}

test "an error isn't followed by a count of skips" with scenarios {
  with_relay(() => {
    expect play("sweep client=10-20 server=off", run => skip_if(run.number == 1)).closing_lines
      == ["error no places"]

    run = start_run("hunt")
    run.exchange()
    put(run.control, "skip\n")
    expect read_line(run.control) == "run uncut"
    _ends = join_run(run.key)
    put(run.control, "maybe\n")
    expect listen_to(run.control) == error_reply("expected pass, fail or skip")
  })
}

test "hunts that run at once each count only their own skips" with scenarios {
  with_relay(() => {
    lines = tasks.map([9, 0, 10, 4], skips => {
      play("hunt tries=3", run => skip_if(run.number <= skips)).closing_lines
    })

    expect lines
      == [["clean", "skipped 9"], ["clean"], ["error too many skips"], ["clean", "skipped 4"]]
  })
}
