// Scenes that play whole hunts, and hold what the relay says against what the client saw and said.
import server/scenarios
import ./harness {
  Heard, Report, Run, Transcript, Word, fail_if, listen_to, play, play_ends, put, send_all, splits,
  start_run, with_relay,
}
import ./planner { Menu }
import ./survey { Survey }

test "a hunt finds the one cut that breaks a character" with scenarios {
  with_relay(() => {
    // The server takes the first piece that it gets for the whole request.
    transcript = play_ends("hunt split=400ms", run => {
      put(run.client, "café 12\r\n")
      fail_if(listen_to(run.server, 100ms).text.contains("\u{fffd}"))
    })

    expect transcript.closing_lines
      == ["reliable client:4:400ms", "note client:4:400ms is inside a multibyte character"]
  })
}

test "a hunt that finds nothing is clean" with scenarios {
  with_relay(() => {
    transcript = play_ends("hunt tries=6", run => {
      _ = send_all(run.client, run.server, "hi\n")
      :pass
    })

    expect transcript.closing_lines == ["clean"]
  })
}

test "a hunt with nowhere to cut is clean" with scenarios {
  with_relay(() => {
    run = start_run("hunt stall=off close=off")
    _ = send_all(run.client, run.server, "?")
    _ = send_all(run.server, run.client, "!")
    put(run.control, "pass\n")
    expect listen_to(run.control) == Heard { text: "clean\n", end: :closed }
  })
}

test "a replay repeats its recipe, and then tries an uncut run" with scenarios {
  with_relay(() => {
    transcript = play("replay repeats=2 client:1:20ms", run => fail_if(run.number < 3))
    expect transcript.recipes() == ["client:1:20ms", "client:1:20ms", "uncut"]
    expect transcript.closing_lines == ["reliable client:1:20ms"]
  })
}

test "a hunt makes exactly these runs to find a close" with scenarios {
  with_relay(() => {
    command = "hunt tries=4 stall=off repeats=2 seed=2"
    transcript = play(command, run => fail_if(run.recipe.contains("close")))
    expect transcript.recipes() == [
      "uncut",
      "client:8:20ms server:2:20ms",
      "client:6:20ms client:7:20ms client:9:20ms server:3:20ms",
      "server:0:close",
      "server:0:close",
      "server:0:close",
      "uncut",
    ]
    expect transcript.closing_lines
      == ["reliable server:0:close", "note server:0:close is at an end of the stream"]
  })
}

test "a sweep makes exactly these runs to get past a stray failure" with scenarios {
  with_relay(() => {
    command = "sweep client=5-8 server=off batch=2 repeats=2"
    transcript = play(command, run => fail_if(run.number == 2 or run.recipe.contains("client:6:")))
    stray: List<Text> = [splits([5, 7]), splits([7]), splits([5]), splits([5, 7]), splits([5, 7])]
    steady: List<Text> = [splits([6, 8]), splits([8]), splits([6]), splits([6]), splits([6])]
    expect transcript.recipes() == ["uncut"] + stray + ["uncut"] + steady + ["uncut"]
    expect transcript.closing_lines == [
      "reliable client:6:20ms",
      "note client:6:20ms is inside a number",
      "covered client 3/4 missed 6",
    ]
  })
}

test "a replay makes exactly these runs to find a recipe flaky" with scenarios {
  with_relay(() => {
    transcript = play("replay repeats=3 client:6:20ms", run => fail_if(run.number == 2))
    expect transcript.recipes() == List.filled(3, splits([6])) + ["uncut"]
    expect transcript.closing_lines == ["flaky 1/3 client:6:20ms"]
  })
}

// Both ends send at once, read to the end, and hang up.
fn trade(run: Run, request: Str, response: Str) {
  put(run.client, request)
  put(run.server, response)
  Net.shutdown(run.client)
  Net.shutdown(run.server)
  expect request.starts_with(listen_to(run.server).text)
  expect response.starts_with(listen_to(run.client).text)
  Net.close(run.client)
  Net.close(run.server)
}

// Follows README.md's table of findings, and uses none of the relay's code.
fn audit(transcript: Transcript, repeats: Int) {
  words = transcript.reports.map(report => report.word.name).join(" ")
  ten_skips = List.filled(10, "skip").join(" ")
  if words.bytes.find_bytes(ten_skips) is some(at) {
    expect words[at..] == ten_skips and transcript.closing_lines == ["error too many skips"]
    return
  }

  skips = transcript.reports.count(report => report.word is :skip)
  expect transcript.closing_lines.filter(line => line.starts_with("skipped")).size == min(skips, 1)
  if skips > 0 { expect transcript.closing_lines.last() == "skipped {skips}" }

  reports = transcript.reports.filter(report => report.word is not :skip)
  (kind, rest) = transcript.closing_lines[0].cut(' ')
  match kind {
    "reliable" => {
      recipe = rest else panic("a recipe follows")
      failures = List.filled(repeats, Report { recipe, word: :fail })
      expect reports.last_items(repeats + 1) == failures + [Report { recipe: "uncut", word: :pass }]
      expect recipe != "uncut" and not reports.has(Report { recipe, word: :pass })
    }
    "flaky" => {
      (score, recipe) = (rest else panic("a score follows")).cut(' ')
      runs = reports.filter(report => report.recipe == recipe)
      failures = runs.count(report => report.word is :fail)
      expect score == "{failures}/{runs.size}" and 0 < failures < runs.size
    }
    "broken" => expect reports.last() == Report { recipe: "uncut", word: :fail }
    else => {
      // Every cut of these sweeps is made, so only a skipped one can be missed.
      is_missing = transcript.closing_lines.any(line => line.contains("missed"))
      is_untried = reports.all(report => report.recipe == "uncut")
      expect kind == if skips > 0 and (is_missing or is_untried) { "partial" } else { "clean" }
      expect reports.all(report => report.word is :pass)
    }
  }
}

// How the uncut runs go.
type Health = sound | dead | dies_after_first_run

test "whatever the client reports, the finding is true of it" with scenarios {
  command =
    each("hunt tries=3 repeats=3", "sweep batch=2 repeats=3", "replay repeats=3 server:1:close")
  health = each(Health.all)
  with_relay(() => {
    // Each bit says whether a run with cuts fails, and they start again after five runs.
    for pattern in 0..32 {
      transcript = play_ends(command, run => {
        trade(run, "12\n", "ok")
        if run.recipe != "uncut" {
          return fail_if(((pattern >> ((run.number - 1) % 5)) & 1) == 1)
        }

        fail_if(health is :dead or (health is :dies_after_first_run and run.number > 1))
      })

      audit(transcript, 3)
    }
  })
}

// The client skips so many runs, and then judges one.
data Stretch { skips: Skips, has_failed: Bool }
type Skips = Int where 0 <= it <= 11
type Stretches = List<Stretch> where 1 <= it.size <= 6
type Kind = hunt | short_hunt | sweep | replay

test "whichever runs are skipped, the finding is true of the rest" (
  kind: Kind,
  stretches: Stretches,
  is_uncut_sound: Bool,
) with scenarios {
  command = match kind {
    :hunt => "hunt tries=12 repeats=2"
    :short_hunt => "hunt tries=2 repeats=2"
    :sweep => "sweep batch=2 repeats=2"
    :replay => "replay repeats=2 server:1:close"
  }

  words = stretches.flat_map(stretch => {
    List.filled(stretch.skips, Word.skip) + [if stretch.has_failed { Word.fail } else { Word.pass }]
  })

  with_relay(() => {
    transcript = play_ends(command, run => {
      trade(run, "GET 12\n", "ok")
      word = words[(run.number - 1) % words.size]
      if word is :fail and run.recipe == "uncut" and is_uncut_sound { :pass } else { word }
    })

    audit(transcript, 2)
  })
}

test "a hunt repeats a recipe as often as it was asked to" with scenarios {
  (option, repeats) = each(("repeats=2", 2), ("", 5), ("repeats=100", 100))
  with_relay(() => {
    transcript = play_ends("hunt split=off stall=off {option}", run => {
      trade(run, "hi", "")
      fail_if(run.recipe != "uncut")
    })

    expect transcript.closing_lines[0].starts_with("reliable ")
    audit(transcript, repeats)

    // The others are the two uncut runs, and the one that found the recipe.
    expect transcript.reports.size == repeats + 3
  })
}

test "a hunt's seed chooses its sample of places, and its plans" with scenarios {
  seed = each(0, 1, 77)
  request = "7".repeat(2000)  // This has more places than a survey keeps.
  var client = Survey(:client, :sample(seed)), server = Survey(:server, :sample(seed))
  client.observe(request)
  server.observe("ok")
  plans = planner.make_plans(Menu { tries: 6, seed }, client.found().places + server.found().places)
  with_relay(() => {
    transcript = play_ends("hunt tries=6 seed={seed}", run => {
      trade(run, request, "ok")
      :pass
    })

    expect transcript.recipes()[1..] == plans.map(tried => tried.recipe())
  })
}

test "a note describes its own sender's place" with scenarios {
  (cut, place) = each(("client:1:20ms", "inside a number"), ("server:1:20ms", "at a line ending"))
  with_relay(() => {
    transcript = play_ends("hunt", run => {
      trade(run, "12", "a\n")
      fail_if(run.recipe.contains(cut))
    })

    expect transcript.closing_lines == ["reliable {cut}", "note {cut} is {place}"]
  })
}
