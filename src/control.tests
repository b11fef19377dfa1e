// Scenes that play whole hunts, and hold what the relay says against what the client saw and said.
import net
import tasks
import server/scenarios { wait }
import ./harness {
  Heard, Report, Run, Transcript, Word, dial, error_reply, fail_if, listen_to, play_ends, put,
  read_line, silence, start_run, with_relay,
}
import ./survey { Survey }

// Both ends send at once, read to the end, and hang up.
fn trade(run: Run, request: Str, response: Str) {
  put(run.client, request)
  put(run.server, response)
  Net.shutdown(run.client)
  Net.shutdown(run.server)
  expect request.starts_with(listen_to(run.server).text)
  expect response.starts_with(listen_to(run.client).text)
  Net.close(run.client)
  Net.close(run.server)
}

// Follows README.md's table of findings, and uses none of the relay's code.
fn audit(transcript: Transcript, repeats: Int) {
  words = transcript.reports.map(report => report.word.name).join(" ")
  ten_skips = List.filled(10, "skip").join(" ")
  if words.bytes.find_bytes(ten_skips) is some(at) {
    expect words[at..] == ten_skips and transcript.closing_lines == ["error too many skips"]
    return
  }

  skips = transcript.reports.count(report => report.word is :skip)
  expect transcript.closing_lines.filter(line => line.starts_with("skipped")).size == min(skips, 1)
  if skips > 0 { expect transcript.closing_lines.last() == "skipped {skips}" }

  reports = transcript.reports.filter(report => report.word is not :skip)
  (kind, rest) = transcript.closing_lines[0].cut(' ')
  match kind {
    "reliable" => {
      recipe = rest else panic("a recipe follows")
      failures = List.filled(repeats, Report { recipe, word: :fail })
      expect reports.last_items(repeats + 1) == failures + [Report { recipe: "uncut", word: :pass }]
      expect recipe != "uncut" and not reports.has(Report { recipe, word: :pass })
    }
    "flaky" => {
      (score, recipe) = (rest else panic("a score follows")).cut(' ')
      runs = reports.filter(report => report.recipe == recipe)
      failures = runs.count(report => report.word is :fail)
      expect score == "{failures}/{runs.size}" and 0 < failures < runs.size
    }
    "broken" => expect reports.last() == Report { recipe: "uncut", word: :fail }
    else => {
      // Every cut of these sweeps is made, so only a skipped one can be missed.
      is_missing = transcript.closing_lines.any(line => line.contains("missed"))
      is_untried = reports.all(report => report.recipe == "uncut")
      expect kind == if skips > 0 and (is_missing or is_untried) { "partial" } else { "clean" }
      expect reports.all(report => report.word is :pass)
    }
  }
}

// How the uncut runs go.
type Health = sound | dead | dies_after_first_run

test "whatever the client reports, the finding is true of it" with scenarios {
  command =
    each("hunt tries=3 repeats=3", "sweep batch=2 repeats=3", "replay repeats=3 server:1:close")
  health = each(Health.all)
  with_relay(() => {
    // Each bit says whether a run with cuts fails, and they start again after five runs.
    for pattern in 0..32 {
      transcript = play_ends(command, run => {
        trade(run, "12\n", "ok")
        if run.recipe != "uncut" {
          return fail_if(((pattern >> ((run.number - 1) % 5)) & 1) == 1)
        }

        fail_if(health is :dead or (health is :dies_after_first_run and run.number > 1))
      })

      audit(transcript, 3)
    }
  })
}

// The client skips so many runs, and then judges one.
data Stretch { skips: Skips, has_failed: Bool }
type Skips = Int where 0 <= it <= 11
type Stretches = List<Stretch> where 1 <= it.size <= 6
type Kind = hunt | short_hunt | sweep | replay

test "whichever runs are skipped, the finding is true of the rest" (
  kind: Kind,
  stretches: Stretches,
  is_uncut_sound: Bool,
) with scenarios {
  command = match kind {
    :hunt => "hunt tries=12 repeats=2"
    :short_hunt => "hunt tries=2 repeats=2"
    :sweep => "sweep batch=2 repeats=2"
    :replay => "replay repeats=2 server:1:close"
  }

  words = stretches.flat_map(stretch => {
    List.filled(stretch.skips, Word.skip) + [if stretch.has_failed { Word.fail } else { Word.pass }]
  })

  with_relay(() => {
    transcript = play_ends(command, run => {
      trade(run, "GET 12\n", "ok")
      word = words[(run.number - 1) % words.size]
      if word is :fail and run.recipe == "uncut" and is_uncut_sound { :pass } else { word }
    })

    audit(transcript, 2)
  })
}

test "a hunt repeats a recipe as often as it was asked to" with scenarios {
  (option, repeats) = each(("repeats=2", 2), ("", 5), ("repeats=100", 100))
  with_relay(() => {
    transcript = play_ends("hunt split=off stall=off {option}", run => {
      trade(run, "hi", "")
      fail_if(run.recipe != "uncut")
    })

    expect transcript.closing_lines[0].starts_with("reliable ")
    audit(transcript, repeats)

    // The others are the two uncut runs, and the one that found the recipe.
    expect transcript.reports.size == repeats + 3
  })
}

test "a hunt's seed chooses its sample of places, and its plans" with scenarios {
  seed = each(0, 1, 77)
  request = "7".repeat(2000)  // This has more places than a survey keeps.
  var client = Survey(:client, :sample(seed)), server = Survey(:server, :sample(seed))
  client.observe(request)
  server.observe("ok")
  plans = planner.make_plans(Menu { tries: 6, seed }, client.found().spots + server.found().spots)
  with_relay(() => {
    transcript = play_ends("hunt tries=6 seed={seed}", run => {
      trade(run, request, "ok")
      :pass
    })

    expect transcript.recipes()[1..] == plans.map(tried => tried.recipe())
  })
}

test "a note describes its own sender's place" with scenarios {
  (cut, place) = each(("client:1:20ms", "inside a number"), ("server:1:20ms", "at a line ending"))
  with_relay(() => {
    transcript = play_ends("hunt", run => {
      trade(run, "12", "a\n")
      fail_if(run.recipe.contains(cut))
    })

    expect transcript.closing_lines == ["reliable {cut}", "note {cut} is {place}"]
  })
}

test "the hour for a report comes on top of the pauses in both directions" with scenarios {
  with_relay(() => {
    run = start_run("replay client:0:600000ms client:1:300000ms server:0:600000ms")
    wait(84m)
    expect listen_to(run.control, 1s) == silence
    wait(2m)
    expect listen_to(run.control, 1s).end is not :open
  })
}

test "a report that's sent twice doesn't count for the next run" with scenarios {
  with_relay(() => {
    run = start_run("replay repeats=2 client:1:20ms")
    (client, server) = (dial("client {run.key}"), dial("server {run.key}"))
    wait(1s)
    put(run.control, "fail\nfail\n")
    expect listen_to(run.control) == error_reply("a report came before its run")
    expect listen_to(client) == error_reply("a run is under way")
    expect listen_to(server) == Heard { text: "", end: :closed }
  })
}

test "nothing that's sent ahead of a run is taken for its report" with scenarios {
  command = each("hunt stall=off split=off repeats=2", "replay repeats=2 server:1:close")
  proper_runs = each(0, 1)
  extra = each("pass\n", "fail\n", "skip\n", "fa")
  delay = each(0ms, 1ms, 450ms)  // The streams stay open, so the next run is half a second away.
  with_relay(() => {
    run = start_run(command)
    var callers = List<net.Conn>()
    for done in 0..=proper_runs {
      callers.append([dial("client {run.key}"), dial("server {run.key}")])
      wait(1s)
      put(run.control, "pass\n")
      if done < proper_runs { expect read_line(run.control).starts_with("run ") }
    }

    _ = tasks.sleep(delay)
    put(run.control, extra)
    expect listen_to(run.control) == error_reply("a report came before its run")
  })
}
