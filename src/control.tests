// Scenes that play whole hunts, and hold what the relay says against what the client saw and said.
import net
import tasks
import server/scenarios { wait }
import ./harness { Heard, Word, dial, listen_to, put, read_line, start_run, with_relay }
import ./survey { Survey }

data Report { recipe: Text, word: Word }

// `closing_lines` are the finding and all that follows it.
data Transcript { reports: List<Report>, closing_lines: List<Text> }

fn exchange(key: Str, request: Str, response: Str) {
  client = dial("client {key}")
  server = dial("server {key}")
  expect read_line(client) == "go" and read_line(server) == "go"
  put(client, request)
  put(server, response)
  Net.shutdown(client)
  Net.shutdown(server)
  expect request.starts_with(listen_to(server).text)
  expect response.starts_with(listen_to(client).text)
}

// `report` is given each run's number, from 0, and its recipe.
fn play_with_skips(
  command: Str,
  request: Str,
  response: Str,
  report: fn(Int, Str) -> Word,
) -> Transcript {
  control = dial(command)
  key: Text = read_line(control).trim_prefix("key ")
  var reports = List<Report>()
  loop {
    line = read_line(control)
    recipe = line.strip_prefix("run ") else return Transcript {
      reports,
      closing_lines: "{line}\n{listen_to(control).text}".lines().map(part => "{part}"),
    }

    exchange(key, request, response)
    word = report(reports.size, recipe)
    reports.push(Report { recipe, word })
    put(control, "{word.name}\n")
  }
}

fn play(command: Str, request: Str, response: Str, is_failure: fn(Int, Str) -> Bool) -> Transcript {
  play_with_skips(command, request, response, (run, recipe) => {
    if is_failure(run, recipe) { :fail } else { :pass }
  })
}

// Follows README.md's table of findings, and uses none of the relay's code.
fn audit(transcript: Transcript, repeats: Int) {
  words = transcript.reports.map(report => report.word.name).join(" ")
  ten_skips = List.filled(10, "skip").join(" ")
  if words.bytes.find_bytes(ten_skips) is some(at) {
    expect words[at..] == ten_skips and transcript.closing_lines == ["error too many skips"]
    return
  }

  skips = transcript.reports.count(report => report.word is :skip)
  expect transcript.closing_lines.filter(line => line.starts_with("skipped")).size == min(skips, 1)
  if skips > 0 { expect transcript.closing_lines.last() == "skipped {skips}" }

  reports = transcript.reports.filter(report => report.word is not :skip)
  (kind, rest) = transcript.closing_lines[0].cut(' ')
  match kind {
    "reliable" => {
      recipe = rest else panic("a recipe follows")
      failures = List.filled(repeats, Report { recipe, word: :fail })
      expect reports.last_items(repeats + 1) == failures + [Report { recipe: "uncut", word: :pass }]
      expect recipe != "uncut" and not reports.has(Report { recipe, word: :pass })
    }
    "flaky" => {
      (score, recipe) = (rest else panic("a score follows")).cut(' ')
      runs = reports.filter(report => report.recipe == recipe)
      failures = runs.count(report => report.word is :fail)
      expect score == "{failures}/{runs.size}" and 0 < failures < runs.size
    }
    "broken" => expect reports.last() == Report { recipe: "uncut", word: :fail }
    else => {
      // Every cut of these sweeps is made, so only a skipped one can be missed.
      is_missing = transcript.closing_lines.any(line => line.contains("missed"))
      is_untried = reports.all(report => report.recipe == "uncut")
      expect kind == if skips > 0 and (is_missing or is_untried) { "partial" } else { "clean" }
      expect reports.all(report => report.word is :pass)
    }
  }
}

// How the uncut runs go.
type Health = sound | dead | dies_after_first_run

test "whatever the client reports, the finding is true of it" with scenarios {
  command =
    each("hunt tries=3 repeats=3", "sweep batch=2 repeats=3", "replay repeats=3 server:1:close")
  health = each(Health.all)
  with_relay(() => {
    // Each bit says whether a run with cuts fails, and they start again after five runs.
    for pattern in 0..32 {
      transcript = play(command, "12\n", "ok", (run, recipe) => {
        if recipe != "uncut" { return ((pattern >> (run % 5)) & 1) == 1 }
        health is :dead or (health is :dies_after_first_run and run > 0)
      })

      audit(transcript, 3)
    }
  })
}

// The client skips so many runs, and then judges one.
data Stretch { skips: Skips, has_failed: Bool }
type Skips = Int where 0 <= it <= 11
type Stretches = List<Stretch> where 1 <= it.size <= 6
type Kind = hunt | short_hunt | sweep | replay

test "whichever runs are skipped, the finding is true of the rest" (
  kind: Kind,
  stretches: Stretches,
  is_uncut_sound: Bool,
) with scenarios {
  command = match kind {
    :hunt => "hunt tries=12 repeats=2"
    :short_hunt => "hunt tries=2 repeats=2"
    :sweep => "sweep batch=2 repeats=2"
    :replay => "replay repeats=2 server:1:close"
  }

  words = stretches.flat_map(stretch => {
    List.filled(stretch.skips, Word.skip) + [if stretch.has_failed { Word.fail } else { Word.pass }]
  })

  with_relay(() => {
    transcript = play_with_skips(command, "GET 12\n", "ok", (run, recipe) => {
      word = words[run % words.size]
      if word is :fail and recipe == "uncut" and is_uncut_sound { :pass } else { word }
    })

    audit(transcript, 2)
  })
}

test "a hunt repeats a recipe as often as it was asked to" with scenarios {
  (option, repeats) = each(("repeats=2", 2), ("", 5), ("repeats=100", 100))
  with_relay(() => {
    transcript =
      play("hunt split=off stall=off {option}", "hi", "", (_, recipe) => recipe != "uncut")
    expect transcript.closing_lines[0].starts_with("reliable ")
    audit(transcript, repeats)

    // The others are the two uncut runs, and the one that found the recipe.
    expect transcript.reports.size == repeats + 3
  })
}

test "a hunt's seed chooses its sample of places, and its plans" with scenarios {
  seed = each(0, 1, 77)
  request = "7".repeat(2000)  // This has more places than a survey keeps.
  var client = Survey(:client, :sample(seed)), server = Survey(:server, :sample(seed))
  client.observe(request)
  server.observe("ok")
  plans = planner.make_plans(Menu { tries: 6, seed }, client.found().spots + server.found().spots)
  with_relay(() => {
    transcript = play("hunt tries=6 seed={seed}", request, "ok", (_, _) => false)
    expect transcript.reports[1..].map(report => report.recipe)
      == plans.map(tried => tried.recipe())
  })
}

test "a note describes its own sender's place" with scenarios {
  (cut, place) = each(("client:1:20ms", "inside a number"), ("server:1:20ms", "at a line ending"))
  with_relay(() => {
    transcript = play("hunt", "12", "a\n", (_, recipe) => recipe.contains(cut))
    expect transcript.closing_lines == ["reliable {cut}", "note {cut} is {place}"]
  })
}

test "the hour for a report comes on top of the pauses in both directions" with scenarios {
  with_relay(() => {
    run = start_run("replay client:0:600000ms client:1:300000ms server:0:600000ms")
    wait(84m)
    expect listen_to(run.control, 1s) == Heard { text: "", end: :open }
    wait(2m)
    expect listen_to(run.control, 1s).end is not :open
  })
}

test "a report that's sent twice doesn't count for the next run" with scenarios {
  with_relay(() => {
    run = start_run("replay repeats=2 client:1:20ms")
    (client, server) = (dial("client {run.key}"), dial("server {run.key}"))
    wait(1s)
    put(run.control, "fail\nfail\n")
    expect listen_to(run.control)
      == Heard { text: "error a report came before its run\n", end: :closed }
    expect listen_to(client) == Heard { text: "error a run is under way\n", end: :closed }
    expect listen_to(server) == Heard { text: "", end: :closed }
  })
}

test "nothing that's sent ahead of a run is taken for its report" with scenarios {
  command = each("hunt stall=off split=off repeats=2", "replay repeats=2 server:1:close")
  proper_runs = each(0, 1)
  extra = each("pass\n", "fail\n", "skip\n", "fa")
  delay = each(0ms, 1ms, 450ms)  // The streams stay open, so the next run is half a second away.
  with_relay(() => {
    run = start_run(command)
    var callers = List<net.Conn>()
    for done in 0..=proper_runs {
      callers.append([dial("client {run.key}"), dial("server {run.key}")])
      wait(1s)
      put(run.control, "pass\n")
      if done < proper_runs { expect read_line(run.control).starts_with("run ") }
    }

    _ = tasks.sleep(delay)
    put(run.control, extra)
    expect listen_to(run.control)
      == Heard { text: "error a report came before its run\n", end: :closed }
  })
}
