// Scenes about when a report counts, and how long the relay waits for one.
import net
import tasks
import server/scenarios { wait }
import ./harness {
  Heard, dial, error_reply, join_run, listen_to, open_hunt, play, put, read_line, silence,
  start_run, with_relay,
}

test "a report needs a run that took place" with scenarios {
  with_relay(() => {
    (control, key) = open_hunt("hunt")
    alone = dial("client {key}")
    expect listen_to(alone, 1s) == silence
    put(control, "fail\n")
    expect listen_to(control, 1s) == error_reply("the client and the server haven't both dialed in")

    run = start_run("hunt")
    put(run.control, "maybe\n")
    expect listen_to(run.control, 1s) == error_reply("expected pass, fail or skip")
  })
}

test "a report only counts in its own hunt" with scenarios {
  with_relay(() => {
    (other, other_key) = open_hunt("hunt")
    expect play("hunt", _ => :fail).closing_lines == ["broken uncut"]
    expect listen_to(other, 1s) == silence
    _ends = join_run(other_key)
    put(other, "pass\n")
    expect listen_to(other, 1s).text.starts_with("run ")
  })
}

test "a report that's sent twice doesn't count for the next run" with scenarios {
  with_relay(() => {
    run = start_run("replay repeats=2 client:1:20ms")
    (client, server) = (dial("client {run.key}"), dial("server {run.key}"))
    wait(1s)
    put(run.control, "fail\nfail\n")
    expect listen_to(run.control) == error_reply("a report came before its run")
    expect listen_to(client) == error_reply("a run is under way")
    expect listen_to(server) == Heard { text: "", end: :closed }
  })
}

test "nothing that's sent ahead of a run is taken for its report" with scenarios {
  command = each("hunt stall=off split=off repeats=2", "replay repeats=2 server:1:close")
  proper_runs = each(0, 1)
  extra = each("pass\n", "fail\n", "skip\n", "fa")
  delay = each(0ms, 1ms, 450ms)  // The streams stay open, so the next run is half a second away.
  with_relay(() => {
    run = start_run(command)
    var ends = List<(net.Conn, net.Conn)>()
    for _ in 0..proper_runs {
      put(run.control, "pass\n")
      expect read_line(run.control).starts_with("run ")
      ends.push(join_run(run.key))
    }

    next_server = dial("server {run.key}")
    wait(1s)
    put(run.control, "pass\n")
    _ = tasks.sleep(delay)
    put(run.control, extra)
    expect listen_to(run.control) == error_reply("a report came before its run")
    expect listen_to(next_server) == Heard { text: "", end: :closed }
  })
}

test "a client that never reports loses its hunt after an hour" with scenarios {
  with_relay(() => {
    run = start_run("hunt")
    wait(59m)
    put(run.client, "still here")
    expect listen_to(run.client, 1s) == silence and listen_to(run.server, 1s).text == "still here"
    wait(2m)
    expect listen_to(run.control, 1s).end is not :open
    expect listen_to(run.client, 1s).end is :reset and listen_to(run.server, 1s).end is :reset
  })
}

test "the hour for a report comes on top of the pauses in both directions" with scenarios {
  with_relay(() => {
    run = start_run("replay client:0:600000ms client:1:300000ms server:0:600000ms")
    wait(84m)
    expect listen_to(run.control, 1s) == silence
    wait(2m)
    expect listen_to(run.control, 1s).end is not :open
  })
}
