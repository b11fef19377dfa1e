// Scenes about how a run's streams end.
import net
import tasks
import server/scenarios { kill, send_sigterm, wait }
import ./plan { Side }
import ./harness { Heard, Run, listen_to, put, read_line, start_run, with_relay }

type Stop = report | bad_report | hang_up | shutdown | crash

fn stop_by(run: Run, stop: Stop) {
  match stop {
    :report => put(run.control, "fail\n")
    :bad_report => put(run.control, "maybe\n")
    :hang_up => Net.shutdown(run.control)
    :shutdown => send_sigterm()
    :crash => kill()
  }
}

test "a stream that's stopped with bytes still held is reset" with scenarios {
  side = each(Side.all)
  stop = each(Stop.all)
  is_half_closed = each(false, true)
  with_relay(() => {
    run = start_run("replay {side.name}:2:60000ms")
    (sender, receiver) = run.direction(side)
    put(sender, "abcdef")
    if is_half_closed { Net.shutdown(receiver) }
    expect listen_to(receiver, 1s) == Heard { text: "ab", end: :open }

    (heard, _) = tasks.all(() => listen_to(receiver), () => stop_by(run, stop))
    expect heard == Heard { text: "", end: :reset }
  })
}

test "a stream that ended before the stop stays whole" with scenarios {
  side = each(Side.all)
  stop = each(Stop.report, :bad_report, :hang_up, :shutdown)
  with_relay(() => {
    run = start_run("hunt")
    (sender, receiver) = run.direction(side)
    put(sender, "abcdef")
    Net.shutdown(sender)
    wait(1s)
    stop_by(run, stop)
    wait(5s)
    expect listen_to(receiver) == Heard { text: "abcdef", end: :closed }
    expect listen_to(sender) == Heard { text: "", end: :reset }
  })
}

test "a stream that's stopped while its receiver isn't reading is reset" with scenarios {
  // Some of these fill the receiver's buffer exactly, so that the next write sends nothing.
  first_size = each(1, 65_535, 65_536)
  with_relay(() => {
    run = start_run("hunt")
    for size in [first_size, 65_536] {
      put(run.client, "x".repeat(size))
      wait(1s)
    }

    stop_by(run, :report)
    wait(5s)
    expect listen_to(run.server).end is :reset
  })
}

test "bytes get half a second after a report to arrive" with scenarios {
  with_relay(() => {
    for (pause, expected) in [
      (480, Heard { text: "abcdef", end: :closed }),
      (520, Heard { text: "ab", end: :reset }),
    ] {
      run = start_run("replay client:2:{pause}ms")
      put(run.client, "abcdef")
      Net.shutdown(run.client)
      stop_by(run, :report)
      expect listen_to(run.server) == expected
    }
  })
}

test "the next run doesn't wait out the half second if both streams have ended" with scenarios {
  with_relay(() => {
    run = start_run("replay client:2:1ms")
    Net.shutdown(run.client)
    Net.shutdown(run.server)
    stop_by(run, :report)
    expect listen_to(run.control, 50ms).text == "run client:2:1ms\n"
  })
}

// Where a direction of six bytes is closed. 7 is past its end, and so leaves it open.
fn close_offset() -> Int { each(0, 3, 6, 7) }

test "each direction works up to its own close, whatever the other has done" with scenarios {
  first = each(Side.all)
  second: Side = if first is :client { :server } else { :client }
  (first_close, second_close) = (close_offset(), close_offset())
  with_relay(() => {
    run = start_run("replay {first.name}:{first_close}:close {second.name}:{second_close}:close")
    for (side, text, offset) in [(first, "abcdef", first_close), (second, "uvwxyz", second_close)] {
      (sender, receiver) = run.direction(side)
      put(sender, text)
      expect listen_to(receiver, 1s)
        == Heard { text: text.first_bytes(offset), end: if offset <= 6 { :closed } else { :open } }
    }
  })
}

test "a half-closed run stays open for as long as its hunt does" with scenarios {
  is_planned = each(false, true)
  with_relay(() => {
    run = start_run("replay client:{if is_planned { 2 } else { 9 }}:close")
    put(run.client, "ab")
    if not is_planned { Net.shutdown(run.client) }
    expect listen_to(run.server) == Heard { text: "ab", end: :closed }
    wait(59m)
    put(run.server, "late")
    expect listen_to(run.client) == Heard { text: "late", end: :open }
  })
}

test "a reset is passed on as a reset, and the hunt goes on" with scenarios {
  side = each(Side.all)
  with_relay(() => {
    run = start_run("replay {side.name}:9:1ms")
    (sender, receiver) = run.direction(side)
    net.reset(sender)
    expect listen_to(receiver) == Heard { text: "", end: :reset }
    stop_by(run, :report)
    expect read_line(run.control) == "run {side.name}:9:1ms"
  })
}

test "an answer waits for a client that's still sending into its closed direction" with scenarios {
  with_relay(() => {
    run = start_run("replay client:2:close")
    put(run.client, "abc")
    expect listen_to(run.server) == Heard { text: "ab", end: :closed }
    put(run.server, "too short")
    Net.shutdown(run.server)
    wait(3s)
    put(run.client, "def")
    wait(1s)
    expect listen_to(run.client) == Heard { text: "too short", end: :closed }
  })
}

test "a client that goes on sending to a server that has gone soon gets an error" with scenarios {
  with_relay(() => {
    run = start_run("replay server:2:close")
    Net.close(run.server)
    var seconds = 0
    while seconds < 60 and Net.write(run.client, "more") is :sent {
      wait(1s)
      seconds += 1
    }

    expect seconds < 15
  })
}
