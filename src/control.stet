// Serves a hunt's control connection: it announces each run, and reads the client's report of it.
import server/listener
import ./lobby { Host }
import ./plan { Plan }

const max_report_size = 64
const max_report_wait = 1h

// A report can overtake the run's last bytes, so those get this long to arrive.
const grace = 500ms

type Verdict = passed | failed

// The client broke the protocol, which ends its hunt.
type Misstep = not_a_report | too_early

pub fn serve(edit connection: listener.Connection, plan: Plan) {
  host = lobby.open_hunt()
  connection.send("key {host.key}\n")
  verdict = run(edit connection, host, plan) catch Misstep(misstep) {
    return connection.send(match misstep {
      :not_a_report => "error expected pass or fail\n"
      :too_early => "error the client and the server haven't both dialed in\n"
    })
  }

  connection.send(if verdict is :passed { "clean\n" } else { "broken {plan.recipe()}\n" })
}

fn run(edit connection: listener.Connection, host: Host, plan: Plan) -> Verdict {
  host.announce_run(plan)
  connection.send("run {plan.recipe()}\n")
  connection.idle_timeout = max_report_wait + plan.total_pause()
  connection.mark_idle()
  verdict: Verdict = match connection.read_line(max_report_size).utf8_lossy() {
    "pass" => :passed
    "fail" => :failed
    else => fail Misstep.not_a_report
  }

  // A run that never took place says nothing about its plan.
  if not host.has_run_started() { fail Misstep.too_early }
  host.end_run(grace)
  verdict
}
