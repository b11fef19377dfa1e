// Serves a hunt's control connection: it announces each run, and reads the client's report of it.
import server/listener
import ./command { Job }
import ./journal { Verdict }
import ./lobby { Host }
import ./plan { Plan, uncut }
import ./search { Finding }

const max_report_size = 64
const max_report_wait = 1h

// A report can overtake the run's last bytes, so those get this long to arrive.
const grace = 500ms

// The client broke the protocol, which ends its hunt.
type Misstep = not_a_report | too_early

pub fn serve(edit connection: listener.Connection, job: Job) {
  host = lobby.open_hunt()
  connection.send("key {host.key}\n")
  finding = do_job(edit connection, host, job) catch Misstep(misstep) {
    return connection.send(match misstep {
      :not_a_report => "error expected pass or fail\n"
      :too_early => "error the client and the server haven't both dialed in\n"
    })
  }

  connection.send("{finding.line()}\n")
}

fn do_job(edit connection: listener.Connection, host: Host, job: Job) -> Finding {
  var log = journal.new()
  match job {
    :hunt => if run(edit connection, host, uncut()) is :passed { :clean } else { :broken(uncut()) }
    :replay(recipe, repeats) =>
      search.confirm(edit log, recipe, repeats, plan => run(edit connection, host, plan))
  }
}

fn run(edit connection: listener.Connection, host: Host, plan: Plan) -> Verdict {
  host.announce_run(plan)
  connection.send("run {plan.recipe()}\n")
  connection.idle_timeout = max_report_wait + plan.total_pause()
  connection.mark_idle()
  verdict: Verdict = match connection.read_line(max_report_size).utf8_lossy() {
    "pass" => :passed
    "fail" => :failed
    else => fail Misstep.not_a_report
  }

  // A run that never took place says nothing about its plan.
  if not host.has_run_started() { fail Misstep.too_early }
  host.end_run(grace)
  verdict
}
