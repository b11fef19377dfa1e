// Serves a hunt's control connection: it announces each run, and reads the client's report of it.
import server/listener
import ./command { Job }
import ./journal { Verdict }
import ./lobby { Host, Order }
import ./plan { Plan, uncut }
import ./planner { Menu }
import ./search { Finding, Repeats }
import ./survey { Spot }

const max_report_size = 64
const max_report_wait = 1h

// A report can overtake the run's last bytes, so those get this long to arrive.
const grace = 500ms

// The client broke the protocol, which ends its hunt.
type Misstep = not_a_report | too_early

pub fn serve(edit connection: listener.Connection, job: Job) {
  host = lobby.open_hunt()
  connection.send("key {host.key}\n")
  match job {
    :hunt(menu, repeats) => hunt(edit connection, host, menu, repeats)
    :replay(recipe, repeats) => replay(edit connection, host, recipe, repeats)
  } catch Misstep(misstep) {
    connection.send(match misstep {
      :not_a_report => "error expected pass or fail\n"
      :too_early => "error the client and the server haven't both dialed in\n"
    })
  }
}

fn hunt(edit connection: listener.Connection, host: Host, menu: Menu, repeats: Repeats) {
  var log = journal.new()
  verdict =
    log.run(uncut(), plan => run(edit connection, host, Order { plan, survey_seed: menu.seed }))
  if verdict is :failed { return send_finding(edit connection, :broken(uncut()), []) }

  spots = host.spots()
  plans = planner.make_plans(menu, spots)
  finding =
    search.explore(edit log, plans, repeats, plan => run(edit connection, host, Order { plan }))
  send_finding(edit connection, finding, spots)
}

fn replay(edit connection: listener.Connection, host: Host, recipe: Plan, repeats: Repeats) {
  var log = journal.new()
  finding =
    search.confirm(edit log, recipe, repeats, plan => run(edit connection, host, Order { plan }))
  send_finding(edit connection, finding, [])
}

// A reliable recipe is followed by a note on each cut that's at one of `spots`.
fn send_finding(edit connection: listener.Connection, finding: Finding, spots: [Spot]) {
  connection.send("{finding.line()}\n")
  :reliable(recipe) = finding else return
  for cut in recipe.cuts {
    if spots.first_where(spot => spot.sender == cut.sender and spot.offset == cut.offset)
        is some(spot) {
      connection.send("note {cut.recipe()} is {spot.kind.description}\n")
    }
  }
}

fn run(edit connection: listener.Connection, host: Host, order: Order) -> Verdict {
  host.announce_run(order)
  connection.send("run {order.plan.recipe()}\n")
  connection.idle_timeout = max_report_wait + order.plan.total_pause()
  connection.mark_idle()
  verdict: Verdict = match connection.read_line(max_report_size).utf8_lossy() {
    "pass" => :passed
    "fail" => :failed
    else => fail Misstep.not_a_report
  }

  // A run that never took place says nothing about its plan.
  if not host.has_run_started() { fail Misstep.too_early }
  host.end_run(grace)
  verdict
}
