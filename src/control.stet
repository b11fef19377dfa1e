// Serves a hunt's control connection: it announces each run, and reads the client's report of it.
// A sweep and a replay are served in the same way.
import net
import server/listener
import ./arrival
import ./command { Job }
import ./findings { Finding, is_true_of }
import ./host { Host }
import ./hunt_state { Order }
import ./journal { Entry, Journal, Verdict }
import ./plan { Action, Cut, Plan, uncut }
import ./planner { Menu }
import ./search { Fault, Repeats }
import ./survey { Aim, Found, Place }
import ./sweep { Coverage, Ledger, Sweep }

const max_report_size = 64
const max_report_wait = 1h

// So many skips in a row mean that the test rig is down.
const skips_to_give_up = 10

// A report can overtake the run's last bytes, so those get this long to arrive.
const grace = 500ms

// The client broke the protocol, kept skipping, or asked for a sweep that can't be made. That ends
// its hunt.
type Misstep =
  | not_a_report
  | unasked
  | too_early
  | too_many_skips
  | no_places
  | too_many_places(count: Int)

// A hunt as its client sees it. `runs` has each plan that it was told of and didn't skip, with its
// verdict.
type Session {
  host: Host,
  runs: ProofOnly<List<Entry>> = proof_only([]),
  skips: Int = 0,
  skips_in_a_row: Int = 0,
  last_report_at: MonotonicTime? = none,
  ledger: Ledger? = none,  // Only a sweep has one.
}

spec fn was_cut(ledger: Ledger?, place: Place, action: Action) -> Bool {
  ledger is some(kept) and kept.cuts.has(Cut { sender: place.sender, offset: place.offset, action })
}

pub fn serve(edit connection: listener.Connection, job: Job) {
  // The client gets the job that it asked for, and a finding from nothing else.
  claim before Session.hunt(_, _, menu, repeats) { job == :hunt(menu, repeats) }
  claim before Session.sweep(_, _, sweep, repeats) { job == :sweep(sweep, repeats) }
  claim before Session.replay(_, _, recipe, repeats) { job == :replay(recipe, repeats) }
  claim never uses Session.send_finding except [Session.hunt, Session.sweep, Session.replay]
  claim never uses Host.found except [Session.find_places]
  claim never uses Ledger.add except [Session.try_plan]

  var session = Session { host: host.open_hunt() }
  connection.send("key {session.host.key}\n")
  match job {
    :hunt(menu, repeats) => session.hunt(edit connection, menu, repeats)
    :sweep(sweep, repeats) => session.sweep(edit connection, sweep, repeats)
    :replay(recipe, repeats) => session.replay(edit connection, recipe, repeats)
  } catch Misstep(misstep) {
    return connection.send(match misstep {
      :not_a_report => "error expected pass, fail or skip\n"
      :unasked => "error a report came before its run\n"
      :too_early => "error the client and the server haven't both dialed in\n"
      :too_many_skips => "error too many skips\n"
      :no_places => "error no places\n"
      :too_many_places(count) => "error too many places {count}\n"
    })
  }

  if session.skips > 0 { connection.send("skipped {session.skips}\n") }
}

fn Session.hunt(edit self, edit connection: listener.Connection, menu: Menu, repeats: Repeats) {
  proved require @runs.is_empty()
  claim never uses network except [Session.run, Session.send_finding]

  // The finding is true of what the client saw and said, for the repeats that it asked for.
  claim before Session.send_finding(session, _, finding, _) {
    is_true_of(finding, session.runs, repeats)
  }

  claim before planner.make_plans(used, _) { used == menu }

  // If there were plans to try, it's only clean if a run with a cut passed. It's only partial if
  // there were, and none of them was judged.
  claim before Session.send_finding(session, _, finding, _) {
    if finding is :clean | :partial {
      any planner.make_plans(_, _) returned plans {
        if finding is :clean {
          plans.is_empty()
            or any entry in session.runs { entry.verdict is :passed and not entry.plan.is_uncut() }
        } else {
          not plans.is_empty() and every entry in session.runs { not plans.has(entry.plan) }
        }
      }
    }
  }

  var log = journal.new()
  found = @find_places(edit connection, edit log, :sample(menu.seed)) else return
  plans = planner.make_plans(menu, found.places)
  finding: Finding = match @explore(edit connection, edit log, plans, repeats) {
    some(fault) => :fault(fault)
    none if plans.is_empty() or plans.any(plan => log.count(plan, :passed) > 0) => :clean
    none => :partial
  }

  @send_finding(edit connection, finding, found.places)
}

fn Session.sweep(edit self, edit connection: listener.Connection, sweep: Sweep, repeats: Repeats) {
  proved require @runs.is_empty()
  claim never uses network except [
    Session.find_places,
    Session.try_plan,
    Session.send_finding,
    Session.send_coverage,
  ]

  // The finding is true of what the client saw and said, for the repeats that it asked for.
  claim before Session.send_finding(session, _, finding, _) {
    is_true_of(finding, session.runs, repeats)
  }

  // It's only clean if no place was left out, and each was cut in a run that passed. If all were,
  // it isn't partial.
  claim before Session.send_finding(session, _, finding, places) {
    if finding is :clean | :partial {
      any Host.found(_) returned found { found.places == places and found.omitted == 0 }
        and not places.is_empty()
        and (finding is :clean)
          == every place in places { was_cut(session.ledger, place, sweep.action) }
    }
  }

  // A side's line counts all its places, and misses just those that no run which passed has cut.
  claim before Session.send_coverage(session, _, coverage) {
    any Host.found(_) returned found {
      coverage.chosen == found.places.count(place => place.sender == coverage.side)
        and every place in found.places {
          coverage.missed.has(place)
            == (place.sender == coverage.side and not was_cut(session.ledger, place, sweep.action))
        }
    }
  }

  // The plans are tried with a new ledger.
  claim before Session.explore(session, _, _, _, _) {
    session.ledger is some(kept) and kept.cuts.is_empty()
  }

  var log = journal.new()
  found = @find_places(edit connection, edit log, :chosen(sweep.choice)) else return
  if found.count() == 0 { fail Misstep.no_places }
  if found.count() > survey.max_chosen { fail Misstep.too_many_places(found.count()) }

  places = found.places
  @ledger = Ledger()
  outcome = @explore(edit connection, edit log, sweep.make_plans(places), repeats)
  ledger = @ledger else panic("a sweep keeps its ledger")
  finding: Finding = match outcome {
    some(fault) => :fault(fault)
    none if places.all(place => sweep.is_covered(place, ledger)) => :clean
    none => :partial
  }

  @send_finding(edit connection, finding, places)
  for side in sweep.choice.sides() {
    @send_coverage(edit connection, sweep.coverage(side, places, ledger))
  }
}

// Makes the uncut run that opens a hunt or a sweep. If that fails, it sends the finding, and
// returns none.
fn Session.find_places(
  edit self,
  edit connection: listener.Connection,
  edit log: Journal,
  aim: Aim,
) -> Found? {
  // The places never come from a run that was skipped.
  claim before Host.found(_) { last Session.run(_, _, _) returned some(:passed) }

  // It makes no cut, so it covers no place, and can't find a job clean or partial.
  claim never uses network except [Session.run, Session.send_finding]
  claim before Session.send_finding(_, _, finding, _) { finding is :fault(:broken(_)) }
  claim before Session.run(_, _, order) { order.plan.cuts.is_empty() }

  verdict = log.run_until_judged(uncut(), plan => @run(edit connection, Order { plan, aim }))
  if verdict is :passed { return @host.found() }
  @send_finding(edit connection, :fault(:broken(uncut())), [])
  none
}

fn Session.explore(
  edit self,
  edit connection: listener.Connection,
  edit log: Journal,
  plans: [Plan],
  repeats: Repeats,
) -> Fault? {
  proved require log.entries == @runs and search.all_passed(log.entries)
  claim if succeeds { log.entries == @runs }
  claim if succeeds { search.shows(log.entries, result, repeats) }

  search.explore(edit log, plans, repeats, plan => {
    invariant log.entries == @runs

    @try_plan(edit connection, plan)
  })
}

// Makes a run, and enters its cuts in the ledger if there is one.
fn Session.try_plan(edit self, edit connection: listener.Connection, plan: Plan) -> Verdict? {
  claim if succeeds and result is some(verdict) { @runs == old @runs + [Entry { plan, verdict }] }
  claim if succeeds and result is none { @runs == old @runs }
  claim never uses network except [Session.run]

  // The cuts that the run made go in the ledger just if it passed.
  claim if succeeds { Session.run.calls.size == 1 and Session.run returned result }
  claim if succeeds {
    (Ledger.add called) == (result is some(:passed) and old @ledger is not none)
  }

  claim before Ledger.add(_, made) { Host.cuts_made_by returned made }

  verdict = @run(edit connection, Order { plan })
  if verdict is some(:passed) and edit @ledger is some(ledger) {
    ledger.add(@host.cuts_made_by(@last_report_at else panic("the run has had its report")))
  }

  verdict
}

fn Session.replay(edit self, edit connection: listener.Connection, recipe: Plan, repeats: Repeats) {
  proved require @runs.is_empty()
  claim never uses network except [Session.run, Session.send_finding]

  // The finding is true of what the client saw and said, for the repeats that it asked for.
  claim before Session.send_finding(session, _, finding, _) {
    is_true_of(finding, session.runs, repeats)
  }

  var log = journal.new()
  fault = search.confirm(edit log, recipe, repeats, plan => {
    invariant log.entries == @runs

    @run(edit connection, Order { plan })
  })

  prove log.entries == @runs
  @send_finding(edit connection, if fault is some(found) { :fault(found) } else { :clean }, [])
}

// A reliable recipe is followed by a note on each cut that's at one of `places`.
fn Session.send_finding(
  self,
  edit connection: listener.Connection,
  finding: Finding,
  places: [Place],
) {
  claim before listener.Connection.send(_, line) {
    listener.Connection.send called or line == "{finding.line()}\n"
  }

  connection.send("{finding.line()}\n")
  :fault(:reliable(recipe)) = finding else return
  for cut in recipe.cuts {
    if places.first_where(place => place.sender == cut.sender and place.offset == cut.offset)
        is some(place) {
      connection.send("note {cut.recipe()} is {place.kind.description}\n")
    }
  }
}

fn Session.send_coverage(self, edit connection: listener.Connection, coverage: Coverage) {
  connection.send("{coverage.line()}\n")
}

// Returns none if the client skips the run.
fn Session.run(edit self, edit connection: listener.Connection, order: Order) -> Verdict? {
  claim if succeeds and result is some(verdict) {
    @runs == old @runs + [Entry { plan: order.plan, verdict }]
  }

  claim if succeeds and result is none { @runs == old @runs }

  // The guests are given the plan that the client is told of, once.
  claim before Host.announce_run(_, announced) { announced == order }
  claim before listener.Connection.send(_, line) { line == "run {order.plan.recipe()}\n" }
  claim if succeeds {
    Host.announce_run.calls.size == 1 and listener.Connection.send.calls.size == 1
  }

  // The verdict is the client's next line, and the run did take place.
  claim if succeeds {
    listener.Connection.read_line.calls.size == 1
      and any listener.Connection.read_line(_, _) returned line {
        line.utf8_lossy() == match result {
          some(:passed) => "pass"
          some(:failed) => "fail"
          none => "skip"
        }
      }
  }

  claim if succeeds { Host.has_run_started returned true }

  // Each skip is counted, and any other report starts the row again.
  claim if succeeds {
    if result is none {
      @skips == old @skips + 1 and @skips_in_a_row == old @skips_in_a_row + 1
    } else {
      @skips == old @skips and @skips_in_a_row == 0
    }
  }

  // The relay gives up at the tenth skip in a row, and at no other report.
  claim if succeeds { @skips_in_a_row < 10 }
  claim if fails Misstep.too_many_skips {
    old @skips_in_a_row >= 9
      and any listener.Connection.read_line(_, _) returned line { line.utf8_lossy() == "skip" }
  }

  @announce(edit connection, order)
  report = read_report(edit connection, order.plan)
  @last_report_at = Clock.monotonic()

  // A run that never took place says nothing about its plan.
  if not @host.has_run_started() { fail Misstep.too_early }
  @host.end_run(grace)
  @record(order.plan, report)
  report
}

fn Session.announce(self, edit connection: listener.Connection, order: Order) {
  // A client that dialed during the last run has to be refused before this one is announced.
  arrival.catch_up()
  if has_unread_input(edit connection) { fail Misstep.unasked }
  @host.announce_run(order)
  connection.send("run {order.plan.recipe()}\n")
}

fn read_report(edit connection: listener.Connection, plan: Plan) -> Verdict? {
  connection.idle_timeout = max_report_wait + plan.total_pause()
  connection.mark_idle()
  match connection.read_line(max_report_size).utf8_lossy() {
    "pass" => :passed
    "fail" => :failed
    "skip" => none
    else => fail Misstep.not_a_report
  }
}

fn Session.record(edit self, plan: Plan, report: Verdict?) {
  if report is some(verdict) {
    @runs = proof_only(@runs + [Entry { plan, verdict }])
    @skips_in_a_row = 0
    return
  }

  @skips += 1
  @skips_in_a_row += 1
  if @skips_in_a_row >= skips_to_give_up { fail Misstep.too_many_skips }
}

// Doesn't wait. It fails if the client has hung up.
fn has_unread_input(edit connection: listener.Connection) -> Bool {
  if Net.peek(connection.socket) is not :quiet { _ = connection.peek(1) }
  connection.buffered_size() > 0
}
