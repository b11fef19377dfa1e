// One hunt's state: who's waiting, and how far its run has got. Nothing here waits or uses a port.
//
// The control connection announces one run at a time, and the run starts when a test client and a
// test server are both there.
import ./plan { Cut, Plan, Side }
import ./pump { MadeCut }
import ./survey { Aim, Found, Survey }
import ./waitlist { Caller, Standing, Waiter, Waitlists }

// A server may wait for the next run while the last one goes on.
pub type Hunt { waiting: Waitlists = Waitlists(), stage: Stage = :between_runs }
  // No client waits from the start of one run until the next is announced, so none is carried over.
  claim if @stage is :started(_) { @waiting.on(:client).is_empty() }

type Stage = between_runs | announced(Order) | started(Run)

// A run with an `aim` also looks for places to cut.
pub data Order { plan: Plan, aim: Aim? = none }

// What was learned by carrying a direction: where it could be cut, and where it was.
pub data Results { found: Found = Found {}, made: List<MadeCut> = [] }

fn Results.add(edit self, other: Results) {
  @found.places.extend(other.found.places)
  @found.omitted += other.found.omitted
  @made.extend(other.made)
}

pub fn Results.cuts_made_by(self, time: MonotonicTime) -> List<Cut> {
  claim every cut: Cut {
    result.has(cut) == any made in @made { made.cut == cut and made.time <= time }
  }

  @made.filter(made => made.time <= time).map(made => made.cut)
}

type Run {
  order: Order,
  client: Caller,
  server: Caller,
  sending: List<Int>,             // the callers whose direction hasn't ended
  results: Results = Results {},  // of the directions that have ended
  is_stopped: Bool = false,
  passed_over: List<Waiter> = [],  // the clients that were waiting behind this one
}

pub type Refusal = no_such_hunt | already_waiting | run_under_way

// A guest is released once its run has no more need of it, or its run or hunt is over.
pub type Status = waiting(Standing) | passed_over | in_run(Assignment) | released

// What a guest's task needs to carry its direction.
pub data Assignment { receiver: Caller, plan: Plan, survey: Survey? }

fn Run.caller_on(self, side: Side) -> Caller {
  if side is :client { @client } else { @server }
}

fn Run.assignment(self, sender: Side) -> Assignment {
  receiver = @caller_on(sender.other())
  Assignment { receiver, plan: @order.plan, survey: @order.aim.map(aim => Survey(sender, aim)) }
}

// A sender that's cut off doesn't know it, and may send more at any time. If its socket had been
// closed by then, the system would reset it, and it would lose what it had yet to read.
fn Run.needs(self, side: Side) -> Bool {
  not @is_stopped and (not @sending.is_empty() or @order.plan.closes(side))
}

pub fn Hunt.new() -> Hunt { Hunt {} }

fn Hunt.start_if_ready(edit self) {
  // A run starts as soon as it's announced and both callers are ready. It takes them off their
  // waitlists, so that neither can be in a second run.
  claim if old @stage is :announced(order) and (old @waiting).is_paired() {
    @stage is :started(run)
      and run.order == order
      and run.client == (old @waiting).on(:client)[0].caller
      and run.server == (old @waiting).on(:server)[0].caller
      and made_cuts(self).is_empty()
      and is_sending(self, run.client.id)
      and is_sending(self, run.server.id)
      and run.passed_over == (old @waiting).on(:client)[1..]
      and @waiting.on(:server) == (old @waiting).on(:server)[1..]
  } else {
    identical(self, old self)
  }

  if @stage is :announced(order) and @waiting.is_paired() {
    (client, server) = (@waiting.take_first(:client), @waiting.take_first(:server))
    passed_over = @waiting.take_all(:client)
    @stage = :started(Run { order, client, server, sending: [client.id, server.id], passed_over })
  }
}

pub fn Hunt.announce(edit self, order: Order) {
  @stage = :announced(order)
  @start_if_ready()
}

pub fn Hunt.join(edit self, side: Side, caller: Caller) {
  // A client is refused just while a run is under way, and a server never is.
  claim fails == (side is :client and old @stage is :started(_))
  claim if fails { identical(self, old self) }

  // A run that's under way never gains a newcomer, and none starts until everyone has looked again.
  claim if succeeds {
    identical(@stage, old @stage) and @waiting.round > old @waiting.round
  }

  // The newcomer goes to the back of its own side's waitlist, and displaces nobody.
  claim every listed: Side {
    newcomer = Waiter { caller, joined: @waiting.round }
    if succeeds {
      @waiting.on(listed)
        == (old @waiting).on(listed) + if listed == side { [newcomer] } else { [] }
    }
  }

  if side is :client and @stage is :started(_) { fail Refusal.run_under_way }
  @waiting.add(side, caller)
}

// Records what a waiting caller's task has seen.
pub fn Hunt.note(edit self, id: Int, change: fn(edit Waiter)) {
  @waiting.update(id, change)
  @start_if_ready()
}

// The caller's direction is still being carried.
spec fn is_sending(hunt: Hunt, id: Int) -> Bool {
  hunt.stage is :started(run) and not run.is_stopped and run.sending.has(id)
}

spec fn is_in_run(hunt: Hunt, id: Int) -> Bool {
  hunt.stage is :started(run) and (id == run.client.id or id == run.server.id)
}

// One caller's end leaves every other direction going, between the same two callers.
spec fn spares_others(before: Hunt, after: Hunt, id: Int) -> Bool {
  every other: Int {
    (other == id or is_sending(after, other) == is_sending(before, other))
      and is_in_run(after, other) == is_in_run(before, other)
  }
}

spec fn made_cuts(hunt: Hunt) -> [MadeCut] {
  if hunt.stage is :started(run) { run.results.made } else { [] }
}

pub fn Hunt.finish_sending(edit self, id: Int, results: Results) {
  claim spares_others(old self, self, id) and not is_sending(self, id)

  // A run only hears of cuts from its own senders.
  claim if old @stage is :started(run) and run.sending.has(id) {
    made_cuts(self) == made_cuts(old self) + results.made
  } else {
    made_cuts(self) == made_cuts(old self)
  }

  if edit @stage is :started(run) and run.sending.has(id) {
    run.sending.retain(sender => sender != id)
    run.results.add(results)
  }
}

pub fn Hunt.leave(edit self, id: Int) {
  claim spares_others(old self, self, id) and @waiting.round > old @waiting.round

  // It's taken off its waitlist, and nobody else is.
  claim every side: Side {
    @waiting.on(side) == (old @waiting).on(side).filter(waiter => waiter.caller.id != id)
  }

  @waiting.remove(id)
  @finish_sending(id, Results {})
}

pub fn Hunt.stop_run(edit self) {
  if edit @stage is :started(run) { run.is_stopped = true }
}

pub fn Hunt.has_run_started(self) -> Bool { @stage is :started(_) }

pub fn Hunt.results(self) -> read Results {
  :started(run) = @stage else panic("a run has taken place")
  run.results
}

pub fn Hunt.is_quiet(self) -> Bool { @stage is :started(run) and run.sending.is_empty() }

pub fn Hunt.status(self, id: Int) -> Status {
  // Neither end of a run is let go while either direction is being carried.
  claim every sender: Int {
    if is_in_run(self, id) and is_sending(self, sender) { result is not :released }
  }

  // Nor is a sender that the plan cuts off, until the run is stopped.
  claim if @stage is :started(run) and not run.is_stopped {
    every cut in run.order.plan.cuts {
      sender = if cut.sender is :client { run.client } else { run.server }
      if cut.action is :close and sender.id == id { result is not :released }
    }
  }

  // A caller is only ever told to send to the other end of its own run, by that run's plan.
  claim if result is :in_run(assignment) {
    @stage is :started(run)
      and assignment.plan == run.order.plan
      and ((id == run.client.id and assignment.receiver == run.server)
        or (id == run.server.id and assignment.receiver == run.client))
  }

  if @waiting.standing_of(id) is some(standing) { return :waiting(standing) }
  :started(run) = @stage else return :released
  if run.passed_over.any(waiter => waiter.caller.id == id) { return :passed_over }
  for side in Side.all {
    if run.caller_on(side).id == id and run.needs(side) { return :in_run(run.assignment(side)) }
  }

  :released
}
