// The state that connections share: the open hunts, and who has dialed in to each.
//
// A hunt's control connection holds a Host, and announces one run at a time. A test client and a
// test server each hold a Guest, and the run starts when both are there.
import codec
import shared_state { SharedState, Table, Tx, Visitor }
import tasks
import ./waitlist { Caller, Presence, Standing, Waiter, Waitlists }
import ./plan { Cut, Plan, Side }
import ./pump { MadeCut }
import ./survey { Aim, Found, Survey }

const hunt_changed = tasks.Notify.new()

// How many connections Linux queues for a listener, by default.
const max_queued = 4096

pub shared port Hunts = SharedState<Lobby>

// Each row belongs to a connection, so the listener's limit on those bounds the tables.
pub type Lobby {
  hunts: Table<Text, Hunt> = Table(),
  // The callers whose incoming stream has begun and hasn't ended. That may outlast their hunt.
  receiving: Table<Int, ()> = Table(),
  connections: Int = 0,  // how many have been accepted
}

// A server may wait for the next run while the last one goes on.
type Hunt { waiting: Waitlists = Waitlists(), stage: Stage = :between_runs }
  // No client waits from the start of one run until the next is announced, so none is carried over.
  claim if @stage is :started(_) { @waiting.on(:client).is_empty() }

type Stage = between_runs | announced(Order) | started(Run)

// A run with an `aim` also looks for places to cut.
pub data Order { plan: Plan, aim: Aim? = none }

// What was learned by carrying a direction: where it could be cut, and where it was.
pub data Results { found: Found = Found {}, made: List<MadeCut> = [] }

fn Results.add(edit self, other: Results) {
  @found.places.extend(other.found.places)
  @found.omitted += other.found.omitted
  @made.extend(other.made)
}

fn Results.cuts_made_by(self, time: MonotonicTime) -> List<Cut> {
  claim every cut: Cut {
    result.has(cut) == any made in @made { made.cut == cut and made.time <= time }
  }

  @made.filter(made => made.time <= time).map(made => made.cut)
}

type Run {
  order: Order,
  client: Caller,
  server: Caller,
  sending: List<Int>,             // the callers whose direction hasn't ended
  results: Results = Results {},  // of the directions that have ended
  is_stopped: Bool = false,
  passed_over: List<Waiter> = [],  // the clients that were waiting behind this one
}

pub type Refusal = no_such_hunt | already_waiting | run_under_way

// A guest is released once its run has no more need of it, or its run or hunt is over.
pub type Status = waiting(Standing) | passed_over | in_run(Assignment) | released

// What a guest's task needs to carry its direction.
pub data Assignment { receiver: Caller, plan: Plan, survey: Survey? }

fn Lobby.visit_tables(edit self, edit visitor: Visitor) {
  @hunts.visit(edit visitor)
  @receiving.visit(edit visitor)
}

pub fn new() -> SharedState<Lobby> { shared_state.new(Lobby {}, Lobby.visit_tables) }

fn Run.caller_on(self, side: Side) -> Caller {
  if side is :client { @client } else { @server }
}

fn Run.assignment(self, sender: Side) -> Assignment {
  receiver = @caller_on(sender.other())
  Assignment { receiver, plan: @order.plan, survey: @order.aim.map(aim => Survey(sender, aim)) }
}

// A sender that's cut off doesn't know it, and may send more at any time. If its socket had been
// closed by then, the system would reset it, and it would lose what it had yet to read.
fn Run.needs(self, side: Side) -> Bool {
  not @is_stopped and (not @sending.is_empty() or @order.plan.closes(side))
}

fn Hunt.start_if_ready(edit self) {
  // A run starts as soon as it's announced and both callers are ready. It takes them off their
  // waitlists, so that neither can be in a second run.
  claim if old @stage is :announced(order) and (old @waiting).is_paired() {
    @stage is :started(run)
      and run.order == order
      and run.client == (old @waiting).on(:client)[0].caller
      and run.server == (old @waiting).on(:server)[0].caller
      and made_cuts(self).is_empty()
      and is_sending(self, run.client.id)
      and is_sending(self, run.server.id)
      and run.passed_over == (old @waiting).on(:client)[1..]
      and @waiting.on(:server) == (old @waiting).on(:server)[1..]
  } else {
    identical(self, old self)
  }

  if @stage is :announced(order) and @waiting.is_paired() {
    (client, server) = (@waiting.take_first(:client), @waiting.take_first(:server))
    passed_over = @waiting.take_all(:client)
    @stage = :started(Run { order, client, server, sending: [client.id, server.id], passed_over })
  }
}

fn Hunt.announce(edit self, order: Order) {
  @stage = :announced(order)
  @start_if_ready()
}

fn Hunt.join(edit self, side: Side, caller: Caller) {
  // A client is refused just while a run is under way, and a server never is.
  claim fails == (side is :client and old @stage is :started(_))
  claim if fails { identical(self, old self) }

  // A run that's under way never gains a newcomer, and none starts until everyone has looked again.
  claim if succeeds {
    identical(@stage, old @stage) and @waiting.round > old @waiting.round
  }

  // The newcomer goes to the back of its own side's waitlist, and displaces nobody.
  claim every listed: Side {
    newcomer = Waiter { caller, joined: @waiting.round }
    if succeeds {
      @waiting.on(listed)
        == (old @waiting).on(listed) + if listed == side { [newcomer] } else { [] }
    }
  }

  if side is :client and @stage is :started(_) { fail Refusal.run_under_way }
  @waiting.add(side, caller)
}

// Records what a waiting caller's task has seen.
fn Hunt.note(edit self, id: Int, change: fn(edit Waiter)) {
  @waiting.update(id, change)
  @start_if_ready()
}

// The caller's direction is still being carried.
spec fn is_sending(hunt: Hunt, id: Int) -> Bool {
  hunt.stage is :started(run) and not run.is_stopped and run.sending.has(id)
}

spec fn is_in_run(hunt: Hunt, id: Int) -> Bool {
  hunt.stage is :started(run) and (id == run.client.id or id == run.server.id)
}

// One caller's end leaves every other direction going, between the same two callers.
spec fn spares_others(before: Hunt, after: Hunt, id: Int) -> Bool {
  every other: Int {
    (other == id or is_sending(after, other) == is_sending(before, other))
      and is_in_run(after, other) == is_in_run(before, other)
  }
}

spec fn made_cuts(hunt: Hunt) -> [MadeCut] {
  if hunt.stage is :started(run) { run.results.made } else { [] }
}

fn Hunt.finish_sending(edit self, id: Int, results: Results) {
  claim spares_others(old self, self, id) and not is_sending(self, id)

  // A run only hears of cuts from its own senders.
  claim if old @stage is :started(run) and run.sending.has(id) {
    made_cuts(self) == made_cuts(old self) + results.made
  } else {
    made_cuts(self) == made_cuts(old self)
  }

  if edit @stage is :started(run) and run.sending.has(id) {
    run.sending.retain(sender => sender != id)
    run.results.add(results)
  }
}

fn Hunt.leave(edit self, id: Int) {
  claim spares_others(old self, self, id) and @waiting.round > old @waiting.round

  // It's taken off its waitlist, and nobody else is.
  claim every side: Side {
    @waiting.on(side) == (old @waiting).on(side).filter(waiter => waiter.caller.id != id)
  }

  @waiting.remove(id)
  @finish_sending(id, Results {})
}

fn Hunt.stop_run(edit self) {
  if edit @stage is :started(run) { run.is_stopped = true }
}

fn Hunt.results(self) -> read Results {
  :started(run) = @stage else panic("a run has taken place")
  run.results
}

fn Hunt.is_quiet(self) -> Bool { @stage is :started(run) and run.sending.is_empty() }

fn Hunt.status(self, id: Int) -> Status {
  // Neither end of a run is let go while either direction is being carried.
  claim every sender: Int {
    if is_in_run(self, id) and is_sending(self, sender) { result is not :released }
  }

  // Nor is a sender that the plan cuts off, until the run is stopped.
  claim if @stage is :started(run) and not run.is_stopped {
    every cut in run.order.plan.cuts {
      sender = if cut.sender is :client { run.client } else { run.server }
      if cut.action is :close and sender.id == id { result is not :released }
    }
  }

  // A caller is only ever told to send to the other end of its own run, by that run's plan.
  claim if result is :in_run(assignment) {
    @stage is :started(run)
      and assignment.plan == run.order.plan
      and ((id == run.client.id and assignment.receiver == run.server)
        or (id == run.server.id and assignment.receiver == run.client))
  }

  if @waiting.standing_of(id) is some(standing) { return :waiting(standing) }
  :started(run) = @stage else return :released
  if run.passed_over.any(waiter => waiter.caller.id == id) { return :passed_over }
  for side in Side.all {
    if run.caller_on(side).id == id and run.needs(side) { return :in_run(run.assignment(side)) }
  }

  :released
}

fn changes_to(key: Str) -> tasks.Notify { hunt_changed.derive_from_text(key) }

spec fn spares_other_hunts(before: Lobby, after: Lobby, key: Str) -> Bool {
  every other: Text {
    other == key or identical(after.hunts.get(other), before.hunts.get(other))
  }
}

fn Lobby.admit(edit self, key: Str, side: Side, caller: Caller) {
  claim spares_other_hunts(old self, self, key)

  // Without a hunt's exact key, a caller gets the same refusal whatever hunts there are.
  claim (fails :no_such_hunt) == not (old @hunts).has(key)

  edit hunt = @hunts.get_to_edit(key) else fail Refusal.no_such_hunt
  hunt.join(side, caller)
}

// Does nothing if the hunt is over.
fn Lobby.update(edit self, edit tx: Tx, key: Str, change: fn(edit Hunt)) {
  claim spares_other_hunts(old self, self, key)

  edit hunt = @hunts.get_to_edit(key) else return
  change(edit hunt)
  tx.wake_all(changes_to(key))
}

// Returns the id of a connection that has just been accepted.
pub fn count_connection() -> Int {
  shared_state.change(Hunts, (lobby, _) => {
    lobby.connections += 1
    lobby.connections
  })
}

// Lets each task whose input has arrived run, and returns false if this one is canceled. A sleep of
// 0s won't do, since it doesn't make the runtime look for input.
pub fn let_others_read() -> ignorable Bool { tasks.sleep(1us) is :woke }

// Lets the relay read the first lines that have reached it. Their connections may still be in the
// system's queue, and the listener only takes a few from there before it lets other tasks run.
pub fn catch_up() {
  last_queued = connection_count() + max_queued
  while connection_count() <= last_queued {
    before = connection_count()
    if not let_others_read() or connection_count() == before { return }
  }
}

fn connection_count() -> Int { shared_state.read(Hunts, lobby => lobby.connections) }

// The control connection's hold on its hunt, which ends when this is dropped.
pub unique type Host { pub readonly key: Text } cleanup close_hunt(key)

pub fn open_hunt() -> Host {
  key = codec.hex(Random.bytes(16))
  shared_state.change(Hunts, (lobby, _) => lobby.hunts.put(key, Hunt {}))
  Host { key }
}

fn close_hunt(key: Str) {
  shared_state.change(Hunts, (lobby, tx) => {
    lobby.hunts.remove(key)
    tx.wake_all(changes_to(key))
  })
}

pub fn Host.announce_run(self, order: Order) {
  shared_state.change(
    Hunts,
    (lobby, tx) => lobby.update(edit tx, @key, hunt => hunt.announce(order)),
  )
}

pub fn Host.has_run_started(self) -> Bool {
  shared_state.read(Hunts, lobby => lobby.hunts.at(@key).stage is :started(_))
}

// Gives the run's streams `grace` to end by themselves, and then stops them.
pub fn Host.end_run(self, grace: Duration) {
  @wait_for_quiet(grace)
  shared_state.change(Hunts, (lobby, tx) => lobby.update(edit tx, @key, hunt => hunt.stop_run()))
  @wait_for_quiet(forever)
}

// Returns what the last run's survey found, with the client's places first, whichever side ended
// first.
pub fn Host.found(self) -> Found {
  found = shared_state.read(Hunts, lobby => lobby.hunts.at(@key).results().found)
  Found { ..found, places: found.places.sorted_by(place => Int(place.sender)) }
}

// Returns the cuts that the last run had made by `time`. The run has to have ended.
pub fn Host.cuts_made_by(self, time: MonotonicTime) -> List<Cut> {
  shared_state.read(Hunts, lobby => lobby.hunts.at(@key).results().cuts_made_by(time))
}

fn Host.wait_for_quiet(self, timeout: Duration) {
  _ = changes_to(@key)
    .wait_until(timeout, () => shared_state.read(Hunts, lobby => lobby.hunts.at(@key).is_quiet()))
}

// A test client's or test server's hold on a hunt, which is given up when this is dropped.
pub unique type Guest { key: Text, id: Int } cleanup leave(key, id)

pub fn join(key: Str, side: Side, caller: Caller) -> Guest fails Refusal {
  shared_state.change(Hunts, (lobby, tx) => {
    tx.wake_all(changes_to(key))
    lobby.admit(key, side, caller)
  })

  Guest { key, id: caller.id }
}

fn leave(key: Str, id: Int) {
  shared_state.change(Hunts, (lobby, tx) => {
    lobby.receiving.remove(id)
    lobby.update(edit tx, key, hunt => hunt.leave(id))
  })
}

// This is woken whenever the guest's status may have changed.
pub fn Guest.changes(self) -> tasks.Notify { changes_to(@key) }

pub fn Guest.status(self) -> Status {
  shared_state.read(
    Hunts,
    lobby => lobby.hunts.get(@key).map(hunt => hunt.status(@id)) else :released,
  )
}

pub fn Guest.note_close(self, presence: Presence) {
  @note(waiter => { waiter.presence = presence })
}

// The guest has looked at its connection since `round` began, and has noted any close.
pub fn Guest.note_look(self, round: Int) {
  @note(waiter => { waiter.looked = round })
}

fn Guest.note(self, change: pure fn(edit Waiter)) {
  shared_state.change(
    Hunts,
    (lobby, tx) => lobby.update(edit tx, @key, hunt => hunt.note(@id, change)),
  )
}

pub fn Guest.is_standing(self, standing: Standing) -> Bool {
  @status() is :waiting(now) and now == standing
}

pub fn Guest.is_released(self) -> Bool { @status() is :released }

pub fn Guest.is_receiving(self) -> Bool {
  shared_state.read(Hunts, lobby => lobby.receiving.has(@id))
}

pub fn start_sending(assignment: Assignment) {
  shared_state.change(Hunts, (lobby, _) => lobby.receiving.put(assignment.receiver.id, ()))
}

// The receiver's socket has to have been shut down or reset by now, unless it's lost.
pub fn Guest.finish_sending(self, assignment: Assignment, results: Results) {
  shared_state.change(Hunts, (lobby, tx) => {
    lobby.receiving.remove(assignment.receiver.id)
    lobby.update(edit tx, @key, hunt => hunt.finish_sending(@id, results))
  })
}
