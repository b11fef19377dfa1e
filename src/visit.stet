// Serves a test client's or test server's connection, for one run.
//
// Each of a run's two tasks reads its own connection and writes to the other's socket, so a socket
// has just one writer, and the directions don't wait for each other.
import net
import tasks
import server/listener
import ./arrival
import ./guest { Guest }
import ./hunt_state { Assignment, Refusal, Results }
import ./plan { Side }
import ./pump
import ./waitlist { Caller, Standing }

// A receiver that stops reading may be the very bug that's being hunted.
const max_write_stall = 1h

// A shutdown doesn't end a guest's waits, so each looks for one this often.
const drain_check = 500ms

// A newcomer waits this long for the caller ahead of it to close, since that close may be on its
// way.
const hang_up_lag = 100ms

pub fn serve(edit connection: listener.Connection, id: Int, side: Side, key: Str) {
  attend(edit connection, id, side, key) catch Refusal(refusal) {
    connection.send(match refusal {
      :no_such_hunt => "error no such hunt\n"
      :already_waiting => "error a {side.name} is already waiting\n"
      :run_under_way => "error a run is under way\n"
    })
  }
}

fn attend(edit connection: listener.Connection, id: Int, side: Side, key: Str) {
  guest = Guest(key, side, Caller { id, socket: connection.socket })

  // From here on the hunt decides how long the connection lasts.
  connection.idle_timeout = forever
  connection.evict_when_full = :never

  // Other reasons have a goodbye message, which would be taken for part of the stream.
  take_part(edit connection, side, guest) catch listener.EndReason(_) {
    fail listener.EndReason.aborted
  }

  // Returning closes the socket cleanly, which could get in ahead of the other task's reset.
  if guest.is_receiving() { fail listener.EndReason.aborted }
}

fn take_part(edit connection: listener.Connection, side: Side, guest: Guest) {
  // Outside `relay`, it only waits and reads. It doesn't write to a socket, or close one.
  claim never uses network except [
    relay,
    listener.Connection.read_some,
    listener.Connection.wait_for,
    listener.Connection.wait_for_input_or,
  ]

  // A guest whose own direction has ended stays for the other.
  claim if succeeds {
    after relay(_) returned _ { discard_input returned _ }
  }

  assignment = wait_for_run(edit connection, guest) else return
  guest.start_sending(assignment)
  results =
    tasks.cancel_when(() => relay(edit connection, side, assignment), () => wait_for_release(guest))
  guest.finish_sending(assignment, results)
  discard_input(edit connection, guest)
}

// Returns none if the hunt ends or the relay shuts down first, or if the caller has hung up without
// having sent anything. It fails with a refusal if another caller on this side stays ahead of it,
// and with `:aborted`, for a reset, if it has sent bytes and closed and a newcomer replaces it.
fn wait_for_run(edit connection: listener.Connection, guest: Guest) -> Assignment? {
  give_up_at = Clock.monotonic() + hang_up_lag

  // A first line that came before this one may not have been read yet, and could be a newcomer's.
  arrival.let_others_read()
  while not listener.is_draining() {
    patience = give_up_at - Clock.monotonic()
    match guest.status() {
      :in_run(assignment) => return assignment
      :released | :waiting(:dropped) => return none
      :waiting(:replaced) => fail listener.EndReason.aborted
      :passed_over => fail Refusal.already_waiting
      :waiting(:blocked) if patience <= 0s => fail Refusal.already_waiting
      :waiting(standing) => watch(edit connection, guest, standing, patience)
    }
  }

  none
}

// Waits a while for the guest's standing to change, and notes what it sees of its connection.
fn watch(
  edit connection: listener.Connection,
  guest: Guest,
  standing: Standing,
  patience: Duration,
) {
  // Unlike a sleep, `wait_for` asks the system about this socket even if it has no time to wait. So
  // a wait of 0s that times out is a look which found no new close.
  timeout = match standing {
    :asked(_) => 0s
    :blocked => patience
    else => drain_check
  }

  match connection.wait_for(guest.changes(), timeout, () => not guest.is_standing(standing)) {
    :peer_closed => guest.note_close(if connection.buffered_size() > 0 { :finished } else { :gone })
    :timed_out => if standing is :asked(round) { guest.note_look(round) }
    :condition_met => {}
  }
}

fn relay(edit connection: listener.Connection, side: Side, assignment: Assignment) -> Results {
  // The other end gets "go", and then this side's stream with this side's cuts.
  claim never uses network except [say_go, pump.carry, Net.reset_on_close]
  claim say_go.calls.size <= 1 and pump.carry.calls.size <= 1
  claim before pump.carry(_, to, cuts, _) {
    to == assignment.receiver.socket
      and say_go(to) returned true
      and cuts == assignment.plan.cuts_for(side)
  }

  claim result.made.is_empty() or pump.carry returned result.made

  receiver = assignment.receiver.socket
  Net.reset_on_close(receiver)  // Even if the relay is killed, a part mustn't pass for the whole.

  var survey = assignment.survey, results = Results {}
  tasks.idle_write_timeout(max_write_stall, () => {
    if say_go(receiver) {
      results.made =
        pump.carry(edit connection, receiver, assignment.plan.cuts_for(side), edit survey)
    }
  })

  if survey is some(done) { results.found = done.found() }
  results
}

fn say_go(socket: net.ConnId) -> Bool { Net.write(socket, "go\n") is :sent }

// Keeps the socket open while the other direction needs it. What the caller still sends is dropped,
// or it could block in a write and never read its answer.
fn discard_input(edit connection: listener.Connection, guest: Guest) {
  while not guest.is_released() and not listener.is_draining() {
    woke = connection.wait_for_input_or(
      guest.changes(),
      drain_check,
      () => guest.is_released(),
    ) catch :closed {
      return wait_for_release(guest)
    }

    if woke is :input { _ = connection.read_some(pump.max_chunk_size) }
  }
}

fn wait_for_release(guest: Guest) {
  while not listener.is_draining() and not tasks.is_canceled() {
    if guest.changes().wait_until(drain_check, () => guest.is_released()) { return }
  }
}
