// A test client's or test server's hold on a hunt, through which it waits for a run and takes part.
import tasks
import ./hunt_state { Assignment, Refusal, Results, Status }
import ./lobby
import ./plan { Side }
import ./waitlist { Caller, Presence, Standing, Waiter }

// The caller leaves the hunt when this is dropped.
pub unique type Guest { key: Text, id: Int } cleanup leave(key, id)

// Joins the hunt that has this key.
pub fn Guest.new(key: Str, side: Side, caller: Caller) -> Guest fails Refusal {
  lobby.admit(key, side, caller)
  Guest { key, id: caller.id }
}

fn leave(key: Str, id: Int) { lobby.end_stream(id, key, hunt => hunt.leave(id)) }

// This is woken whenever the guest's status may have changed.
pub fn Guest.changes(self) -> tasks.Notify { lobby.changes_to(@key) }

pub fn Guest.status(self) -> Status {
  lobby.read_hunt(@key, hunt => hunt.status(@id)) else :released
}

pub fn Guest.note_close(self, presence: Presence) {
  @note(waiter => { waiter.presence = presence })
}

// The guest has looked at its connection since `round` began, and has noted any close.
pub fn Guest.note_look(self, round: Int) {
  @note(waiter => { waiter.looked = round })
}

fn Guest.note(self, change: pure fn(edit Waiter)) {
  lobby.update_hunt(@key, hunt => hunt.note(@id, change))
}

pub fn Guest.is_standing(self, standing: Standing) -> Bool {
  @status() is :waiting(now) and now == standing
}

pub fn Guest.is_released(self) -> Bool { @status() is :released }

pub fn Guest.is_receiving(self) -> Bool { lobby.is_receiving(@id) }

pub fn Guest.start_sending(self, assignment: Assignment) {
  lobby.begin_stream(assignment.receiver.id)
}

// The receiver's socket has to have been shut down or reset by now, unless it's lost.
pub fn Guest.finish_sending(self, assignment: Assignment, results: Results) {
  lobby.end_stream(assignment.receiver.id, @key, hunt => hunt.finish_sending(@id, results))
}
