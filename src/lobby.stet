// The state that connections share: the open hunts, and whose streams are under way. A connection
// reaches it through its Host or its Guest.
import shared_state { SharedState, Table, Tx, Visitor }
import tasks
import ./hunt_state { Hunt, Refusal }
import ./plan { Side }
import ./waitlist { Caller }

const hunt_changed = tasks.Notify.new()

pub shared port Hunts = SharedState<Lobby>

// Each row belongs to a connection, so the listener's limit on those bounds the tables.
pub type Lobby {
  hunts: Table<Text, Hunt> = Table(),
  // The callers whose incoming stream has begun and hasn't ended. That may outlast their hunt.
  receiving: Table<Int, ()> = Table(),
}

fn Lobby.visit_tables(edit self, edit visitor: Visitor) {
  @hunts.visit(edit visitor)
  @receiving.visit(edit visitor)
}

pub fn new() -> SharedState<Lobby> { shared_state.new(Lobby {}, Lobby.visit_tables) }

// This is woken whenever the hunt changes or ends.
pub fn changes_to(key: Str) -> tasks.Notify { hunt_changed.derive_from_text(key) }

spec fn spares_other_hunts(before: Lobby, after: Lobby, key: Str) -> Bool {
  every other: Text {
    other == key or identical(after.hunts.get(other), before.hunts.get(other))
  }
}

fn Lobby.admit(edit self, key: Str, side: Side, caller: Caller) {
  claim spares_other_hunts(old self, self, key)

  // Without a hunt's exact key, a caller gets the same refusal whatever hunts there are.
  claim (fails :no_such_hunt) == not (old @hunts).has(key)

  edit hunt = @hunts.get_to_edit(key) else fail Refusal.no_such_hunt
  hunt.join(side, caller)
}

// Does nothing if the hunt is over.
fn Lobby.update(edit self, edit tx: Tx, key: Str, change: fn(edit Hunt)) {
  claim spares_other_hunts(old self, self, key)

  edit hunt = @hunts.get_to_edit(key) else return
  change(edit hunt)
  tx.wake_all(changes_to(key))
}

pub fn add_hunt(key: Str) {
  shared_state.change(Hunts, (lobby, _) => lobby.hunts.put(key, Hunt()))
}

pub fn remove_hunt(key: Str) {
  shared_state.change(Hunts, (lobby, tx) => {
    lobby.hunts.remove(key)
    tx.wake_all(changes_to(key))
  })
}

// Returns none if the hunt is over.
pub fn read_hunt<R: Owned>(key: Str, look: pure fn(Hunt) -> R) -> R? {
  shared_state.read(Hunts, lobby => lobby.hunts.get(key).map(hunt => look(hunt)))
}

pub fn update_hunt(key: Str, change: pure fn(edit Hunt)) {
  shared_state.change(Hunts, (lobby, tx) => lobby.update(edit tx, key, change))
}

pub fn admit(key: Str, side: Side, caller: Caller) {
  shared_state.change(Hunts, (lobby, tx) => {
    tx.wake_all(changes_to(key))
    lobby.admit(key, side, caller)
  })
}

pub fn begin_stream(receiver: Int) {
  shared_state.change(Hunts, (lobby, _) => lobby.receiving.put(receiver, ()))
}

// Records that any stream to `receiver` has ended, and updates its hunt in the same step.
pub fn end_stream(receiver: Int, key: Str, change: pure fn(edit Hunt)) {
  shared_state.change(Hunts, (lobby, tx) => {
    lobby.receiving.remove(receiver)
    lobby.update(edit tx, key, change)
  })
}

pub fn is_receiving(id: Int) -> Bool { shared_state.read(Hunts, lobby => lobby.receiving.has(id)) }
