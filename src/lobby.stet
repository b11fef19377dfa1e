// The state that connections share: the hunts that are open, each under its secret key.
import codec
import shared_state { SharedState, Table, Visitor }

pub shared port Hunts = SharedState<Lobby>

// Each hunt belongs to a connection, so the listener's limit on those bounds the table.
pub type Lobby { hunts: Table<Text, Hunt> = Table() }

type Hunt {}

fn Lobby.visit_tables(edit self, edit visitor: Visitor) { @hunts.visit(edit visitor) }

pub fn new() -> SharedState<Lobby> { shared_state.new(Lobby {}, Lobby.visit_tables) }

// The control connection's hold on its hunt, which ends when this is dropped.
pub unique type Host { pub readonly key: Text } cleanup close_hunt(key)

pub fn open_hunt() -> Host {
  key = codec.hex(Random.bytes(16))
  shared_state.change(Hunts, (lobby, _) => lobby.hunts.put(key, Hunt {}))
  Host { key }
}

fn close_hunt(key: Str) {
  shared_state.change(Hunts, (lobby, _) => lobby.hunts.remove(key))
}
