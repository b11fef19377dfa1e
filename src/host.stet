// A control connection's hold on its hunt, through which it announces and ends runs.
import codec
import ./hunt_state { Hunt, Order }
import ./lobby
import ./plan { Cut }
import ./survey { Found }

// The hunt ends when this is dropped.
pub unique type Host { pub readonly key: Text } cleanup lobby.remove_hunt(key)

pub fn open_hunt() -> Host {
  key = codec.hex(Random.bytes(16))
  lobby.add_hunt(key)
  Host { key }
}

fn Host.read_hunt<R: Owned>(self, look: pure fn(Hunt) -> R) -> R {
  lobby.read_hunt(@key, look) else panic("a hunt lasts as long as its host")
}

pub fn Host.announce_run(self, order: Order) {
  lobby.update_hunt(@key, hunt => hunt.announce(order))
}

pub fn Host.has_run_started(self) -> Bool { @read_hunt(hunt => hunt.has_run_started()) }

// Gives the run's streams `grace` to end by themselves, and then stops them.
pub fn Host.end_run(self, grace: Duration) {
  @wait_for_quiet(grace)
  lobby.update_hunt(@key, hunt => hunt.stop_run())
  @wait_for_quiet(forever)
}

fn Host.wait_for_quiet(self, timeout: Duration) {
  _ = lobby.changes_to(@key).wait_until(timeout, () => @read_hunt(hunt => hunt.is_quiet()))
}

// Returns what the last run's survey found, with the client's places first, whichever side ended
// first.
pub fn Host.found(self) -> Found {
  found = @read_hunt(hunt => hunt.results().found)
  Found { ..found, places: found.places.sorted_by(place => Int(place.sender)) }
}

// Returns the cuts that the last run had made by `time`. The run has to have ended.
pub fn Host.cuts_made_by(self, time: MonotonicTime) -> List<Cut> {
  @read_hunt(hunt => hunt.results().cuts_made_by(time))
}
