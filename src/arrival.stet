// The order in which callers dialed in.
//
// Who gets a run depends on that order, but a relay that's behind may learn of things in another.
// Four measures make up for that, and they only work together:
// 1. The listener hands over connections in the order that it accepts them: `queues_new_callers`.
// 2. Each is numbered before anything is read from it: `count_connection`.
// 3. First lines that have reached the relay are read before a caller looks at its connection, by
//    `let_others_read`, and before a run is announced, by `catch_up`.
// 4. One caller only counts as later than another if its connection and its first line both were:
//    `dialed_after`.
//
// They rest on how the runtime behaves, which no claim covers and no scene shows. test/races.py
// guards them, so run it on a loaded machine after a change here or a new toolchain.
import tasks

// This is the listener's option. If it were on, a busy listener would serve callers out of order.
pub const queues_new_callers = false

// How many connections Linux queues for a listener, by default.
const max_queued = 4096

pub type Counter { accepted: Int = 0 }

pub shared port Connections = Counter { add_one, total }

pub fn Counter.new() -> Counter { Counter {} }

fn Counter.add_one(edit self) -> Int {
  @accepted += 1
  @accepted
}

fn Counter.total(self) -> Int { @accepted }

// Returns the id of a connection that has just been accepted. Call it before any wait.
pub fn count_connection() -> Int { Connections.add_one() }

// Lets each task whose input has arrived run, and returns false if this one is canceled. A sleep of
// 0s won't do, since it doesn't make the runtime look for input.
pub fn let_others_read() -> ignorable Bool { tasks.sleep(1us) is :woke }

// Lets the relay read the first lines that have reached it. Their connections may still be in the
// system's queue, and the listener only takes a few from there before it lets other tasks run.
pub fn catch_up() {
  last_queued = Connections.total() + max_queued
  while Connections.total() <= last_queued {
    before = Connections.total()
    if not let_others_read() or Connections.total() == before { return }
  }
}

// A caller's connection id, and the round of its hunt in which its first line was read.
pub data Arrival { id: Int, round: Int }

// The relay may read two first lines in another order than they were sent in, so their connections
// have to agree.
pub fn Arrival.dialed_after(self, other: Arrival) -> Bool {
  @round > other.round and @id > other.id
}
