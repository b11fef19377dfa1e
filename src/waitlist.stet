// The callers who are waiting for a run on each side, and which of them get it.
//
// Only a caller's own task can see whether it has closed. So each time that anyone comes or goes, a
// new round begins, and the first on each waitlist has to look at its connection again.
import net
import ./arrival { Arrival }
import ./plan { Side }

// Ids are in the order that the connections were accepted.
pub data Caller { id: Int, socket: net.ConnId }

// A caller that closes or half-closes has `finished` if it sent any bytes, and is `gone` if not.
pub type Presence = open | finished | gone

// `joined` and `looked` are rounds.
pub data Waiter { caller: Caller, joined: Int, looked: Int? = none, presence: Presence = :open }

pub type Standing =
  | asked(round: Int)  // It's first, and has to look at its connection.
  | ready              // It's first, and can have the run.
  | replaced           // It has finished, and there's a newcomer.
  | dropped            // It has gone.
  | queued             // It's behind one that may have closed.
  | blocked            // It's behind one that's still there.

fn Waiter.arrival(self) -> Arrival { Arrival { id: @caller.id, round: @joined } }

// A run never goes to a caller on the strength of an old look, or to one that has closed while a
// newcomer waits. One that has gone only gets it if the other side was there first.
spec fn is_fit(waiters: [Waiter], others: [Waiter], round: Int) -> Bool {
  not waiters.is_empty() and waiters[0].looked == round and match waiters[0].presence {
    :open => true
    :finished => waiters.size == 1
    :gone => waiters.size == 1 and not others.is_empty() and others[0].joined < waiters[0].joined
  }
}

// `others` is the other side's waitlist.
fn standing(waiters: [Waiter], at: Size, others: [Waiter], round: Int) -> Standing {
  require at < waiters.size

  claim if result is :ready { at == 0 and is_fit(waiters, others, round) }

  // A caller that's still open stays first, and so does a finished one with no newcomer.
  claim if at == 0
      and (waiters[0].presence is :open
        or (waiters[0].presence is :finished and waiters.size == 1)) {
    result == if waiters[0].looked == round { Standing.ready } else { :asked(round) }
  }

  // Nobody is refused for the sake of a caller that's known to have closed.
  claim if result is :blocked { at > 0 and waiters[0].presence is :open }

  // One that has closed gives way wherever it is, so that those can't pile up on the waitlist.
  claim if waiters[at].presence is not :open and at < waiters.size - 1 {
    result is :replaced | :dropped
  }

  has_newcomer = at < waiters.size - 1
  if has_newcomer and waiters[at].presence is :finished { return :replaced }
  if has_newcomer and waiters[at].presence is :gone { return :dropped }

  first = waiters[0]
  if at > 0 {
    is_there =
      first.presence is :open and first.looked is some(looked) and looked >= waiters[at].joined
    return if is_there { :blocked } else { :queued }
  }

  is_awaited = others.first() is some(other) and first.arrival().dialed_after(other.arrival())
  if first.presence is :gone and not is_awaited { return :dropped }
  if first.looked == round { :ready } else { :asked(round) }
}

// A hunt's two waitlists.
pub type Waitlists { by_side: [List<Waiter>; 2] = [[], []], pub readonly round: Int = 0 }

pub fn Waitlists.new() -> Waitlists { Waitlists {} }

pub fn Waitlists.on(self, side: Side) -> [Waiter] { @by_side[Int(side)] }

pub fn Waitlists.add(edit self, side: Side, caller: Caller) {
  @round += 1
  @by_side[Int(side)].push(Waiter { caller, joined: @round })
}

pub fn Waitlists.remove(edit self, id: Int) {
  @round += 1
  for edit waiters in @by_side { waiters.retain(waiter => waiter.caller.id != id) }
}

// Returns the caller's side, and its index on that side's waitlist.
fn Waitlists.find(self, id: Int) -> (Side, Size)? {
  for side in Side.all {
    if @on(side).find_where(waiter => waiter.caller.id == id) is some(at) { return (side, at) }
  }

  none
}

// Does nothing if the caller isn't waiting.
pub fn Waitlists.update(edit self, id: Int, change: fn(edit Waiter)) {
  if @find(id) is some((side, at)) { change(edit @by_side[Int(side)][at]) }
}

fn Waitlists.standing_at(self, side: Side, at: Size) -> Standing {
  standing(@on(side), at, @on(side.other()), @round)
}

// Returns none if the caller isn't waiting.
pub fn Waitlists.standing_of(self, id: Int) -> Standing? {
  (side, at) = try @find(id)
  @standing_at(side, at)
}

fn Waitlists.is_ready(self, side: Side) -> Bool {
  not @on(side).is_empty() and @standing_at(side, 0) is :ready
}

pub fn Waitlists.is_paired(self) -> Bool {
  claim if result {
    is_fit(@on(:client), @on(:server), @round) and is_fit(@on(:server), @on(:client), @round)
  }

  @is_ready(:client) and @is_ready(:server)
}

pub fn Waitlists.take_first(edit self, side: Side) -> Caller {
  @by_side[Int(side)].remove(0).caller
}

pub fn Waitlists.take_all(edit self, side: Side) -> List<Waiter> {
  replace(edit @by_side[Int(side)], [])
}
