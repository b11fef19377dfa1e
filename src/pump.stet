// Carries one direction of a run, from the sender's connection to the receiver's socket.
//
// It holds no bytes of its own. Each read stops at the next cut, and is written before the next.
import clock { Timer }
import net
import server/listener
import ./plan { Action, Cut, PauseMs, is_in_stream_order }
import ./survey { Survey }

pub const max_chunk_size = 64 << 10

// Why a direction ended, other than by a cut.
type Ending = sender_closed | sender_lost | receiver_lost | stopped

// A close is made when the stream reaches it. A pause is made when it has been waited out and its
// sender has sent a further byte, since until then it has split nothing.
pub data MadeCut { cut: Cut, time: MonotonicTime }

// The receiver's socket, and all that has been handed to it.
type Outlet {
  socket: net.ConnId,
  written: ProofOnly<List<u8>> = proof_only([]),
  waited: List<Cut> = [],  // the pauses since the last byte
  made: List<MadeCut> = [],
}

fn Outlet.record(edit self, cut: Cut) -> ignorable MadeCut {
  claim result.cut == cut and Clock.monotonic returned result.time

  made = MadeCut { cut, time: Clock.monotonic() }
  @made.push(made)
  made
}

spec fn are_recorded(cuts: [MadeCut]) -> Bool {
  every made in cuts { Outlet.record returned made }
}

fn Outlet.write(edit self, bytes: [u8]) {
  claim @written == old @written + bytes
  claim Net.write.calls.size == 1
  claim before Net.write(socket, sent) { socket == old @socket and sent == bytes }
  claim if succeeds { Net.write returned :sent }
  claim (fails :receiver_lost) == (Net.write returned :closed)

  @written = proof_only(@written + bytes)

  // These are timed before the write, which may bring on the report.
  for pause in replace(edit @waited, []) { @record(pause) }

  match Net.write(@socket, bytes) {
    :sent => {}
    :closed => fail Ending.receiver_lost
    :timed_out | :canceled | :malformed => fail Ending.stopped
  }
}

fn Outlet.pause_at(self, offset: Size, ms: PauseMs) {
  proved require @written.size == offset

  // It sleeps once, for the whole of the pause.
  claim before Timer.sleep(time) { time == Duration.from_ms(ms) }
  claim Timer.sleep.calls.size == 1
  claim if succeeds { Timer.sleep returned :woke }

  if Timer.sleep(Duration.from_ms(ms)) is not :woke { fail Ending.stopped }
}

// The stream has reached a planned close, or the end of what its sender had to send.
spec fn is_complete() -> Bool {
  deliver returned _ or listener.Connection.read_some failed :closed
}

spec fn is_receiver_gone() -> Bool { Outlet.write failed :receiver_lost }

// Returns the cuts that it made. A survey, if there is one, is shown all that's read.
pub fn carry(
  edit sender: listener.Connection,
  receiver: net.ConnId,
  cuts: [Cut],
  edit survey: Survey?,
) -> List<MadeCut> {
  proved require is_in_stream_order(cuts)

  // The receiver only sees a clean end if the stream is complete. Any other is reset, unless the
  // receiver has gone.
  claim before Net.shutdown(socket) {
    socket == receiver and is_complete() and Outlet.write never failed
  }

  claim is_complete() or net.reset(receiver) called or is_receiver_gone()

  // A complete stream is half-closed. Neither socket is closed or reset for that, or because the
  // receiver has gone, so the other direction can go on using both.
  claim not is_complete() or Net.shutdown(receiver) called
  claim before net.reset(socket) {
    socket == receiver and not is_complete() and not is_receiver_gone()
  }

  claim never uses network except [deliver, Net.shutdown, net.reset]

  // The stream is carried once, from its start, by these cuts, and to this receiver alone.
  claim deliver.calls.size == 1
  claim before deliver(from, _, followed, _) {
    from.consumed == old sender.consumed and followed == cuts
  }

  claim before Outlet.write(to, _) { to.socket == receiver }

  // It only tells of the cuts that it recorded as they were made.
  claim are_recorded(result)
  claim never uses Outlet.record except [deliver]

  var outlet = Outlet { socket: receiver }
  deliver(edit sender, edit outlet, cuts, edit survey) catch ending {
    match ending {
      :sender_closed => {}
      :sender_lost | :stopped => {
        net.reset(receiver)  // A part mustn't pass for the whole.
        return outlet.made
      }
      :receiver_lost => return outlet.made
    }
  }

  Net.shutdown(receiver)
  outlet.made
}

spec fn has_waited_out(outlet: Outlet, cuts: [Cut]) -> Bool {
  every cut in outlet.waited {
    cuts.has(cut)
      and cut.offset <= outlet.written.size
      and cut.action is :pause(ms)
      and Outlet.pause_at(offset: cut.offset, ms: ms) returned _
  }
}

// Returns when it reaches a close.
fn deliver(
  edit sender: listener.Connection,
  edit outlet: Outlet,
  cuts: [Cut],
  edit survey: Survey?,
) {
  proved require is_in_stream_order(cuts) and outlet.written.is_empty()
  proved require outlet.waited.is_empty() and outlet.made.is_empty()

  // What's written is exactly what was read, and nothing follows a write that may have left a gap.
  claim sender.consumed == old sender.consumed + outlet.written
  claim before Outlet.write(_, _) { Outlet.write never failed }
  claim never uses network except [Outlet.write, listener.Connection.read_some]

  // It only closes where the plan says to, and never writes past such a place.
  claim if succeeds {
    any cut in cuts { cut.action is :close and cut.offset == outlet.written.size }
  }

  claim every cut in cuts {
    if cut.action is :close { outlet.written.size <= cut.offset }
  }

  // No byte is written until each pause that comes before it has been made.
  claim before Outlet.write(to, bytes) {
    every cut in cuts {
      if cut.action is :pause(ms) and cut.offset < to.written.size + bytes.size {
        Outlet.pause_at(offset: cut.offset, ms: ms) returned _
      }
    }
  }

  // It makes no other pause.
  claim never uses tasks except [listener.Connection.read_some]
  claim never uses Timer except [Outlet.pause_at]
  claim before Outlet.pause_at(_, offset, ms) {
    any cut in cuts { cut.offset == offset and cut.action == :pause(ms) }
  }

  // A pause is only recorded once it's over and a further byte has been read, and a close once all
  // the bytes before it have been written.
  claim are_recorded(outlet.made)
  claim before Outlet.record(to, cut) {
    cuts.has(cut) and match cut.action {
      :pause(ms) =>
        Outlet.pause_at(offset: cut.offset, ms: ms) returned _ and cut.offset < to.written.size
      :close => cut.offset == to.written.size and Outlet.write never failed
    }
  }

  // It says truly why it ended.
  claim (fails :sender_closed) == (listener.Connection.read_some failed :closed)
  claim (fails :receiver_lost) == is_receiver_gone()
  claim if succeeds or fails :sender_closed { Outlet.write never failed }

  var delivered = 0
  for at, cut in cuts {
    invariant every earlier in 0..at { cuts[earlier].action is not :close }
    invariant every later in at..cuts.size { delivered <= cuts[later].offset }
    invariant delivered == outlet.written.size and has_waited_out(outlet, cuts)

    while delivered < cut.offset {
      invariant delivered == outlet.written.size <= cut.offset and has_waited_out(outlet, cuts)

      limit = min(cut.offset - delivered, max_chunk_size)
      delivered += forward(edit sender, edit outlet, limit, edit survey)
    }

    match cut.action {
      :pause(ms) => {
        outlet.pause_at(cut.offset, ms)
        outlet.waited.push(cut)
      }
      :close => {
        outlet.record(cut)
        return
      }
    }
  }

  loop {
    invariant has_waited_out(outlet, cuts)

    _ = forward(edit sender, edit outlet, max_chunk_size, edit survey)
  }
}

// Passes on the next bytes that arrive, and returns how many there were.
fn forward(
  edit sender: listener.Connection,
  edit outlet: Outlet,
  max_bytes: Int,
  edit survey: Survey?,
) -> Int {
  bytes = sender.read_some(max_bytes) catch reason {
    fail if reason is :closed { Ending.sender_closed } else { Ending.sender_lost }
  }

  if edit survey is some(kept) { kept.observe(bytes) }
  outlet.write(bytes)
  bytes.size
}
