// Carries one direction of a run, from the sender's connection to the receiver's socket.
//
// It holds no bytes of its own. Each read stops at the next cut, and is written before the next.
import net
import tasks
import server/listener
import ./plan { Cut }
import ./survey { Survey }

const max_chunk_size = 64 << 10

// Why a direction ended, other than by a cut.
type Ending = sender_closed | sender_lost | receiver_lost | stopped

// `cuts` has to be in stream order. A survey, if there is one, is shown all that's read.
pub fn carry(
  edit sender: listener.Connection,
  receiver: net.ConnId,
  cuts: [Cut],
  edit survey: Survey?,
) {
  deliver(edit sender, receiver, cuts, edit survey) catch ending {
    match ending {
      :sender_closed => {}
      :sender_lost | :stopped => return net.reset(receiver)  // A part mustn't pass for the whole.
      :receiver_lost => return
    }
  }

  Net.shutdown(receiver)
}

// Returns when it reaches a close.
fn deliver(
  edit sender: listener.Connection,
  receiver: net.ConnId,
  cuts: [Cut],
  edit survey: Survey?,
) {
  var delivered = 0
  for cut in cuts {
    while delivered < cut.offset {
      delivered += forward(
        edit sender,
        receiver,
        min(cut.offset - delivered, max_chunk_size),
        edit survey,
      )
    }

    match cut.action {
      :pause(ms) => if tasks.sleep(Duration.from_ms(ms)) is not :woke { fail Ending.stopped }
      :close => return
    }
  }

  loop {
    _ = forward(edit sender, receiver, max_chunk_size, edit survey)
  }
}

// Passes on the next bytes that arrive, and returns how many there were.
fn forward(
  edit sender: listener.Connection,
  receiver: net.ConnId,
  max_bytes: Int,
  edit survey: Survey?,
) -> Int {
  bytes = sender.read_some(max_bytes) catch reason {
    fail if reason is :closed { Ending.sender_closed } else { Ending.sender_lost }
  }

  if edit survey is some(kept) { kept.observe(bytes) }
  if Net.write(receiver, bytes) is not :sent { fail Ending.receiver_lost }
  bytes.size
}
