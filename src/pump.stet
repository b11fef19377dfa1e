// Carries one direction of a run, from the sender's connection to the receiver's socket.
import net
import server/listener

const max_chunk_size = 64 << 10

// Why a direction ended. `sender_lost` includes a read that was canceled.
type Ending = finished | sender_lost | receiver_lost

pub fn carry(edit sender: listener.Connection, receiver: net.ConnId) {
  match deliver(edit sender, receiver) {
    :finished => Net.shutdown(receiver)
    :sender_lost => net.reset(receiver)  // A clean close would pass off a part as the whole.
    :receiver_lost => {}
  }
}

fn deliver(edit sender: listener.Connection, receiver: net.ConnId) -> Ending {
  loop {
    bytes = sender.read_some(max_chunk_size) catch reason {
      return if reason is :closed { :finished } else { :sender_lost }
    }

    if Net.write(receiver, bytes) is not :sent { return :receiver_lost }
  }
}
