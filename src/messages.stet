// What the computers say to each other. Any letter may be lost, late or out of order.
import ./crew { Id }
import ./pages { Command }
import ./repair { Answer, Question }
import ./trust { Checkpoint }

pub data Letter { from: Id, to: Id, message: Message }

// Whether it vouches for nothing but right checkpoints.
pub spec fn Letter.is_right(self, page_count: Size, commands: [Command]) -> Bool {
  :status(status) = @message else return true
  every checkpoint in status.vouches_for { checkpoint.is_right(page_count, commands) }
}

pub type Message = status(Status) | question(Question) | answer(Answer)

// Sent to every peer at each heartbeat, so nothing has to be acknowledged.
pub data Status {
  recoveries: Int,  // how many the sender has finished
  // The sender's last agreed checkpoint. Its peers keep that one and all later ones.
  agreed: Int,
  vouches_for: List<Checkpoint>,
}
