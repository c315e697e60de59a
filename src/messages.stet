// What the computers say to each other. Any letter may be lost, late or out of order.
import ./crew { Id }
import ./repair { Answer, Question }
import ./trust { Checkpoint }

pub data Letter { from: Id, to: Id, message: Message }

pub type Message = status(Status) | question(Question) | answer(Answer)

// Sent to every peer at each heartbeat, so nothing has to be acknowledged.
pub data Status {
  recoveries: Int,  // how many the sender has finished
  // The sender's last agreed checkpoint. Its peers keep that one and all later ones.
  agreed: Int,
  vouches_for: List<Checkpoint>,
}
