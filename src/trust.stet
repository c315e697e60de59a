// Which checkpoints to believe.
import ./crew { Id }
import ./ideal
import ./pages { Checksum, Command }

// The root of the memory's tree after the first `sequence` commands.
pub data Checkpoint { sequence: Int, root: Checksum }

pub spec fn Checkpoint.is_right(self, page_count: Size, commands: [Command]) -> Bool {
  ideal.is_root(page_count, commands, @sequence, @root)
}

// What each peer last vouched for. A computer's own word counts for nothing here.
pub type Vouchers { pub readonly me: Id, pub readonly by_peer: [List<Checkpoint>; crew.size] }

pub spec fn Vouchers.are_right_but_for(
  self,
  faulty: Id,
  page_count: Size,
  commands: [Command],
) -> Bool {
  every peer, list in @by_peer {
    peer == faulty or every checkpoint in list { checkpoint.is_right(page_count, commands) }
  }
}

pub fn Vouchers.new(me: Id) -> Vouchers {
  claim result.me == me
  claim every list in result.by_peer { list.is_empty() }

  Vouchers { me, by_peer: [[], [], [], []] }
}

pub fn Vouchers.hear(edit self, peer: Id, checkpoints: [Checkpoint]) {
  // A peer speaks only for itself.
  claim @me == old @me and @by_peer[peer] == checkpoints
  claim every other in 0..crew.size {
    if other != peer { @by_peer[other] == old @by_peer[other] }
  }

  @by_peer[peer] = copy checkpoints
}

pub fn Vouchers.has_heard_every_peer(self) -> Bool {
  for peer, list in @by_peer {
    if peer != @me and list.is_empty() { return false }
  }

  true
}

spec fn Vouchers.is_vouched_by(self, peer: Id, checkpoint: Checkpoint) -> Bool {
  peer != @me and @by_peer[peer].has(checkpoint)
}

pub fn Vouchers.trusts(self, checkpoint: Checkpoint) -> Bool {
  // Two different peers are needed, and are enough. So a faulty one's word alone is never believed.
  claim result == any one in 0..crew.size {
    any other in 0..one {
      @is_vouched_by(one, checkpoint) and @is_vouched_by(other, checkpoint)
    }
  }

  var count = 0
  for peer, list in @by_peer {
    if peer != @me and list.has(checkpoint) { count += 1 }
  }

  count > crew.max_faulty
}

// The newest of the trusted checkpoints that are `wanted`, and no older than `oldest`.
pub fn Vouchers.newest_trusted(self, oldest: Int, wanted: fn(Checkpoint) -> Bool) -> Checkpoint? {
  claim if result is some(checkpoint) { @trusts(checkpoint) }

  var newest: Checkpoint? = none
  for list in @by_peer {
    for candidate in list {
      if candidate.sequence < oldest { continue }
      if newest is some(best) and best.sequence >= candidate.sequence { continue }
      if @trusts(candidate) and wanted(candidate) { newest = candidate }
    }
  }

  newest
}
