// What `step` and `receive` do to a computer's counts, and what they leave alone. These are no
// rules for users, but steps in the proofs of satellite.stet.
part of computer

spec fn Computer.is_accounted_after_step(self, before: Computer, event: Event?) -> Bool {
  has_restarted = event is some(:restarted)
  has_rejoined = @phase is :working and before.phase is not :working
  @restarts_begun() == before.restarts_begun() + (if has_restarted { 1 } else { 0 })
    and @recoveries() == before.recoveries() + (if has_rejoined { 1 } else { 0 })
    and (not has_restarted or identical(@rotation, before.rotation))
    and (@acknowledged() == before.acknowledged() or @acknowledged() == 0)
}

// A status can change only its own sender's count of recoveries, to the one that it gives.
spec fn Computer.is_accounted_after_letter(self, before: Computer, letter: Letter) -> Bool {
  @restarts_begun() == before.restarts_begun()
    and @recoveries() == before.recoveries()
    and @acknowledged() == before.acknowledged()
    and every peer in 0..crew.size {
      @rotation.finished[peer] == before.rotation.finished[peer]
        or (peer == letter.from
          and letter.message is :status(status)
          and @rotation.finished[peer] == status.recoveries)
    }
}
