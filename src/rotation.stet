// Whose turn it is to restart. Each computer tells the others how many recoveries it has finished,
// and waits to hear from every one of them, so a lost or late message can only delay a restart.
import ./crew { Id }

pub type Rotation {
  pub readonly me: Id,
  // The recoveries that each computer is known to have finished. Only this one's is exact.
  pub readonly finished: [Int; crew.size] = [0; crew.size],
}

pub fn Rotation.new(me: Id) -> Rotation { Rotation { me } }

pub fn Rotation.hear(edit self, peer: Id, finished: Int) {
  // Hearsay changes only the speaker's own count, and never takes a turn away.
  claim @me == old @me
  claim every id in 0..crew.size {
    if id != peer or id == @me { @finished[id] == old @finished[id] }
  }

  claim if old @is_my_turn() { @is_my_turn() }

  if peer != @me { @finished[peer] = max(@finished[peer], finished) }
}

// True once the computers ahead of this one have finished this round, and the rest the last round.
pub fn Rotation.is_my_turn(self) -> Bool {
  round = @finished[@me]
  @finished[..@me].all(count => count > round) and @finished[@me..].all(count => count >= round)
}

// True from the tick at which a computer's next restart is scheduled, until it's known to have
// finished. So it's true for the whole of a recovery, even to a peer that hasn't heard of it.
pub fn Rotation.is_due(self, id: Id, now: Int, restart_every: Int) -> Bool {
  require restart_every >= 1
  claim result == (now / restart_every > @finished[id] * crew.size + id)

  // A peer's count may be any number, so it isn't multiplied.
  (now / restart_every - id).ceil_div(crew.size) > @finished[id]
}

pub fn Rotation.is_anyone_due(self, now: Int, restart_every: Int) -> Bool {
  for id in 0..crew.size {
    if @is_due(id, now, restart_every) { return true }
  }

  false
}

pub fn Rotation.finish_turn(edit self) { @finished[@me] += 1 }

// Two computers that don't overstate their counts to each other never both have the turn, whatever
// the other two have told them.
pub proof fn turns_never_overlap(a: Rotation, b: Rotation) {
  require a.me != b.me
  require a.finished[b.me] <= b.finished[b.me] and b.finished[a.me] <= a.finished[a.me]
  claim not (a.is_my_turn() and b.is_my_turn())
}

test "the turn goes round in order, once everyone has heard" {
  var all = List.filled_by(4, id => Rotation.new(id))
  for turn in 0..9 {
    owner = turn % 4
    expect all.filter(each => each.is_my_turn()).map(each => each.me) == [owner]
    expect not all[owner].is_due(owner, 100 * turn + 99, 100)
    expect all[owner].is_due(owner, 100 * turn + 100, 100)
    expect all.all(each => not each.is_anyone_due(100 * turn + 99, 100))
    expect all.all(each => each.is_anyone_due(100 * turn + 100, 100))

    all[owner].finish_turn()
    expect not all.any(each => each.is_my_turn())
    for edit each in all { each.hear(owner, turn / 4 + 1) }
  }
}

test "one peer's false count doesn't stand in for another's" {
  var third = Rotation.new(2)
  third.hear(1, Int.max_value())
  expect not third.is_my_turn()
  third.hear(0, 1)
  third.hear(0, 0)  // This one was delayed.
  expect third.is_my_turn() and third.is_anyone_due(300, 100)
}
