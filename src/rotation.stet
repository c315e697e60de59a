// Whose restart is next, be it a turn or an extra one. Each computer tells the others how many
// recoveries it has finished, and waits to hear from every one of them, so a lost or late message
// can only delay a restart.
import ./crew { Id }
import ./plan { Plan, Progress, Restart }

pub type Rotation {
  pub readonly me: Id,
  pub readonly plan: Plan,
  // The recoveries that each computer is known to have finished. Only this one's is exact.
  pub readonly finished: [Int; crew.size] = [0; crew.size],
  pub readonly progress: Progress = Progress {},  // as far as those counts take the plan
}
  // It has passed only restarts that are known to have finished, and stopped at one that isn't.
  claim @progress.is_in(@plan) and @progress.restarts[@me] == @finished[@me]
  claim every id in 0..crew.size { @progress.restarts[id] <= @finished[id] }
  claim @progress.restarts[@plan.computer_at(@progress.place())]
    == @finished[@plan.computer_at(@progress.place())]

  claim every method { @me == old @me and identical(@plan, old @plan) }

pub fn Rotation.new(me: Id, take plan: Plan) -> Rotation { Rotation { me, plan } }

pub fn Rotation.hear(edit self, peer: Id, finished: Int) {
  // Hearsay changes only the speaker's own count, and a computer that's next stays next.
  claim every id in 0..crew.size {
    if id != peer or id == @me { @finished[id] == old @finished[id] }
  }

  claim if old @is_mine_next() { @is_mine_next() }

  if peer == @me or finished <= @finished[peer] { return }
  @finished[peer] = finished
  @progress.catch_up(@plan, @finished)
}

// The first restart that isn't known to have finished. During a recovery, it's that one.
pub fn Rotation.next(self) -> Restart { @plan.next(@progress) }

// True once every restart ahead of this computer's next one is known to have finished.
pub fn Rotation.is_mine_next(self) -> Bool { @next().computer() == @me }

// True from the tick at which any restart is due, until it's known to have finished. So it's true
// for the whole of a recovery, even to a peer that hasn't heard of it.
pub fn Rotation.is_anyone_due(self, now: Int) -> Bool { @plan.is_due(@next(), now) }

pub fn Rotation.finish_restart(edit self) {
  proved require @is_mine_next()

  @finished[@me] += 1
  @progress.catch_up(@plan, @finished)
}

// Two computers that share a plan, and don't overstate their counts to each other, are never both
// next, whatever the other two have told them.
pub proof fn restarts_never_overlap(a: Rotation, b: Rotation) {
  require a.me != b.me and identical(a.plan, b.plan)
  require a.finished[b.me] <= b.finished[b.me] and b.finished[a.me] <= a.finished[a.me]
  claim not (a.is_mine_next() and b.is_mine_next())

  // The one that's further on has passed the other's restart, and so takes it to have finished.
  if a.progress.place() < b.progress.place() {
    a.plan.counts_grow(a.progress.place(), b.progress.place(), a.me)
  } else if b.progress.place() < a.progress.place() {
    a.plan.counts_grow(b.progress.place(), a.progress.place(), b.me)
  }
}

test "the turn goes round in order, once everyone has heard" {
  var all = List.filled_by(4, id => Rotation.new(id, Plan.new(100)))
  for turn in 0..9 {
    owner = turn % 4
    expect all.filter(each => each.is_mine_next()).map(each => each.me) == [owner]
    expect all.all(each => not each.is_anyone_due(100 * turn + 99))
    expect all.all(each => each.is_anyone_due(100 * turn + 100))

    all[owner].finish_restart()
    expect not all.any(each => each.is_mine_next())
    for edit each in all { each.hear(owner, turn / 4 + 1) }
  }
}

test "one peer's false count doesn't stand in for another's" {
  var third = Rotation.new(2, Plan.new(100))
  third.hear(1, Int.max_value())
  expect not third.is_mine_next()
  third.hear(0, 1)
  third.hear(0, 0)  // This one was delayed.
  expect third.is_mine_next() and third.is_anyone_due(300)
}
