// The simulator's own record of who is damaged, which the computers can't see.
import ./crew { Id }

// Ticks in a row at which too many computers were damaged.
pub data Period { first: Size, last: Size, computers: List<Id> }

// A computer counts as damaged unless it's healthy.
pub type Health =
  | healthy
  | bad_pages  // since a flip, or since a check against a wrong checkpoint
  | repaired   // Its pages are right again, but a wrong vote from before may still stand.

pub type Faults {
  pub readonly health: [Health; crew.size] = [:healthy; crew.size],
  pub readonly excess: List<Period> = [],
}
  claim every period in @excess { period.first <= period.last }

spec fn Faults.reports(self, tick: Int) -> Bool {
  any period in @excess { period.first <= tick <= period.last }
}

spec fn Faults.are_two_damaged(self) -> Bool {
  any one in 0..crew.size {
    any other in 0..one {
      @health[one] is not :healthy and @health[other] is not :healthy
    }
  }
}

pub fn Faults.new() -> Faults { Faults {} }

pub fn Faults.note_bad_pages(edit self, id: Id) { @health[id] = :bad_pages }

pub fn Faults.note_right_pages(edit self, id: Id) {
  if @health[id] is :bad_pages { @health[id] = :repaired }
}

pub fn Faults.note_right_votes(edit self, id: Id) {
  if @health[id] is :repaired { @health[id] = :healthy }
}

pub fn Faults.excess_ticks(self) -> Int { @excess.sum(period => period.last - period.first + 1) }

// Call this once for each tick, in order.
pub fn Faults.observe(edit self, now: Size) {
  // This tick is added exactly when two are damaged, and no other is added or lost.
  claim every tick: Int {
    @reports(tick) == ((old self).reports(tick) or (tick == now and @are_two_damaged()))
  }

  // Its period names all who are.
  claim if @are_two_damaged() {
    @excess.last() is some(period)
      and period.last == now
      and every id in 0..crew.size { @health[id] is :healthy or period.computers.has(id) }
  }

  if @health.count(each => each is not :healthy) <= crew.max_faulty { return }
  if @excess.last()?.last != now - 1 {
    @excess.push(Period { first: now, last: now, computers: [] })
  }

  edit period = @excess[@excess.size - 1]
  period.last = now
  for id in 0..crew.size {
    if @health[id] is not :healthy { period.computers.push_unique(id) }
  }
}

test "a period lasts while two or more are damaged, and names all who were" {
  var faults = Faults.new()
  for now, damaged in ["AB", "A", "AC", "ACD", "CD", "", "BD"] {
    for id in 0..4 {
      faults.health[id] = if damaged.contains(crew.name(id)) { :bad_pages } else { :healthy }
    }

    faults.observe(now)
  }

  expect faults.excess == [
    Period { first: 0, last: 0, computers: [0, 1] },
    Period { first: 2, last: 4, computers: [0, 2, 3] },
    Period { first: 6, last: 6, computers: [1, 3] },
  ]
}

test "a computer is damaged until its pages are right and no wrong vote of its own stands" {
  var faults = Faults.new()
  for id in 0..3 { faults.note_bad_pages(id) }
  for id in 1..4 { faults.note_right_pages(id) }
  for id in [0, 2] { faults.note_right_votes(id) }
  expect faults.health == [:bad_pages, :repaired, :healthy, :healthy]
}
