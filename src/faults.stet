// The simulator's own record of who is damaged, which the computers can't see.
import ./crew { Id }

// Ticks in a row at which too many computers were damaged.
pub data Period { first: Size, last: Size, computers: List<Id> }

pub type Faults {
  pub readonly is_damaged: [Bool; crew.size] = [false; crew.size],
  pub readonly excess: List<Period> = [],
}
  claim every period in @excess { period.first <= period.last }

spec fn Faults.reports(self, tick: Int) -> Bool {
  any period in @excess { period.first <= tick <= period.last }
}

spec fn Faults.are_two_damaged(self) -> Bool {
  any one in 0..4 {
    any other in 0..one { @is_damaged[one] and @is_damaged[other] }
  }
}

pub fn Faults.new() -> Faults { Faults {} }

pub fn Faults.mark(edit self, id: Id, is_damaged: Bool) { @is_damaged[id] = is_damaged }

// Call this once for each tick, in order.
pub fn Faults.observe(edit self, now: Size) {
  // This tick is added exactly when two are damaged, and no other is added or lost.
  claim every tick: Int {
    @reports(tick) == ((old self).reports(tick) or (tick == now and @are_two_damaged()))
  }

  // Its period names all who are.
  claim if @are_two_damaged() {
    @excess.last() is some(period)
      and period.last == now
      and every id in 0..4 { not @is_damaged[id] or period.computers.has(id) }
  }

  if @is_damaged.count(each => each) <= crew.max_faulty { return }
  if @excess.last()?.last != now - 1 {
    @excess.push(Period { first: now, last: now, computers: [] })
  }

  edit period = @excess[@excess.size - 1]
  period.last = now
  for id in 0..crew.size {
    if @is_damaged[id] { period.computers.push_unique(id) }
  }
}

test "a period lasts while two or more are damaged, and names all who were" {
  var faults = Faults.new()
  for now, damaged in ["AB", "A", "AC", "ACD", "CD", "", "BD"] {
    for id in 0..4 { faults.mark(id, damaged.contains(crew.name(id))) }
    faults.observe(now)
  }

  expect faults.excess == [
    Period { first: 0, last: 0, computers: [0, 1] },
    Period { first: 2, last: 4, computers: [0, 2, 3] },
    Period { first: 6, last: 6, computers: [1, 3] },
  ]
}
