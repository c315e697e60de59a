fn extra(tick: Size, computer: Id) -> Extra { Extra { tick, computer } }

fn Plan.first(self, count: Size) -> List<Restart> {
  var progress = Progress {}, restarts = List<Restart>()
  for _ in 0..count {
    restart = @next(progress)
    restarts.push(restart)
    progress.pass(restart)
  }

  restarts
}

fn named(restarts: [Restart]) -> Text {
  restarts
    .map(restart => "{crew.name(restart.computer())}{if restart is :extra(_) { "+" } else { "" }}")
    .join(" ")
}

test "with no extra restart, the plan is the rotation" {
  expect named(Plan.new(100).first(6)) == "A B C D A B"
}

test "extra restarts come by their ticks, each once, and use up no turn" {
  extras = [extra(299, 3), extra(0, 1), extra(201, 0), extra(299, 3), extra(0, 0)]
  expect named(Plan.new(100, extras).first(9)) == "A+ B+ A B A+ D+ C D A"
}

test "on a turn's tick, the extra restarts go first, but for that computer's own" {
  extras = [extra(200, 3), extra(200, 1), extra(200, 0), extra(201, 0)]
  expect named(Plan.new(100, extras).first(7)) == "A A+ D+ B B+ A+ C"
}

test "a restart is due from its tick on, however far off that is" {
  plan = Plan.new(100)
  expect not plan.is_due(:turn(3), 299) and plan.is_due(:turn(3), 300)
  expect not plan.is_due(:extra(extra(7, 0)), 6) and plan.is_due(:extra(extra(7, 0)), 7)

  distant = Plan.new(Int.max_value(), [extra(1 << 56, 2)])
  expect named(distant.first(3)) == "C+ A B" and not distant.is_due(:turn(2), 1 << 56)
}

type Tick = Int where 0 <= it < 20
type Gap = Int where 1 <= it <= 7

// The model walks through the ticks, and lists what's due at each.
test "the plan matches a plain timetable" (restart_every: Gap, given: List<(Tick, Id)>) {
  var expected = List<Restart>(), turns = 0, whose = 0, next_turn: Int = restart_every
  for tick in 0..20 {
    is_turn = tick == next_turn
    for id in 0..4 {
      if given.has((tick, id)) and not (is_turn and id == whose) {
        expected.push(:extra(extra(tick, id)))
      }
    }

    if not is_turn { continue }
    turns += 1
    expected.push(:turn(turns))
    if given.has((tick, whose)) { expected.push(:extra(extra(tick, whose))) }
    whose = (whose + 1) % 4
    next_turn += restart_every
  }

  expected.push(:turn(turns + 1))
  plan = Plan.new(restart_every, given.map(((tick, id)) => extra(tick, id)))
  expect plan.first(expected.size) == expected
}
