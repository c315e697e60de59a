// The flight plan: every restart, scheduled or extra, in the one order in which they happen. All
// four computers have it from launch.
import ./crew { Id }

// A restart outside the rotation.
pub data Extra { tick: Size, computer: Id }

pub Extra is Shown {
  fn text(self) -> Text { "{@tick}:{crew.name(@computer)}" }
}

pub Extra is FromText {
  misfit = "must be TICK:COMPUTER, with a tick below --ticks and a computer from A to D"

  fn read(text: Str) -> Extra? {
    [tick, name] = text.split(':').list() else return none
    Extra { tick: try Size.of(try tick.parse_digits(10)), computer: try crew.named(name) }
  }
}

// The scheduled restarts are the turns, which are numbered from 1.
pub type Restart = turn(Int) | extra(Extra)

pub fn Restart.computer(self) -> Id {
  match self {
    :turn(number) => (number - 1).floor_mod(crew.size)
    :extra(extra) => extra.computer
  }
}

pub type Plan {
  pub readonly restart_every: Int,   // in ticks, from one turn to the next
  pub readonly extras: List<Extra>,  // in the order in which they happen
} where restart_every >= 1

// How far the plan has got.
pub data Progress {
  turns: Size = 0,
  extras: Size = 0,
  restarts: [Int; crew.size] = [0; crew.size],  // of either kind, for each computer
}

pub fn Plan.new(restart_every: Int, extras: [Extra] = []) -> Plan {
  require restart_every >= 1

  ordered = Set.of(extras).keys().sorted_by(extra => {
    (extra.tick, extra.turns_before(restart_every), extra.computer)
  })

  Plan { restart_every, extras: ordered }
}

// It follows the turns that are due by its tick, but for another computer's on that very tick.
fn Extra.turns_before(self, restart_every: Int) -> Int {
  due = @tick / restart_every
  is_tied = due > 0 and @tick % restart_every == 0
  if is_tied and Restart.turn(due).computer() != @computer { due - 1 } else { due }
}

pub fn Plan.next(self, progress: Progress) -> Restart {
  if @extras.get(progress.extras) is some(extra)
      and extra.turns_before(@restart_every) <= progress.turns {
    return :extra(extra)
  }

  :turn(progress.turns + 1)
}

pub spec fn Plan.tick_of(self, restart: Restart) -> Int {
  match restart {
    :turn(number) => number * @restart_every
    :extra(extra) => extra.tick
  }
}

pub fn Plan.is_due(self, restart: Restart, now: Int) -> Bool {
  claim if now >= 0 { result == (now >= @tick_of(restart)) }

  match restart {
    :turn(number) => now / @restart_every >= number  // The product might not fit in an Int.
    :extra(extra) => now >= extra.tick
  }
}

fn Progress.pass(edit self, restart: Restart) {
  match restart {
    :turn(_) => @turns += 1
    :extra(_) => @extras += 1
  }

  @restarts[restart.computer()] += 1
}

// Passes restarts until it comes to one that these counts don't show to have finished.
pub fn Progress.catch_up(edit self, plan: Plan, finished: [Int; crew.size]) {
  loop {
    restart = plan.next(self)
    if finished[restart.computer()] <= @restarts[restart.computer()] { return }
    @pass(restart)
  }
}
