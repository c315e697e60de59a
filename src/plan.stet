// The flight plan: every restart, scheduled or extra, in the one order in which they happen. All
// four computers have it from launch.
import ./crew { Id }

// A restart outside the rotation.
pub data Extra { tick: Size, computer: Id }

pub Extra is Shown {
  fn text(self) -> Text { "{@tick}:{crew.name(@computer)}" }
}

pub Extra is FromText {
  misfit = "must be TICK:COMPUTER, with a tick below --ticks and a computer from A to D"

  fn read(text: Str) -> Extra? {
    [tick, name] = text.split(':').list() else return none
    Extra { tick: try Size.of(try tick.parse_digits(10)), computer: try crew.named(name) }
  }
}

// The scheduled restarts are the turns, which are numbered from 1.
pub type Restart = turn(Int) | extra(Extra)

pub fn Restart.computer(self) -> Id {
  match self {
    :turn(number) => (number - 1).floor_mod(crew.size)
    :extra(extra) => extra.computer
  }
}

pub type Plan {
  pub readonly restart_every: Int,   // in ticks, from one turn to the next
  pub readonly extras: List<Extra>,  // in the order in which they happen
} where restart_every >= 1
  claim every later in 0..@extras.size {
    every earlier in 0..later { @extras[earlier] != @extras[later] }
  }

// How far the plan has got.
pub data Progress {
  turns: Size = 0,
  extras: Size = 0,
  restarts: [Int; crew.size] = [0; crew.size],  // of either kind, for each computer
}

pub spec fn Plan.is_made_of(self, restart_every: Int, extras: [Extra]) -> Bool {
  @restart_every == restart_every and every extra: Extra { @extras.has(extra) == extras.has(extra) }
}

pub fn Plan.new(restart_every: Int, extras: [Extra] = []) -> Plan {
  require restart_every >= 1
  claim result.is_made_of(restart_every, extras)

  ordered = Set.of(extras).keys().sorted_by(extra => {
    (extra.tick, extra.turns_before(restart_every), extra.computer)
  })

  Plan { restart_every, extras: ordered }
}

// It follows the turns that are due by its tick, but for another computer's on that very tick.
fn Extra.turns_before(self, restart_every: Int) -> Int {
  due = @tick / restart_every
  is_tied = due > 0 and @tick % restart_every == 0
  if is_tied and Restart.turn(due).computer() != @computer { due - 1 } else { due }
}

pub fn Plan.next(self, progress: Progress) -> Restart {
  claim if @extra_after(progress.turns, progress.extras) is some(extra) {
    result == :extra(extra)
  } else {
    result is :turn(number) and number == progress.turns + 1
  }

  if @extras.get(progress.extras) is some(extra)
      and extra.turns_before(@restart_every) <= progress.turns {
    return :extra(extra)
  }

  :turn(progress.turns + 1)
}

pub spec fn Plan.tick_of(self, restart: Restart) -> Int {
  match restart {
    :turn(number) => number * @restart_every
    :extra(extra) => extra.tick
  }
}

pub fn Plan.is_due(self, restart: Restart, now: Int) -> Bool {
  claim if now >= 0 { result == (now >= @tick_of(restart)) }

  match restart {
    :turn(number) => now / @restart_every >= number  // The product might not fit in an Int.
    :extra(extra) => now >= extra.tick
  }
}

fn Progress.pass(edit self, restart: Restart) {
  match restart {
    :turn(_) => @turns += 1
    :extra(_) => @extras += 1
  }

  @restarts[restart.computer()] += 1
}

// Passes restarts until it comes to one that these counts don't show to have finished.
pub fn Progress.catch_up(edit self, plan: Plan, finished: [Int; crew.size]) {
  proved require @is_in(plan) and every id in 0..crew.size { @restarts[id] <= finished[id] }
  claim @is_in(plan)
    and every id in 0..crew.size { (old @restarts)[id] <= @restarts[id] <= finished[id] }
  claim finished[plan.computer_at(@place())] == @restarts[plan.computer_at(@place())]

  // It stays put unless the next restart has finished.
  spec waited_for = plan.computer_at((old self).place())
  claim if finished[waited_for] == (old @restarts)[waited_for] { self == old self }

  loop {
    invariant @is_in(plan)
      and every id in 0..crew.size { (old @restarts)[id] <= @restarts[id] <= finished[id] }
    invariant if finished[waited_for] == (old @restarts)[waited_for] { self == old self }

    restart = plan.next(self)
    if finished[restart.computer()] <= @restarts[restart.computer()] { return }
    @pass(restart)
  }
}

// A restart's *place* is the number of restarts, of either kind, before it in the plan.
pub spec fn Progress.place(self) -> Int { @turns + @extras }

// Whether it's what passing the plan's first restarts, each once and in order, would give.
pub spec fn Progress.is_in(self, plan: Plan) -> Bool {
  @extras == plan.extras_before(@place())
    and every id in 0..crew.size { @restarts[id] == plan.restarts_before(@place(), id) }
}

pub spec fn Plan.extras_before(self, place: Int) -> Int {
  claim 0 <= result <= max(place, 0)

  if place <= 0 { return 0 }
  extras = @extras_before(place - 1)
  if @extra_after(place - 1 - extras, extras) is none { extras } else { extras + 1 }
}

// The extra restart that comes next after this many of each kind, unless a turn does.
spec fn Plan.extra_after(self, turns: Int, extras: Int) -> Extra? {
  extra = try @extras.get(extras)
  next_turn = (turns + 1) * @restart_every
  is_first =
    extra.tick < next_turn or (extra.tick == next_turn and extra.computer != turns % crew.size)
  if is_first { extra } else { none }
}

// The restart at this place, if it's an extra one.
pub spec fn Plan.extra_at(self, place: Int) -> Extra? {
  @extra_after(place - @extras_before(place), @extras_before(place))
}

pub spec fn Plan.computer_at(self, place: Int) -> Int {
  @extra_at(place)?.computer else ((place - @extras_before(place)) % crew.size)
}

pub spec fn Plan.restarts_before(self, place: Int, id: Int) -> Int {
  if place <= 0 { return 0 }
  @restarts_before(place - 1, id) + if @computer_at(place - 1) == id { 1 } else { 0 }
}

pub spec fn Plan.has_at(self, place: Int, restart: Restart) -> Bool {
  match restart {
    :turn(number) => @extra_at(place) is none and number == place - @extras_before(place) + 1
    :extra(extra) => @extra_at(place) == extra
  }
}

// So a computer's count of restarts tells which of its places it has passed.
pub proof fn Plan.counts_grow(self, earlier: Int, later: Int, id: Int) {
  require 0 <= earlier < later
  claim @restarts_before(later, id) >= @restarts_before(earlier + 1, id)
  claim if @computer_at(earlier) == id {
    @restarts_before(later, id) > @restarts_before(earlier, id)
  }
}

// No extra restart has two places.
pub proof fn Plan.never_repeats(self, earlier: Int, later: Int) {
  require 0 <= earlier < later and @extra_at(earlier) is not none
  claim @extra_at(later) != @extra_at(earlier)

  prove every place in earlier + 1..=later { @extras_before(place) > @extras_before(earlier) }
}

// The extra restarts at the first `count` places are just the first of the list.
pub proof fn Plan.places_extras(self, count: Int, extra: Extra) {
  require count >= 0
  claim @extras_before(count) <= @extras.size
  claim @extras[..@extras_before(count)].has(extra)
    == any place in 0..count { @extra_at(place) == extra }

  if count > 0 { @places_extras(count - 1, extra) }
}
