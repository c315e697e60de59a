import ./computer { Config, Interval }
import ./faults { Period }
import ./helpers { Loss, Radiation, drop_chance_of, flip_chance_of, from_peers }
import ./memory { Memory }
import ./network { Chance }
import ./pages { Bit }
import ./plan { Extra }

fn quiet_but_for(take flips: List<Flip>) -> Scenario {
  config = Config { page_count: 4, checkpoint_every: 8, restart_every: 100 }
  Scenario {
    seed: 1,
    config,
    command_every: 2,
    drop_chance: 0.0,
    flip_chance: 0.0,
    flips,
    upload_every: 20,
  }
}

fn flown(scenario: Scenario, ticks: Size) -> Simulation {
  var flight = Simulation.new(scenario)
  flight.run(ticks)
  flight
}

fn flip(tick: Size, id: Id, page: Size, bit: Bit) -> Flip { Flip { tick, computer: id, page, bit } }

fn Simulation.damaged(self) -> List<Int> {
  [0, 1, 2, 3].filter(id => @judge.faults.health[id] is not :healthy)
}

test "results keep coming while one computer recovers and another is damaged" {
  flight = flown(quiet_but_for([flip(5, 3, 2, 0)]), 490)
  expect flight.recoveries.map(each => each.began) == [100, 200, 300, 400]
  expect flight.recoveries.map(each => each.repaired) == [[], [], [], from_peers([2])]
  expect flight.recoveries.all(each => each.rejoined is not none and each.replayed > 0)
  expect flight.judge.faults.excess.is_empty() and flight.wrong_results() == 0

  // A heartbeat to ask for the command and one to vote, and three messages of up to 5 ticks each.
  expect flight.longest_wait <= 2 * 4 + 3 * 5
}

test "excess faults last from the second flip until the first repair" {
  flight = flown(quiet_but_for([flip(5, 0, 1, 0), flip(40, 2, 3, 9)]), 390)
  expect flight.judge.faults.excess is [Period { first: 40, last, computers }]
    and computers == [0, 2]
    and flight.recoveries[0].began < last
    and flight.recoveries[0].rejoined == last + 1
  expect flight.damaged().is_empty()
}

test "the same damage in several computers can win, and is counted" {
  flight = flown(quiet_but_for([flip(0, 1, 0, 0), flip(0, 2, 0, 0), flip(0, 3, 0, 0)]), 190)
  expect flight.judge.wrong_checkpoints == 1 and flight.wrong_results() > 0
  expect flight.damaged() == [0, 1, 2, 3]
  expect flight.judge.faults.excess == [Period { first: 0, last: 189, computers: [1, 2, 3, 0] }]
}

// Every page's first counter is off by one in B, C and D, which outvote A from the start.
test "every wrong checkpoint and every wrong result is counted" {
  var flips = List<Flip>()
  for id in 1..4 {
    for page in 0..4 { flips.push(flip(0, id, page, 0)) }
  }

  flight = flown(quiet_but_for(flips), 590)
  expect flight.recoveries.size == 5 and flight.judge.wrong_checkpoints == 5

  settled = flight.station.commands[..flight.station.results.size]
  on_damaged_counters = settled.count(command => command.slot == 0)
  expect on_damaged_counters > 1 and flight.wrong_results() == on_damaged_counters
}

// A is damaged from the start, and at `tick` a second computer gets the very same damage.
fn same_damage_twice(
  seed: u64,
  drop_chance: Chance,
  command_every: Interval,
  tick: Size,
  second: Id,
) -> Scenario {
  config = Config { page_count: 1, checkpoint_every: 16, restart_every: 250 }
  flips = [flip(0, 0, 0, 0), flip(tick, second, 0, 0)]
  Scenario { ..quiet_but_for(flips), seed, config, command_every, drop_chance }
}

// The second is hit one tick after A has rejoined. It's so far behind that it has yet to vote on a
// command that A got wrong before its restart.
test "a wrong vote from before a finished recovery can't be seconded" {
  (seed, drop_chance, command_every, tick, second) =
    each((u64(192), 0.7, 2, 319, 3), (u64(3968), 0.7, 2, 294, 2), (u64(9315), 0.75, 4, 285, 2))
  flight = flown(same_damage_twice(seed, drop_chance, command_every, tick, second), tick + 200)
  expect flight.recoveries[0].rejoined == tick - 1
    and flight.recoveries[0].repaired == from_peers([0])
  expect flight.wrong_results() == 0 and flight.judge.faults.excess.is_empty()
}

// Here A is still replaying when B is hit.
test "a wrong vote can't be seconded once the ground has heard of the restart" {
  (seed, drop_chance, tick) =
    each((u64(890), 0.6, 284), (u64(1158), 0.6, 274), (u64(172), 0.75, 336))
  flight = flown(same_damage_twice(seed, drop_chance, 1, tick, 1), tick + 500)
  expect flight.recoveries[0].repaired == from_peers([0]) and flight.wrong_results() == 0
}

// A's pages have been repaired when B is hit, but all that it has sent the ground since its restart
// has been lost.
test "a repaired computer counts as damaged while its wrong vote can still win" {
  tick = 300
  var flight = flown(same_damage_twice(56198, 0.75, 1, tick, 1), tick)
  expect flight.station.restarts[0] == 0
  expect flight.recoveries[0].repaired == from_peers([0])
    and flight.recoveries[0].checkpoint is not none

  for now in tick..tick + 500 {
    wrong_before = flight.wrong_results()
    flight.run(1)
    if flight.wrong_results() > wrong_before {
      expect flight.judge.faults.excess.last()?.last == now
    }
  }

  expect flight.wrong_results() > 0
  expect flight.judge.faults.excess[0].first == tick and not flight.damaged().has(0)
}

// The other three disagree, so A's right votes stay open.
test "a repaired computer whose open votes are right doesn't count as damaged" {
  config = Config { page_count: 1, checkpoint_every: 8, restart_every: 200 }
  flips = [flip(1, 1, 0, 0), flip(1, 2, 0, 1), flip(1, 3, 0, 2), flip(200, 0, 0, 3)]
  flight = flown(Scenario { ..quiet_but_for(flips), config }, 390)
  expect flight.recoveries[0].rejoined is not none and not flight.station.open_votes(0).is_empty()
  expect flight.damaged() == [1, 2, 3]
}

// Each flight has a recovery that hears too little, goes back to an old checkpoint and is then
// damaged. Only one peer is left to vouch for the newer one that the next computer had agreed on.
test "two damaged computers don't stop the rotation while two peers vouch for an older checkpoint" {
  (seed, command_every, checkpoint_every, flips) = each(
    (u64(7330), 8, 2, [flip(70, 3, 0, 326), flip(378, 0, 0, 509)]),
    (u64(10741), 16, 1, [flip(171, 3, 3, 157), flip(398, 0, 1, 436)]),
  )

  config = Config { page_count: 4, checkpoint_every, restart_every: 250 }
  flight =
    flown(Scenario { ..quiet_but_for(flips), seed, config, command_every, drop_chance: 0.7 }, 3000)
  expect flight.recoveries.size >= 8 and flight.damaged().is_empty()
}

test "a page with no good copy stops the rotation" {
  flight = flown(quiet_but_for(List.filled_by(4, id => flip(0, id, 0, id))), 900)
  expect flight.recoveries == [Recovery { computer: 0, began: 100 }]
}

// Nothing restarts and only one command is issued, so what differs from launch is mostly radiation.
test "random flips reach every counter of every computer, as often as they should" {
  config = Config { page_count: 2, checkpoint_every: 8, restart_every: 9000 }
  flight =
    flown(Scenario { ..quiet_but_for([]), config, command_every: 9000, flip_chance: 0.25 }, 2000)
  expect 1850 < flight.bits_flipped < 2150
  for each in flight.craft.computers {
    for number, page in each.memory.pages { expect not page.has(u32(number)) }
  }
}

// A slow model, which keeps a whole copy of the right pages after each command.
type Model { copies: List<List<pages.Page>> }

fn Model.new() -> Model { Model { copies: [pages.at_launch(4)] } }

fn Model.catch_up(edit self, commands: [Command]) {
  for command in commands[@copies.size - 1..] {
    var next = @copies[@copies.size - 1]
    next[command.page][command.slot] = next[command.page][command.slot] +% command.amount
    @copies.push(next)
  }
}

fn Model.matches(self, held: Memory) -> Bool { held.pages == @copies[held.executed] }

test "whatever the damage, no tick of excess faults is left out" (
  seed: u64,
  loss: Loss<5>,
  radiation: Radiation<5>,
) {
  var flight = Simulation.new(Scenario {
    ..quiet_but_for([]),
    seed,
    drop_chance: drop_chance_of(loss),
    flip_chance: flip_chance_of(radiation),
  })

  var model = Model.new(), excess_ticks = List<Int>()
  for now in 0..1000 {
    damaged = flight.craft.computers.count(each => not model.matches(each.memory))
    if damaged > 1 { excess_ticks.push(now) }

    flight.run(1)
    expect flight.craft.computers.count(each => each.is_recovering()) <= 1
    model.catch_up(flight.station.commands)
  }

  periods = flight.judge.faults.excess
  expect excess_ticks.all(tick => periods.any(period => period.first <= tick <= period.last))
  if periods.is_empty() {
    expect flight.wrong_results() == 0 and flight.judge.wrong_checkpoints == 0
  }
}

// Many flips in one page of each of these computers, during the first 600 ticks.
fn battering(seed: u64, victims: [Int]) -> List<Flip> {
  var rng = random.new(seed), flips = List<Flip>()
  for id in victims {
    for _ in 0..40 { flips.push(flip(rng.below(600), id, 0, rng.below(512))) }
  }

  flips
}

// Damage in three computers holds results up, so that wrong votes stay open for a long time.
test "a computer that has been repaired and has rejoined has no wrong vote standing" (
  seed: u64,
  loss: Loss<5>,
  spared: Id,
) {
  flips = battering(seed, [0, 1, 2, 3].filter(id => id != spared))
  var flight =
    Simulation.new(Scenario { ..quiet_but_for(flips), seed, drop_chance: drop_chance_of(loss) })
  for _ in 0..1200 {
    flight.run(1)
    for each in flight.craft.computers {
      if each.is_recovering() or flight.judge.faults.health[each.id] is :bad_pages { continue }
      expect not flight.judge.has_wrong_open_vote(flight.station, each.id)
    }
  }
}

fn with_rescue(
  scenario: Scenario,
  rescue_after: Interval,
  upload_every: Interval = 20,
) -> Scenario {
  Scenario { ..scenario, config: Config { ..scenario.config, rescue_after }, upload_every }
}

// Each of these pages is damaged in every computer, and in each in another way.
fn no_good_copy_of(page_numbers: [Size]) -> Scenario {
  quiet_but_for(page_numbers.flat_map(page => List.filled_by(4, id => flip(0, id, page, id))))
}

test "the ground rescues a page with no good copy once, and the rotation goes on" {
  flight = flown(with_rescue(no_good_copy_of([0]), 30), 890)
  expect flight.recoveries.size == 8 and flight.damaged().is_empty()
  expect flight.recoveries[0].repaired == [Fetch { page: 0, source: :ground }]
  expect flight.recoveries[1].repaired == from_peers([0]) and flight.craft.pages_uploaded() == 1
  expect flight.wrong_results() == 0 and flight.judge.wrong_checkpoints == 0
}

// No command is issued after the first, and B's second flip undoes its damage to page 3.
test "an upload isn't sent once a peer has supplied its page" {
  flips = no_good_copy_of([0, 3]).flips + [flip(250, 1, 3, 1)]
  scenario = Scenario { ..quiet_but_for(flips), command_every: 5000 }
  var flight = flown(with_rescue(scenario, 30, 300), 250)
  expect flight.station.rescuer?.requested == [3] and flight.craft.pages_uploaded() == 1

  flight.run(640)
  expect flight.recoveries[0].repaired
    == [Fetch { page: 0, source: :ground }, Fetch { page: 3, source: :peer }]
  expect flight.recoveries.size == 8 and flight.craft.pages_uploaded() == 1
}

type Gap = Int where 1 <= it <= 40

test "lost requests and uploads are tried again, and every rule of rescue holds at every tick" (
  seed: u64,
  loss: Loss<5>,
  rescue_after: Gap,
  upload_every: Gap,
) {
  scenario = Scenario { ..no_good_copy_of([0, 1, 3]), seed, drop_chance: drop_chance_of(loss) }
  var flight = Simulation.new(with_rescue(scenario, rescue_after, upload_every))
  var model = Model.new(), last_upload: Int? = none
  while flight.recoveries.size < 5 {
    now = flight.now
    expect now < 20_000
    uploaded = flight.craft.pages_uploaded()
    flight.run(1)
    if flight.craft.pages_uploaded() > uploaded {
      expect flight.craft.pages_uploaded() == uploaded + 1
      expect now > flight.recoveries[0].began + rescue_after
      if last_upload is some(last) { expect now - last >= upload_every }
      last_upload = now
    }

    model.catch_up(flight.station.commands)
    expect flight.craft.computers.count(each => each.is_recovering()) <= 1
    for each in flight.craft.computers {
      if each.recoveries() > 0 { expect model.matches(each.memory) }
    }
  }

  expect flight.recoveries[0].repaired.sorted_by(fetch => fetch.page)
    == [0, 1, 3].map(page => Fetch { page, source: :ground })
}

// B and C vouch for a wrong checkpoint, and then lose their own copies of its page.
fn wrong_checkpoint_trusted() -> Scenario {
  config = Config { page_count: 1, checkpoint_every: 1, restart_every: 100 }
  flips = [flip(0, 1, 0, 0), flip(0, 2, 0, 0), flip(50, 1, 0, 1), flip(50, 2, 0, 2)]
  Scenario { ..quiet_but_for(flips), config, command_every: 5000 }
}

test "the ground's page is refused where two peers have vouched for a wrong checkpoint" {
  flight = flown(with_rescue(wrong_checkpoint_trusted(), 30), 900)
  expect flight.recoveries == [Recovery { computer: 0, began: 100 }]
  expect flight.craft.pages_uploaded() > 10
}

// Every upload is refused, and so changes nothing on board.
test "uploads at every chance delay no command and no vote" {
  scenario = Scenario { ..wrong_checkpoint_trusted(), command_every: 300, drop_chance: 0.2 }
  var plain = Simulation.new(scenario), busy = Simulation.new(with_rescue(scenario, 1, 1))
  for _ in 0..1500 {
    plain.run(1)
    busy.run(1)
    expect busy.station.results == plain.station.results
  }

  expect busy.craft.pages_uploaded() > 200 and busy.station.results.size == 5
}

fn with_extras(scenario: Scenario, given: [(Int, Int)]) -> Scenario {
  extra_restarts = given.map(((tick, id)) => Extra { tick, computer: id })
  Scenario { ..scenario, config: Config { ..scenario.config, extra_restarts } }
}

fn Simulation.order(self) -> Text {
  @recoveries
    .map(each => "{crew.name(each.computer)}{if each.is_extra { "+" } else { "" }}")
    .join(" ")
}

// With no loss, word of a finished recovery takes a heartbeat and a message of up to 5 ticks.
fn Recovery.closely_follows(self, earlier: Recovery) -> Bool {
  earlier.rejoined is some(tick) and tick < @began <= tick + 4 + 5
}

test "an extra restart repairs its computer early, and leaves the turns where they were" {
  scenario = quiet_but_for([flip(5, 3, 2, 0), flip(199, 1, 1, 0)])
  flight = flown(with_extras(scenario, [(150, 3)]), 590)
  expect flight.order() == "A D+ B C D A"
  expect flight.recoveries.map(each => each.began) == [100, 150, 200, 300, 400, 500]
  expect flight.recoveries[1].repaired == from_peers([2])
  expect flight.judge.faults.excess_ticks() == 0
    and flown(scenario, 590).judge.faults.excess_ticks() > 0
}

test "a restart that falls due during a recovery begins as soon as that's heard to be over" {
  (tick, id, order, began) = each(
    (99, 3, "D+ A B", 99),
    (100, 3, "D+ A B", 100),
    (101, 3, "A D+ B", 100),
    (99, 0, "A+ A B", 99),
    (100, 0, "A A+ B", 100),
    (101, 0, "A A+ B", 100),
  )

  flight = flown(with_extras(quiet_but_for([]), [(tick, id)]), 290)
  expect flight.order() == order
  expect flight.recoveries[0].began == began and flight.recoveries[2].began == 200
  expect flight.recoveries[1].closely_follows(flight.recoveries[0])
}

// If they all went at once, none would be left to vouch for a checkpoint.
test "four extra restarts at one tick take turns, and results keep coming" {
  scenario = quiet_but_for([flip(5, 3, 2, 0)])
  flight = flown(with_extras(scenario, [(20, 3), (20, 1), (20, 0), (20, 2)]), 490)
  expect flight.order() == "A+ B+ C+ D+ A B C D"
  for at in 1..5 {
    expect flight.recoveries[at].closely_follows(flight.recoveries[at - 1])
  }

  expect flight.longest_wait <= 2 * 4 + 3 * 5 and flight.wrong_results() == 0
}

type Early = Int where 0 <= it <= 40  // in tens of ticks, so that many fall on a turn's tick
type Few = List<(Early, Id)> where it.size <= 12

test "with one faulty computer and lost messages, every restart happens once, alone and not early" (
  seed: u64,
  loss: Loss<5>,
  victim: Id,
  drawn: Few,
) {
  given = drawn.map(((tens, id)) => (10 * tens, Int(id)))
  scenario = Scenario {
    ..quiet_but_for(battering(seed, [victim])),
    seed,
    drop_chance: drop_chance_of(loss),
  }

  var flight = Simulation.new(with_extras(scenario, given))
  while flight.recoveries.count(each => not each.is_extra) < 6 {
    expect flight.now < 20_000
    flight.run(1)
    expect flight.craft.computers.count(each => each.is_recovering()) <= 1
  }

  for at, turn in flight.recoveries.filter(each => not each.is_extra) {
    expect turn.computer == at % 4 and turn.began >= 100 * (at + 1)
  }

  for id in 0..4 {
    ticks = Set.of(given).keys().filter(each => each.1 == id).map(each => each.0).sorted()
    extras = flight.recoveries.filter(each => each.is_extra and each.computer == id)
    expect extras.size == ticks.size
    for at, extra in extras { expect extra.began >= ticks[at] }
  }

  expect flight.recoveries.all(each => each.computer == victim or each.repaired.is_empty())
  expect flight.wrong_results() == 0 and flight.judge.wrong_checkpoints == 0
}
