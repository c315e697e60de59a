// Flies the satellite through a scenario, and judges it against a memory that's never damaged.
part simulation/guarantees

import random
import ./computer { Event }
import ./crew { Id }
import ./faults { Faults }
import ./flips { Flip }
import ./ground { Ground }
import ./ideal
import ./memory { Memory }
import ./pages { Command }
import ./repair { Fetch }
import ./satellite { Satellite }
import ./scenario { Scenario }
import ./streams { Stream }
import ./trust { Checkpoint }

pub data Recovery {
  computer: Id,
  began: Size,
  is_extra: Bool = false,
  checkpoint: Int? = none,  // the one that its pages matched, once they did
  repaired: List<Fetch> = [],
  rejoined: Size? = none,
  replayed: Int = 0,
}

pub type Simulation {
  pub readonly scenario: Scenario,
  pub readonly now: Size = 0,
  pub readonly craft: Satellite,
  pub readonly station: Ground,
  command_rng: random.Rng,
  flip_rng: random.Rng,
  flawless: Memory,
  right_results: List<u32> = [],
  right_checkpoints: Set<Checkpoint>,
  pub readonly faults: Faults = Faults.new(),
  pub readonly recoveries: List<Recovery> = [],
  pub readonly bits_flipped: Int = 0,
  pub readonly wrong_checkpoints: Int = 0,
  pub readonly longest_wait: Int = 0,  // in ticks, that a command has gone without a result
}
  // Every computer executes the ground's commands, each once and in order.
  claim @craft.follows(@station.commands)
  claim @craft.page_count() == @scenario.config.page_count
  claim @craft.plan.is_made_of(@scenario.config.restart_every, @scenario.config.extra_restarts)

  // The ground has heard of a working computer's last restart, and so holds no vote from before it.
  claim @craft.is_known_to(@station.restarts)

  // However many bits flip in one computer, the other three stay sound and outvote it.
  claim every faulty in 0..4 {
    if @craft.is_only_hit_in(faulty) {
      @craft.withstands(faulty, @station.commands)
        and @station.has_heard_right_but_for(faulty, @craft.page_count())
    }
  }

  // Every upload is the rescuer's, and it keeps to this flight's options.
  claim @craft.pages_uploaded() == @station.upload_ticks().size
  claim if @station.rescue_terms() is some((page_count, upload_every)) {
    page_count == @scenario.config.page_count and upload_every == @scenario.upload_every
  }

  // The results that the flight is judged against are the right ones.
  claim @flawless.history == @station.commands and @flawless.has_right_pages()
  claim @flawless.pages.size == @craft.page_count()
    and @right_results.size == @station.commands.size
  claim every number, value in @right_results {
    ideal.is_result(@craft.page_count(), @station.commands, number, value)
  }

pub fn Simulation.new(scenario: Scenario) -> Simulation {
  flawless = Memory.new(scenario.config.page_count)
  Simulation {
    scenario,
    craft: Satellite.new(scenario.config, scenario.drop_chance, scenario.seed),
    station: if scenario.config.rescue_after is none {
      Ground.new()
    } else {
      Ground.with_rescue(scenario.config.page_count, scenario.upload_every)
    },
    command_rng: Stream.commands.rng(scenario.seed),
    flip_rng: Stream.flips.rng(scenario.seed),
    right_checkpoints: Set.of([Checkpoint { sequence: 0, root: flawless.tree.root() }]),
    flawless,
  }
}

pub fn Simulation.run(edit self, ticks: Size) {
  for _ in 0..ticks {
    if @now % @scenario.command_every == 0 { @issue_command() }
    @irradiate()
    @observe_faults()
    if @station.results.size < @station.commands.size {
      @longest_wait = max(@longest_wait, @now - @station.results.size * @scenario.command_every)
    }

    for (id, event) in take @craft.tick(@now, edit @station) { @record(id, event) }
    @now += 1
  }

  @record_unfinished_repair()
}

pub fn Simulation.excess_ticks(self) -> Int {
  @faults.excess.sum(period => period.last - period.first + 1)
}

pub fn Simulation.pages_repaired(self) -> Int {
  @recoveries.sum(recovery => recovery.repaired.size)
}

pub fn Simulation.pages_rescued(self) -> Int {
  @recoveries.sum(recovery => recovery.repaired.count(fetch => fetch.source is :ground))
}

pub fn Simulation.wrong_results(self) -> Int {
  claim (result == 0) == @station.has_right_results(@scenario.config.page_count)

  var wrong = 0
  for number, value in @station.results {
    if value != @right_results[number] { wrong += 1 }
  }

  wrong
}

fn Simulation.issue_command(edit self) {
  command = Command {
    page: @command_rng.below(@scenario.config.page_count),
    slot: @command_rng.below(pages.counters_per_page),
    amount: u32.wrap(@command_rng.next()),
  }

  spec earlier = @station.commands
  @station.issue(command)
  proof ideal.past_is_fixed(@craft.page_count(), earlier, @station.commands)
  @right_results.push(@flawless.execute(command))
  prove @flawless.history == earlier + [command]
  prove @flawless.history == @station.commands
  prove @station.commands[..@station.commands.size] == @flawless.history
  if @flawless.executed % @scenario.config.checkpoint_every == 0 {
    @right_checkpoints.add(Checkpoint { sequence: @flawless.executed, root: @flawless.tree.root() })
  }
}

fn Simulation.irradiate(edit self) {
  var flips = @scenario.flips.filter(flip => flip.tick == @now)
  for id in 0..crew.size {
    if not @flip_rng.chance(@scenario.flip_chance) { continue }
    page = @flip_rng.below(@scenario.config.page_count)
    flips.push(Flip { tick: @now, computer: id, page, bit: @flip_rng.below(pages.bits_per_page) })
  }

  for flip in flips {
    @craft.flip(flip.computer, flip.page, flip.bit)
    @faults.note_bad_pages(flip.computer)
    @bits_flipped += 1
  }
}

// A wrong vote stands until the ground hears of the restart, which may be after the pages have been
// repaired. None is still on its way by then, since booting takes longer than any message.
fn Simulation.observe_faults(edit self) {
  @faults.clear_repaired(id => has_wrong_open_vote(@station, @right_results, id))
  @faults.observe(@now)
}

fn has_wrong_open_vote(station: Ground, right_results: [u32], id: Id) -> Bool {
  station.open_votes(id).any(((number, vote)) => vote != right_results[number])
}

// Recoveries never overlap, so an event that doesn't begin one belongs to the last.
fn Simulation.record(edit self, id: Id, event: Event) {
  if event is :restarted {
    is_extra = @craft.computers[id].rotation.next() is :extra(_)
    @recoveries.push(Recovery { computer: id, began: @now, is_extra })
  }

  edit recovery = @recoveries[@recoveries.size - 1]
  match event {
    :restarted => {}
    :passed(checkpoint, repaired) => {
      recovery.checkpoint = checkpoint.sequence
      recovery.repaired = repaired

      // Two peers with the very same damage can vouch for a wrong checkpoint.
      if @right_checkpoints.has(checkpoint) {
        @faults.note_right_pages(id)
      } else {
        @faults.note_bad_pages(id)
        @wrong_checkpoints += 1
      }
    }
    :rejoined => {
      sequence = recovery.checkpoint else panic("a computer rejoins only after its check")
      recovery.rejoined = @now
      recovery.replayed = @craft.computers[id].memory.executed - sequence
    }
  }
}

// A check that hasn't passed yet may have repaired some pages all the same.
fn Simulation.record_unfinished_repair(edit self) {
  edit recovery = @recoveries.last() else return
  if @craft.computers[recovery.computer].phase is :checking(job) {
    recovery.repaired = job.repaired
  }
}
