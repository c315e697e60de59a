// Flies the satellite through a scenario, and keeps a record of its recoveries.
part simulation/guarantees

import random
import ./computer { Event }
import ./crew { Id }
import ./flips { Flip }
import ./ground { Ground }
import ./ideal
import ./judge { Judge }
import ./pages { Command }
import ./repair { Fetch }
import ./satellite { Satellite }
import ./scenario { Scenario }
import ./streams { Stream }

pub data Recovery {
  computer: Id,
  began: Size,
  is_extra: Bool = false,
  checkpoint: Int? = none,  // the one that its pages matched, once they did
  repaired: List<Fetch> = [],
  rejoined: Size? = none,
  replayed: Int = 0,
}

pub type Simulation {
  pub readonly scenario: Scenario,
  pub readonly now: Size = 0,
  pub readonly craft: Satellite,
  pub readonly station: Ground,
  command_rng: random.Rng,
  flip_rng: random.Rng,
  pub readonly judge: Judge,
  pub readonly recoveries: List<Recovery> = [],
  pub readonly bits_flipped: Int = 0,
  pub readonly longest_wait: Int = 0,  // in ticks, that a command has gone without a result
}
  // Every computer executes the ground's commands, each once and in order.
  claim @craft.follows(@station.commands)
  claim @craft.page_count() == @scenario.config.page_count
  claim @craft.plan.is_made_of(@scenario.config.restart_every, @scenario.config.extra_restarts)

  // The ground has heard of a working computer's last restart, and so holds no vote from before it.
  claim @craft.is_known_to(@station.restarts)

  // However many bits flip in one computer, the other three stay sound and outvote it.
  claim every faulty in 0..crew.size {
    if @craft.is_only_hit_in(faulty) {
      @craft.withstands(faulty, @station.commands)
        and @station.has_heard_right_but_for(faulty, @craft.page_count())
    }
  }

  // Every upload is the rescuer's, and it keeps to this flight's options.
  claim @craft.pages_uploaded() == @station.upload_ticks().size
  claim if @station.rescue_terms() is some((page_count, upload_every)) {
    page_count == @scenario.config.page_count and upload_every == @scenario.upload_every
  }

  // The judge works from this flight's commands.
  claim @judge.commands() == @station.commands and @judge.page_count() == @craft.page_count()

pub fn Simulation.new(scenario: Scenario) -> Simulation {
  Simulation {
    scenario,
    craft: Satellite.new(scenario.config, scenario.drop_chance, scenario.seed),
    station: if scenario.config.rescue_after is none {
      Ground.new()
    } else {
      Ground.with_rescue(scenario.config.page_count, scenario.upload_every)
    },
    command_rng: Stream.commands.rng(scenario.seed),
    flip_rng: Stream.flips.rng(scenario.seed),
    judge: Judge.new(scenario.config),
  }
}

pub fn Simulation.run(edit self, ticks: Size) {
  for _ in 0..ticks {
    if @now % @scenario.command_every == 0 { @issue_command() }
    @irradiate()
    @judge.observe(@now, @station)
    if @station.results.size < @station.commands.size {
      @longest_wait = max(@longest_wait, @now - @station.results.size * @scenario.command_every)
    }

    for (id, event) in take @craft.tick(@now, edit @station) { @record(id, event) }
    @now += 1
  }

  @record_unfinished_repair()
}

pub fn Simulation.pages_repaired(self) -> Int {
  @recoveries.sum(recovery => recovery.repaired.size)
}

pub fn Simulation.pages_rescued(self) -> Int {
  @recoveries.sum(recovery => recovery.repaired.count(fetch => fetch.source is :ground))
}

pub fn Simulation.wrong_results(self) -> Int {
  claim (result == 0) == @station.has_right_results(@scenario.config.page_count)

  @judge.wrong_results(@station)
}

fn Simulation.issue_command(edit self) {
  command = Command {
    page: @command_rng.below(@scenario.config.page_count),
    slot: @command_rng.below(pages.counters_per_page),
    amount: u32.wrap(@command_rng.next()),
  }

  spec earlier = @station.commands
  @station.issue(command)
  proof ideal.past_is_fixed(@craft.page_count(), earlier, @station.commands)
  @judge.note_command(command)
}

fn Simulation.irradiate(edit self) {
  var flips = @scenario.flips.filter(flip => flip.tick == @now)
  for id in 0..crew.size {
    if not @flip_rng.chance(@scenario.flip_chance) { continue }
    page = @flip_rng.below(@scenario.config.page_count)
    flips.push(Flip { tick: @now, computer: id, page, bit: @flip_rng.below(pages.bits_per_page) })
  }

  for flip in flips {
    @craft.flip(flip.computer, flip.page, flip.bit)
    @judge.note_flip(flip.computer)
    @bits_flipped += 1
  }
}

fn Simulation.record(edit self, id: Id, event: Event) {
  match event {
    :restarted => {
      is_extra = @craft.computers[id].rotation.next() is :extra(_)
      @recoveries.push(Recovery { computer: id, began: @now, is_extra })
    }
    :passed(checkpoint, repaired) => {
      edit recovery = under_way(edit @recoveries)
      recovery.checkpoint = checkpoint.sequence
      recovery.repaired = repaired
      @judge.note_pass(id, checkpoint)
    }
    :rejoined => {
      edit recovery = under_way(edit @recoveries)
      sequence = recovery.checkpoint else panic("a computer rejoins only after its check")
      recovery.rejoined = @now
      recovery.replayed = @craft.computers[id].memory.executed - sequence
    }
  }
}

// Recoveries never overlap, so the one that's under way is the last.
fn under_way(recoveries: [Recovery]) -> edit Recovery { recoveries[recoveries.size - 1] }

// A check that hasn't passed yet may have repaired some pages all the same.
fn Simulation.record_unfinished_repair(edit self) {
  edit recovery = @recoveries.last() else return
  if @craft.computers[recovery.computer].phase is :checking(job) {
    recovery.repaired = job.repaired
  }
}
