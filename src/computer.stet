// The rules that each flight computer follows. It knows only its own state and what it's sent.
// This file has that state, and its parts have what the computer does, and what's claimed of that.
part computer/phases, computer/with_ground, computer/with_peers
part computer/rules, computer/bookkeeping

import ./crew { Id }
import ./ground { Downlink, Uplink }
import ./ideal
import ./memory { Memory }
import ./messages { Letter, Status }
import ./pages { Bit, Command, PageCount }
import ./plan { Extra, Plan }
import ./repair { Fetch, Repair }
import ./rescue { Request, Upload }
import ./rotation { Rotation }
import ./tree { root_node }
import ./trust { Checkpoint, Vouchers }

pub type Interval = Int where it >= 1

pub data Config {
  page_count: PageCount,
  checkpoint_every: Interval,  // in commands
  restart_every: Interval,     // in ticks, from one computer's restart to the next one's
  // In ticks, from asking the peers for a page to asking the ground too. With none, it never does.
  rescue_after: Interval? = none,
  extra_restarts: List<Extra> = [],  // in any order, and a repeat counts once
}

// A recovery goes through every phase after the first, in this order.
pub type Phase =
  | working
  | booting(until: Int)           // neither sends nor receives
  | choosing(patient_until: Int)  // waits for a checkpoint to trust
  // Runs up to the checkpoint if it's behind, so that it fetches no page that's only out of date.
  | reaching(Checkpoint)
  | checking(Repair)
  | replaying

// The checkpoint that the pages are to be checked against.
pub spec fn Phase.target(self) -> Checkpoint? {
  match self {
    :reaching(checkpoint) => checkpoint
    :checking(job) => job.checkpoint
    :working | :booting(_) | :choosing(_) | :replaying => none
  }
}

pub type Event =
  | restarted
  | passed(Checkpoint, repaired: List<Fetch>)  // every page matches this checkpoint
  | rejoined

pub type Computer {
  pub readonly id: Id,
  config: Config,
  pub readonly phase: Phase = :working,
  pub readonly memory: Memory,
  pub readonly rotation: Rotation,
  vouchers: Vouchers,
  agreed: [Int; crew.size] = [0; crew.size],  // each computer's last agreed checkpoint
  queue: Deque<Command> = Deque(),  // the commands that come next
  results: Deque<u32> = Deque(),  // those of the last commands, until the ground settles them
  issued: Int? = none,  // none until the ground is heard from, and again after a restart
  settled: Int = 0,
}
  claim @rotation.me == @id and @vouchers.me == @id
  // A computer recovers only when its own restart is next in the plan.
  claim @phase is :working or @rotation.is_mine_next()
  // It asks for no page but a damaged one.
  claim if @phase is :checking(job) { job.wants_only_damage(@memory.tree) }

  // During a check it stays at the checkpoint, and holds no result from before the restart.
  claim if @phase is :checking(job) {
    @memory.is_rolled_back() and @memory.executed == job.checkpoint.sequence and @results.is_empty()
  }

  claim every method { @page_count() == (old self).page_count() }
  claim every method { identical(@rotation.plan, old @rotation.plan) }

  // Only a step moves it to another phase, or a check to another checkpoint.
  claim every pub method except [step] {
    if old @phase is :checking(before) {
      @phase is :checking(job) and job.checkpoint == before.checkpoint
    } else {
      identical(@phase, old @phase)
    }
  }

pub spec fn Computer.page_count(self) -> Size { @memory.pages.size }

// The commands that it has executed, and then those that it's about to.
pub spec fn Computer.commands(self) -> [Command] { @memory.history + @queue.items() }

// Whether its memory and its results are just what the commands that it executed should have made.
pub spec fn Computer.is_sound(self) -> Bool {
  @memory.is_sound() and every offset, value in @results.items() {
    ideal.is_result(
      @page_count(),
      @memory.history,
      @memory.executed - @results.size + offset,
      value,
    )
  }
}

// Whether it's sound, and nobody but `faulty` has vouched to it for a wrong checkpoint. It then
// recovers to a right one, and has nothing to fetch.
pub spec fn Computer.is_safe_from(self, faulty: Id, commands: [Command]) -> Bool {
  @is_sound()
    and @vouchers.are_right_but_for(faulty, @page_count(), commands)
    and (@phase.target() is not some(checkpoint) or checkpoint.is_right(@page_count(), commands))
    and (@phase is not :checking(job) or job.is_idle())
}

pub spec fn Computer.restarts_begun(self) -> Int {
  @rotation.finished[@id] + if @phase is :working { 0 } else { 1 }
}

// How many of its restarts it takes the ground to have heard of.
pub spec fn Computer.acknowledged(self) -> Int {
  if @phase is :working { return @rotation.finished[@id] }
  if @issued is none { 0 } else { @rotation.finished[@id] + 1 }
}

pub fn Computer.new(id: Id, config: Config) -> Computer {
  claim result.is_sound() and result.commands().is_empty()

  Computer {
    id,
    config,
    memory: Memory.new(config.page_count),
    rotation: Rotation.new(id, Plan.new(config.restart_every, config.extra_restarts)),
    vouchers: Vouchers.new(id),
  }
}

pub fn Computer.is_recovering(self) -> Bool { @phase is not :working }

pub fn Computer.recoveries(self) -> Int { @rotation.finished[@id] }

pub fn Computer.restarts(self) -> Int {
  @recoveries() + if @is_recovering() { 1 } else { 0 }
}

pub fn Computer.flip(edit self, page_number: Size, bit: Bit) {
  claim identical(self, Computer { ..old self, memory: @memory })

  @memory.flip(page_number, bit)
}

fn Computer.first_vote(self) -> Int { @memory.executed - @results.size }

fn Computer.next_command(self) -> Int { @memory.executed + @queue.size }

// This computer's own version of a checkpoint, if it holds one.
fn Computer.checkpoint_at(self, sequence: Int) -> Checkpoint? {
  Checkpoint { sequence, root: try @memory.checksum_at(sequence, root_node) }
}
