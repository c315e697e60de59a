// Judges a flight against a memory that's never damaged. The computers and the ground can't see it.
import ./computer { Config, Interval }
import ./crew { Id }
import ./faults { Faults }
import ./ground { Ground }
import ./ideal
import ./memory { Memory }
import ./pages { Command }
import ./trust { Checkpoint }

pub type Judge {
  checkpoint_every: Interval,
  flawless: Memory,
  right_results: List<u32> = [],
  right_checkpoints: Set<Checkpoint>,
  pub readonly faults: Faults = Faults.new(),
  pub readonly wrong_checkpoints: Int = 0,
}
  // The results that a flight is judged against are the right ones.
  claim @flawless.has_right_pages() and @right_results.size == @commands().size
  claim every number, value in @right_results {
    ideal.is_result(@page_count(), @commands(), number, value)
  }

  claim every method { @page_count() == (old self).page_count() }

pub spec fn Judge.page_count(self) -> Size { @flawless.pages.size }

pub spec fn Judge.commands(self) -> [Command] { @flawless.history }

pub fn Judge.new(config: Config) -> Judge {
  claim result.page_count() == config.page_count and result.commands().is_empty()

  flawless = Memory.new(config.page_count)
  Judge {
    checkpoint_every: config.checkpoint_every,
    right_checkpoints: Set.of([Checkpoint { sequence: 0, root: flawless.tree.root() }]),
    flawless,
  }
}

pub fn Judge.note_command(edit self, command: Command) {
  claim @commands() == (old self).commands() + [command]

  @right_results.push(@flawless.execute(command))
  if @flawless.executed % @checkpoint_every == 0 {
    @right_checkpoints.add(Checkpoint { sequence: @flawless.executed, root: @flawless.tree.root() })
  }
}

pub fn Judge.note_flip(edit self, id: Id) { @faults.note_bad_pages(id) }

// A computer's pages have matched this checkpoint. It may be a wrong one, since two peers with the
// very same damage can vouch for that.
pub fn Judge.note_pass(edit self, id: Id, checkpoint: Checkpoint) {
  if @right_checkpoints.has(checkpoint) {
    @faults.note_right_pages(id)
  } else {
    @faults.note_bad_pages(id)
    @wrong_checkpoints += 1
  }
}

// Call this once for each tick, in order.
pub fn Judge.observe(edit self, now: Size, station: Ground) {
  // A wrong vote stands until the ground hears of the restart, which may be after the pages have
  // been repaired. None is still on its way by then, since booting takes longer than any message.
  for id in 0..crew.size {
    if @faults.health[id] is :repaired and not @has_wrong_open_vote(station, id) {
      @faults.note_right_votes(id)
    }
  }

  @faults.observe(now)
}

pub fn Judge.has_wrong_open_vote(self, station: Ground, id: Id) -> Bool {
  station.open_votes(id).any(((number, vote)) => vote != @right_results[number])
}

pub fn Judge.wrong_results(self, station: Ground) -> Int {
  proved require @commands() == station.commands
  claim (result == 0) == station.has_right_results(@page_count())

  var wrong = 0
  for number, value in station.results {
    if value != @right_results[number] { wrong += 1 }
  }

  wrong
}
