// The ground's own copy of the memory, which it winds forward or back to any checkpoint.
// Starting from launch for each page would take longer the longer the flight. This takes one step
// for each command between two recoveries' checkpoints, and none for a recovery's later pages.
import ./ideal
import ./pages { Command, Page, PageCount }

pub type Archive {
  pub readonly pages: List<Page>,
  executed: Size = 0,
  pub readonly history: ProofOnly<List<Command>> = proof_only([]),  // the commands behind the pages
}
  claim @history.size == @executed and @pages == ideal.pages_after(@pages.size, @history)
  claim every method { @pages.size == old @pages.size }

pub fn Archive.new(page_count: PageCount) -> Archive {
  claim result.pages.size == page_count and result.history.is_empty()

  Archive { pages: pages.at_launch(page_count) }
}

// Makes the pages what they were after the first `sequence` commands.
pub fn Archive.wind_to(edit self, sequence: Size, commands: [Command]) {
  require sequence <= commands.size
  proved require @history.is_prefix_of(commands)
  claim @history == commands[..sequence]

  while @executed < sequence { @execute(commands[@executed]) }
  while @executed > sequence { @undo(commands[@executed - 1]) }
}

fn Archive.execute(edit self, command: Command) {
  claim @history == old @history + [command]

  _ = pages.apply(edit @pages[command.page], command)
  @executed += 1
  @history = proof_only(@history + [command])
}

fn Archive.undo(edit self, command: Command) {
  proved require @history.last() == command
  claim old @history == @history + [command]

  pages.undo(edit @pages[command.page], command)
  @executed -= 1
  @history = proof_only(@history[..@executed])
}
