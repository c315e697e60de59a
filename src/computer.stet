// The rules that each flight computer follows. It knows only its own state and what it's sent.
import ./crew { Id }
import ./ground { Downlink, Uplink }
import ./memory { Memory }
import ./messages { Letter, Status }
import ./pages { Bit, Command, PageCount }
import ./tree { root_node }
import ./trust { Checkpoint, Vouchers }

// Peers are seldom at the same command, so each vouches for its last few checkpoints.
const recent_checkpoints = 4

pub type Interval = Size where it >= 1

pub data Config {
  page_count: PageCount,
  checkpoint_every: Interval,  // in commands
}

pub type Computer {
  pub readonly id: Id,
  config: Config,
  pub readonly memory: Memory,
  vouchers: Vouchers,
  agreed: [Int; crew.size] = [0; crew.size],  // each computer's last agreed checkpoint
  queue: Deque<Command> = Deque(),  // the commands that come next
  results: Deque<u32> = Deque(),  // those of the last commands, until the ground settles them
  settled: Int = 0,
}

pub fn Computer.new(id: Id, config: Config) -> Computer {
  Computer { id, config, memory: Memory.new(config.page_count), vouchers: Vouchers.new(id) }
}

pub fn Computer.flip(edit self, page_number: Size, bit: Bit) { @memory.flip(page_number, bit) }

// Does one tick's work.
pub fn Computer.step(edit self) {
  @execute_queue()
  @agree_on_checkpoint()
}

fn Computer.execute_queue(edit self) {
  while @queue.pop_front() is some(command) {
    @results.push_back(@memory.execute(command))
    if @memory.executed % @config.checkpoint_every == 0 { @memory.take_snapshot() }
  }

  while not @results.is_empty() and @first_vote() < @settled { @results.pop_front() }
}

fn Computer.first_vote(self) -> Int { @memory.executed - @results.size }

fn Computer.next_command(self) -> Int { @memory.executed + @queue.size }

// This computer's own version of a checkpoint, if it holds one.
fn Computer.checkpoint_at(self, sequence: Int) -> Checkpoint? {
  Checkpoint { sequence, root: try @memory.checksum_at(sequence, root_node) }
}

// A checkpoint waits for the ground to settle its commands. A recovery replays only the later ones,
// and could otherwise leave a command without the votes that it needs.
fn Computer.agree_on_checkpoint(edit self) {
  newer = @vouchers.newest_trusted(each => {
    @agreed[@id] < each.sequence <= @settled and @checkpoint_at(each.sequence) == each
  })

  if newer is some(checkpoint) { @agreed[@id] = checkpoint.sequence }

  // A computer whose damage has reached its checksums agrees on nothing newer, so its last good
  // checkpoint is kept by everyone until it has been repaired.
  @memory.forget_before(@agreed.min() else panic("there are four computers"))
}

pub fn Computer.receive_uplink(edit self, uplink: Uplink) {
  @settled = max(@settled, uplink.settled)
  for offset, command in uplink.commands {
    if uplink.first_command + offset == @next_command() { @queue.push_back(command) }
  }
}

pub fn Computer.receive(edit self, letter: Letter) {
  match letter.message {
    :status(status) => @hear_status(letter.from, status)
  }
}

fn Computer.hear_status(edit self, peer: Id, status: Status) {
  if peer == @id { return }
  @agreed[peer] = max(@agreed[peer], status.agreed)
  @vouchers.hear(peer, status.vouches_for)
}

// What to tell the ground at a heartbeat.
pub fn Computer.downlink(self) -> Downlink {
  votes = List.filled_by(min(@results.size, ground.batch_size), offset => @results[offset])
  Downlink { from: @id, next_command: @next_command(), first_vote: @first_vote(), votes }
}

// What to tell the peers at a heartbeat.
pub fn Computer.letters(self) -> List<Letter> {
  status = Status { agreed: @agreed[@id], vouches_for: @vouches_for() }
  var letters = List<Letter>()
  for peer in 0..crew.size {
    if peer != @id {
      letters.push(Letter { from: @id, to: peer, message: :status(status) })
    }
  }

  letters
}

// Includes everyone's last agreed checkpoint, so that there's one to recover to when the newer ones
// all differ.
fn Computer.vouches_for(self) -> List<Checkpoint> {
  var sequences = @memory.recent_sequences(recent_checkpoints, @settled)
  for sequence in @agreed { sequences.push_unique(sequence) }
  sequences.filter_map(sequence => @checkpoint_at(sequence))
}
