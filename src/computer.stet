// The rules that each flight computer follows. It knows only its own state and what it's sent.
import ./crew { Id }
import ./ground { Downlink, Uplink }
import ./ideal
import ./memory { Memory }
import ./messages { Letter, Status }
import ./pages { Bit, Command, PageCount }
import ./plan { Extra, Plan }
import ./repair { Fetch, Repair }
import ./rescue { Request, Upload }
import ./rotation { Rotation }
import ./tree { root_node }
import ./trust { Checkpoint, Vouchers }

// Peers are seldom at the same command, so each vouches for its last few checkpoints.
const recent_checkpoints = 4

const boot_ticks = 10

// How long a recovery waits for its third peer before it makes do with two.
const patience_ticks = 100

pub type Interval = Int where it >= 1

pub data Config {
  page_count: PageCount,
  checkpoint_every: Interval,  // in commands
  restart_every: Interval,     // in ticks, from one computer's restart to the next one's
  // In ticks, from asking the peers for a page to asking the ground too. With none, it never does.
  rescue_after: Interval? = none,
  extra_restarts: List<Extra> = [],  // in any order, and a repeat counts once
}

// A recovery goes through every phase after the first, in this order.
pub type Phase =
  | working
  | booting(until: Int)           // neither sends nor receives
  | choosing(patient_until: Int)  // waits for a checkpoint to trust
  // Runs up to the checkpoint if it's behind, so that it fetches no page that's only out of date.
  | reaching(Checkpoint)
  | checking(Repair)
  | replaying

// The checkpoint that the pages are to be checked against.
pub spec fn Phase.target(self) -> Checkpoint? {
  match self {
    :reaching(checkpoint) => checkpoint
    :checking(job) => job.checkpoint
    :working | :booting(_) | :choosing(_) | :replaying => none
  }
}

pub type Event =
  | restarted
  | passed(Checkpoint, repaired: List<Fetch>)  // every page matches this checkpoint
  | rejoined

pub type Computer {
  pub readonly id: Id,
  config: Config,
  pub readonly phase: Phase = :working,
  pub readonly memory: Memory,
  pub readonly rotation: Rotation,
  vouchers: Vouchers,
  agreed: [Int; crew.size] = [0; crew.size],  // each computer's last agreed checkpoint
  queue: Deque<Command> = Deque(),  // the commands that come next
  results: Deque<u32> = Deque(),  // those of the last commands, until the ground settles them
  issued: Int? = none,  // none until the ground is heard from, and again after a restart
  settled: Int = 0,
}
  claim @rotation.me == @id and @vouchers.me == @id
  // A computer recovers only when its own restart is next in the plan.
  claim @phase is :working or @rotation.is_my_turn()
  // It asks for no page but a damaged one.
  claim if @phase is :checking(job) { job.wants_only_damage(@memory.tree) }

  // During a check it stays at the checkpoint, and holds no result from before the restart.
  claim if @phase is :checking(job) {
    @memory.is_rolled_back() and @memory.executed == job.checkpoint.sequence and @results.is_empty()
  }

  claim every method { @page_count() == (old self).page_count() }
  claim every method { identical(@rotation.plan, old @rotation.plan) }

pub spec fn Computer.page_count(self) -> Size { @memory.pages.size }

// The commands that it has executed, and then those that it's about to.
pub spec fn Computer.commands(self) -> [Command] { @memory.history + @queue.items() }

// Whether its memory and its results are just what the commands that it executed should have made.
pub spec fn Computer.is_sound(self) -> Bool {
  @memory.is_sound() and every offset, value in @results.items() {
    ideal.is_result(
      @page_count(),
      @memory.history,
      @memory.executed - @results.size + offset,
      value,
    )
  }
}

// Whether it's sound, and nobody but `faulty` has vouched to it for a wrong checkpoint. It then
// recovers to a right one, and has nothing to fetch.
pub spec fn Computer.is_safe_from(self, faulty: Id, commands: [Command]) -> Bool {
  @is_sound()
    and @vouchers.are_right_but_for(faulty, @page_count(), commands)
    and (@phase.target() is not some(checkpoint) or checkpoint.is_right(@page_count(), commands))
    and (@phase is not :checking(job) or job.is_idle())
}

pub spec fn Computer.restarts_begun(self) -> Int {
  @rotation.finished[@id] + if @phase is :working { 0 } else { 1 }
}

// How many of its restarts it takes the ground to have heard of.
pub spec fn Computer.acknowledged(self) -> Int {
  if @phase is :working { return @rotation.finished[@id] }
  if @issued is none { 0 } else { @rotation.finished[@id] + 1 }
}

pub fn Computer.new(id: Id, config: Config) -> Computer {
  claim result.is_sound() and result.commands().is_empty()

  Computer {
    id,
    config,
    memory: Memory.new(config.page_count),
    rotation: Rotation.new(id, Plan.new(config.restart_every, config.extra_restarts)),
    vouchers: Vouchers.new(id),
  }
}

pub fn Computer.is_recovering(self) -> Bool { @phase is not :working }

pub fn Computer.recoveries(self) -> Int { @rotation.finished[@id] }

pub fn Computer.restarts(self) -> Int {
  @recoveries() + if @is_recovering() { 1 } else { 0 }
}

pub fn Computer.flip(edit self, page_number: Size, bit: Bit) {
  claim identical(self, Computer { ..old self, memory: @memory })

  @memory.flip(page_number, bit)
}

// Does one tick's work. Nothing else moves a computer from one phase to the next.
pub fn Computer.step(edit self, now: Int) -> Event? {
  // It restarts exactly when its restart is next in the plan, and that one's tick has come.
  claim if now >= 0 {
    (result is some(:restarted))
      == (old @phase is :working
        and (old @rotation).is_my_turn()
        and now >= @rotation.plan.tick_of((old @rotation).next()))
  }

  claim @restarts_begun()
    == (old self).restarts_begun() + if result is some(:restarted) { 1 } else { 0 }
  claim if result is some(:restarted) { identical(@rotation, old @rotation) }

  // A recovery takes up only a checkpoint that's trusted, and then keeps to it.
  claim if @phase.target() is some(checkpoint) {
    (old @phase).target() == checkpoint or (old @vouchers).trusts(checkpoint)
  }

  // So does an agreement, and a computer never vouches in a peer's name.
  claim @agreed[@id] == (old @agreed)[@id] or any list in (old @vouchers).by_peer {
    any checkpoint in list {
      checkpoint.sequence == @agreed[@id] and (old @vouchers).trusts(checkpoint)
    }
  }

  claim every peer, list in @vouchers.by_peer {
    if @phase is :booting(_) and old @phase is :working {
      list.is_empty()
    } else {
      list == (old @vouchers).by_peer[peer]
    }
  }

  // Replay begins only when the pages, hashed afresh, give that checkpoint's root.
  claim if @phase is :replaying and old @phase is not :replaying {
    old @phase is :checking(job) and tree.root_of(@memory.pages) == job.checkpoint.root
  }

  // If that's the right root, the computer is sound again, whatever was damaged before.
  claim if @phase is :replaying and old @phase is :checking(job) {
    spec right = ideal.pages_after(@page_count(), @memory.history)
    if job.checkpoint.root == tree.root_of(right) and not tree.collide(@memory.pages, right) {
      @is_sound()
    }
  }

  // It then stays sound, and executes each command once, in order. Only the rollback goes back.
  claim if (old self).is_sound() { @is_sound() }
  claim if @phase is :checking(_) and old @phase is :reaching(_) {
    @commands().is_prefix_of((old self).commands())
  } else {
    @commands() == (old self).commands()
  }

  // One faulty peer can't lead it astray.
  claim every commands: List<Command> {
    every faulty in 0..4 {
      if (old self).commands().is_prefix_of(commands)
          and (old self).is_safe_from(faulty, commands) {
        @is_safe_from(faulty, commands)
      }
    }
  }

  // A recovery ends only by replaying all that the ground has announced since the restart.
  claim if @phase is :booting(_) and old @phase is :working { @issued is none }
  claim if old @phase is not :working { @issued == old @issued }
  claim @acknowledged() == (old self).acknowledged() or @acknowledged() == 0
  claim @recoveries()
    == (old self).recoveries()
      + if @phase is :working and old @phase is not :working { 1 } else { 0 }
  claim if @phase is :working and old @phase is not :working {
    old @phase is :replaying and @issued is some(count) and @memory.executed >= count
  }

  match @phase {
    :working => {
      if @rotation.is_my_turn() and @rotation.is_anyone_due(now) {
        @restart(now)
        return :restarted
      }

      @execute_queue()
      @agree_on_checkpoint()
      @forget_old_checkpoints(now)
    }
    :booting(until) => if now >= until { @phase = :choosing(now + patience_ticks) }
    :choosing(patient_until) => @choose_checkpoint(is_patient: now < patient_until)
    :reaching(checkpoint) => @reach(checkpoint)
    :checking(_) => return @check_pages()
    :replaying => {
      @execute_queue()
      if @issued is some(count) and @memory.executed >= count {
        @phase = :working
        @rotation.finish_turn()
        return :rejoined
      }
    }
  }

  none
}

fn Computer.restart(edit self, now: Int) {
  proved require @rotation.is_my_turn()

  @phase = :booting(now + boot_ticks)
  @vouchers = Vouchers.new(@id)
  @issued = none
}

// Takes the newest checkpoint that it can. Going back further than it must would throw away its own
// copy of a newer one, which the next computer to restart may need it to vouch for.
fn Computer.choose_checkpoint(edit self, is_patient: Bool) {
  proved require @phase is :choosing(_)

  checkpoint = @checkpoint_to_take() else return
  is_newest = @vouchers.has_heard_every_peer() and @agreed.all(each => each <= checkpoint.sequence)
  if is_patient and not is_newest { return }
  @agreed[@id] = checkpoint.sequence
  @phase = :reaching(checkpoint)
}

// The newest trusted checkpoint that it hasn't dropped. Even one from before its own last agreed
// checkpoint will do in the end, since the peers that vouched for that one may have gone back
// themselves, and then been damaged.
pub fn Computer.checkpoint_to_take(self) -> Checkpoint? {
  @vouchers.newest_trusted(@memory.oldest_sequence(), _ => true)
}

fn Computer.reach(edit self, checkpoint: Checkpoint) {
  proved require @phase is :reaching(_)

  if @checkpoint_at(checkpoint.sequence) is none { return @execute_queue() }
  @memory.roll_back(checkpoint.sequence)
  @queue.clear()
  @results.clear()
  @phase = :checking(Repair.new(checkpoint))
}

fn Computer.check_pages(edit self) -> Event? {
  // A sound memory has the right checkpoint's root, so its check passes at once.
  prove every commands: List<Command> {
    if @commands().is_prefix_of(commands)
        and @is_sound()
        and @phase is :checking(job)
        and job.checkpoint.is_right(@page_count(), commands) {
      tree.root_of(@memory.pages) == job.checkpoint.root
    }
  }

  if edit @phase is :checking(job) and job.check(edit @memory) {
    proof {
      spec right = ideal.pages_after(@memory.pages.size, @memory.history)
      if job.checkpoint.root == tree.root_of(right) and not tree.collide(@memory.pages, right) {
        tree.root_covers_every_page(@memory.pages, right)
      }
    }

    passed = Event.passed(job.checkpoint, job.repaired)
    @phase = :replaying
    return passed
  }

  none
}

fn Computer.execute_queue(edit self) {
  proved require @phase is not :checking(_)
  claim @memory.history == (old self).commands() and @queue.is_empty()
  claim if (old self).is_sound() { @is_sound() }

  while @queue.pop_front() is some(command) {
    invariant @commands() == (old self).commands()
    invariant if (old self).is_sound() { @is_sound() }

    @results.push_back(@memory.execute(command))
    if @memory.executed % @config.checkpoint_every == 0 { @memory.take_snapshot() }
  }

  while not @results.is_empty() and @first_vote() < @settled { @results.pop_front() }
}

fn Computer.first_vote(self) -> Int { @memory.executed - @results.size }

fn Computer.next_command(self) -> Int { @memory.executed + @queue.size }

// This computer's own version of a checkpoint, if it holds one.
fn Computer.checkpoint_at(self, sequence: Int) -> Checkpoint? {
  Checkpoint { sequence, root: try @memory.checksum_at(sequence, root_node) }
}

fn Computer.agree_on_checkpoint(edit self) {
  newer = @vouchers.newest_trusted(@agreed[@id] + 1, each => @checkpoint_at(each.sequence) == each)

  if newer is some(checkpoint) { @agreed[@id] = checkpoint.sequence }
}

fn Computer.forget_old_checkpoints(edit self, now: Int) {
  // A peer that's recovering may need any checkpoint that this computer has vouched for.
  if @rotation.is_anyone_due(now) { return }

  // A computer whose damage has reached its checksums agrees on nothing newer, so its peers keep
  // its last good checkpoint for it.
  @memory.forget_before(@agreed.min() else panic("there are four computers"))
}

pub fn Computer.receive_uplink(edit self, uplink: Uplink) {
  claim identical(@phase, old @phase)

  // No announced command is forgotten, even if uplinks arrive out of order.
  claim if @phase is not :booting(_) and uplink.restarts == @restarts() {
    @issued == max(uplink.issued, old @issued else 0)
  } else {
    @issued == old @issued
  }

  // It takes up only the ground's commands, each under its own number.
  claim every commands: List<Command> {
    if uplink.quotes(commands) and (old self).commands().is_prefix_of(commands) {
      @commands().is_prefix_of(commands)
    }
  }

  claim @acknowledged() == (old self).acknowledged() or @acknowledged() == uplink.restarts
  claim identical(@memory, old @memory) and @results == old @results
  claim identical(@vouchers, old @vouchers) and @agreed == old @agreed

  // Only a reply that knows of the restart shows that the ground has withdrawn the earlier votes.
  if @phase is :booting(_) or uplink.restarts != @restarts() { return }
  @issued = max(@issued else 0, uplink.issued)
  @settled = max(@settled, uplink.settled)
  for offset, command in uplink.commands {
    if uplink.first_command + offset == @next_command() { @queue.push_back(command) }
  }
}

// Whether each page that's changed since `before` had failed its check, and is now the
// checkpoint's.
spec fn Computer.has_only_mended(self, before: Memory) -> Bool {
  before.pages.size == @page_count() and every right: List<pages.Page> {
    if @phase is :checking(job) and right.size == @page_count() and job.aims_at(right) {
      every number, page in @memory.pages {
        page == before.pages[number]
          or (page == right[number]
            and before.tree.at(@memory.tree.leaf_of(number)) != pages.checksum(page))
      }
    }
  }
}

// The ground's page is checked like a peer's.
pub fn Computer.receive_upload(edit self, upload: Upload) {
  // It can only mend a damaged page during a check. It has no say in turns, trust or votes.
  claim identical(self, Computer { ..old self, phase: @phase, memory: @memory })
  claim if old @phase is :checking(before) {
    @phase is :checking(job) and job.checkpoint == before.checkpoint
  } else {
    identical(self, old self)
  }

  claim @has_only_mended(old @memory) and @commands() == (old self).commands()
  claim if old @phase is :checking(before) and before.is_idle() {
    @phase is :checking(job) and job.is_idle() and identical(@memory, old @memory)
  }

  if edit @phase is :checking(job) {
    leaf = @memory.tree.leaf_of(upload.page_number)
    job.accept(edit @memory, :page(leaf, upload.page), :ground)
  }
}

// Returns the reply, if there is one.
pub fn Computer.receive(edit self, letter: Letter) -> Letter? {
  // No letter can move a computer to another phase, or a check to another checkpoint.
  claim if old @phase is :checking(before) {
    @phase is :checking(job) and job.checkpoint == before.checkpoint
  } else {
    identical(@phase, old @phase)
  }

  // Nor can one speak for the ground, or for this computer.
  claim @agreed[@id] == (old @agreed)[@id]
  claim @issued == old @issued and @acknowledged() == (old self).acknowledged()

  // A status can change only its own sender's count of recoveries, to the one that it gives.
  claim @restarts_begun() == (old self).restarts_begun()
    and @recoveries() == (old self).recoveries()
  claim every peer in 0..4 {
    @rotation.finished[peer] == (old @rotation).finished[peer]
      or (peer == letter.from
        and letter.message is :status(status)
        and @rotation.finished[peer] == status.recoveries)
  }

  // Only an answer during a check can touch the memory.
  claim @commands() == (old self).commands() and @results == old @results
  claim (old @phase is :checking(_) and letter.message is :answer(_))
    or identical(@memory, old @memory)

  // It can only put in the checkpoint's own page, in place of one that failed its check.
  claim @has_only_mended(old @memory)

  // Nothing that one faulty peer sends can lead it astray.
  claim every commands: List<Command> {
    every faulty in 0..4 {
      if (old self).is_safe_from(faulty, commands)
          and (letter.from == faulty or letter.is_right(@page_count(), commands)) {
        @is_safe_from(faulty, commands)
      }
    }
  }

  // A status is filed under its sender, unless it's from before that peer's last recovery.
  claim every peer in 0..4 {
    @vouchers.by_peer[peer]
      == if letter.message is :status(status)
          and peer == letter.from
          and peer != @id
          and @phase is not :booting(_)
          and status.recoveries >= (old @rotation).finished[peer] {
            status.vouches_for
          } else {
            (old @vouchers).by_peer[peer]
          }
  }

  claim if result is some(reply) { reply.message is :answer(_) }

  if @phase is :booting(_) or letter.from == @id { return none }
  match letter.message {
    :status(status) => @hear_status(letter.from, status)
    :question(question) => {
      return Letter {
        from: @id,
        to: letter.from,
        message: :answer(try repair.answer(@memory, question)),
      }
    }
    :answer(answer) => if edit @phase is :checking(job) { job.accept(edit @memory, answer, :peer) }
  }

  none
}

fn Computer.hear_status(edit self, peer: Id, status: Status) {
  // A status from before the peer's last recovery may vouch for what it no longer holds.
  if status.recoveries < @rotation.finished[peer] { return }

  // Only a recovery takes a peer back to an older checkpoint.
  has_recovered = status.recoveries > @rotation.finished[peer]
  @agreed[peer] = if has_recovered { status.agreed } else { max(@agreed[peer], status.agreed) }
  @rotation.hear(peer, status.recoveries)
  @vouchers.hear(peer, status.vouches_for)
}

// What to tell the ground at a heartbeat.
pub fn Computer.downlink(self, now: Int) -> Downlink? {
  // A recovering computer casts no vote.
  claim if result is some(message) and @phase is not :working { message.votes.is_empty() }

  // A vote carries the count of its computer's restarts, so that the next one withdraws it.
  claim if result is some(message) {
    message.restarts == @rotation.finished[@id] + if @phase is :working { 0 } else { 1 }
  }

  // A sound computer's every vote is the right result of the command that it's cast for.
  claim if result is some(message) {
    message.from == @id and (not @is_sound() or message.is_right(@page_count(), @memory.history))
  }

  if @phase is :booting(_) { return none }
  count = if @is_recovering() { 0 } else { min(@results.size, ground.batch_size) }
  votes = List.filled_by(count, offset => @results[offset])
  Downlink {
    from: @id,
    restarts: @restarts(),
    next_command: @next_command(),
    first_vote: @first_vote(),
    votes,
    request: @request(now),
  }
}

fn Computer.request(self, now: Int) -> Request? {
  // It asks for just the pages that its peers have kept it waiting for, as of its checkpoint.
  claim if @config.rescue_after is some(ticks) and @phase is :checking(job) {
    (result is not some(request) or request.sequence == job.checkpoint.sequence)
      and every number: Size {
        (result is some(request) and request.page_numbers.has(number))
          == job.has_waited(@memory.tree.leaf_of(number), ticks, now)
      }
  } else {
    result is none
  }

  :checking(job) = @phase else return none
  page_numbers = job.overdue_pages(@memory.tree, try @config.rescue_after, now)
  if page_numbers.is_empty() { return none }
  Request { sequence: job.checkpoint.sequence, page_numbers }
}

// What to tell the peers at a heartbeat. A repair's open questions go to each peer in turn, which
// gets past both a lost letter and a peer whose own copy is bad.
pub fn Computer.letters(self, heartbeat: Size) -> List<Letter> {
  // A recovering computer vouches for nothing.
  claim every letter in result {
    if letter.message is :status(status) and @phase is not :working {
      status.vouches_for.is_empty()
    }
  }

  // It tells its true count of recoveries, on which the rotation depends.
  claim every letter in result {
    if letter.message is :status(status) { status.recoveries == @rotation.finished[@id] }
  }

  // A sound one vouches only for right checkpoints.
  claim every letter in result {
    letter.from == @id and (not @is_sound() or letter.is_right(@page_count(), @memory.history))
  }

  if @phase is :booting(_) { return [] }
  status = Status {
    recoveries: @recoveries(),
    agreed: @agreed[@id],
    vouches_for: if @is_recovering() { [] } else { @vouches_for() },
  }

  var letters =
    List.filled_by(crew.size - 1, n => Letter { from: @id, to: @peer(n), message: :status(status) })
  if @phase is :checking(job) {
    for question in job.questions() {
      letters.push(Letter { from: @id, to: @peer(heartbeat), message: :question(question) })
    }
  }

  letters
}

// Call this after each heartbeat. The wait for a page begins with the first letter that asks for
// it.
pub fn Computer.note_questions(edit self, now: Int) {
  claim identical(self, Computer { ..old self, phase: @phase })
  claim if old @phase is :checking(before) {
    @phase is :checking(job)
      and job.checkpoint == before.checkpoint
      and job.is_idle() == before.is_idle()
  } else {
    identical(@phase, old @phase)
  }

  if edit @phase is :checking(job) { job.note_questions(now) }
}

// Counts round the other computers.
fn Computer.peer(self, n: Size) -> Id { (@id + 1 + n % (crew.size - 1)) % crew.size }

// Includes everyone's last agreed checkpoint, so that there's one to recover to when the newer ones
// all differ. A checkpoint waits for the ground to settle its commands, since a recovery replays
// only the later ones, and could otherwise leave a command without the votes that it needs.
fn Computer.vouches_for(self) -> List<Checkpoint> {
  claim if @is_sound() {
    every checkpoint in result { checkpoint.is_right(@page_count(), @memory.history) }
  }

  var sequences = @memory.recent_sequences(recent_checkpoints, @settled)
  for sequence in @agreed {
    if sequence <= @settled { sequences.push_unique(sequence) }
  }

  sequences.filter_map(sequence => @checkpoint_at(sequence))
}
