// A computer's own work at each tick, and the phases that its recovery goes through.
part of computer

const boot_ticks = 10

// How long a recovery waits for its third peer before it makes do with two.
const patience_ticks = 100

// Does one tick's work.
pub fn Computer.step(edit self, now: Int) -> Event? {
  // The rules, which rules.stet spells out.
  claim if now >= 0 {
    (result is some(:restarted)) == (old self).is_due_to_restart(now)
  }

  claim @recovers_only_to_trusted(old self)
  claim @agrees_only_on_trusted(old self)
  claim @invents_no_vouchers(old self)
  claim @replays_only_after_check(old self)
  claim @is_sound_after_right_check(old self)
  claim if (old self).is_sound() { @is_sound() }
  claim @keeps_commands_in_order(old self)
  claim @rejoins_only_after_replay(old self)
  claim @stays_safe(old self)

  // Only other proofs need this.
  claim @is_accounted_after_step(old self, result)

  match @phase {
    :working => {
      if @rotation.is_mine_next() and @rotation.is_anyone_due(now) {
        @restart(now)
        return :restarted
      }

      @execute_queue()
      @agree_on_checkpoint()
      @forget_old_checkpoints(now)
    }
    :booting(until) => if now >= until { @phase = :choosing(now + patience_ticks) }
    :choosing(patient_until) => @choose_checkpoint(is_patient: now < patient_until)
    :reaching(checkpoint) => @reach(checkpoint)
    :checking(_) => return @check_pages()
    :replaying => {
      @execute_queue()
      if @issued is some(count) and @memory.executed >= count {
        @phase = :working
        @rotation.finish_restart()
        return :rejoined
      }
    }
  }

  none
}

fn Computer.restart(edit self, now: Int) {
  proved require @rotation.is_mine_next()

  @phase = :booting(now + boot_ticks)
  @vouchers = Vouchers.new(@id)
  @issued = none
}

// Takes the newest checkpoint that it can. Going back further than it must would throw away its own
// copy of a newer one, which the next computer to restart may need it to vouch for.
fn Computer.choose_checkpoint(edit self, is_patient: Bool) {
  proved require @phase is :choosing(_)

  checkpoint = @checkpoint_to_take() else return
  is_newest = @vouchers.has_heard_every_peer() and @agreed.all(each => each <= checkpoint.sequence)
  if is_patient and not is_newest { return }
  @agreed[@id] = checkpoint.sequence
  @phase = :reaching(checkpoint)
}

// The newest trusted checkpoint that it hasn't dropped. Even one from before its own last agreed
// checkpoint will do in the end, since the peers that vouched for that one may have gone back
// themselves, and then been damaged.
pub fn Computer.checkpoint_to_take(self) -> Checkpoint? {
  @vouchers.newest_trusted(@memory.oldest_sequence(), _ => true)
}

fn Computer.reach(edit self, checkpoint: Checkpoint) {
  proved require @phase is :reaching(_)

  if @checkpoint_at(checkpoint.sequence) is none { return @execute_queue() }
  @memory.roll_back(checkpoint.sequence)
  @queue.clear()
  @results.clear()
  @phase = :checking(Repair.new(checkpoint))
}

fn Computer.check_pages(edit self) -> Event? {
  // A sound memory has the right checkpoint's root, so its check passes at once.
  prove every commands: List<Command> {
    if @commands().is_prefix_of(commands)
        and @is_sound()
        and @phase is :checking(job)
        and job.checkpoint.is_right(@page_count(), commands) {
      tree.root_of(@memory.pages) == job.checkpoint.root
    }
  }

  if edit @phase is :checking(job) and job.check(edit @memory) {
    proof {
      spec right = ideal.pages_after(@memory.pages.size, @memory.history)
      if job.checkpoint.root == tree.root_of(right) and not tree.collide(@memory.pages, right) {
        tree.root_covers_every_page(@memory.pages, right)
      }
    }

    passed = Event.passed(job.checkpoint, job.repaired)
    @phase = :replaying
    return passed
  }

  none
}

fn Computer.execute_queue(edit self) {
  proved require @phase is not :checking(_)
  claim @memory.history == (old self).commands() and @queue.is_empty()
  claim if (old self).is_sound() { @is_sound() }

  while @queue.pop_front() is some(command) {
    invariant @commands() == (old self).commands()
    invariant if (old self).is_sound() { @is_sound() }

    @results.push_back(@memory.execute(command))
    if @memory.executed % @config.checkpoint_every == 0 { @memory.mark_checkpoint() }
  }

  while not @results.is_empty() and @first_vote() < @settled { @results.pop_front() }
}

fn Computer.agree_on_checkpoint(edit self) {
  newer = @vouchers.newest_trusted(@agreed[@id] + 1, each => @checkpoint_at(each.sequence) == each)

  if newer is some(checkpoint) { @agreed[@id] = checkpoint.sequence }
}

fn Computer.forget_old_checkpoints(edit self, now: Int) {
  // A peer that's recovering may need any checkpoint that this computer has vouched for.
  if @rotation.is_anyone_due(now) { return }

  // A computer whose damage has reached its checksums agrees on nothing newer, so its peers keep
  // its last good checkpoint for it.
  @memory.forget_before(@agreed.min() else panic("there are four computers"))
}
