// A computer's own work at each tick, and the phases that its recovery goes through.
part of computer

const boot_ticks = 10

// How long a recovery waits for its third peer before it makes do with two.
const patience_ticks = 100

// Does one tick's work. Nothing else moves a computer from one phase to the next.
pub fn Computer.step(edit self, now: Int) -> Event? {
  // It restarts exactly when its restart is next in the plan, and that one's tick has come.
  claim if now >= 0 {
    (result is some(:restarted))
      == (old @phase is :working
        and (old @rotation).is_my_turn()
        and now >= @rotation.plan.tick_of((old @rotation).next()))
  }

  claim @restarts_begun()
    == (old self).restarts_begun() + if result is some(:restarted) { 1 } else { 0 }
  claim if result is some(:restarted) { identical(@rotation, old @rotation) }

  // A recovery takes up only a checkpoint that's trusted, and then keeps to it.
  claim if @phase.target() is some(checkpoint) {
    (old @phase).target() == checkpoint or (old @vouchers).trusts(checkpoint)
  }

  // So does an agreement, and a computer never vouches in a peer's name.
  claim @agreed[@id] == (old @agreed)[@id] or any list in (old @vouchers).by_peer {
    any checkpoint in list {
      checkpoint.sequence == @agreed[@id] and (old @vouchers).trusts(checkpoint)
    }
  }

  claim every peer, list in @vouchers.by_peer {
    if @phase is :booting(_) and old @phase is :working {
      list.is_empty()
    } else {
      list == (old @vouchers).by_peer[peer]
    }
  }

  // Replay begins only when the pages, hashed afresh, give that checkpoint's root.
  claim if @phase is :replaying and old @phase is not :replaying {
    old @phase is :checking(job) and tree.root_of(@memory.pages) == job.checkpoint.root
  }

  // If that's the right root, the computer is sound again, whatever was damaged before.
  claim if @phase is :replaying and old @phase is :checking(job) {
    spec right = ideal.pages_after(@page_count(), @memory.history)
    if job.checkpoint.root == tree.root_of(right) and not tree.collide(@memory.pages, right) {
      @is_sound()
    }
  }

  // It then stays sound, and executes each command once, in order. Only the rollback goes back.
  claim if (old self).is_sound() { @is_sound() }
  claim if @phase is :checking(_) and old @phase is :reaching(_) {
    @commands().is_prefix_of((old self).commands())
  } else {
    @commands() == (old self).commands()
  }

  // One faulty peer can't lead it astray.
  claim every commands: List<Command> {
    every faulty in 0..4 {
      if (old self).commands().is_prefix_of(commands)
          and (old self).is_safe_from(faulty, commands) {
        @is_safe_from(faulty, commands)
      }
    }
  }

  // A recovery ends only by replaying all that the ground has announced since the restart.
  claim if @phase is :booting(_) and old @phase is :working { @issued is none }
  claim if old @phase is not :working { @issued == old @issued }
  claim @acknowledged() == (old self).acknowledged() or @acknowledged() == 0
  claim @recoveries()
    == (old self).recoveries()
      + if @phase is :working and old @phase is not :working { 1 } else { 0 }
  claim if @phase is :working and old @phase is not :working {
    old @phase is :replaying and @issued is some(count) and @memory.executed >= count
  }

  match @phase {
    :working => {
      if @rotation.is_my_turn() and @rotation.is_anyone_due(now) {
        @restart(now)
        return :restarted
      }

      @execute_queue()
      @agree_on_checkpoint()
      @forget_old_checkpoints(now)
    }
    :booting(until) => if now >= until { @phase = :choosing(now + patience_ticks) }
    :choosing(patient_until) => @choose_checkpoint(is_patient: now < patient_until)
    :reaching(checkpoint) => @reach(checkpoint)
    :checking(_) => return @check_pages()
    :replaying => {
      @execute_queue()
      if @issued is some(count) and @memory.executed >= count {
        @phase = :working
        @rotation.finish_turn()
        return :rejoined
      }
    }
  }

  none
}

fn Computer.restart(edit self, now: Int) {
  proved require @rotation.is_my_turn()

  @phase = :booting(now + boot_ticks)
  @vouchers = Vouchers.new(@id)
  @issued = none
}

// Takes the newest checkpoint that it can. Going back further than it must would throw away its own
// copy of a newer one, which the next computer to restart may need it to vouch for.
fn Computer.choose_checkpoint(edit self, is_patient: Bool) {
  proved require @phase is :choosing(_)

  checkpoint = @checkpoint_to_take() else return
  is_newest = @vouchers.has_heard_every_peer() and @agreed.all(each => each <= checkpoint.sequence)
  if is_patient and not is_newest { return }
  @agreed[@id] = checkpoint.sequence
  @phase = :reaching(checkpoint)
}

// The newest trusted checkpoint that it hasn't dropped. Even one from before its own last agreed
// checkpoint will do in the end, since the peers that vouched for that one may have gone back
// themselves, and then been damaged.
pub fn Computer.checkpoint_to_take(self) -> Checkpoint? {
  @vouchers.newest_trusted(@memory.oldest_sequence(), _ => true)
}

fn Computer.reach(edit self, checkpoint: Checkpoint) {
  proved require @phase is :reaching(_)

  if @checkpoint_at(checkpoint.sequence) is none { return @execute_queue() }
  @memory.roll_back(checkpoint.sequence)
  @queue.clear()
  @results.clear()
  @phase = :checking(Repair.new(checkpoint))
}

fn Computer.check_pages(edit self) -> Event? {
  // A sound memory has the right checkpoint's root, so its check passes at once.
  prove every commands: List<Command> {
    if @commands().is_prefix_of(commands)
        and @is_sound()
        and @phase is :checking(job)
        and job.checkpoint.is_right(@page_count(), commands) {
      tree.root_of(@memory.pages) == job.checkpoint.root
    }
  }

  if edit @phase is :checking(job) and job.check(edit @memory) {
    proof {
      spec right = ideal.pages_after(@memory.pages.size, @memory.history)
      if job.checkpoint.root == tree.root_of(right) and not tree.collide(@memory.pages, right) {
        tree.root_covers_every_page(@memory.pages, right)
      }
    }

    passed = Event.passed(job.checkpoint, job.repaired)
    @phase = :replaying
    return passed
  }

  none
}

fn Computer.execute_queue(edit self) {
  proved require @phase is not :checking(_)
  claim @memory.history == (old self).commands() and @queue.is_empty()
  claim if (old self).is_sound() { @is_sound() }

  while @queue.pop_front() is some(command) {
    invariant @commands() == (old self).commands()
    invariant if (old self).is_sound() { @is_sound() }

    @results.push_back(@memory.execute(command))
    if @memory.executed % @config.checkpoint_every == 0 { @memory.take_snapshot() }
  }

  while not @results.is_empty() and @first_vote() < @settled { @results.pop_front() }
}

fn Computer.agree_on_checkpoint(edit self) {
  newer = @vouchers.newest_trusted(@agreed[@id] + 1, each => @checkpoint_at(each.sequence) == each)

  if newer is some(checkpoint) { @agreed[@id] = checkpoint.sequence }
}

fn Computer.forget_old_checkpoints(edit self, now: Int) {
  // A peer that's recovering may need any checkpoint that this computer has vouched for.
  if @rotation.is_anyone_due(now) { return }

  // A computer whose damage has reached its checksums agrees on nothing newer, so its peers keep
  // its last good checkpoint for it.
  @memory.forget_before(@agreed.min() else panic("there are four computers"))
}
