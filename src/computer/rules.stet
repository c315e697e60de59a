// What the claims of `step` and `receive` promise to users, spelled out. Only claims use these.
// In each, `before` is the computer as it was before the call, and self is what it has become.
part of computer

// Whether its restart is next in the plan, and that one's tick has come.
spec fn Computer.is_due_to_restart(self, now: Int) -> Bool {
  @phase is :working
    and @rotation.is_mine_next()
    and now >= @rotation.plan.tick_of(@rotation.next())
}

// A recovery takes up only a checkpoint that's trusted, and then keeps to it.
spec fn Computer.recovers_only_to_trusted(self, before: Computer) -> Bool {
  if @phase.target() is some(checkpoint) {
    before.phase.target() == checkpoint or before.vouchers.trusts(checkpoint)
  }
}

spec fn Computer.agrees_only_on_trusted(self, before: Computer) -> Bool {
  @agreed[@id] == before.agreed[@id] or any list in before.vouchers.by_peer {
    any checkpoint in list {
      checkpoint.sequence == @agreed[@id] and before.vouchers.trusts(checkpoint)
    }
  }
}

// It never vouches in a peer's name, and a restart forgets what the peers had vouched for.
spec fn Computer.invents_no_vouchers(self, before: Computer) -> Bool {
  every peer, list in @vouchers.by_peer {
    if @phase is :booting(_) and before.phase is :working {
      list.is_empty()
    } else {
      list == before.vouchers.by_peer[peer]
    }
  }
}

// Replay begins only when the pages, hashed afresh, give the checkpoint's root.
spec fn Computer.replays_only_after_check(self, before: Computer) -> Bool {
  if @phase is :replaying and before.phase is not :replaying {
    before.phase is :checking(job) and tree.root_of(@memory.pages) == job.checkpoint.root
  }
}

// If that's the right root, the computer is sound again, whatever was damaged before.
spec fn Computer.is_sound_after_right_check(self, before: Computer) -> Bool {
  if @phase is :replaying and before.phase is :checking(job) {
    right = ideal.pages_after(@page_count(), @memory.history)
    if job.checkpoint.root == tree.root_of(right) and not tree.collide(@memory.pages, right) {
      @is_sound()
    }
  }
}

// It executes each command once, in order. Only the rollback goes back.
spec fn Computer.keeps_commands_in_order(self, before: Computer) -> Bool {
  if @phase is :checking(_) and before.phase is :reaching(_) {
    @commands().is_prefix_of(before.commands())
  } else {
    @commands() == before.commands()
  }
}

// A recovery ends only by replaying all that the ground has announced since the restart.
spec fn Computer.rejoins_only_after_replay(self, before: Computer) -> Bool {
  if before.phase is :working { return @phase is not :booting(_) or @issued is none }
  @issued == before.issued
    and if @phase is :working {
      before.phase is :replaying and @issued is some(count) and @memory.executed >= count
    }
}

// One faulty peer can't lead it astray.
spec fn Computer.stays_safe(self, before: Computer) -> Bool {
  every commands: List<Command> {
    every faulty in 0..crew.size {
      if before.commands().is_prefix_of(commands) and before.is_safe_from(faulty, commands) {
        @is_safe_from(faulty, commands)
      }
    }
  }
}

// Nor can anything that such a peer sends.
spec fn Computer.stays_safe_despite(self, before: Computer, letter: Letter) -> Bool {
  every commands: List<Command> {
    every faulty in 0..crew.size {
      if before.is_safe_from(faulty, commands)
          and (letter.from == faulty or letter.is_right(@page_count(), commands)) {
        @is_safe_from(faulty, commands)
      }
    }
  }
}

// A status is filed under its sender, unless it's from before that peer's last recovery.
spec fn Computer.files_vouchers_under_sender(self, before: Computer, letter: Letter) -> Bool {
  every peer in 0..crew.size {
    @vouchers.by_peer[peer]
      == if letter.message is :status(status)
          and peer == letter.from
          and peer != @id
          and @phase is not :booting(_)
          and status.recoveries >= before.rotation.finished[peer] {
            status.vouches_for
          } else {
            before.vouchers.by_peer[peer]
          }
  }
}

// Whether each page that's changed since `before` had failed its check, and is now the
// checkpoint's.
spec fn Computer.has_only_mended(self, before: Memory) -> Bool {
  before.pages.size == @page_count() and every right: List<pages.Page> {
    if @phase is :checking(job) and right.size == @page_count() and job.aims_at(right) {
      every number, page in @memory.pages {
        page == before.pages[number]
          or (page == right[number]
            and before.tree.at(@memory.tree.leaf_of(number)) != pages.checksum(page))
      }
    }
  }
}
