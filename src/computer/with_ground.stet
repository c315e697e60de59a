// A computer's talk with the ground: commands and uploads come in, and votes and requests go out.
part of computer

pub fn Computer.receive_uplink(edit self, uplink: Uplink) {
  claim identical(@phase, old @phase)

  // No announced command is forgotten, even if uplinks arrive out of order.
  claim if @phase is not :booting(_) and uplink.restarts == @restarts() {
    @issued == max(uplink.issued, old @issued else 0)
  } else {
    @issued == old @issued
  }

  // It takes up only the ground's commands, each under its own number.
  claim every commands: List<Command> {
    if uplink.quotes(commands) and (old self).commands().is_prefix_of(commands) {
      @commands().is_prefix_of(commands)
    }
  }

  claim @acknowledged() == (old self).acknowledged() or @acknowledged() == uplink.restarts
  claim identical(@memory, old @memory) and @results == old @results
  claim identical(@vouchers, old @vouchers) and @agreed == old @agreed

  // Only a reply that knows of the restart shows that the ground has withdrawn the earlier votes.
  if @phase is :booting(_) or uplink.restarts != @restarts() { return }
  @issued = max(@issued else 0, uplink.issued)
  @settled = max(@settled, uplink.settled)
  for offset, command in uplink.commands {
    if uplink.first_command + offset == @next_command() { @queue.push_back(command) }
  }
}

// The ground's page is checked like a peer's.
pub fn Computer.receive_upload(edit self, upload: Upload) {
  // It can only mend a damaged page during a check. It has no say in restarts, trust or votes.
  claim identical(self, Computer { ..old self, phase: @phase, memory: @memory })
  claim old @phase is :checking(_) or identical(self, old self)
  claim @has_only_mended(old @memory) and @commands() == (old self).commands()
  claim if old @phase is :checking(before) and before.is_idle() {
    @phase is :checking(job) and job.is_idle() and identical(@memory, old @memory)
  }

  if edit @phase is :checking(job) {
    leaf = @memory.tree.leaf_of(upload.page_number)
    job.accept(edit @memory, :page(leaf, upload.page), :ground)
  }
}

// What to tell the ground at a heartbeat.
pub fn Computer.downlink(self, now: Int) -> Downlink? {
  // A recovering computer casts no vote.
  claim if result is some(message) and @phase is not :working { message.votes.is_empty() }

  // A vote carries the count of its computer's restarts, so that the next one withdraws it.
  claim if result is some(message) { message.restarts == @restarts_begun() }

  // A sound computer's every vote is the right result of the command that it's cast for.
  claim if result is some(message) {
    message.from == @id and (not @is_sound() or message.is_right(@page_count(), @memory.history))
  }

  if @phase is :booting(_) { return none }
  count = if @is_recovering() { 0 } else { min(@results.size, ground.batch_size) }
  votes = List.filled_by(count, offset => @results[offset])
  Downlink {
    from: @id,
    restarts: @restarts(),
    next_command: @next_command(),
    first_vote: @first_vote(),
    votes,
    request: @request(now),
  }
}

fn Computer.request(self, now: Int) -> Request? {
  // It asks for just the pages that its peers have kept it waiting for, as of its checkpoint.
  claim if @config.rescue_after is some(ticks) and @phase is :checking(job) {
    (result is not some(request) or request.sequence == job.checkpoint.sequence)
      and every number: Size {
        (result is some(request) and request.page_numbers.has(number))
          == job.has_waited(@memory.tree.leaf_of(number), ticks, now)
      }
  } else {
    result is none
  }

  :checking(job) = @phase else return none
  page_numbers = job.overdue_pages(@memory.tree, try @config.rescue_after, now)
  if page_numbers.is_empty() { return none }
  Request { sequence: job.checkpoint.sequence, page_numbers }
}
