// The four computers, and the simulated links that join them to each other and to the ground.
import ./computer { Computer, Config, Event }
import ./crew { Id }
import ./ground { Downlink, Ground, Uplink }
import ./ideal
import ./messages { Letter }
import ./network { Chance, Link }
import ./pages { Bit, Command }
import ./plan { Extra, Plan, Progress, Restart }
import ./rescue { Upload }
import ./rotation
import ./streams { Stream }

const heartbeat_ticks = 4

// A computer began a restart at this tick, and took it to be this one of the plan's.
pub data Start { computer: Id, tick: Size, restart: Restart }

pub type Satellite {
  pub readonly computers: List<Computer>,
  pub readonly plan: ProofOnly<Plan>,  // the one that they all have
  bus: Link<Letter>,
  downlink: Link<Downlink>,
  uplink: Link<Uplink>,
  uploads: Link<Upload>,  // apart from the uplink, so that no command waits for one
  hit: ProofOnly<List<Id>> = proof_only([]),  // the computer of each flip so far
  pub readonly starts: ProofOnly<List<Start>> = proof_only([]),  // of every restart so far
}
  claim @computers.size == crew.size
  claim every id, each in @computers { each.id == id and each.page_count() == @page_count() }
  claim every method { @page_count() == (old self).page_count() }

  // No two computers are ever recovering at once, whichever letters are lost or late.
  claim every a in @computers {
    every b in @computers { a.id == b.id or a.phase is :working or b.phase is :working }
  }

  // That's because nobody believes, or is about to be told, that a peer is further on than it is.
  claim every a in @computers {
    every b in @computers { a.rotation.finished[b.id] <= b.recoveries() }
  }

  claim every packet in @bus.in_flight { is_truthful(packet.message, @computers) }

  // The restarts so far are just the plan's first, in its order, and none began before its tick.
  claim every method { identical(@plan, old @plan) }
  claim every each in @computers {
    identical(each.rotation.plan, @plan)
      and each.restarts_begun() == @plan.restarts_before(@starts.size, each.id)
  }

  claim every place, start in @starts {
    @plan.has_at(place, start.restart)
      and start.computer == @plan.computer_at(place)
      and start.tick >= @plan.tick_of(start.restart)
  }

  // The proofs about a flight carry these two facts from one method to the next. The methods that
  // are left out keep less, such as only the facts about the ground that they talk to, and have
  // claims of their own.
  claim every method except [tick, deliver_downlinks] {
    every restarts: [Int; crew.size] {
      if (old self).is_known_to(restarts) { @is_known_to(restarts) }
    }
  }

  claim every method except [tick, deliver_downlinks, flip, deliver] {
    every commands: List<Command> { @keeps(old self, commands) }
  }

spec fn is_truthful(letter: Letter, computers: [Computer]) -> Bool {
  if letter.message is :status(status) {
    letter.from < computers.size and status.recoveries <= computers[letter.from].recoveries()
  } else {
    true
  }
}

// Whether each computer has executed the first of these commands, each once and in order, and has
// been sent no others.
pub spec fn Satellite.follows(self, commands: [Command]) -> Bool {
  (every each in @computers { each.commands().is_prefix_of(commands) })
    and every packet in @uplink.in_flight { packet.message.quotes(commands) }
}

// Whether the ground, which has heard of these restarts, knows of all that it's taken to.
pub spec fn Satellite.is_known_to(self, restarts: [Int; crew.size]) -> Bool {
  (every each in @computers { each.acknowledged() <= restarts[each.id] })
    and (every id in 0..crew.size { restarts[id] >= 0 })
    and every packet in @uplink.in_flight { packet.message.restarts <= restarts[packet.message.to] }
}

pub spec fn Satellite.page_count(self) -> Size { @computers.first()?.memory.pages.size else 0 }

pub spec fn Satellite.is_only_hit_in(self, faulty: Id) -> Bool {
  every id in @hit { id == faulty }
}

// Whether the other three are safe from this computer, and all that they've sent is right. It says
// nothing about what the faulty one holds or sends.
pub spec fn Satellite.withstands(self, faulty: Id, commands: [Command]) -> Bool {
  (every each in @computers { each.id == faulty or each.is_safe_from(faulty, commands) })
    and (every packet in @bus.in_flight {
      packet.message.from == faulty or packet.message.is_right(@page_count(), commands)
    })
    and every packet in @downlink.in_flight {
      packet.message.from == faulty or packet.message.is_right(@page_count(), commands)
    }
}

pub fn Satellite.new(config: Config, drop_chance: Chance, seed: u64) -> Satellite {
  claim result.follows([]) and result.page_count() == config.page_count
  claim result.plan.is_made_of(config.restart_every, config.extra_restarts)
  claim result.is_known_to([0; crew.size]) and result.pages_uploaded() == 0
  claim every faulty in 0..crew.size {
    result.is_only_hit_in(faulty) and result.withstands(faulty, [])
  }

  Satellite {
    computers: List.filled_by(crew.size, id => Computer.new(id, config)),
    plan: proof_only(Plan.new(config.restart_every, config.extra_restarts)),
    bus: network.link(drop_chance, Stream.bus.rng(seed)),
    downlink: network.link(drop_chance, Stream.downlink.rng(seed)),
    uplink: network.link(drop_chance, Stream.uplink.rng(seed)),
    uploads: network.link(drop_chance, Stream.uploads.rng(seed)),
  }
}

pub fn Satellite.messages_sent(self) -> Int {
  @bus.sent + @downlink.sent + @uplink.sent + @uploads.sent
}

pub fn Satellite.messages_dropped(self) -> Int {
  @bus.dropped + @downlink.dropped + @uplink.dropped + @uploads.dropped
}

pub fn Satellite.pages_uploaded(self) -> Int { @uploads.sent }

// In the order in which they would begin.
pub fn Satellite.extras_not_begun(self) -> [Extra] {
  claim result == @plan.extras[@plan.extras_before(@starts.size)..]

  // Each of the plan's has begun or is listed, and never both.
  claim every extra: Extra {
    result.has(extra)
      == (@plan.extras.has(extra) and every start in @starts { start.restart != :extra(extra) })
  } by {
    @plan.places_extras(@starts.size, extra)
  }

  // The satellite's own plan is only for proofs, but every computer has the very same one.
  plan = @computers[0].rotation.plan

  // No computer's progress will do. It passes a restart only on hearing that it has finished, so it
  // leaves out one that's under way, and may lag further. Their own counts of restarts are exact.
  var begun = [0; crew.size], progress = Progress {}
  for id in 0..crew.size { begun[id] = @computers[id].restarts() }
  progress.catch_up(plan, begun)

  // Those counts fit only one place in the plan, which is that of the next restart to begin.
  proof if progress.place() < @starts.size {
    plan.counts_grow(progress.place(), @starts.size, plan.computer_at(progress.place()))
  } else if progress.place() > @starts.size {
    plan.counts_grow(@starts.size, progress.place(), plan.computer_at(@starts.size))
  }

  plan.extras[progress.extras..]
}

pub fn Satellite.flip(edit self, id: Id, page_number: Size, bit: Bit) {
  claim every commands: List<Command> {
    if (old self).follows(commands) { @follows(commands) }
  }

  claim @hit == old @hit + [id]
  claim every commands: List<Command> {
    if (old self).withstands(id, commands) { @withstands(id, commands) }
  }

  @computers[id].flip(page_number, bit)
  @hit = proof_only(@hit + [id])
}

// Delivers what has arrived, lets each computer work, and returns what happened to them.
pub fn Satellite.tick(edit self, now: Size, edit station: Ground) -> List<(Id, Event)> {
  proved require @follows(station.commands)
  claim station.commands == old station.commands and @follows(station.commands)
  claim if (old self).is_known_to(old station.restarts) { @is_known_to(station.restarts) }
  claim @hit == old @hit
  claim station.rescue_terms() == (old station).rescue_terms()
  claim is_released(@pages_uploaded() - (old self).pages_uploaded(), old station, station, now)
  claim every faulty in 0..crew.size {
    if (old self).withstands(faulty, station.commands)
        and (old station).has_heard_right_but_for(faulty, @page_count()) {
      @withstands(faulty, station.commands)
        and station.has_heard_right_but_for(faulty, @page_count())
    }
  }

  @deliver_downlinks(now, edit station)
  @send_upload(now, edit station)
  @deliver_uplinks(now)
  @deliver_uploads(now)
  @deliver_letters(now)

  var events = List<(Id, Event)>()
  for id in 0..crew.size {
    if @step_computer(now, id) is some(event) { events.push((id, event)) }
    if now % heartbeat_ticks == 0 { @send_heartbeat(now, id) }
  }

  events
}

// Whether the ground has released just this many uploads, none or one, and at this very tick.
spec fn is_released(count: Int, before: Ground, after: Ground, now: Size) -> Bool {
  (count == 0 and after.upload_ticks() == before.upload_ticks())
    or (count == 1 and after.upload_ticks() == before.upload_ticks() + [now])
}

// Whether no bit has flipped since `before`, and it still follows and withstands all that it did.
spec fn Satellite.keeps(self, before: Satellite, commands: [Command]) -> Bool {
  @hit == before.hit
    and if before.follows(commands) {
      @follows(commands) and every faulty in 0..crew.size {
        if before.withstands(faulty, commands) { @withstands(faulty, commands) }
      }
    }
}

fn Satellite.deliver_downlinks(edit self, now: Size, edit station: Ground) {
  claim station.commands == old station.commands and @keeps(old self, station.commands)
  claim station.rescue_terms() == (old station).rescue_terms()
  claim station.upload_ticks() == (old station).upload_ticks()
  claim if (old self).is_known_to(old station.restarts) { @is_known_to(station.restarts) }
  claim every faulty in 0..crew.size {
    if (old self).withstands(faulty, station.commands)
        and (old station).has_heard_right_but_for(faulty, @page_count()) {
      station.has_heard_right_but_for(faulty, @page_count())
    }
  }

  for packet in @downlink.arrivals(now) { @uplink.send(now, station.receive(packet.message)) }
}

fn Satellite.send_upload(edit self, now: Size, edit station: Ground) {
  claim identical(self, Satellite { ..old self, uploads: @uploads })
  claim station.rescue_terms() == (old station).rescue_terms()
  claim is_released(@pages_uploaded() - (old self).pages_uploaded(), old station, station, now)

  if station.upload(now) is some(upload) { @uploads.send(now, upload) }
}

fn Satellite.deliver_uplinks(edit self, now: Size) {
  for packet in @uplink.arrivals(now) {
    @computers[packet.message.to].receive_uplink(packet.message)
  }
}

fn Satellite.deliver_uploads(edit self, now: Size) {
  for packet in @uploads.arrivals(now) {
    @computers[packet.message.to].receive_upload(packet.message)
  }
}

fn Satellite.deliver_letters(edit self, now: Size) {
  arrived = @bus.arrivals(now)
  for packet in arrived {
    invariant every each in arrived { is_truthful(each.message, @computers) }

    @deliver(now, packet.message)
  }
}

// A working computer that takes its own restart to be next is right about that.
proof fn Satellite.is_really_next(self, id: Id) {
  spec place = @computers[id].rotation.progress.place()
  claim if @computers[id].phase is :working and @plan.computer_at(place) == id {
    place == @starts.size
  }

  if place < @starts.size {
    // It would have begun that restart already, and so have a higher count.
    @plan.counts_grow(place, @starts.size, id)
  } else if place > @starts.size {
    // It would have passed a restart that hasn't begun.
    spec next = @plan.computer_at(@starts.size)
    @plan.counts_grow(@starts.size, place, next)
    prove @computers[id].rotation.progress.restarts[next] <= @computers[next].recoveries()
  }
}

fn Satellite.step_computer(edit self, now: Size, id: Id) -> Event? {
  proof @is_really_next(id)
  event = @computers[id].step(now)
  if event is some(:restarted) {
    @starts = proof_only(
      @starts + [Start { computer: id, tick: now, restart: @computers[id].rotation.next() }]
    )
  }

  prove every other in @computers {
    other.id == id or other.phase is :working or @computers[id].phase is :working
  } by {
    // Both would be next, by the same plan.
    if other.id != id {
      rotation.restarts_never_overlap(other.rotation, @computers[id].rotation)
    }
  }

  event
}

fn Satellite.deliver(edit self, now: Size, letter: Letter) {
  proved require is_truthful(letter, @computers)
  claim every commands: List<Command> {
    every faulty in 0..crew.size {
      if (old self).withstands(faulty, commands)
          and (letter.from == faulty or letter.is_right(@page_count(), commands)) {
        @withstands(faulty, commands)
      }
    }
  }

  if @computers[letter.to].receive(letter) is some(reply) { @bus.send(now, reply) }
}

fn Satellite.send_heartbeat(edit self, now: Size, id: Id) {
  @send_downlink(now, id)
  @send_letters(now, id)
  @computers[id].note_questions(now)
}

fn Satellite.send_downlink(edit self, now: Size, id: Id) {
  // A sound computer's votes are right for its own history, and so for the ground's.
  proof @history_agrees(id)
  if @computers[id].downlink(now) is some(message) { @downlink.send(now, message) }
}

fn Satellite.send_letters(edit self, now: Size, id: Id) {
  // The same goes for the checkpoints that it vouches for.
  proof @history_agrees(id)
  for letter in take @computers[id].letters(now / heartbeat_ticks) { @bus.send(now, letter) }
}

// What's right for the commands that a computer has executed is right for all of the ground's.
proof fn Satellite.history_agrees(self, id: Id) {
  claim every commands: List<Command> {
    if @follows(commands) {
      ideal.agree(@page_count(), @computers[id].memory.history, commands)
    }
  } by {
    // The ground's commands only extend those.
    ideal.past_is_fixed(@page_count(), @computers[id].memory.history, commands)
  }
}
