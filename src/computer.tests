import random
import ./ground { Ground }
import ./messages { Message }

const small = Config { page_count: 4, checkpoint_every: 4, restart_every: 100 }
const add_one = Command { page: 0, slot: 0, amount: 1 }

// Four computers and the ground, with a heartbeat at every tick and each message delivered at once.
type Bench {
  computers: List<Computer>,
  station: Ground,
  now: Int = 0,
  events: List<(Id, Event)> = [],
  silenced: List<Id> = [],  // whose letters are lost
  is_ground_silent: Bool = false,
}

fn Bench.new(config: Config = small) -> Bench {
  Bench { computers: List.filled_by(4, id => Computer.new(id, config)), station: Ground.new() }
}

// Each command adds 1 to the first counter of page 0.
fn Bench.issue(edit self, count: Int) {
  for _ in 0..count { @station.issue(add_one) }
}

fn Bench.run(edit self, ticks: Int) {
  for _ in 0..ticks {
    for id in 0..4 {
      if @computers[id].step(@now) is some(event) { @events.push((id, event)) }
      if @computers[id].downlink(@now) is some(message) and not @is_ground_silent {
        @computers[id].receive_uplink(@station.receive(message))
      }

      for letter in @computers[id].letters(@now) { @deliver(letter) }
      @computers[id].note_questions(@now)
    }

    @now += 1
  }
}

fn Bench.deliver(edit self, letter: Letter) {
  if @silenced.has(letter.from) { return }
  if @computers[letter.to].receive(letter) is some(reply) { @deliver(reply) }
}

// The checkpoint and the repaired pages of each check that has passed.
fn Bench.passes(self) -> List<(Int, List<Size>)> {
  @events.filter_map(((_, event)) => if event is :passed(checkpoint, repaired) {
    (checkpoint.sequence, repaired.map(fetch => fetch.page))
  } else {
    none
  })
}

test "commands are voted on, checkpoints are agreed, and older ones are dropped" {
  var bench = Bench.new()
  bench.issue(10)
  bench.run(6)
  expect bench.station.results == [1, 2, 3, 4, 5, 6, 7, 8, 9, 10]
  for each in bench.computers {
    expect each.agreed == [8, 8, 8, 8] and each.checkpoint_at(4) is none
    expect each.downlink(bench.now)?.votes == []
  }
}

test "a damaged computer is outvoted, and its last good checkpoint is kept" {
  var bench = Bench.new()
  bench.issue(4)
  bench.run(6)
  bench.computers[0].flip(0, 10)
  bench.issue(40)
  bench.run(6)
  expect bench.station.results == List.filled_by(44, number => u32(number + 1))
  for each in bench.computers {
    expect each.agreed == [4, 44, 44, 44]
    expect each.vouches_for().any(checkpoint => checkpoint.sequence == 4)
  }
}

test "repeated and early commands aren't executed out of order" {
  var alone = Computer.new(0, small)
  command = Command { page: 0, slot: 0, amount: 1 }
  for first_command in [5, 0, 0, 1] {
    alone.receive_uplink(Uplink {
      to: 0,
      first_command,
      commands: [command, command],
      issued: 7,
      settled: 0,
    })
  }

  expect alone.step(0) is none
  expect alone.downlink(0) == Downlink { from: 0, next_command: 3, first_vote: 0, votes: [1, 2, 3] }
}

test "healthy computers restart in rotation, and fetch nothing" {
  var bench = Bench.new()
  bench.issue(10)
  bench.run(600)
  restarts = bench.events.filter(((_, event)) => event is :restarted)
  expect restarts.map(((id, _)) => id) == [0, 1, 2, 3, 0]
  expect bench.passes() == List.filled(5, (8, List<Size>()))
}

test "a recovery fetches the damaged pages, and replays what came after the checkpoint" {
  var bench = Bench.new()
  bench.issue(6)
  bench.run(10)
  bench.computers[0].flip(0, 10)
  bench.computers[0].flip(3, 10)
  bench.issue(4)
  bench.run(103)
  expect bench.computers[0].phase is :checking(_)

  bench.issue(3)
  bench.run(20)
  expect bench.passes() == [(8, [0, 3])]
  expect not bench.computers[0].is_recovering()
  expect bench.computers[0].memory.pages == bench.computers[1].memory.pages
  expect bench.station.results == List.filled_by(13, number => u32(number + 1))
}

test "with one peer to vouch, a recovery waits, and so does the next restart" {
  var bench = Bench.new()
  bench.run(90)
  bench.silenced = [2, 3]
  bench.issue(5)
  bench.run(300)
  expect bench.computers[0].phase is :choosing(_) and bench.events == [(0, :restarted)]
  expect bench.station.results.size == 5

  bench.silenced = []
  bench.run(10)
  expect bench.events.last() == (1, :restarted) and not bench.computers[0].is_recovering()
}

test "a computer whose pages have passed doesn't vote until it has replayed" {
  var bench = Bench.new()
  bench.issue(6)
  bench.run(99)
  bench.is_ground_silent = true
  bench.run(50)
  expect bench.computers[0].phase is :replaying and bench.computers[0].memory.executed == 4

  bench.is_ground_silent = false
  bench.run(2)
  expect bench.computers[0].phase is :working and bench.computers[0].memory.executed == 6
}

test "a computer that has fallen behind catches up, and fetches no page that's only out of date" {
  var bench = Bench.new()
  bench.run(101)
  bench.issue(400)  // The others get through these while it boots.
  bench.run(90)
  expect bench.passes() == [(400, [])]
  expect bench.computers[0].memory.executed == 400
}

test "three computers that all disagree recover from their last good checkpoint" {
  var bench = Bench.new()
  bench.issue(4)
  bench.run(10)
  for id in 0..3 { bench.computers[id].flip(0, 10 + id) }
  bench.issue(40)
  bench.run(80)
  expect bench.station.results.size == 4

  // Once the first is repaired, it and the undamaged one vouch for a newer checkpoint.
  bench.run(300)
  expect bench.passes() == [(4, [0]), (44, [0]), (44, [0])]
  expect bench.station.results == List.filled_by(44, number => u32(number + 1))
}

// Computer 3 has diverged, so the only checkpoint that it shares with computer 1 is an old one.
test "a recovery waits a while for its third peer, which may know a newer checkpoint" {
  var bench = Bench.new()
  bench.issue(4)
  bench.run(10)
  bench.computers[3].flip(0, 10)
  bench.issue(40)
  bench.run(90)
  bench.silenced = [2]
  bench.run(80)
  expect bench.computers[0].phase is :choosing(_)

  bench.silenced = []
  bench.run(10)
  expect bench.passes() == [(44, [])]
}

test "a silent peer doesn't keep a computer from recovering" {
  var bench = Bench.new()
  bench.issue(4)
  bench.run(100)
  bench.silenced = [2]
  bench.computers[0].flip(1, 10)
  bench.run(150)
  expect bench.passes() == [(4, [1])] and not bench.computers[0].is_recovering()
}

// An undamaged memory that holds checkpoint `sequence`.
fn flawless(sequence: Int) -> Memory {
  var held = Memory.new(small.page_count)
  for _ in 0..sequence { _ = held.execute(add_one) }
  held.mark_checkpoint()
  held
}

fn right_checkpoint(sequence: Int) -> Checkpoint {
  Checkpoint { sequence, root: flawless(sequence).tree.root() }
}

// Sends every command that's been issued.
fn Computer.send_commands(edit self, issued: Size, settled: Int = 0) {
  commands = List.filled(issued, add_one)
  @receive_uplink(Uplink {
    to: @id,
    restarts: @restarts(),
    first_command: 0,
    commands,
    issued,
    settled,
  })
}

fn Computer.send_status(
  edit self,
  from: Id,
  sequences: [Int],
  recoveries: Int = 0,
  agreed: Int = 0,
) {
  status = Status { recoveries, agreed, vouches_for: sequences.map(n => right_checkpoint(n)) }
  _ = @receive(Letter { from, to: @id, message: :status(status) })
}

// Takes computer 0 through its first restart, up to where it waits for a checkpoint.
fn Computer.reboot(edit self) {
  _ = @step(100)
  _ = @step(110)
}

// The ground's news is late, so no result is dropped for being settled. Those from before the
// restart come from a damaged page.
test "the votes after rejoining are the replay's, and none from before the restart" {
  var alone = Computer.new(0, small)
  alone.flip(0, 10)
  alone.send_commands(6)
  _ = alone.step(0)
  expect alone.downlink(0)?.votes == [1025, 1026, 1027, 1028, 1029, 1030]

  alone.reboot()
  for peer in 1..4 { alone.send_status(peer, [4]) }
  for now in 111..120 {
    _ = alone.step(now)
    :checking(job) = alone.phase else continue
    for given in job.questions().filter_map(question => repair.answer(flawless(4), question)) {
      _ = alone.receive(Letter { from: 1, to: 0, message: :answer(given) })
    }
  }

  alone.send_commands(6)
  expect alone.step(120) == :rejoined
  expect alone.downlink(120)
    == Downlink { from: 0, restarts: 1, next_command: 6, first_vote: 4, votes: [5, 6] }
}

test "a status from before a peer's last recovery vouches for nothing" {
  var alone = Computer.new(0, small)
  alone.reboot()
  alone.send_status(1, [], recoveries: 1)
  alone.send_status(1, [0], recoveries: 0)  // This one was delayed.
  alone.send_status(2, [0])
  _ = alone.step(300)
  expect alone.phase is :choosing(_)

  alone.send_status(1, [0], recoveries: 1)
  _ = alone.step(301)
  expect alone.phase is :reaching(chosen) and chosen == right_checkpoint(0)
}

test "a peer that stops vouching for a checkpoint no longer counts for it" {
  var alone = Computer.new(0, small)
  alone.reboot()
  alone.send_status(1, [0])
  alone.send_status(1, [])
  alone.send_status(2, [0])
  _ = alone.step(300)
  expect alone.phase is :choosing(_)
}

test "a recovery waits 100 ticks for the newest agreed checkpoint, and then takes an older one" {
  var alone = Computer.new(0, small)
  alone.reboot()
  alone.send_status(1, [4])
  alone.send_status(2, [4])
  alone.send_status(3, [8], agreed: 8)
  alone.send_status(3, [8], agreed: 4)  // This one was delayed.
  _ = alone.step(209)
  expect alone.phase is :choosing(_)

  // Its peers are told to keep that one from then on.
  _ = alone.step(210)
  expect alone.phase is :reaching(chosen) and chosen == right_checkpoint(4)
  expect alone.letters(0)[0].message
    == :status(Status { recoveries: 0, agreed: 4, vouches_for: [] })
}

test "a recovery goes back past its own last agreed checkpoint only after waiting 100 ticks" {
  var alone = Computer.new(0, small)
  alone.send_commands(8)
  for peer in 1..4 { alone.send_status(peer, [8]) }
  _ = alone.step(0)
  alone.reboot()
  for peer in 1..4 { alone.send_status(peer, [4]) }
  _ = alone.step(209)
  expect alone.phase is :choosing(_)

  _ = alone.step(210)
  expect alone.phase is :reaching(chosen) and chosen == right_checkpoint(4)
}

test "a recovery never takes a checkpoint that the computer has dropped" {
  var alone = Computer.new(0, small)
  alone.send_commands(8)
  for peer in 1..4 { alone.send_status(peer, [8], agreed: 8) }
  _ = alone.step(0)
  alone.reboot()
  for peer in 1..4 { alone.send_status(peer, [4]) }
  _ = alone.step(300)
  expect alone.phase is :choosing(_) and alone.checkpoint_to_take() is none
}

// Computer 0's restart is due at tick 100, though computer 1 hears nothing of it.
test "no checkpoint is dropped during a peer's turn, nor afterward the one that it went back to" {
  var alone = Computer.new(1, small)
  alone.send_commands(8)
  for peer in [0, 2, 3] { alone.send_status(peer, [8], agreed: 8) }
  _ = alone.step(100)
  expect alone.agreed == [8; 4] and alone.checkpoint_at(0) == right_checkpoint(0)

  alone.send_status(0, [4], recoveries: 1, agreed: 4)
  _ = alone.step(150)
  expect alone.checkpoint_at(0) is none and alone.checkpoint_at(4) == right_checkpoint(4)
}

fn with_extra(tick: Size, id: Id) -> Config {
  Config { ..small, extra_restarts: [Extra { tick, computer: id }] }
}

test "no checkpoint is dropped from when a peer's extra restart is due until it has finished" {
  var alone = Computer.new(1, with_extra(50, 3))
  alone.send_commands(8)
  for peer in [0, 2, 3] { alone.send_status(peer, [8], agreed: 8) }
  _ = alone.step(50)
  expect alone.agreed == [8; 4] and alone.checkpoint_at(0) == right_checkpoint(0)

  alone.send_status(3, [4], recoveries: 1, agreed: 4)
  _ = alone.step(70)
  expect alone.checkpoint_at(0) is none and alone.checkpoint_at(4) == right_checkpoint(4)
}

test "a turn waits for word of an extra restart that its computer has heard nothing of" {
  var bench = Bench.new(with_extra(99, 3))
  bench.silenced = [3]
  bench.run(300)
  expect bench.events.all(((id, _)) => id == 3) and bench.events.last() == (3, :rejoined)

  bench.silenced = []
  bench.run(2)
  expect bench.events.last() == (0, :restarted)
}

test "a checkpoint is vouched for only once its results are settled, even if it's agreed" {
  var alone = Computer.new(0, small)
  alone.send_commands(8, settled: 7)
  for peer in 1..4 { alone.send_status(peer, [8]) }
  _ = alone.step(0)
  expect alone.agreed[0] == 8 and alone.vouches_for() == [right_checkpoint(0), right_checkpoint(4)]

  alone.send_commands(8, settled: 8)
  alone.send_commands(8, settled: 7)  // This one was delayed.
  expect alone.vouches_for() == [0, 4, 8].map(sequence => right_checkpoint(sequence))
}

test "what the ground said before a restart, or while it booted, doesn't end a recovery" {
  var alone = Computer.new(0, small)
  alone.send_commands(0)
  _ = alone.step(100)
  alone.send_commands(0)
  _ = alone.step(110)
  for peer in 1..4 { alone.send_status(peer, [0]) }
  for now in 111..120 { _ = alone.step(now) }
  expect alone.phase is :replaying
}

test "a recovery ends only once the ground is known to have heard of the restart" {
  var alone = Computer.new(0, small)
  alone.reboot()
  for peer in 1..4 { alone.send_status(peer, [0]) }
  late = Uplink { to: 0, restarts: 0, first_command: 0, commands: [], issued: 0, settled: 0 }
  alone.receive_uplink(late)
  for now in 111..120 { _ = alone.step(now) }
  expect alone.phase is :replaying and alone.downlink(119)?.restarts == 1

  alone.receive_uplink(Uplink { ..late, restarts: 1 })
  expect alone.step(120) == :rejoined
}

test "a letter in a computer's own name is ignored" {
  var alone = Computer.new(0, small)
  alone.send_status(0, [8], agreed: 8)
  expect alone.agreed == [0; 4]
}

test "a message holds at most 64 votes, the oldest first" {
  var alone = Computer.new(0, small)
  alone.send_commands(100, settled: 10)
  _ = alone.step(0)
  votes = List.filled_by(64, offset => u32(11 + offset))
  expect alone.downlink(0) == Downlink { from: 0, next_command: 100, first_vote: 10, votes }
}

// A false message that's near enough to the truth to be taken seriously.
fn lie(edit rng: random.Rng) -> Message {
  sequence = 4 * rng.below(12)
  page: pages.Page = [u32(rng.below(3)); 16]
  root = pages.checksum(page)
  match rng.below(4) {
    0 => :question(repair.Question { sequence, node: rng.between(-1, 9) })
    1 => :answer(:page(rng.between(-1, 9), page))
    2 => :answer(:children(rng.between(-1, 9), root, root))
    else => {
      false_checkpoint = Checkpoint { sequence, root }
      :status(Status {
        recoveries: rng.below(99),
        agreed: sequence,
        vouches_for: [false_checkpoint, false_checkpoint],
      })
    }
  }
}

// The liar's own letters are lost, and each peer is told something else in their place. It also
// gets its wrong vote in first.
test "a computer that lies to everyone doesn't mislead the other three" (seed: u64, liar: Id) {
  config = each(small, with_extra(200, 0), with_extra(301, 2))
  var bench = Bench.new(config), rng = random.new(seed)
  bench.silenced = [liar]
  honest = [0, 1, 2, 3].filter(id => id != liar)
  bench.computers[honest[0]].flip(2, 100)
  for now in 0..1200 {
    if now % 20 == 0 {
      bench.issue(1)
      _ = bench.station.receive(Downlink {
        from: liar,
        next_command: 0,
        first_vote: now / 20,
        votes: [666],
      })
    }

    for to in honest {
      _ = bench.computers[to].receive(Letter { from: liar, to, message: lie(edit rng) })
    }

    bench.run(1)
    expect honest.count(id => bench.computers[id].is_recovering()) <= 1
  }

  expect bench.station.results == List.filled_by(60, number => u32(number + 1))
  for id in honest {
    expect bench.computers[id].recoveries() >= 2
    expect bench.computers[id].memory.pages[1..] == pages.at_launch(4)[1..]
  }
}

// For a while one computer after another goes unheard, and two are hit, most often just as they're
// about to replay. Their damage is never the same, so no wrong checkpoint is trusted.
test "with two damaged computers, the rotation goes on once letters get through again" (
  seed: u64,
  victim: Id,
) {
  var bench = Bench.new(), rng = random.new(seed)
  victims = [victim, (victim + rng.between(1, 3)) % 4]
  for now in 0..1500 {
    if now % 150 == 0 { bench.silenced = [rng.below(4)] }
    if now % 5 == 0 { bench.issue(1) }
    for id in victims {
      chance = if bench.computers[id].phase is :replaying { 0.5 } else { 0.01 }
      if rng.chance(chance) { bench.computers[id].flip(0, 32 * (1 + id) + rng.below(32)) }
    }

    bench.run(1)
  }

  bench.silenced = []
  bench.run(1000)
  for each in bench.computers {
    expect each.recoveries() >= 6 and each.memory.pages == flawless(300).pages
  }
}

// Computer 0 is restoring checkpoint 4, and has walked down the tree to its damaged pages.
fn missing(damaged: [Size], config: Config = small) -> Computer {
  var alone = Computer.new(0, config)
  alone.send_commands(4)
  _ = alone.step(0)
  for page in damaged { alone.flip(page, 10) }
  alone.reboot()
  for peer in 1..4 { alone.send_status(peer, [4]) }
  for now in 111..114 { _ = alone.step(now) }
  for node in 1..4 { alone.send_answer(node) }
  alone
}

fn Computer.send_answer(edit self, node: Int) {
  given = repair.answer(flawless(4), repair.Question { sequence: 4, node }) else panic("it's held")
  _ = @receive(Letter { from: 1, to: @id, message: :answer(given) })
}

fn Computer.send_upload(edit self, page_number: Size, sequence: Int = 4) {
  @receive_upload(Upload { to: @id, page_number, page: flawless(sequence).pages[page_number] })
}

test "each page is taken from whoever sends a good copy first" {
  var alone = missing([0, 3])
  alone.send_upload(0)
  alone.send_answer(4)
  alone.send_answer(7)
  alone.send_upload(3)
  repaired = [Fetch { page: 0, source: :ground }, Fetch { page: 3, source: :peer }]
  expect alone.step(120) == :passed(right_checkpoint(4), repaired)
}

test "the ground's page is refused if it's from another checkpoint, or isn't wanted" {
  var alone = missing([0])
  before = alone.memory.pages
  alone.send_upload(0, sequence: 8)
  alone.send_upload(1)
  for page_number in [1, 4] {
    alone.receive_upload(Upload { to: 0, page_number, page: flawless(4).pages[0] })
  }

  expect alone.memory.pages == before
  expect alone.phase is :checking(job) and job.repaired.is_empty()
}

test "a working computer takes no page from the ground" {
  var alone = Computer.new(0, small)
  alone.flip(1, 10)
  alone.send_upload(1, sequence: 0)
  expect alone.memory.pages != pages.at_launch(4)
}

fn Computer.pages_requested(self, now: Int) -> List<Size> {
  request = (@downlink(now) else panic("it has booted")).request else return []
  request.page_numbers.sorted()
}

test "the ground is asked for a page once the peers have been asked for long enough" {
  var alone = missing([0, 3], Config { ..small, rescue_after: 30 })
  expect alone.pages_requested(999).is_empty()  // No question has been sent yet.

  for now in 120..150 { alone.note_questions(now) }
  expect alone.downlink(149)?.request is none
  expect alone.downlink(150)?.request == Request { sequence: 4, page_numbers: [0, 3] }
  expect alone.letters(0).count(letter => letter.message is :question(_)) == 2

  alone.send_upload(0)
  expect alone.pages_requested(151) == [3]
}

test "each page has its own wait, which starts again if it's hit again" {
  var alone = missing([0], Config { ..small, rescue_after: 30 })
  alone.note_questions(120)
  alone.send_upload(0)
  for page in [0, 3] { alone.flip(page, 10) }
  _ = alone.step(200)
  for node in [1, 2] { alone.send_answer(node) }
  alone.note_questions(204)
  expect alone.pages_requested(233).is_empty()

  // The way to page 3 is still open here, and the ground isn't asked about that.
  expect alone.pages_requested(234) == [0]
  alone.send_answer(3)
  alone.note_questions(240)
  expect alone.pages_requested(269) == [0] and alone.pages_requested(270) == [0, 3]
}

test "the ground is never asked without rescue, or if the wait is as long as can be" {
  rescue_after: Interval? = each(none, Int.max_value())
  var alone = missing([0], Config { ..small, rescue_after })
  alone.note_questions(120)
  expect alone.downlink(1_000_000)?.request is none
}
