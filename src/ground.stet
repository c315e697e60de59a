// The ground station. It numbers the commands from 0, sends each computer those that it lacks, and
// accepts their results in order, each once more computers have voted for it than may be faulty.
// With rescue on, it also uploads the pages that a recovering computer asks it for.
import ./crew { Id }
import ./ideal
import ./pages { Command, PageCount }
import ./rescue { Request, Rescuer, Upload }

pub const batch_size = 64  // the most commands or votes in one message

// From a computer to the ground.
pub data Downlink {
  from: Id,
  restarts: Int = 0,  // how many the sender has begun
  next_command: Int,  // the first that it lacks
  first_vote: Int,    // the command that votes[0] is for
  votes: List<u32>,
  request: Request? = none,  // all the pages that it now wants from the ground
}

pub spec fn Downlink.vote_on(self, number: Int) -> u32? {
  if 0 <= number - @first_vote < @votes.size { @votes[number - @first_vote] } else { none }
}

pub spec fn Downlink.asks_for(self, sequence: Int, page_number: Size) -> Bool {
  @request is some(request)
    and request.sequence == sequence
    and request.page_numbers.has(page_number)
}

pub spec fn Downlink.is_right(self, page_count: Size, commands: [Command]) -> Bool {
  every offset, vote in @votes {
    ideal.is_result(page_count, commands, @first_vote + offset, vote)
  }
}

// The ground's reply.
pub data Uplink {
  to: Id,
  restarts: Int = 0,  // as in the message that it answers
  first_command: Int,
  commands: List<Command>,
  issued: Int,   // how many commands there are so far
  settled: Int,  // how many of them have an accepted result
}

// Whether each command that it carries is the one that has that number.
pub spec fn Uplink.quotes(self, commands: [Command]) -> Bool {
  every offset, command in @commands {
    0 <= @first_command + offset < commands.size and commands[@first_command + offset] == command
  }
}

type Ballot = [u32?; crew.size]

pub type Ground {
  pub readonly commands: List<Command> = [],
  pub readonly results: List<u32> = [],
  ballots: Map<Int, Ballot> = Map(),  // each computer's latest vote on each unsettled command
  pub readonly restarts: [Int; crew.size] = [0; crew.size],  // the most that each has reported
  pub readonly rescuer: Rescuer?,  // none if rescue is off
  pub readonly heard: ProofOnly<List<Downlink>> = proof_only([]),  // every message so far
}
  claim @results.size <= @commands.size

  // Two different computers sent each accepted result, as their vote on that very command.
  claim every number, value in @results { is_seconded(@heard, number, value) }

  // A vote is filed under its own computer and command, and is from since that computer's restart.
  claim every number, ballot in @ballots {
    number < @commands.size and is_filed_truly(@heard, @restarts, number, ballot)
  }

  // The rescuer works from the ground's own commands, and on requests that the ground has heard.
  claim if @rescuer is some(rescuer) {
    rescuer.archive.history.is_prefix_of(@commands) and every number in rescuer.requested {
      any message in @heard {
        message.from == rescuer.asker and message.asks_for(rescuer.sequence, number)
      }
    }
  }

  claim every method { @rescue_terms() == (old self).rescue_terms() }

  // An accepted result is final, and a command keeps its number.
  claim every method {
    (old @results).is_prefix_of(@results) and (old @commands).is_prefix_of(@commands)
  }

// The number of pages and the gap between uploads, if rescue is on.
pub spec fn Ground.rescue_terms(self) -> (Int, Int)? {
  if @rescuer is some(rescuer) { (rescuer.archive.pages.size, rescuer.upload_every) } else { none }
}

pub spec fn Ground.upload_ticks(self) -> [Size] {
  if @rescuer is some(rescuer) { rescuer.upload_ticks } else { [] }
}

pub spec fn has_voted(heard: [Downlink], id: Int, number: Int, value: u32) -> Bool {
  any message in heard { message.from == id and message.vote_on(number) == value }
}

pub spec fn is_seconded(heard: [Downlink], number: Int, value: u32) -> Bool {
  any one in 0..crew.size {
    any other in 0..one {
      has_voted(heard, one, number, value) and has_voted(heard, other, number, value)
    }
  }
}

spec fn is_filed_truly(
  heard: [Downlink],
  restarts: [Int; crew.size],
  number: Int,
  ballot: Ballot,
) -> Bool {
  every id, vote in ballot {
    if vote is some(value) {
      any message in heard {
        message.from == id and message.restarts == restarts[id] and message.vote_on(number) == value
      }
    }
  }
}

pub spec fn Ground.has_heard_right_but_for(self, faulty: Id, page_count: Size) -> Bool {
  every message in @heard {
    message.from == faulty or message.is_right(page_count, @commands)
  }
}

pub spec fn Ground.has_right_results(self, page_count: Size) -> Bool {
  every number, value in @results { ideal.is_result(page_count, @commands, number, value) }
}

// Whatever one computer sends, it can't get a wrong result accepted.
pub proof fn Ground.outvotes(self, faulty: Id, page_count: Size) {
  require @has_heard_right_but_for(faulty, page_count)
  claim @has_right_results(page_count)
}

pub fn Ground.new() -> Ground { Ground { rescuer: none } }

pub fn Ground.with_rescue(page_count: PageCount, upload_every: Int) -> Ground {
  Ground { rescuer: Rescuer.new(page_count, upload_every) }
}

pub fn Ground.issue(edit self, command: Command) {
  claim @commands == old @commands + [command]

  @commands.push(command)
}

// A computer's votes on the commands that aren't settled, each with its command's number.
pub fn Ground.open_votes(self, id: Id) -> List<(Int, u32)> {
  @ballots.filter_map((number, ballot) => (number, try ballot[id]))
}

fn winner(ballot: Ballot) -> u32? {
  // No computer gets a result accepted by itself, and two that agree always settle the command.
  claim if result is some(value) {
    every faulty in 0..crew.size {
      any other in 0..crew.size { other != faulty and ballot[other] == value }
    }
  }

  claim if result is none {
    every one in 0..crew.size {
      every other in 0..one { ballot[one] is none or ballot[one] != ballot[other] }
    }
  }

  for vote in ballot {
    if vote is not none and ballot.count(each => each == vote) > crew.max_faulty { return vote }
  }

  none
}

pub spec fn Ground.vote_of(self, id: Id, number: Int) -> u32? { (try @ballots.get(number))[id] }

pub fn Ground.receive(edit self, message: Downlink) -> Uplink {
  claim @heard == old @heard + [message] and @commands == old @commands
  claim @upload_ticks() == (old self).upload_ticks()

  claim every id in 0..crew.size {
    @restarts[id]
      == if id == message.from {
        max(old @restarts[id], message.restarts)
      } else {
        old @restarts[id]
      }
  }

  // Only its own computer's restart withdraws a vote on an open command.
  claim every number in @results.size..@commands.size {
    every id in 0..crew.size {
      @vote_of(id, number)
        == if id == message.from
            and message.restarts == @restarts[id]
            and message.vote_on(number) is some(vote) {
              vote
            } else if @restarts[id] > (old @restarts)[id] {
              none
            } else {
              (old self).vote_of(id, number)
            }
    }
  }

  // The next result is held up only for want of a second.
  claim @is_next_result_undecided()

  // The reply tells the truth.
  claim result.to == message.from and result.restarts == message.restarts
  claim result.quotes(@commands)
  claim result.issued == @commands.size and result.settled == @results.size

  @heard = proof_only(@heard + [message])
  @pass_on_request(message)
  if message.restarts > @restarts[message.from] { @note_restart(message.from, message.restarts) }

  // A message from before its sender's restart may have been overtaken, and its votes don't count.
  if message.restarts == @restarts[message.from] { @file_votes(message) }
  @settle_results()
  @reply_to(message)
}

// Tells the rescuer which pages the sender now wants, if rescue is on.
fn Ground.pass_on_request(edit self, message: Downlink) {
  proved require @heard.last() == message
  claim identical(self, Ground { ..old self, rescuer: @rescuer })
  claim @upload_ticks() == (old self).upload_ticks()

  if edit @rescuer is some(rescuer) { rescuer.hear(message.from, message.request) }
}

// A vote from before a restart may have come from damaged pages. If it were left standing, a
// computer that got the same damage later could second it. The replay casts it again.
fn Ground.note_restart(edit self, id: Id, restarts: Int) {
  claim identical(self, Ground { ..old self, restarts: @restarts, ballots: @ballots })
  claim every each in 0..crew.size {
    @restarts[each] == (if each == id { restarts } else { (old @restarts)[each] })
      and every number: Int {
        @vote_of(each, number) == if each == id { none } else { (old self).vote_of(each, number) }
      }
  }

  @restarts[id] = restarts
  for _, edit ballot in @ballots { ballot[id] = none }
}

// Files the sender's votes on the open commands, in place of its earlier ones.
fn Ground.file_votes(edit self, message: Downlink) {
  proved require @heard.last() == message and message.restarts == @restarts[message.from]
  claim identical(self, Ground { ..old self, ballots: @ballots })
  claim @has_filed(old self, message, message.votes.size)

  for offset, vote in message.votes {
    invariant @has_filed(old self, message, offset)

    number = message.first_vote.checked_add(offset) else break
    if @results.size <= number < @commands.size {
      @ballots.get_or_insert(number, [none; crew.size])[message.from] = vote
    }
  }
}

// Whether the open votes are as they were `before`, but for the first `count` of this message's.
spec fn Ground.has_filed(self, before: Ground, message: Downlink, count: Int) -> Bool {
  every number in @results.size..@commands.size {
    every id in 0..crew.size {
      @vote_of(id, number)
        == if id == message.from and 0 <= number - message.first_vote < count {
          message.vote_on(number)
        } else {
          before.vote_of(id, number)
        }
    }
  }
}

// Accepts results in order, until it comes to a command on which no two votes agree.
fn Ground.settle_results(edit self) {
  claim identical(self, Ground { ..old self, results: @results, ballots: @ballots })
  claim @is_next_result_undecided()
  claim every number in @results.size..@commands.size {
    @ballots.get(number) == (old @ballots).get(number)
  }

  while @ballots.get(@results.size) is some(ballot) and winner(ballot) is some(value) {
    invariant every number in @results.size..@commands.size {
      @ballots.get(number) == (old @ballots).get(number)
    }

    _ = @ballots.swap_remove(@results.size)
    @results.push(value)
  }
}

spec fn Ground.is_next_result_undecided(self) -> Bool {
  every one in 0..crew.size {
    every other in 0..one {
      @vote_of(one, @results.size) is none
        or @vote_of(one, @results.size) != @vote_of(other, @results.size)
    }
  }
}

fn Ground.reply_to(self, message: Downlink) -> Uplink {
  missing = if 0 <= message.next_command <= @commands.size {
    @commands[message.next_command..]
  } else {
    []
  }

  Uplink {
    to: message.from,
    restarts: message.restarts,
    first_command: message.next_command,
    commands: copy missing.first_items(batch_size),
    issued: @commands.size,
    settled: @results.size,
  }
}

// The page to send at this tick, if there is one.
pub fn Ground.upload(edit self, now: Size) -> Upload? {
  claim identical(self, Ground { ..old self, rescuer: @rescuer })
  claim @upload_ticks() == (old self).upload_ticks() + if result is none { [] } else { [now] }

  // None is sent unasked, and each is the right page for the checkpoint that was asked about.
  claim if result is some(upload) {
    @rescuer is some(rescuer) and any message in @heard {
      message.from == upload.to
        and message.asks_for(rescuer.sequence, upload.page_number)
        and ideal.is_page(
          rescuer.archive.pages.size, @commands, rescuer.sequence, upload.page_number, upload.page,
        )
    }
  }

  edit rescuer = @rescuer else return none
  rescuer.upload(now, @commands)
}
