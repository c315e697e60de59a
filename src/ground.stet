// The ground station. It numbers the commands from 0, sends each computer those that it lacks, and
// accepts their results in order, each once more computers have voted for it than may be faulty.
import ./crew { Id }
import ./pages { Command }

pub const batch_size = 64  // the most commands or votes in one message

// From a computer to the ground.
pub data Downlink {
  from: Id,
  next_command: Int,  // the first that it lacks
  first_vote: Int,    // the command that votes[0] is for
  votes: List<u32>,
}

// The ground's reply.
pub data Uplink {
  to: Id,
  first_command: Int,
  commands: List<Command>,
  issued: Int,   // how many commands there are so far
  settled: Int,  // how many of them have an accepted result
}

type Ballot = [u32?; crew.size]

pub type Ground {
  pub readonly commands: List<Command> = [],
  pub readonly results: List<u32> = [],
  ballots: Map<Int, Ballot> = Map(),  // each computer's latest vote on each unsettled command
}

pub fn Ground.new() -> Ground { Ground {} }

pub fn Ground.issue(edit self, command: Command) { @commands.push(command) }

fn winner(ballot: Ballot) -> u32? {
  // No computer gets a result accepted by itself, and two that agree always settle the command.
  claim if result is some(value) {
    every faulty in 0..4 {
      any other in 0..4 { other != faulty and ballot[other] == value }
    }
  }

  claim if result is none {
    every one in 0..4 {
      every other in 0..one { ballot[one] is none or ballot[one] != ballot[other] }
    }
  }

  for vote in ballot {
    if vote is not none and ballot.count(each => each == vote) > crew.max_faulty { return vote }
  }

  none
}

pub fn Ground.receive(edit self, message: Downlink) -> Uplink {
  for offset, vote in message.votes {
    number = message.first_vote.checked_add(offset) else break
    if @results.size <= number < @commands.size {
      @ballots.get_or_insert(number, [none; crew.size])[message.from] = vote
    }
  }

  while @ballots.get(@results.size) is some(ballot) and winner(ballot) is some(value) {
    _ = @ballots.swap_remove(@results.size)
    @results.push(value)
  }

  missing = if 0 <= message.next_command <= @commands.size {
    @commands[message.next_command..]
  } else {
    []
  }

  Uplink {
    to: message.from,
    first_command: message.next_command,
    commands: copy missing.first_items(batch_size),
    issued: @commands.size,
    settled: @results.size,
  }
}
