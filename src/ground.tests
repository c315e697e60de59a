fn ground_with(count: Int) -> Ground {
  var station = Ground.new()
  for page in 0..count { station.issue(Command { page, slot: 0, amount: 1 }) }
  station
}

// Returns how many commands are settled afterward.
fn Ground.vote(
  edit self,
  from: Id,
  first_vote: Int,
  take votes: List<u32>,
  restarts: Int = 0,
) -> Int {
  @receive(Downlink { from, restarts, next_command: 0, first_vote, votes }).settled
}

test "a result needs two computers, and a wrong vote is outvoted" {
  var station = ground_with(1)
  expect station.vote(0, 0, [666]) == 0
  expect station.vote(0, 0, [666]) == 0
  expect station.vote(1, 0, [5]) == 0
  expect station.vote(2, 0, [5]) == 1
  expect station.vote(3, 0, [666]) == 1
  expect station.results == [5] and station.ballots.is_empty()
}

test "results are accepted in order, and a repaired computer may change its vote" {
  var station = ground_with(2)
  expect station.vote(0, 0, [666, 6]) == 0
  expect station.vote(1, 0, [5, 6]) == 0
  expect station.vote(0, 0, [5]) == 2
  expect station.results == [5, 6]
}

test "a computer's open votes are its own, on the commands that aren't settled" {
  var station = ground_with(3)
  expect station.vote(1, 0, [5, 6]) == 0 and station.vote(2, 0, [5, 666, 7]) == 1
  expect station.open_votes(0).is_empty() and station.open_votes(1) == [(1, 6)]
  expect station.open_votes(2).sorted() == [(1, 666), (2, 7)]
}

test "a restart withdraws that computer's open votes, and a late message doesn't bring them back" {
  var station = ground_with(2)
  expect station.vote(0, 0, [666, 6]) == 0 and station.vote(1, 0, [5, 6]) == 0
  expect station.vote(0, 0, [], restarts: 1) == 0
  expect station.vote(0, 0, [666, 6]) == 0  // This one was delayed.
  expect station.vote(2, 0, [666]) == 0 and station.open_votes(0).is_empty()

  expect station.vote(0, 0, [5, 6], restarts: 1) == 2 and station.results == [5, 6]
}

test "votes on commands that were never issued are ignored" {
  var station = ground_with(1)
  first = each(-5, 1, Int.max_value())
  expect station.vote(0, first, [1, 2]) == 0 and station.vote(1, first, [1, 2]) == 0
  expect station.ballots.is_empty()
}

test "a computer is sent a batch of the commands that it lacks" {
  var station = ground_with(100)
  (next_command, count) = each((0, 64), (90, 10), (100, 0), (101, 0), (-1, 0))
  reply = station.receive(Downlink { from: 2, next_command, first_vote: 0, votes: [] })
  expect reply.to == 2 and reply.first_command == next_command and reply.issued == 100
  expect reply.commands.map(command => command.page) == List.filled_by(count, i => next_command + i)
}
