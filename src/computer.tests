import ./ground { Ground }

const small = Config { page_count: 4, checkpoint_every: 4 }

// Four computers and the ground, with every message delivered at once.
type Bench { computers: List<Computer>, station: Ground }

fn Bench.new() -> Bench {
  Bench { computers: List.filled_by(4, id => Computer.new(id, small)), station: Ground.new() }
}

// Each command adds 1 to the first counter of page 0.
fn Bench.issue(edit self, count: Int) {
  for _ in 0..count { @station.issue(Command { page: 0, slot: 0, amount: 1 }) }
}

fn Bench.run(edit self, heartbeats: Int) {
  for _ in 0..heartbeats {
    for id in 0..4 {
      @computers[id].step()
      uplink = @station.receive(@computers[id].downlink())
      @computers[id].receive_uplink(uplink)
      for letter in @computers[id].letters() { @computers[letter.to].receive(letter) }
    }
  }
}

test "commands are voted on, checkpoints are agreed, and older ones are dropped" {
  var bench = Bench.new()
  bench.issue(10)
  bench.run(6)
  expect bench.station.results == [1, 2, 3, 4, 5, 6, 7, 8, 9, 10]
  for each in bench.computers {
    expect each.agreed == [8, 8, 8, 8] and each.checkpoint_at(4) is none
    expect each.downlink().votes.is_empty()
  }
}

test "a damaged computer is outvoted, and its last good checkpoint is kept" {
  var bench = Bench.new()
  bench.issue(4)
  bench.run(6)
  bench.computers[0].flip(0, 10)
  bench.issue(40)
  bench.run(6)
  expect bench.station.results == List.filled_by(44, number => u32(number + 1))
  for each in bench.computers {
    expect each.agreed == [4, 44, 44, 44]
    expect each.vouches_for().any(checkpoint => checkpoint.sequence == 4)
  }
}

test "repeated and early commands aren't executed out of turn" {
  var alone = Computer.new(0, small)
  command = Command { page: 0, slot: 0, amount: 1 }
  for first_command in [5, 0, 0, 1] {
    alone.receive_uplink(Uplink {
      to: 0,
      first_command,
      commands: [command, command],
      issued: 7,
      settled: 0,
    })
  }

  alone.step()
  expect alone.downlink() == Downlink { from: 0, next_command: 3, first_vote: 0, votes: [1, 2, 3] }
}
