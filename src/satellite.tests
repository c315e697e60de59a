import random
import ./helpers { Loss, drop_chance_of }
import ./pages { Command }

// Restarts are always overdue here, so only the rotation keeps them apart. One computer is hit
// again and again, and the model is a plain array of counters.
test "with one faulty computer and lost messages, every rule holds at every tick" (
  seed: u64,
  loss: Loss<6>,
  victim: Id,
) {
  config = Config { page_count: 5, checkpoint_every: 3, restart_every: 1 }
  var craft = Satellite.new(config, drop_chance_of(loss), seed), station = Ground.new()
  var rng = random.new(seed), counters = [u32(0), 1, 2, 3, 4], expected = List<u32>()
  var restarts = 0, checked_since_last_flip = Set<Id>(), now = 0
  while checked_since_last_flip.size < 4 or station.results.size < expected.size {
    expect now < 20_000
    if now < 400 and now % 5 == 0 {
      command = Command { page: rng.below(5), slot: 0, amount: u32.wrap(rng.next()) }
      station.issue(command)
      counters[command.page] = counters[command.page] +% command.amount
      expected.push(counters[command.page])
    }

    if now < 400 and rng.chance(0.02) { craft.flip(victim, rng.below(5), rng.below(64)) }

    for (id, event) in craft.tick(now, edit station) {
      match event {
        :restarted => {
          expect id == restarts % 4
          restarts += 1
        }
        :passed(_, repaired) => {
          expect id == victim or repaired.is_empty()
          if now >= 400 { checked_since_last_flip.add(id) }
        }
        :rejoined => {}
      }
    }

    expect craft.computers.count(each => each.is_recovering()) <= 1
    now += 1
  }

  expect station.results == expected
}
