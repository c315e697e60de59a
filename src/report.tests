import ./computer { Config }
import ./helpers { Loss, Radiation, drop_chance_of, flip_chance_of }
import ./scenario { Scenario }

// Time alone ends a choice, but no wait for the peers. So a copy of the computer is left for a long
// time with no more messages, to see which it was.
test "a recovery is said to wait for its peers' word exactly when it can't go on without it" (
  seed: u64,
  loss: Loss<9>,
  radiation: Radiation<9>,
) {
  var flight = Simulation.new(Scenario {
    seed,
    config: Config { page_count: 2, checkpoint_every: 2, restart_every: 50 },
    command_every: 5,
    drop_chance: drop_chance_of(loss),
    flip_chance: flip_chance_of(radiation),
    flips: [],
    upload_every: 20,
  })

  for _ in 0..600 {
    flight.run(1)
    for machine in flight.craft.computers {
      if machine.phase is not :choosing(_) { continue }
      var alone = copy machine
      _ = alone.step(1_000_000)
      expect unfinished_work(machine)
        == if alone.phase is :choosing(_) {
          "waiting for two peers to vouch for a checkpoint"
        } else {
          "choosing a checkpoint"
        }
    }
  }
}
