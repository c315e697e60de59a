// All that decides how a flight goes.
import ./computer { Config, Interval }
import ./flips { Flip }
import ./network { Chance }

pub data Scenario {
  seed: u64,
  config: Config,
  command_every: Interval,  // in ticks
  drop_chance: Chance,      // for each message
  flip_chance: Chance,      // for each computer at each tick
  flips: List<Flip>,        // besides the random ones
  upload_every: Interval,   // in ticks, if the config turns rescue on
}
