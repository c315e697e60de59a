// The command, which runs one simulation and prints its report, or many and prints a line for each.
import cli
import io
import ./computer { Config, Interval }
import ./flips { Flip }
import ./network { Chance }
import ./pages { PageCount }
import ./plan { Extra }
import ./report
import ./scenario { Scenario }
import ./simulation { Simulation }

type Runs = u64 where it >= 1

// Simulates four flight computers that take turns to restart and repair their memory.
data Options {
  ticks: Size = 3000,               // how long to run
  seed: u64 = 1,                    // chooses the commands, the flips and the drops
  pages: PageCount = 64,            // pages of memory in each computer
  command_every: Interval = 4,      // ticks between commands
  checkpoint_every: Interval = 16,  // commands between checkpoints
  restart_every: Interval = 250,    // ticks from one computer's restart to the next one's
  restarts: List<Extra>,            // also restart this computer, as in 300:D
  drop_chance: Chance = 0.1,        // the chance that a message is lost
  flip_chance: Chance = 0.0005,     // the chance that a bit flips, per computer and tick
  flips: List<Flip>,                // also flip this bit, as in 100:B:7:0
  rescue_after: Interval?,          // ticks of asking peers for a page before asking the ground
  upload_every: Interval = 20,      // the fewest ticks between two pages from the ground
  runs: Runs?,                      // fly N seeds, up from --seed, and print a line of CSV for each
}
  where flips.all(flip => flip.page < pages), "a --flip names a page that isn't below --pages",
    flips.all(flip => flip.tick < ticks), "a --flip names a tick that isn't below --ticks",
    restarts.all(extra => extra.tick < ticks), "a --restart names a tick that isn't below --ticks",
    runs is not some(count) or count - 1 <= u64.max_value() - seed,
    "--runs would pass the largest seed"

Options is cli.Cli {
  flips as "--flip TICK:COMPUTER:PAGE:BIT", restarts as "--restart TICK:COMPUTER"
}

fn Options.scenario(self, seed: u64) -> Scenario {
  Scenario {
    seed,
    config: Config {
      page_count: @pages,
      checkpoint_every: @checkpoint_every,
      restart_every: @restart_every,
      rescue_after: @rescue_after,
      extra_restarts: @restarts,
    },
    command_every: @command_every,
    drop_chance: @drop_chance,
    flip_chance: @flip_chance,
    flips: @flips,
    upload_every: @upload_every,
  }
}

fn Options.fly(self, seed: u64) -> Simulation {
  var flight = Simulation.new(@scenario(seed))
  flight.run(@ticks)
  flight
}

// Each flight is dropped, and its line written, before the next begins.
fn print_flights(options: Options) {
  runs = options.runs else return io.write_stdout(report.text(options.fly(options.seed)))
  io.write_stdout(report.csv_header())
  for offset in 0..runs {
    io.write_stdout(report.csv_line(options.fly(options.seed + offset)))
  }
}

fn main() -> u8 {
  options = cli.read<Options>("turns") catch e { return cli.report(e) }
  print_flights(options) catch e { return io.report(3, "turns: output was lost: {e}") }

  0
}
