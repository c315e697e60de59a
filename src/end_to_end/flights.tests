// The flights that several files of tests share.
import ../crew
import ../helpers { Loss, drop_chance_of }
import ../plan { Extra }

pub const two_damaged_flight =
  "--ticks 700 --flip-chance 0" + " --flip 100:A:7:0 --flip 120:B:30:5 --flip 130:B:2:5"

pub const two_damaged = """
  Restarts
    computer  began  rejoined  checkpoint  replayed  repaired pages
    A           250       330          48        33  7
    B           500       587         112        32  2, 30

  Excess faults
    from tick 120 to 329: A, B damaged

  Totals
    ticks                        700
    ticks with excess faults     210
    bits flipped                   3
    pages repaired                 3
    messages sent               3476
    messages dropped             372
    commands issued              175
    results accepted             173
    longest wait for a result     20
    wrong results accepted         0
    wrong checkpoints restored     0

  """

pub const quiet_flight = "--ticks 2900 --restart-every 1000 --flip-chance 0 --drop-chance 0"

// Damages this page in every computer, and in each in another way.
pub fn ruining(page: Int) -> Text {
  "--flip 100:A:{page}:0 --flip 100:B:{page}:1 --flip 100:C:{page}:2 --flip 100:D:{page}:3"
}

// B and C vouch for a wrong checkpoint, and then lose their own copies of its page.
pub const wrong_checkpoint = "--pages 1 --command-every 5000 --checkpoint-every 1"
  + " --flip 0:B:0:0 --flip 0:C:0:0 --flip 100:B:0:1 --flip 100:C:0:2"

pub const silent_flight = "--ticks 300 --drop-chance 1 --flip-chance 0"
  + " --restart 250:A --restart 250:B --restart 100:C --restart 250:B --restart 120:D"

type Tens = Int where 0 <= it <= 20  // of ticks, so that many restarts fall on one tick
type Few = List<(Tens, crew.Id)> where it.size <= 10

// A short flight, which may end at any stage of a recovery, or in a backlog of them.
pub data Drawn { extras: Few, turn_gap: Tens, last_ticks: u8, loss: Loss<10> }

fn Drawn.restart_every(self) -> Int { 10 * (1 + @turn_gap) }

pub fn Drawn.options(self) -> Text {
  ticks = 10 * (@extras.map(extra => extra.0).max() else 0) + 1 + Int(@last_ticks)
  extras = @extras.map(((tens, id)) => " --restart {10 * tens}:{crew.name(id)}").join("")
  "--ticks {ticks} --pages 2 --restart-every {@restart_every()} --drop-chance {drop_chance_of(@loss)}"
    + extras
}

// By their ticks, and then from A to D, but last of all for the computer whose turn is at that
// tick.
pub fn Drawn.extras_in_order(self) -> List<Extra> {
  asked = Set.of(@extras).keys().map(((tens, computer)) => Extra { tick: 10 * tens, computer })
  asked.sorted_by(extra => {
    has_turn = extra.tick % (4 * @restart_every()) == (extra.computer + 1) % 4 * @restart_every()
    (extra.tick, extra.tick > 0 and has_turn, extra.computer)
  })
}
