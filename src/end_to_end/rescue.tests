// --rescue-after and --upload-every.
import server/scenarios { CommandResult, run_command }
import ../main { with_tool }
import ./flights { quiet_flight, ruining, two_damaged, two_damaged_flight, wrong_checkpoint }
import ./readers { total }

test "rescue adds only its two totals to a flight in which nobody asks the ground" with scenarios {
  totals = "  pages rescued                  0\n  pages uploaded                 0\n"
  with_tool(() => {
    expect run_command("{two_damaged_flight} --rescue-after 100")
      == CommandResult { stdout: two_damaged.replace("  messages sent", "{totals}  messages sent") }
    expect run_command("{two_damaged_flight} --upload-every 1")
      == CommandResult { stdout: two_damaged }
  })
}

test "a flight of no ticks has the two totals too" with scenarios {
  with_tool(() => {
    expect run_command("--ticks 0 --rescue-after 1") == CommandResult { stdout: no_ticks }
  })
}

const no_ticks = """
  Restarts
    none

  Excess faults
    none

  Totals
    ticks                       0
    ticks with excess faults    0
    bits flipped                0
    pages repaired              0
    pages rescued               0
    pages uploaded              0
    messages sent               0
    messages dropped            0
    commands issued             0
    results accepted            0
    longest wait for a result   0
    wrong results accepted      0
    wrong checkpoints restored  0

  """

test "the ground isn't asked before --rescue-after has passed" with scenarios {
  with_tool(() => {
    expect run_command("{quiet_flight} {ruining(7)} --rescue-after 2000")
      == CommandResult { stdout: still_waiting }
  })
}

const still_waiting = """
  Restarts
    computer  began  rejoined  checkpoint  replayed  repaired pages
    A          1000         -           -         -  -
    A is still looking for a good copy of page 7, and later restarts wait for it.

  Excess faults
    from tick 100 to the end: A, B, C, D damaged

  Totals
    ticks                        2900
    ticks with excess faults     2800
    bits flipped                    4
    pages repaired                  0
    pages rescued                   0
    pages uploaded                  0
    messages sent               15424
    messages dropped                0
    commands issued               725
    results accepted              341
    longest wait for a result    1535
    wrong results accepted          0
    wrong checkpoints restored      0

  """

test "a rescued page is starred and counted" with scenarios {
  with_tool(() => {
    flips = "{ruining(7)} --flip 100:A:30:0 --flip 100:A:2:0"
    shown = run_command("{quiet_flight} {flips} --rescue-after 100").stdout
    expect shown.lines()[2].ends_with("  2, 7*, 30") and shown.lines()[3].ends_with("  7")
    expect (total(shown, "pages repaired"), total(shown, "pages rescued")) == (4, 1)
    expect total(shown, "pages uploaded") == 1
  })
}

test "under heavy loss, rescued pages go on from peer to peer" with scenarios {
  options = "--ticks 1400 --seed 3 --flip-chance 0 --drop-chance 0.4 --restart-every 400"
    + " --rescue-after 30 --upload-every 7 {ruining(7)} {ruining(9)} --flip 100:A:30:0"
  with_tool(() => {
    expect run_command(options) == CommandResult { stdout: rescued_under_loss }
  })
}

const rescued_under_loss = """
  Restarts
    computer  began  rejoined  checkpoint  replayed  repaired pages
    A           400       588          32       112  7*, 9*, 30
    B           800       951          32       205  7, 9
    C          1200         -           -         -  -
    C is still looking for a good copy of page 9, and later restarts wait for it.

  Excess faults
    from tick 100 to the end: A, B, C, D damaged

  Totals
    ticks                       1400
    ticks with excess faults    1300
    bits flipped                   9
    pages repaired                 5
    pages rescued                  2
    pages uploaded                 3
    messages sent               6703
    messages dropped            2623
    commands issued              350
    results accepted             345
    longest wait for a result     36
    wrong results accepted         0
    wrong checkpoints restored     0

  """

test "a recovery that waits for its next upload lists the lowest page as rescued" with scenarios {
  with_tool(() => {
    options = "{quiet_flight} {ruining(9)} {ruining(7)} --rescue-after 100 --upload-every 5000"
    shown = run_command(options).stdout
    expect shown.lines()[2] == "  A          1000         -           -         -  7*"
    expect shown.contains("A is still looking for a good copy of page 9, and")
  })
}

test "uploads that are refused are counted, 20 ticks apart by default, as messages too"
    with scenarios {
  with_tool(() => {
    without = run_command("{quiet_flight} {wrong_checkpoint}").stdout
    shown = run_command("{quiet_flight} {wrong_checkpoint} --rescue-after 100").stdout
    expect total(shown, "pages rescued") == 0 and total(shown, "pages uploaded") == 89
    expect total(shown, "messages sent") == total(without, "messages sent") + 89
  })
}
