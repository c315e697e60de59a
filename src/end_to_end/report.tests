// The parts of the report that every flight has.
import server/scenarios { CommandResult, run_command }
import ../main { with_tool }
import ./flights { ruining, two_damaged, two_damaged_flight }

test "with no options, it flies 3,000 ticks with random flips" with scenarios {
  with_tool(() => {
    expect run_command("") == CommandResult { stdout: by_default }
  })
}

const by_default = """
  Restarts
    computer  began  rejoined  checkpoint  replayed  repaired pages
    A           250       275          48        20  -
    B           500       522         112        19  -
    C           750       834         176        32  13
    D          1000      1022         240        15  -
    A          1250      1343         304        31  29, 30
    B          1500      1529         368        14  -
    C          1750      1825         432        23  4
    D          2000      2024         496        10  -
    A          2250      2338         560        23  61
    B          2500      2584         624        21  31, 61
    C          2750      2777         672        22  -

  Excess faults
    from tick 549 to 833: A, C damaged
    from tick 994 to 1342: A, C damaged
    from tick 1643 to 1824: A, C damaged
    from tick 2055 to 2337: A, B damaged
    from tick 2841 to the end: A, D damaged

  Totals
    ticks                        3000
    ticks with excess faults     1258
    bits flipped                    9
    pages repaired                  7
    messages sent               14765
    messages dropped             1505
    commands issued               750
    results accepted              748
    longest wait for a result      20
    wrong results accepted          0
    wrong checkpoints restored      0

  """

test "the report lists restarts, repaired pages and excess faults" with scenarios {
  with_tool(() => {
    expect run_command(two_damaged_flight) == CommandResult { stdout: two_damaged }
  })
}

// Each period begins at the second computer's flip, and ends when all but one have been repaired.
test "the report lists every period of excess faults, and follows every option" with scenarios {
  options = "--ticks 1500 --pages 4 --command-every 3 --checkpoint-every 5 --restart-every 200"
  flips = ["10:B:3:0", "20:A:2:0", "21:A:1:0", "700:D:0:1", "701:C:0:2", "1300:D:0:0", "1301:A:0:1"]
    .map(flip => "--flip {flip}")
    .join(" ")

  with_tool(() => {
    expect run_command("{options} --drop-chance 0 --flip-chance 0 {flips}")
      == CommandResult { stdout: three_periods }
  })
}

const three_periods = """
  Restarts
    computer  began  rejoined  checkpoint  replayed  repaired pages
    A           200       236          65        13  1, 2
    B           400       440         130        15  3
    C           600       618         200         5  -
    D           800       841         265        14  0
    A          1000      1027         330        12  -
    B          1200      1222         395        12  -
    C          1400      1442         430        49  0

  Excess faults
    from tick 20 to 235: A, B damaged
    from tick 701 to 840: C, D damaged
    from tick 1300 to the end: A, C, D damaged

  Totals
    ticks                       1500
    ticks with excess faults     556
    bits flipped                   7
    pages repaired                 5
    messages sent               7437
    messages dropped               0
    commands issued              500
    results accepted             496
    longest wait for a result     15
    wrong results accepted         0
    wrong checkpoints restored     0

  """

// No two computers agree on pages 0 and 1, so A and B go back to the same old checkpoint.
test "a rollback can undo damage, which then isn't listed as repaired" with scenarios {
  options = "--ticks 900 --pages 4 --flip-chance 0 --restart 600:D"
    + " {ruining(0)} {ruining(1)} --flip 100:A:3:0"
  with_tool(() => {
    expect run_command(options) == CommandResult { stdout: rolled_back }
  })
}

const rolled_back = """
  Restarts
    computer  began  rejoined  checkpoint  replayed  repaired pages
    A           250       275          16        52  -
    B           500       531          16       116  -
    D+          600       656         144        18  0, 1
    C           750       807         176        25  0, 1

  Excess faults
    from tick 100 to 655: A, B, C, D damaged

  Totals
    ticks                        900
    ticks with excess faults     556
    bits flipped                   9
    pages repaired                 4
    messages sent               4402
    messages dropped             460
    commands issued              225
    results accepted             223
    longest wait for a result    390
    wrong results accepted         0
    wrong checkpoints restored     0

  """

test "the report admits to wrong results and wrong checkpoints" with scenarios {
  with_tool(() => {
    flips = "--flip 0:B:0:0 --flip 0:C:0:0 --flip 0:D:0:0"
    shown = run_command("--ticks 520 --pages 1 --restart-every 170 --flip-chance 0 {flips}").stdout
    expect shown.contains("  from tick 0 to the end: A, B, C, D damaged\n")
    expect shown.ends_with(
      "  wrong results accepted         7\n  wrong checkpoints restored     2\n"
    )
  })
}

test "the same options give the same report, and another seed gives another" with scenarios {
  with_tool(() => {
    first = run_command("--ticks 300 --seed 7")
    expect first.exit_code == 0 and run_command("--ticks 300 --seed 7") == first
    expect run_command("--ticks 300 --seed 8") != first
  })
}

test "a run of no ticks has nothing to list" with scenarios {
  with_tool(() => {
    expect run_command("--ticks 0").stdout
      .starts_with("Restarts\n  none\n\nExcess faults\n  none\n")
  })
}

test "a recovery that hasn't finished is explained" with scenarios {
  (arguments, line) = each(
    ("--ticks 255", "A is still booting"),
    ("--ticks 400 --drop-chance 1", "A is still waiting for two peers to vouch for a checkpoint"),
    ("--ticks 265", "A is still catching up to checkpoint 48"),
    ("--ticks 266", "A is still checking its pages"),
    ("--ticks 267", "A is still replaying commands"),
    (
      "--ticks 600 --flip 0:A:9:0 --flip 0:B:9:1 --flip 0:C:9:2 --flip 0:D:9:3",
      "A is still looking for a good copy of page 9",
    ),
  )

  with_tool(() => {
    expect run_command(arguments).stdout.contains("  {line}, and later restarts wait for it.\n")
  })
}

test "a recovery that's catching up has no checkpoint in its row yet" with scenarios {
  with_tool(() => {
    expect run_command("--ticks 265 --flip-chance 0") == CommandResult { stdout: catching_up }
  })
}

const catching_up = """
  Restarts
    computer  began  rejoined  checkpoint  replayed  repaired pages
    A           250         -           -         -  -
    A is still catching up to checkpoint 48, and later restarts wait for it.

  Excess faults
    none

  Totals
    ticks                        265
    ticks with excess faults       0
    bits flipped                   0
    pages repaired                 0
    messages sent               1293
    messages dropped             133
    commands issued               67
    results accepted              64
    longest wait for a result     13
    wrong results accepted         0
    wrong checkpoints restored     0

  """

test "a recovery that's stuck still lists the pages that it has repaired" with scenarios {
  var flips = "--flip 0:A:3:0"
  for bit, name in ["A", "B", "C", "D"] {
    flips.add(" --flip 0:{name}:0:{bit} --flip 0:{name}:1:{bit}")
  }

  with_tool(() => {
    shown = run_command("--ticks 900 --pages 4 --flip-chance 0 {flips}").stdout
    expect shown.lines()[2] == "  A           250         -           -         -  3"
    expect shown.contains("A is still looking for a good copy of pages 0, 1, and")
    expect shown.contains("  pages repaired                 1\n")
  })
}

// Two peers have vouched since about tick 303, and A waits until tick 360 to hear from the third.
test "a recovery that has a checkpoint to take isn't said to be waiting for one" with scenarios {
  with_tool(() => {
    expect run_command("--ticks 350 --flip-chance 0 --drop-chance 0.9 --command-every 100")
      == CommandResult { stdout: still_choosing }
  })
}

const still_choosing = """
  Restarts
    computer  began  rejoined  checkpoint  replayed  repaired pages
    A           250         -           -         -  -
    A is still choosing a checkpoint, and later restarts wait for it.

  Excess faults
    none

  Totals
    ticks                        350
    ticks with excess faults       0
    bits flipped                   0
    pages repaired                 0
    messages sent               1434
    messages dropped            1295
    commands issued                4
    results accepted               2
    longest wait for a result    241
    wrong results accepted         0
    wrong checkpoints restored     0

  """
