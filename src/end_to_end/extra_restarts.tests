// --restart.
import server/scenarios { CommandResult, run_command }
import ../crew
import ../main { with_tool }
import ./flights { Drawn, quiet_flight, ruining, silent_flight, two_damaged, two_damaged_flight }
import ./readers { never_begun, rows_of }

test "an extra restart goes exactly as a turn would, and its row has a plus" with scenarios {
  with_tool(() => {
    expect run_command("{two_damaged_flight} --restart-every 1000 --restart 500:B --restart 250:A")
      == CommandResult { stdout: two_damaged.replace("  A  ", "  A+ ").replace("  B  ", "  B+ ") }
  })
}

test "an extra restart may be at the first tick or the last" with scenarios {
  with_tool(() => {
    expect run_command("--ticks 1 --restart 0:D").stdout.contains("\n  D+            0  ")
    expect run_command("--ticks 200 --restart 199:B").stdout.contains("\n  B+          199  ")
  })
}

// C takes the wrong page from A and B. Its row reads as a repair, and only the totals tell.
test "restarting a healthy computer can spread the damage that two peers share" with scenarios {
  options = "--ticks 1000 --flip-chance 0 --pages 1 --restart 100:C --flip 0:A:0:0 --flip 0:B:0:0"
  with_tool(() => {
    expect run_command(options) == CommandResult { stdout: damage_spread }
  })
}

const damage_spread = """
  Restarts
    computer  began  rejoined  checkpoint  replayed  repaired pages
    C+          100       134          16        17  0
    A           250       274          48        20  -
    B           500       520         112        18  -
    C           750       770         176        16  -

  Excess faults
    from tick 0 to the end: A, B, C damaged

  Totals
    ticks                       1000
    ticks with excess faults    1000
    bits flipped                   2
    pages repaired                 1
    messages sent               4840
    messages dropped             511
    commands issued              250
    results accepted             248
    longest wait for a result     17
    wrong results accepted        13
    wrong checkpoints restored     4

  """

test "an unfinished extra restart has a plus only in its row, and holds up the rest"
    with scenarios {
  with_tool(() => {
    shown = run_command("{quiet_flight} {ruining(7)} --restart 400:C --restart 500:B").stdout
    expect shown.lines()[2] == "  C+          400         -           -         -  -"
    expect shown.lines()[3].starts_with("  C is still looking for a good copy of page 7, and")
    expect shown.count("+") == 1
  })
}

test "extra restarts that never began are named, in the order in which they would have"
    with scenarios {
  (options, stdout) = each(
    ("--ticks 400 --flip-chance 0 --restart-every 10 --restart 300:D --restart 15:C", in_a_backlog),
    (silent_flight, behind_a_stuck_recovery),
    ("--ticks 277 --flip-chance 0 --restart 276:C", before_word_of_a_recovery),
  )

  with_tool(() => { expect run_command(options) == CommandResult { stdout } })
}

const in_a_backlog = """
  Restarts
    computer  began  rejoined  checkpoint  replayed  repaired pages
    A            10        49           0        12  -
    C+           55        83           0        20  -
    B            85       108          16        11  -
    C           112       137          16        18  -
    D           141       166          32         9  -
    A           170       198          32        18  -
    B           201       228          48         9  -
    C           229       256          48        15  -
    D           258       277          64         5  -
    A           285       314          64        14  -
    B           320       345          80         6  -
    C           349       375          80        14  -
    D           377         -          80         -  -
    D is still replaying commands, and later restarts wait for it.
    Extra restarts that never began: 300:D

  Excess faults
    none

  Totals
    ticks                        400
    ticks with excess faults       0
    bits flipped                   0
    pages repaired                 0
    messages sent               1812
    messages dropped             185
    commands issued              100
    results accepted              98
    longest wait for a result     17
    wrong results accepted         0
    wrong checkpoints restored     0

  """

const behind_a_stuck_recovery = """
  Restarts
    computer  began  rejoined  checkpoint  replayed  repaired pages
    C+          100         -           -         -  -
    C is still waiting for two peers to vouch for a checkpoint, and later restarts wait for it.
    Extra restarts that never began: 120:D, 250:B, 250:A

  Excess faults
    none

  Totals
    ticks                        300
    ticks with excess faults       0
    bits flipped                   0
    pages repaired                 0
    messages sent               1188
    messages dropped            1188
    commands issued               75
    results accepted               0
    longest wait for a result    299
    wrong results accepted         0
    wrong checkpoints restored     0

  """

const before_word_of_a_recovery = """
  Restarts
    computer  began  rejoined  checkpoint  replayed  repaired pages
    A           250       275          48        20  -
    Extra restarts that never began: 276:C

  Excess faults
    none

  Totals
    ticks                        277
    ticks with excess faults       0
    bits flipped                   0
    pages repaired                 0
    messages sent               1353
    messages dropped             140
    commands issued               70
    results accepted              67
    longest wait for a result     13
    wrong results accepted         0
    wrong checkpoints restored     0

  """

test "every extra restart has a row or is named as never begun, and never both" (
  drawn: Drawn,
  seed: u64,
) with scenarios {
  asked = drawn.extras_in_order()
  with_tool(() => {
    shown = run_command("{drawn.options()} --seed {seed}").stdout
    begun = rows_of(shown).filter(words => words[0].ends_with("+")).map(words => "{words[0]}")
    expect begun == asked.first_items(begun.size).map(extra => "{crew.name(extra.computer)}+")
    expect never_begun(shown).map(name => "{name}") == asked[begun.size..].map(extra => "{extra}")
  })
}
