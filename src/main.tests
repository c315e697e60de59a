// These tests run the real main on a simulated machine.
import server/scenarios { CommandResult, run_command }
import ./crew

fn with_tool(scene: fn()) { scenarios.run(main, autostart: false, files: [], scene) }

test "the report lists restarts, repaired pages and excess faults" with scenarios {
  with_tool(() => {
    expect run_command(
      "--ticks 700 --flip-chance 0 --flip 100:A:7:0 --flip 120:B:30:5 --flip 130:B:2:5"
    ) == CommandResult { stdout: two_damaged }
  })
}

const two_damaged = """
  Restarts
    computer  began  rejoined  checkpoint  replayed  repaired pages
    A           250       330          48        33  7
    B           500       587         112        32  2, 30

  Excess faults
    from tick 120 to 329: A, B damaged

  Totals
    ticks                        700
    ticks with excess faults     210
    bits flipped                   3
    pages repaired                 3
    messages sent               3476
    messages dropped             372
    commands issued              175
    results accepted             173
    longest wait for a result     20
    wrong results accepted         0
    wrong checkpoints restored     0

  """

// Each period begins at the second computer's flip, and ends when all but one have been repaired.
test "the report lists every period of excess faults, and follows every option" with scenarios {
  options = "--ticks 1500 --pages 4 --command-every 3 --checkpoint-every 5 --restart-every 200"
  flips = ["10:B:3:0", "20:A:2:0", "21:A:1:0", "700:D:0:1", "701:C:0:2", "1300:D:0:0", "1301:A:0:1"]
    .map(flip => "--flip {flip}")
    .join(" ")

  with_tool(() => {
    expect run_command("{options} --drop-chance 0 --flip-chance 0 {flips}")
      == CommandResult { stdout: three_periods }
  })
}

const three_periods = """
  Restarts
    computer  began  rejoined  checkpoint  replayed  repaired pages
    A           200       236          65        13  1, 2
    B           400       440         130        15  3
    C           600       618         200         5  -
    D           800       841         265        14  0
    A          1000      1027         330        12  -
    B          1200      1222         395        12  -
    C          1400      1442         430        49  0

  Excess faults
    from tick 20 to 235: A, B damaged
    from tick 701 to 840: C, D damaged
    from tick 1300 to the end: A, C, D damaged

  Totals
    ticks                       1500
    ticks with excess faults     556
    bits flipped                   7
    pages repaired                 5
    messages sent               7437
    messages dropped               0
    commands issued              500
    results accepted             496
    longest wait for a result     15
    wrong results accepted         0
    wrong checkpoints restored     0

  """

test "the report admits to wrong results and wrong checkpoints" with scenarios {
  with_tool(() => {
    flips = "--flip 0:B:0:0 --flip 0:C:0:0 --flip 0:D:0:0"
    shown = run_command("--ticks 520 --pages 1 --restart-every 170 --flip-chance 0 {flips}").stdout
    expect shown.contains("  from tick 0 to the end: A, B, C, D damaged\n")
    expect shown.ends_with(
      "  wrong results accepted         7\n  wrong checkpoints restored     2\n"
    )
  })
}

test "a recovery that's stuck still lists the pages that it has repaired" with scenarios {
  var flips = "--flip 0:A:3:0"
  for bit, name in ["A", "B", "C", "D"] {
    flips.add(" --flip 0:{name}:0:{bit} --flip 0:{name}:1:{bit}")
  }

  with_tool(() => {
    shown = run_command("--ticks 900 --pages 4 --flip-chance 0 {flips}").stdout
    expect shown.lines()[2] == "  A           250         -           -         -  3"
    expect shown.contains("A is still looking for a good copy of pages 0, 1, and")
    expect shown.contains("  pages repaired                 1\n")
  })
}

test "the same options give the same report, and another seed gives another" with scenarios {
  with_tool(() => {
    first = run_command("--ticks 300 --seed 7")
    expect first.exit_code == 0 and run_command("--ticks 300 --seed 7") == first
    expect run_command("--ticks 300 --seed 8") != first
  })
}

test "a recovery that hasn't finished is explained" with scenarios {
  (arguments, line) = each(
    ("--ticks 255", "A is still booting"),
    ("--ticks 400 --drop-chance 1", "A is still waiting for two peers to vouch for a checkpoint"),
    ("--ticks 265", "A is still catching up to checkpoint 48"),
    ("--ticks 266", "A is still checking its pages"),
    ("--ticks 267", "A is still replaying commands"),
    (
      "--ticks 600 --flip 0:A:9:0 --flip 0:B:9:1 --flip 0:C:9:2 --flip 0:D:9:3",
      "A is still looking for a good copy of page 9",
    ),
  )

  with_tool(() => {
    expect run_command(arguments).stdout.contains("  {line}, and later restarts wait for it.\n")
  })
}

// Two peers have vouched since about tick 303, and A waits until tick 360 to hear from the third.
test "a recovery that has a checkpoint to take isn't said to be waiting for one" with scenarios {
  with_tool(() => {
    expect run_command("--ticks 350 --flip-chance 0 --drop-chance 0.9 --command-every 100")
      == CommandResult { stdout: still_choosing }
  })
}

const still_choosing = """
  Restarts
    computer  began  rejoined  checkpoint  replayed  repaired pages
    A           250         -           -         -  -
    A is still choosing a checkpoint, and later restarts wait for it.

  Excess faults
    none

  Totals
    ticks                        350
    ticks with excess faults       0
    bits flipped                   0
    pages repaired                 0
    messages sent               1434
    messages dropped            1295
    commands issued                4
    results accepted               2
    longest wait for a result    241
    wrong results accepted         0
    wrong checkpoints restored     0

  """

test "a run of no ticks has nothing to list" with scenarios {
  with_tool(() => {
    expect run_command("--ticks 0").stdout
      .starts_with("Restarts\n  none\n\nExcess faults\n  none\n")
  })
}

test "a bad option is refused" with scenarios {
  (arguments, message) = each(
    ("--pages 0", "--pages must be at least 1"),
    ("--restart-every 0", "--restart-every must be at least 1"),
    ("--rescue-after 0", "--rescue-after must be at least 1"),
    ("--upload-every 0", "--upload-every must be at least 1"),
    ("--runs 0", "--runs must be at least 1"),
    ("--seed 18446744073709551615 --runs 2", "--runs would pass the largest seed"),
    ("--seed 2 --runs 18446744073709551615", "--runs would pass the largest seed"),
    ("--drop-chance 1.5", "--drop-chance: has to be from 0 to 1"),
    ("--flip 1:A:64:0", "a --flip names a page that isn't below --pages"),
    ("--flip 3000:A:0:0", "a --flip names a tick that isn't below --ticks"),
    ("--ticks 500 --restart 500:A", "a --restart names a tick that isn't below --ticks"),
    ("--ticks 0 --restart 0:A --runs 2", "a --restart names a tick that isn't below --ticks"),
  )

  with_tool(() => {
    expect run_command(arguments)
      == CommandResult { exit_code: 2, stderr: "turns: {message} (see --help)\n" }
  })
}

test "a malformed flip is refused" with scenarios {
  flip = each("1:E:0:0", "1:A:0:512", "1:A:-1:0", "1:A:0", "1:A:0:0:0")
  with_tool(() => {
    outcome = run_command("--flip {flip}")
    expect outcome.exit_code == 2 and outcome.stderr.contains("must be TICK:COMPUTER:PAGE:BIT")
  })
}

test "rescue adds only its two totals to a flight in which nobody asks the ground" with scenarios {
  options = "--ticks 700 --flip-chance 0 --flip 100:A:7:0 --flip 120:B:30:5 --flip 130:B:2:5"
  totals = "  pages rescued                  0\n  pages uploaded                 0\n"
  with_tool(() => {
    expect run_command("{options} --rescue-after 100")
      == CommandResult { stdout: two_damaged.replace("  messages sent", "{totals}  messages sent") }
    expect run_command("{options} --upload-every 1") == CommandResult { stdout: two_damaged }
  })
}

const quiet_flight = "--ticks 2900 --restart-every 1000 --flip-chance 0 --drop-chance 0"

// Damages this page in every computer, and in each in another way.
fn ruining(page: Int) -> Text {
  "--flip 100:A:{page}:0 --flip 100:B:{page}:1 --flip 100:C:{page}:2 --flip 100:D:{page}:3"
}

test "the ground isn't asked before --rescue-after has passed" with scenarios {
  with_tool(() => {
    expect run_command("{quiet_flight} {ruining(7)} --rescue-after 2000")
      == CommandResult { stdout: still_waiting }
  })
}

const still_waiting = """
  Restarts
    computer  began  rejoined  checkpoint  replayed  repaired pages
    A          1000         -           -         -  -
    A is still looking for a good copy of page 7, and later restarts wait for it.

  Excess faults
    from tick 100 to the end: A, B, C, D damaged

  Totals
    ticks                        2900
    ticks with excess faults     2800
    bits flipped                    4
    pages repaired                  0
    pages rescued                   0
    pages uploaded                  0
    messages sent               15424
    messages dropped                0
    commands issued               725
    results accepted              341
    longest wait for a result    1535
    wrong results accepted          0
    wrong checkpoints restored      0

  """

test "a rescued page is starred and counted" with scenarios {
  with_tool(() => {
    flips = "{ruining(7)} --flip 100:A:30:0 --flip 100:A:2:0"
    shown = run_command("{quiet_flight} {flips} --rescue-after 100").stdout
    expect shown.lines()[2].ends_with("  2, 7*, 30") and shown.lines()[3].ends_with("  7")
    expect (total(shown, "pages repaired"), total(shown, "pages rescued")) == (4, 1)
    expect total(shown, "pages uploaded") == 1
  })
}

test "a recovery that waits for its next upload lists the lowest page as rescued" with scenarios {
  with_tool(() => {
    options = "{quiet_flight} {ruining(9)} {ruining(7)} --rescue-after 100 --upload-every 5000"
    shown = run_command(options).stdout
    expect shown.lines()[2] == "  A          1000         -           -         -  7*"
    expect shown.contains("A is still looking for a good copy of page 9, and")
  })
}

// B and C vouch for a wrong checkpoint, and then lose their own copies of its page.
const wrong_checkpoint = "--pages 1 --command-every 5000 --checkpoint-every 1"
  + " --flip 0:B:0:0 --flip 0:C:0:0 --flip 100:B:0:1 --flip 100:C:0:2"

test "uploads that are refused are counted, 20 ticks apart by default, as messages too"
    with scenarios {
  with_tool(() => {
    without = run_command("{quiet_flight} {wrong_checkpoint}").stdout
    shown = run_command("{quiet_flight} {wrong_checkpoint} --rescue-after 100").stdout
    expect total(shown, "pages rescued") == 0 and total(shown, "pages uploaded") == 89
    expect total(shown, "messages sent") == total(without, "messages sent") + 89
  })
}

fn total(shown: Str, label: Str) -> Int {
  line = shown.lines().first_where(each => each.starts_with("  {label}  ")) else panic("no {label}")
  line.trim().trim_prefix(label).trim().to_int() else panic("a total is a number")
}

const header = "seed,recoveries,pages repaired,pages rescued,excess ticks,wrong results,"
  + "wrong checkpoints,recovering since,results accepted,longest wait,extras not begun"

test "--runs prints a line for each seed" with scenarios {
  (options, lines) = each(
    (
      "{ruining(7)} --runs 3",
      "1,0,0,0,2800,0,0,1000,341,1535,0\n2,0,0,0,2800,0,0,1000,444,1123,0\n"
        + "3,0,0,0,2800,0,0,1000,723,16,0",
    ),
    (
      "{ruining(7)} --seed 2 --runs 2 --rescue-after 100",
      "2,2,2,1,2800,0,0,,723,310,0\n3,2,2,1,2800,0,0,,724,14,0",
    ),
    (
      "{ruining(7)} {ruining(9)} --runs 1 --rescue-after 100 --upload-every 5000",
      "1,0,1,1,2800,0,0,1000,341,1535,0",
    ),
    ("{wrong_checkpoint} --runs 1 --rescue-after 100", "1,0,0,0,2900,0,0,1000,1,10,0"),
  )

  with_tool(() => {
    expect run_command("{quiet_flight} {options}")
      == CommandResult { stdout: "{header}\n{lines}\n" }
  })
}

test "--runs shows that results have stopped, and that extra restarts never began" with scenarios {
  (options, lines) = each(
    (
      "--ticks 12000 --seed 8 --pages 2 --flip-chance 0.001 --drop-chance 0.7 --checkpoint-every 1"
        + " --restart-every 1000 --rescue-after 50",
      "8,7,1,0,11676,0,0,10400,1574,5703,0\n9,7,2,0,11635,0,0,9792,1466,6135,0",
    ),
    (silent_flight, "1,0,0,0,0,0,0,100,0,299,3\n2,0,0,0,0,0,0,100,0,299,3"),
  )

  with_tool(() => {
    expect run_command("{options} --runs 2") == CommandResult { stdout: "{header}\n{lines}\n" }
  })
}

test "--runs may end on the largest seed" with scenarios {
  lines = "18446744073709551614,0,0,0,0,0,0,,0,0,0\n18446744073709551615,0,0,0,0,0,0,,0,0,0"
  with_tool(() => {
    expect run_command("--ticks 0 --seed 18446744073709551614 --runs 2")
      == CommandResult { stdout: "{header}\n{lines}\n" }
  })
}

// The words of each restart's row.
fn rows_of(shown: Str) -> List<List<Str>> {
  shown.lines().map(line => line.words().list()).filter(words => {
    words.size >= 6 and words[0].trim_suffix("+").size == 1 and words[1].to_int() is not none
  })
}

// The extra restarts that are named as never begun.
fn never_begun(shown: Str) -> List<Str> {
  names = shown.cut_text("\n  Extra restarts that never began: ").1 else return []
  names.cut_text("\n\nExcess faults\n").0.split_text(", ").list()
}

// Works out a seed's line from the text of its report.
fn line_from(seed: Int, shown: Str) -> Text {
  rows = rows_of(shown)
  counts = [
    seed,
    rows.count(words => words[2] != "-"),
    total(shown, "pages repaired"),
    shown.count("*"),
    total(shown, "ticks with excess faults"),
    total(shown, "wrong results accepted"),
    total(shown, "wrong checkpoints restored"),
  ]

  if shown.contains("pages rescued") { expect total(shown, "pages rescued") == shown.count("*") }
  since = rows.filter(words => words[2] == "-").map(words => "{words[1]}").join("")
  "{counts.map(count => "{count}").join(",")},{since},{total(shown, "results accepted")},"
    + "{total(shown, "longest wait for a result")},{never_begun(shown).size}"
}

test "each line of --runs agrees with that seed's own report" with scenarios {
  rescue = each("", " --rescue-after 8 --upload-every 5")
  damage = each("--flip-chance 0.01", "--flip 0:B:0:0 --flip 0:C:0:0 --flip 0:D:0:0")
  extras = each("", " --restart 30:C --restart 310:A")
  options = "--ticks 640 --pages 2 --restart-every 100 --drop-chance 0.3 {damage}{rescue}{extras}"
  with_tool(() => {
    var expected = "{header}\n"
    for seed in 5..10 {
      expected.add("{line_from(seed, run_command("{options} --seed {seed}").stdout)}\n")
    }

    expect run_command("{options} --seed 5 --runs 5") == CommandResult { stdout: expected }
  })
}

test "an extra restart goes exactly as a turn would, and its row has a plus" with scenarios {
  options = "--ticks 700 --flip-chance 0 --flip 100:A:7:0 --flip 120:B:30:5 --flip 130:B:2:5"
  with_tool(() => {
    expect run_command("{options} --restart-every 1000 --restart 500:B --restart 250:A")
      == CommandResult { stdout: two_damaged.replace("  A  ", "  A+ ").replace("  B  ", "  B+ ") }
  })
}

const nothing_to_do = "--ticks 2000 --restart-every 5000 --drop-chance 0 --command-every 5000"

test "every flight of --runs has the extra restarts, and counts them" with scenarios {
  (options, lines) = each(
    (
      "--ticks 900 --restart-every 1000 --flip 100:C:7:0 --flip 600:D:9:0 --restart 300:C",
      "1,1,1,0,0,0,0,,223,20,0\n2,1,1,0,0,0,0,,224,18,0\n3,1,1,0,0,0,0,,222,17,0",
    ),
    (
      "--ticks 4900 --restart-every 1000 --flip 100:A:7:0 --flip 700:A:8:0 --flip 1200:D:9:0"
        + " --flip 2500:D:10:0 --restart 1500:D --restart 500:A",
      "1,6,4,0,0,0,0,,1223,19,0\n2,6,4,0,0,0,0,,1223,19,0",
    ),
    (
      "--ticks 1900 --restart-every 1000"
        + " --restart 1005:A --restart 1000:A --restart 1005:A --restart 0:B",
      "1,4,0,0,0,0,0,,473,20,0\n2,4,0,0,0,0,0,,473,17,0",
    ),
    (
      "{nothing_to_do} {ruining(7)} --restart 400:C",
      "1,0,0,0,1900,0,0,400,1,10,0\n2,0,0,0,1900,0,0,400,1,8,0",
    ),
    (
      "{nothing_to_do} {ruining(7)} --restart 400:C --rescue-after 100",
      "1,1,1,1,1900,0,0,,1,10,0\n2,1,1,1,1900,0,0,,1,8,0",
    ),
  )

  with_tool(() => {
    expect run_command("{options} --flip-chance 0 --runs {lines.lines().size}")
      == CommandResult { stdout: "{header}\n{lines}\n" }
  })
}

test "an unfinished extra restart has a plus only in its row, and holds up the rest"
    with scenarios {
  with_tool(() => {
    shown = run_command("{quiet_flight} {ruining(7)} --restart 400:C --restart 500:B").stdout
    expect shown.lines()[2] == "  C+          400         -           -         -  -"
    expect shown.lines()[3].starts_with("  C is still looking for a good copy of page 7, and")
    expect shown.count("+") == 1
  })
}

const silent_flight = "--ticks 300 --drop-chance 1 --flip-chance 0"
  + " --restart 250:A --restart 250:B --restart 100:C --restart 250:B --restart 120:D"

test "extra restarts that never began are named, in the order in which they would have"
    with scenarios {
  (options, stdout) = each(
    ("--ticks 400 --flip-chance 0 --restart-every 10 --restart 300:D --restart 15:C", in_a_backlog),
    (silent_flight, behind_a_stuck_recovery),
    ("--ticks 277 --flip-chance 0 --restart 276:C", before_word_of_a_recovery),
  )

  with_tool(() => { expect run_command(options) == CommandResult { stdout } })
}

const in_a_backlog = """
  Restarts
    computer  began  rejoined  checkpoint  replayed  repaired pages
    A            10        49           0        12  -
    C+           55        83           0        20  -
    B            85       108          16        11  -
    C           112       137          16        18  -
    D           141       166          32         9  -
    A           170       198          32        18  -
    B           201       228          48         9  -
    C           229       256          48        15  -
    D           258       277          64         5  -
    A           285       314          64        14  -
    B           320       345          80         6  -
    C           349       375          80        14  -
    D           377         -          80         -  -
    D is still replaying commands, and later restarts wait for it.
    Extra restarts that never began: 300:D

  Excess faults
    none

  Totals
    ticks                        400
    ticks with excess faults       0
    bits flipped                   0
    pages repaired                 0
    messages sent               1812
    messages dropped             185
    commands issued              100
    results accepted              98
    longest wait for a result     17
    wrong results accepted         0
    wrong checkpoints restored     0

  """

const behind_a_stuck_recovery = """
  Restarts
    computer  began  rejoined  checkpoint  replayed  repaired pages
    C+          100         -           -         -  -
    C is still waiting for two peers to vouch for a checkpoint, and later restarts wait for it.
    Extra restarts that never began: 120:D, 250:B, 250:A

  Excess faults
    none

  Totals
    ticks                        300
    ticks with excess faults       0
    bits flipped                   0
    pages repaired                 0
    messages sent               1188
    messages dropped            1188
    commands issued               75
    results accepted               0
    longest wait for a result    299
    wrong results accepted         0
    wrong checkpoints restored     0

  """

const before_word_of_a_recovery = """
  Restarts
    computer  began  rejoined  checkpoint  replayed  repaired pages
    A           250       275          48        20  -
    Extra restarts that never began: 276:C

  Excess faults
    none

  Totals
    ticks                        277
    ticks with excess faults       0
    bits flipped                   0
    pages repaired                 0
    messages sent               1353
    messages dropped             140
    commands issued               70
    results accepted              67
    longest wait for a result     13
    wrong results accepted         0
    wrong checkpoints restored     0

  """

type Tens = Int where 0 <= it <= 20  // of ticks, so that many restarts fall on one tick
type Tenths = Int where 0 <= it <= 10
type Few = List<(Tens, crew.Id)> where it.size <= 10

// A short flight, which may end at any stage of a recovery, or in a backlog of them.
data Drawn { extras: Few, turn_gap: Tens, last_ticks: u8, loss: Tenths }

fn Drawn.restart_every(self) -> Int { 10 * (1 + @turn_gap) }

fn Drawn.options(self) -> Text {
  ticks = 10 * (@extras.map(extra => extra.0).max() else 0) + 1 + Int(@last_ticks)
  extras = @extras.map(((tens, id)) => " --restart {10 * tens}:{crew.name(id)}").join("")
  "--ticks {ticks} --pages 2 --restart-every {@restart_every()} --drop-chance {F64(@loss) / 10.0}"
    + extras
}

// By their ticks, and then from A to D, but last of all for the computer whose turn is at that
// tick.
fn Drawn.extras_in_order(self) -> List<Extra> {
  asked = Set.of(@extras).keys().map(((tens, computer)) => Extra { tick: 10 * tens, computer })
  asked.sorted_by(extra => {
    has_turn = extra.tick % (4 * @restart_every()) == (extra.computer + 1) % 4 * @restart_every()
    (extra.tick, extra.tick > 0 and has_turn, extra.computer)
  })
}

test "every extra restart has a row or is named as never begun, and never both" (
  drawn: Drawn,
  seed: u64,
) with scenarios {
  asked = drawn.extras_in_order()
  with_tool(() => {
    shown = run_command("{drawn.options()} --seed {seed}").stdout
    begun = rows_of(shown).filter(words => words[0].ends_with("+")).map(words => "{words[0]}")
    expect begun == asked.first_items(begun.size).map(extra => "{crew.name(extra.computer)}+")
    expect never_begun(shown).map(name => "{name}") == asked[begun.size..].map(extra => "{extra}")
  })
}

test "whatever is lost or left waiting, the line of --runs tells what the report does" (
  drawn: Drawn,
  seed: u32,
) with scenarios {
  options = "{drawn.options()} --flip-chance 0.01 --seed {seed}"
  with_tool(() => {
    line = line_from(seed, run_command(options).stdout)
    expect run_command("{options} --runs 1") == CommandResult { stdout: "{header}\n{line}\n" }
  })
}

test "an extra restart may be at the first tick or the last" with scenarios {
  with_tool(() => {
    expect run_command("--ticks 1 --restart 0:D").stdout.contains("\n  D+            0  ")
    expect run_command("--ticks 200 --restart 199:B").stdout.contains("\n  B+          199  ")
  })
}

test "a malformed extra restart is refused" with scenarios {
  extra = each(
    "100:E",
    "100:a",
    "100:AB",
    "100:A+",
    "100:",
    ":A",
    "100",
    "A:100",
    "100:A:0",
    "-1:A",
    "+1:A",
    "1.5:A",
    "9223372036854775807:A",
    "99999999999999999999:A",
  )

  with_tool(() => {
    outcome = run_command("--restart {extra}")
    expect outcome.exit_code == 2 and outcome.stdout == ""
    expect outcome.stderr.contains("--restart")
      and outcome.stderr.contains("must be TICK:COMPUTER,")
  })
}
