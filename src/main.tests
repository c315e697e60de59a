// These tests run the real main on a simulated machine.
import server/scenarios { CommandResult, run_command }

fn with_tool(scene: fn()) { scenarios.run(main, autostart: false, files: [], scene) }

test "the report lists restarts, repaired pages and excess faults" with scenarios {
  with_tool(() => {
    expect run_command(
      "--ticks 700 --flip-chance 0 --flip 100:A:7:0 --flip 120:B:30:5 --flip 130:B:2:5"
    ) == CommandResult { stdout: two_damaged }
  })
}

const two_damaged = """
  Restarts
    computer  began  rejoined  checkpoint  replayed  repaired pages
    A           250       330          48        33  7
    B           500       587         112        32  2, 30

  Excess faults
    from tick 120 to 329: A, B damaged

  Totals
    ticks                        700
    ticks with excess faults     210
    bits flipped                   3
    pages repaired                 3
    messages sent               3476
    messages dropped             372
    commands issued              175
    results accepted             173
    longest wait for a result     20
    wrong results accepted         0
    wrong checkpoints restored     0

  """

test "the same options give the same report, and another seed gives another" with scenarios {
  with_tool(() => {
    first = run_command("--ticks 300 --seed 7")
    expect first.exit_code == 0 and run_command("--ticks 300 --seed 7") == first
    expect run_command("--ticks 300 --seed 8") != first
  })
}

test "a recovery that hasn't finished is explained" with scenarios {
  (arguments, line) = each(
    ("--ticks 255", "A is still booting"),
    ("--ticks 400 --drop-chance 1", "A is still waiting for two peers to vouch for a checkpoint"),
    (
      "--ticks 600 --flip 0:A:9:0 --flip 0:B:9:1 --flip 0:C:9:2 --flip 0:D:9:3",
      "A is still looking for a good copy of page 9",
    ),
  )

  with_tool(() => {
    expect run_command(arguments).stdout.contains("  {line}, and later restarts wait for it.\n")
  })
}

test "a run of no ticks has nothing to list" with scenarios {
  with_tool(() => {
    expect run_command("--ticks 0").stdout
      .starts_with("Restarts\n  none\n\nExcess faults\n  none\n")
  })
}

test "a bad option is refused" with scenarios {
  (arguments, message) = each(
    ("--pages 0", "--pages must be at least 1"),
    ("--restart-every 0", "--restart-every must be at least 1"),
    ("--drop-chance 1.5", "--drop-chance: has to be from 0 to 1"),
    ("--flip 1:A:64:0", "a --flip names a page that isn't below --pages"),
    ("--flip 3000:A:0:0", "a --flip names a tick that isn't below --ticks"),
  )

  with_tool(() => {
    expect run_command(arguments)
      == CommandResult { exit_code: 2, stderr: "turns: {message} (see --help)\n" }
  })
}

test "a malformed flip is refused" with scenarios {
  flip = each("1:E:0:0", "1:A:0:512", "1:A:-1:0", "1:A:0", "1:A:0:0:0")
  with_tool(() => {
    outcome = run_command("--flip {flip}")
    expect outcome.exit_code == 2 and outcome.stderr.contains("must be TICK:COMPUTER:PAGE:BIT")
  })
}
