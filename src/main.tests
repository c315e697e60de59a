// The tests of the options. Those of what the program prints are in end_to_end/.
import server/scenarios { CommandResult, run_command }

// Inside `scene`, run_command runs the real main on a simulated machine.
pub fn with_tool(scene: fn()) { scenarios.run(main, autostart: false, files: [], scene) }

test "a bad option is refused" with scenarios {
  (arguments, message) = each(
    ("--pages 0", "--pages must be at least 1"),
    ("--restart-every 0", "--restart-every must be at least 1"),
    ("--rescue-after 0", "--rescue-after must be at least 1"),
    ("--upload-every 0", "--upload-every must be at least 1"),
    ("--runs 0", "--runs must be at least 1"),
    ("--seed 18446744073709551615 --runs 2", "--runs would pass the largest seed"),
    ("--seed 2 --runs 18446744073709551615", "--runs would pass the largest seed"),
    ("--drop-chance 1.5", "--drop-chance: has to be from 0 to 1"),
    ("--flip 1:A:64:0", "a --flip names a page that isn't below --pages"),
    ("--pages 8 --flip 100:A:8:0", "a --flip names a page that isn't below --pages"),
    ("--flip 3000:A:0:0", "a --flip names a tick that isn't below --ticks"),
    ("--ticks 500 --restart 500:A", "a --restart names a tick that isn't below --ticks"),
    ("--ticks 0 --restart 0:A --runs 2", "a --restart names a tick that isn't below --ticks"),
  )

  with_tool(() => {
    expect run_command(arguments)
      == CommandResult { exit_code: 2, stderr: "turns: {message} (see --help)\n" }
  })
}

test "a malformed flip is refused" with scenarios {
  flip = each("1:E:0:0", "1:A:0:512", "1:A:-1:0", "1:A:0", "1:A:0:0:0")
  with_tool(() => {
    outcome = run_command("--flip {flip}")
    expect outcome.exit_code == 2 and outcome.stderr.contains("must be TICK:COMPUTER:PAGE:BIT")
  })
}

test "a malformed extra restart is refused" with scenarios {
  extra = each(
    "100:E",
    "100:a",
    "100:AB",
    "100:A+",
    "100:",
    ":A",
    "100",
    "A:100",
    "100:A:0",
    "-1:A",
    "+1:A",
    "1.5:A",
    "9223372036854775807:A",
    "99999999999999999999:A",
  )

  with_tool(() => {
    outcome = run_command("--restart {extra}")
    expect outcome.exit_code == 2 and outcome.stdout == ""
    expect outcome.stderr.contains("--restart")
      and outcome.stderr.contains("must be TICK:COMPUTER,")
  })
}
