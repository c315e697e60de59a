// --runs.
import server/scenarios { CommandResult, run_command }
import ../main { with_tool }
import ./flights { Drawn, quiet_flight, ruining, silent_flight, wrong_checkpoint }
import ./readers { never_begun, rows_of, total }

const header = "seed,recoveries,pages repaired,pages rescued,excess ticks,wrong results,"
  + "wrong checkpoints,recovering since,results accepted,longest wait,extras not begun"

const nothing_to_do =
  "--ticks 2000 --restart-every 5000 --drop-chance 0 --command-every 5000" + " --flip-chance 0"

// Runs the command with these options, and expects just these lines under the header.
fn expect_lines(options: Str, lines: [Text]) {
  expect run_command("{options} --runs {lines.size}")
    == CommandResult { stdout: "{header}\n{lines.join("\n")}\n" }
}

test "--runs prints a line for each seed" with scenarios {
  (options, lines): (Text, List<Text>) = each(
    // A page that no computer has a good copy of, without rescue and with it.
    (
      "{quiet_flight} {ruining(7)}",
      [
        "1,0,0,0,2800,0,0,1000,341,1535,0",
        "2,0,0,0,2800,0,0,1000,444,1123,0",
        "3,0,0,0,2800,0,0,1000,723,16,0",
      ],
    ),
    (
      "{quiet_flight} {ruining(7)} --seed 2 --rescue-after 100",
      ["2,2,2,1,2800,0,0,,723,310,0", "3,2,2,1,2800,0,0,,724,14,0"],
    ),
    (
      "{quiet_flight} {ruining(7)} {ruining(9)} --rescue-after 100 --upload-every 5000",
      ["1,0,1,1,2800,0,0,1000,341,1535,0"],
    ),

    // Every upload is refused.
    ("{quiet_flight} {wrong_checkpoint} --rescue-after 100", ["1,0,0,0,2900,0,0,1000,1,10,0"]),

    // The results stop, though the rotation goes on.
    (
      "--ticks 12000 --seed 8 --pages 2 --flip-chance 0.001 --drop-chance 0.7 --checkpoint-every 1"
        + " --restart-every 1000 --rescue-after 50",
      ["8,7,1,0,11676,0,0,10400,1574,5703,0", "9,7,2,0,11635,0,0,9792,1466,6135,0"],
    ),

    // Every flight has the extra restarts, and counts them.
    (
      "--ticks 900 --restart-every 1000 --flip-chance 0 --flip 100:C:7:0 --flip 600:D:9:0"
        + " --restart 300:C",
      ["1,1,1,0,0,0,0,,223,20,0", "2,1,1,0,0,0,0,,224,18,0", "3,1,1,0,0,0,0,,222,17,0"],
    ),
    (
      "--ticks 4900 --restart-every 1000 --flip-chance 0 --flip 100:A:7:0 --flip 700:A:8:0"
        + " --flip 1200:D:9:0 --flip 2500:D:10:0 --restart 1500:D --restart 500:A",
      ["1,6,4,0,0,0,0,,1223,19,0", "2,6,4,0,0,0,0,,1223,19,0"],
    ),
    (
      "--ticks 1900 --restart-every 1000 --flip-chance 0"
        + " --restart 1005:A --restart 1000:A --restart 1005:A --restart 0:B",
      ["1,4,0,0,0,0,0,,473,20,0", "2,4,0,0,0,0,0,,473,17,0"],
    ),
    (
      "{nothing_to_do} {ruining(7)} --restart 400:C",
      ["1,0,0,0,1900,0,0,400,1,10,0", "2,0,0,0,1900,0,0,400,1,8,0"],
    ),
    (
      "{nothing_to_do} {ruining(7)} --restart 400:C --rescue-after 100",
      ["1,1,1,1,1900,0,0,,1,10,0", "2,1,1,1,1900,0,0,,1,8,0"],
    ),

    // Three extra restarts never begin.
    (silent_flight, ["1,0,0,0,0,0,0,100,0,299,3", "2,0,0,0,0,0,0,100,0,299,3"]),

    // The numbers of a --flip may have a plus sign.
    ("--ticks 600 --flip-chance 0 --flip +100:B:+63:+511", ["1,2,1,0,0,0,0,,148,20,0"]),

    // The last flight has the largest seed.
    (
      "--ticks 0 --seed 18446744073709551614",
      ["18446744073709551614,0,0,0,0,0,0,,0,0,0", "18446744073709551615,0,0,0,0,0,0,,0,0,0"],
    ),
  )

  with_tool(() => expect_lines(options, lines))
}

// Works out a seed's line from the text of its report.
fn line_from(seed: Int, shown: Str) -> Text {
  rows = rows_of(shown)
  counts = [
    seed,
    rows.count(words => words[2] != "-"),
    total(shown, "pages repaired"),
    shown.count("*"),
    total(shown, "ticks with excess faults"),
    total(shown, "wrong results accepted"),
    total(shown, "wrong checkpoints restored"),
  ]

  if shown.contains("pages rescued") { expect total(shown, "pages rescued") == shown.count("*") }
  since = rows.filter(words => words[2] == "-").map(words => "{words[1]}").join("")
  "{counts.map(count => "{count}").join(",")},{since},{total(shown, "results accepted")},"
    + "{total(shown, "longest wait for a result")},{never_begun(shown).size}"
}

// Flies each seed by itself, and expects --runs to tell what those reports do.
fn expect_runs_to_match_reports(options: Str, first_seed: Int, count: Size) {
  with_tool(() => {
    var lines = List<Text>()
    for seed in first_seed..first_seed + count {
      lines.push(line_from(seed, run_command("{options} --seed {seed}").stdout))
    }

    expect_lines("{options} --seed {first_seed}", lines)
  })
}

test "--runs agrees with the reports of damaged and rescued flights" with scenarios {
  rescue = each("", " --rescue-after 8 --upload-every 5")
  damage = each("--flip-chance 0.01", "--flip 0:B:0:0 --flip 0:C:0:0 --flip 0:D:0:0")
  extras = each("", " --restart 30:C --restart 310:A")
  options = "--ticks 640 --pages 2 --restart-every 100 --drop-chance 0.3 {damage}{rescue}{extras}"
  expect_runs_to_match_reports(options, first_seed: 5, count: 5)
}

test "--runs agrees with the report, whatever is lost or left waiting" (drawn: Drawn, seed: u32)
    with scenarios {
  expect_runs_to_match_reports("{drawn.options()} --flip-chance 0.01", seed, count: 1)
}
