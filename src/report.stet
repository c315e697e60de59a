// Puts a finished simulation into words.
import unicode
import ./computer { Computer }
import ./crew
import ./faults { Period }
import ./repair { Fetch }
import ./simulation { Recovery, Simulation }

pub fn text(flight: Simulation) -> Text {
  "Restarts\n{restarts(flight)}\nExcess faults\n{excess_faults(flight)}\nTotals\n{totals(flight)}"
}

// The columns of --runs, in order. Each one's heading is its name, with spaces for underscores.
type Column =
  | seed
  | recoveries
  | pages_repaired
  | pages_rescued
  | excess_ticks
  | wrong_results
  | wrong_checkpoints
  | recovering_since
  | results_accepted
  | longest_wait
  | extras_not_begun

fn Column.cell(self, flight: Simulation) -> Text {
  match self {
    :seed => "{flight.scenario.seed}"
    :recoveries => "{flight.recoveries.count(recovery => recovery.rejoined is not none)}"
    :pages_repaired => "{flight.pages_repaired()}"
    :pages_rescued => "{flight.pages_rescued()}"
    :excess_ticks => "{flight.judge.faults.excess_ticks()}"
    :wrong_results => "{flight.wrong_results()}"
    :wrong_checkpoints => "{flight.judge.wrong_checkpoints}"
    :recovering_since => {
      unfinished = flight.recoveries.first_where(recovery => recovery.rejoined is none)
      if unfinished is some(recovery) { "{recovery.began}" } else { "" }
    }
    :results_accepted => "{flight.station.results.size}"
    :longest_wait => "{flight.longest_wait}"
    :extras_not_begun => "{flight.craft.extras_not_begun().size}"
  }
}

pub fn csv_header() -> Text {
  Column.all.map(column => column.name.replace("_", " ")).join(",") + "\n"
}

pub fn csv_line(flight: Simulation) -> Text {
  Column.all.map(column => column.cell(flight)).join(",") + "\n"
}

fn restarts(flight: Simulation) -> Text { restarts_begun(flight) + extras_never_begun(flight) }

fn restarts_begun(flight: Simulation) -> Text {
  last = flight.recoveries.last() else return "  none\n"
  var rows: List<List<Text>> = [
    ["computer", "began", "rejoined", "checkpoint", "replayed", "repaired pages"],
  ]
  for recovery in flight.recoveries { rows.push(row(recovery)) }
  var section = indented(unicode.format_table(rows, [:left, :right, :right, :right, :right, :left]))
  if unfinished_work(flight.craft.computers[last.computer]) is some(work) {
    section.add("  {crew.name(last.computer)} is still {work}, and later restarts wait for it.\n")
  }

  section
}

fn extras_never_begun(flight: Simulation) -> Text {
  waiting = flight.craft.extras_not_begun().map(extra => "{extra}")
  if waiting.is_empty() { "" } else { "  Extra restarts that never began: {waiting.join(", ")}\n" }
}

fn row(recovery: Recovery) -> List<Text> {
  [
    crew.name(recovery.computer) + if recovery.is_extra { "+" } else { "" },
    "{recovery.began}",
    or_dash(recovery.rejoined),
    or_dash(recovery.checkpoint),
    or_dash(recovery.rejoined.map(_ => recovery.replayed)),
    if recovery.repaired.is_empty() { "-" } else { starred(recovery.repaired) },
  ]
}

fn unfinished_work(machine: Computer) -> Text? {
  match machine.phase {
    :working => none
    :booting(_) => "booting"
    :choosing(_) if machine.checkpoint_to_take() is not none => "choosing a checkpoint"
    :choosing(_) => "waiting for two peers to vouch for a checkpoint"
    :reaching(checkpoint) => "catching up to checkpoint {checkpoint.sequence}"
    :checking(job) => {
      missing =
        job.questions().filter_map(question => machine.memory.tree.page_under(question.node))
      if missing.is_empty() { return "checking its pages" }
      "looking for a good copy of {if missing.size == 1 { "page" } else { "pages" }} {listed(missing)}"
    }
    :replaying => "replaying commands"
  }
}

fn excess_faults(flight: Simulation) -> Text {
  if flight.judge.faults.excess.is_empty() { return "  none\n" }
  flight.judge.faults.excess.map(period => period_line(period, flight.now)).join("")
}

fn period_line(period: Period, end: Int) -> Text {
  last = if period.last == end - 1 { "the end" } else { "{period.last}" }
  names = period.computers.sorted().map(id => crew.name(id)).join(", ")
  "  from tick {period.first} to {last}: {names} damaged\n"
}

fn totals(flight: Simulation) -> Text {
  var counts: List<(Str, Int)> = [
    ("ticks", flight.now),
    ("ticks with excess faults", flight.judge.faults.excess_ticks()),
    ("bits flipped", flight.bits_flipped),
    ("pages repaired", flight.pages_repaired()),
  ]

  if flight.scenario.config.rescue_after is not none {
    counts.push(("pages rescued", flight.pages_rescued()))
    counts.push(("pages uploaded", flight.craft.pages_uploaded()))
  }

  counts += [
    ("messages sent", flight.craft.messages_sent()),
    ("messages dropped", flight.craft.messages_dropped()),
    ("commands issued", flight.station.commands.size),
    ("results accepted", flight.station.results.size),
    ("longest wait for a result", flight.longest_wait),
    ("wrong results accepted", flight.wrong_results()),
    ("wrong checkpoints restored", flight.judge.wrong_checkpoints),
  ]

  var rows = List<List<Text>>()
  for (label, count) in counts { rows.push([label, "{count}"]) }
  indented(unicode.format_table(rows, [:left, :right]))
}

fn or_dash(number: Int?) -> Text {
  if number is some(n) { "{n}" } else { "-" }
}

fn listed(page_numbers: [Size]) -> Text { page_numbers.sorted().map(n => "{n}").join(", ") }

// Lists the pages in order. One from the ground has a star, and comes after the same from a peer.
fn starred(repaired: [Fetch]) -> Text {
  repaired
    .sorted_by(fetch => (fetch.page, fetch.source is :ground))
    .map(fetch => if fetch.source is :ground { "{fetch.page}*" } else { "{fetch.page}" })
    .join(", ")
}

fn indented(lines: Str) -> Text { lines.lines().map(line => "  {line}\n").join("") }

test "a page from the ground has a star, and follows an unstarred entry for the same page" {
  rescued = Fetch { page: 7, source: :ground }
  expect starred([Fetch { page: 30 }, rescued, Fetch { page: 7 }, Fetch { page: 2 }])
    == "2, 7, 7*, 30"
}
