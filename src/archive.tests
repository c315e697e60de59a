type PageNumber = Int where 0 <= it < 3

// The model starts from launch each time.
test "wherever it was before, it holds the pages of the checkpoint that it's wound to" (
  drawn: List<(PageNumber, pages.Slot, u32)>,
  stops: List<u8>,
) {
  commands = drawn.map(((page, slot, amount)) => Command { page, slot, amount })
  var archive = Archive.new(3)
  for stop in stops {
    sequence = Int(stop) % (commands.size + 1)
    archive.wind_to(sequence, commands)

    var model: List<Page> = [[0; 16], [1; 16], [2; 16]]
    for command in commands[..sequence] {
      model[command.page][command.slot] = model[command.page][command.slot] +% command.amount
    }

    expect archive.pages == model
  }
}

test "a counter that has wrapped is wound back" {
  commands = [Command { page: 1, slot: 0, amount: u32.max_value() }]
  var archive = Archive.new(2)
  archive.wind_to(1, commands)
  expect archive.pages[1][0] == 0
  archive.wind_to(0, commands)
  expect archive.pages == pages.at_launch(2)
}
