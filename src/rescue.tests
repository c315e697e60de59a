// Each adds 1 to the first counter of page 2.
const three_commands = List.filled(3, Command { page: 2, slot: 0, amount: 1 })

fn Rescuer.ask(edit self, from: Id, take page_numbers: List<Size>, sequence: Int = 0) {
  @hear(from, Request { sequence, page_numbers })
}

// The tick, the computer and the page's number, for each upload from `first` until before `end`.
fn Rescuer.uploads(edit self, first: Size, end: Size) -> List<(Int, Int, Int)> {
  var sent = List<(Int, Int, Int)>()
  for now in first..end {
    if @upload(now, three_commands) is some(upload) {
      sent.push((now, upload.to, upload.page_number))
    }
  }

  sent
}

test "the first upload goes at once, and the rest are spaced out, lowest first" {
  var rescuer = Rescuer.new(8, 20)
  expect rescuer.uploads(0, 5).is_empty()
  rescuer.ask(1, [7, 2, 5])
  expect rescuer.uploads(5, 200) == [(5, 1, 2), (25, 1, 5), (45, 1, 7)]
}

test "a resend, or another computer's page, waits like any other upload" {
  var rescuer = Rescuer.new(8, 20)
  rescuer.ask(1, [2, 5])
  expect rescuer.uploads(0, 10) == [(0, 1, 2)]
  rescuer.ask(1, [2, 5])
  expect rescuer.uploads(10, 30) == [(20, 1, 2)]
  rescuer.ask(2, [6])
  expect rescuer.uploads(30, 200) == [(40, 2, 6)]
}

test "the longest gap allows one upload" {
  var rescuer = Rescuer.new(8, Int.max_value())
  rescuer.ask(0, [1, 2])
  expect rescuer.uploads(5, 200) == [(5, 0, 1)]
}

test "only its own computer withdraws a request" {
  var rescuer = Rescuer.new(8, 20)
  rescuer.ask(1, [2, 5])
  rescuer.hear(0, none)
  expect rescuer.uploads(0, 10) == [(0, 1, 2)]
  rescuer.hear(1, none)
  expect rescuer.uploads(10, 200).is_empty()
}

test "a page is uploaded as it was at the checkpoint, even one before the last request's" {
  var rescuer = Rescuer.new(8, 1)
  for now, sequence in [2, 3, 0, 1] {
    rescuer.ask(3, [2], sequence)
    var page: Page = [2; 16]
    page[0] = u32(2 + sequence)
    expect rescuer.upload(now, three_commands) == Upload { to: 3, page_number: 2, page }
  }
}

test "a page or a checkpoint that doesn't exist isn't uploaded" {
  var rescuer = Rescuer.new(8, 1)
  (page_number, sequence) = each((8, 0), (0, -1), (0, 4))
  rescuer.ask(0, [page_number], sequence)
  expect rescuer.uploads(0, 10).is_empty()
}
