fn checkpoint(sequence: Int, root: u8) -> Checkpoint { Checkpoint { sequence, root: [root; 32] } }

test "its own word, a repeat, another root and another sequence don't make a second voucher" {
  var vouchers = Vouchers.new(0)
  vouchers.hear(0, [checkpoint(16, 1)])
  vouchers.hear(1, [checkpoint(16, 1), checkpoint(16, 1)])
  vouchers.hear(1, [checkpoint(16, 1), checkpoint(16, 1)])
  vouchers.hear(2, [checkpoint(16, 2), checkpoint(32, 1)])
  expect vouchers.newest_trusted(0, _ => true) is none

  vouchers.hear(3, [checkpoint(16, 1)])
  expect vouchers.newest_trusted(0, _ => true) == checkpoint(16, 1)
}

test "the newest trusted checkpoint is found in unsorted lists, past a lone one from the future" {
  var vouchers = Vouchers.new(3)
  vouchers.hear(0, [checkpoint(Int.max_value(), 9), checkpoint(16, 1)])
  vouchers.hear(1, [checkpoint(32, 2), checkpoint(48, 3), checkpoint(16, 1)])
  vouchers.hear(2, [checkpoint(48, 3), checkpoint(32, 2)])
  expect vouchers.newest_trusted(0, _ => true) == checkpoint(48, 3)
  expect vouchers.newest_trusted(0, each => each.sequence < 48) == checkpoint(32, 2)
  expect vouchers.newest_trusted(48, _ => true) == checkpoint(48, 3)
  expect vouchers.newest_trusted(49, _ => true) is none
}
