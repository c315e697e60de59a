type Number = Int where 0 <= it < 5
type Step = add(Number, amount: u32) | checkpoint

// The model keeps a whole copy of the pages for each checkpoint.
test "checkpoints match whole copies" (steps: List<Step>, choice: u8) {
  var memory = Memory.new(5), plain = pages.at_launch(5), executed = 0
  var copies = Map.of_pairs([(0, plain)])
  for step in steps {
    match step {
      :add(number, amount) => {
        plain[number][3] = plain[number][3] +% amount
        executed += 1
        expect memory.execute(Command { page: number, slot: 3, amount }) == plain[number][3]
      }
      :checkpoint => if not copies.has(executed) {
        memory.mark_checkpoint()
        copies[executed] = plain
      }
    }
  }

  chosen = copies.keys()[Int(choice) % copies.size]
  memory.forget_before(chosen)
  for sequence, whole in copies {
    is_held = sequence >= chosen
    whole_tree = Tree.of(whole)
    for number in 0..5 {
      expect memory.page_at(sequence, number) == if is_held { whole[number] } else { none }
    }

    for node in 1..10 {
      expect memory.checksum_at(sequence, node) == if is_held { whole_tree.at(node) } else { none }
    }
  }

  memory.roll_back(chosen)
  expect memory.executed == chosen and memory.pages == copies[chosen]
  expect memory.tree == Tree.of(copies[chosen])
}

type Change = add(Number) | checkpoint | flip(Number) | forget(u8) | roll_back(u8)

// The model's copy of a checkpoint, with the pages that no command has changed since.
data WholeCopy { sequence: Int, contents: List<Page>, tree: Tree, shared: Set<Int> }

fn whole_copy(memory: Memory) -> WholeCopy {
  shared = Set.of([0, 1, 2, 3, 4])
  WholeCopy { sequence: memory.executed, contents: memory.pages, tree: memory.tree, shared }
}

test "checkpoints match whole copies while bits flip, and some are dropped or gone back to" (
  changes: List<Change>,
) {
  var memory = Memory.new(5)
  var copies: List<WholeCopy> = [whole_copy(memory)]
  for change in changes {
    match change {
      :add(number) => {
        _ = memory.execute(Command { page: number, slot: 3, amount: 1 })
        for edit each in copies { _ = each.shared.swap_remove(number) }
      }
      :checkpoint => if copies.last()?.sequence != memory.executed {
        memory.mark_checkpoint()
        copies.push(whole_copy(memory))
      }
      :flip(number) => {
        memory.flip(number, 9)
        for edit each in copies {
          if each.shared.has(number) { pages.flip(edit each.contents[number], 9) }
        }
      }
      :forget(choice) => {
        copies.remove_range(0, Int(choice) % copies.size)
        memory.forget_before(copies[0].sequence)
      }
      :roll_back(choice) => {
        chosen = copies[Int(choice) % copies.size]
        memory.roll_back(chosen.sequence)
        expect memory.pages == chosen.contents
        copies = [whole_copy(memory)]
      }
    }

    for whole in copies {
      for number, page in whole.contents { expect memory.page_at(whole.sequence, number) == page }
      for node in 1..10 {
        expect memory.checksum_at(whole.sequence, node) == whole.tree.at(node)
      }
    }
  }
}

test "what was saved for dropped checkpoints doesn't pile up" {
  var memory = Memory.new(100)
  for page in 0..100 {
    _ = memory.execute(Command { page, slot: 0, amount: 1 })
    memory.mark_checkpoint()
    memory.forget_before(memory.executed - 10)
  }

  for page in 0..80 {
    expect memory.old_pages.at(page, 0) is none
    expect memory.old_checksums.at(memory.tree.leaf_of(page), 0) is none
  }
}

test "a flip is silent until the pages are hashed again" {
  var memory = Memory.new(4)
  clean = memory.tree.root()
  memory.flip(2, 9)
  expect memory.tree.root() == clean
  memory.rehash()
  expect memory.tree.root() != clean
  memory.restore(2, pages.at_launch(4)[2])
  expect memory.tree.root() == clean
}

test "a rollback keeps no checkpoint or saved page from before the check" {
  var memory = Memory.new(2)
  command = Command { page: 0, slot: 0, amount: 1 }
  _ = memory.execute(command)
  memory.mark_checkpoint()
  good = memory.pages[0]
  memory.flip(0, 9)
  _ = memory.execute(command)  // This saves the damaged page.

  memory.roll_back(1)
  memory.restore(0, good)
  expect memory.page_at(1, 0) == good and memory.page_at(0, 0) is none
}

test "the newest checkpoint is never forgotten" {
  var memory = Memory.new(2)
  memory.forget_before(Int.max_value())
  expect memory.checksum_at(0, root_node) == memory.tree.root()
}

test "there's no answer for a node, a page or a checkpoint that doesn't exist" {
  memory = Memory.new(4)
  expect memory.checksum_at(0, each(-1, 0, 8)) is none
  expect memory.page_at(0, each(-1, 4)) is none
  expect memory.checksum_at(16, 1) is none and memory.page_at(-1, 0) is none
}

test "recent sequences stop at the limit" {
  var memory = Memory.new(1)
  for _ in 0..5 {
    _ = memory.execute(Command { page: 0, slot: 0, amount: 1 })
    memory.mark_checkpoint()
  }

  expect memory.recent_sequences(2, 3) == [2, 3]
  expect memory.recent_sequences(9, 1) == [0, 1]
}
