// What a computer that's never damaged would hold and say. Only claims use this. It's written apart
// from the code that it judges, so that one slip can't change both.
import ./pages { Command, Page }
import ./tree { root_of }

// A memory of `count` pages, after these commands and no others.
pub spec fn pages_after(count: Size, commands: [Command]) -> [Page] {
  claim result.size == count

  last = commands.last() else return range_list(0, count).map(number => [u32.wrap(number); 16])
  executed(pages_after(count, commands[..commands.size - 1]), last)
}

pub spec fn executed(contents: [Page], command: Command) -> [Page] {
  var page = contents.get(command.page) else return contents
  page[command.slot] = u32.wrap(Int(page[command.slot]) + command.amount)
  contents.with_item_at(command.page, page)
}

// Whether command `number` has this result.
pub spec fn is_result(count: Size, commands: [Command], number: Int, value: u32) -> Bool {
  0 <= number < commands.size
    and pages_after(count, commands[..number + 1]).get(commands[number].page) is some(page)
    and page[commands[number].slot] == value
}

// Whether checkpoint `sequence` has this root.
pub spec fn is_root(count: Size, commands: [Command], sequence: Int, root: pages.Checksum) -> Bool {
  0 <= sequence <= commands.size and root == root_of(pages_after(count, commands[..sequence]))
}

// Whether page `number` held this at checkpoint `sequence`.
pub spec fn is_page(
  count: Size,
  commands: [Command],
  sequence: Int,
  number: Int,
  page: Page,
) -> Bool {
  0 <= sequence <= commands.size and pages_after(count, commands[..sequence]).get(number) == page
}

// Whether the results and checkpoints of the earlier commands are the same with the later ones.
pub spec fn agree(count: Size, earlier: [Command], later: [Command]) -> Bool {
  (every number in 0..earlier.size {
    every value: u32 {
      is_result(count, earlier, number, value) == is_result(count, later, number, value)
    }
  })
    and every sequence in 0..=earlier.size {
      every root: pages.Checksum {
        is_root(count, earlier, sequence, root) == is_root(count, later, sequence, root)
      }
    }
}

// Later commands change nothing that came before them.
pub proof fn past_is_fixed(count: Size, earlier: [Command], later: [Command]) {
  require earlier.is_prefix_of(later)
  claim agree(count, earlier, later)
}
