// Checks a memory against a trusted checkpoint, by walking down the tree wherever it differs.
// Each answer has to match a checksum that leads back to the trusted root, so any peer may give it.
import ./memory { Memory }
import ./pages { Checksum, Page }
import ./tree { root_node }
import ./trust { Checkpoint }

// Asks what's under a node of a checkpoint's tree.
pub data Question { sequence: Int, node: Int }

pub type Answer = children(node: Int, left: Checksum, right: Checksum) | page(node: Int, Page)

// A peer's side of the walk. It has no answer if it doesn't hold that checkpoint.
pub fn answer(held: Memory, question: Question) -> Answer? {
  Question { sequence, node } = question
  if not held.tree.has(node) { return none }
  if held.tree.page_under(node) is some(number) {
    return :page(node, try held.page_at(sequence, number))
  }

  left = try held.checksum_at(sequence, 2 * node)
  right = try held.checksum_at(sequence, 2 * node + 1)
  :children(node, left, right)
}

pub type Repair {
  pub readonly checkpoint: Checkpoint,
  pub readonly repaired: List<Size> = [],  // the pages fetched so far
  wanted: Map<Int, Checksum> = Map(),      // the right checksums of the nodes that still differ
}

// The memory has to stay rolled back to this checkpoint until the repair passes.
pub fn Repair.new(checkpoint: Checkpoint) -> Repair { Repair { checkpoint } }

pub fn Repair.questions(self) -> List<Question> {
  @wanted.map((node, _) => Question { sequence: @checkpoint.sequence, node })
}

// Ignores an answer that's wrong, repeated or not asked for.
pub fn Repair.accept(edit self, edit own: Memory, given: Answer) {
  claim @checkpoint == old @checkpoint

  // A page is only ever replaced by one that has the checksum that was wanted for it.
  claim own.pages.size == old own.pages.size
  claim every number, page in own.pages {
    page == (old own.pages)[number]
      or (old @wanted).get((old own.tree).leaf_of(number)) == pages.checksum(page)
  }

  match given {
    :children(node, left, right) => {
      if @wanted.get(node) != tree.join(left, right) { return }
      if own.tree.page_under(node) is not none { return }
      _ = @wanted.swap_remove(node)
      if own.tree.at(2 * node) != left { @wanted[2 * node] = left }
      if own.tree.at(2 * node + 1) != right { @wanted[2 * node + 1] = right }
    }
    :page(node, page) => {
      if @wanted.get(node) != pages.checksum(page) { return }
      number = own.tree.page_under(node) else return
      _ = @wanted.swap_remove(node)
      own.restore(number, page)
      @repaired.push(number)
    }
  }
}

// Hashes every page afresh, unless a walk is under way, and returns true if they all match. If not,
// it starts a walk. So a bit that flips during one walk is caught by the next.
pub fn Repair.check(edit self, edit own: Memory) -> Bool {
  claim @checkpoint == old @checkpoint
  claim if result { tree.root_of(own.pages) == @checkpoint.root }

  if not @wanted.is_empty() { return false }
  own.rehash()
  if own.tree.root() == @checkpoint.root { return true }
  @wanted[root_node] = @checkpoint.root
  false
}
