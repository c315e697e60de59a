// Checks a memory against a trusted checkpoint, by walking down the tree wherever it differs.
// Each answer has to match a checksum that leads back to the trusted root, so anyone may give it.
import ./crew
import ./memory { Memory }
import ./pages { Checksum, Page }
import ./tree { Tree, checksum_of, root_node, root_of }
import ./trust { Checkpoint }

// Asks what's under a node of a checkpoint's tree.
pub data Question { sequence: Int, node: Int }

pub type Answer = children(node: Int, left: Checksum, right: Checksum) | page(node: Int, Page)

pub type Source = peer | ground

// A damaged page that has been replaced, and where the good copy came from.
pub data Fetch { page: Size, source: Source = :peer }

// A peer's side of the walk. It has no answer if it doesn't hold that checkpoint.
pub fn answer(held: Memory, question: Question) -> Answer? {
  Question { sequence, node } = question
  if not held.tree.has(node) { return none }
  if held.tree.page_under(node) is some(number) {
    return :page(node, try held.page_at(sequence, number))
  }

  left = try held.checksum_at(sequence, 2 * node)
  right = try held.checksum_at(sequence, 2 * node + 1)
  :children(node, left, right)
}

// A node that differs from the checkpoint's.
type Want {
  checksum: Checksum,     // the right one
  asked_at: Int? = none,  // the tick of the first question about it
  // The latest bad copies of a page, with room for each peer's and the ground's. They come again
  // and again, and to recognize one is much quicker than to hash it.
  refused: List<Page> = [],
}
  claim @refused.size <= crew.size and every page in @refused { pages.checksum(page) != @checksum }

fn Want.is_met_by(edit self, page: Page) -> Bool {
  claim @checksum == old @checksum and @asked_at == old @asked_at
  claim result == (pages.checksum(page) == @checksum)

  if @refused.has(page) { return false }
  if pages.checksum(page) == @checksum { return true }
  if @refused.size == crew.size { _ = @refused.remove(0) }
  @refused.push(page)
  false
}

pub type Repair {
  pub readonly checkpoint: Checkpoint,
  pub readonly repaired: List<Fetch> = [],          // the pages fetched so far
  wanted: Map<Int, Want> = Map(),                   // by node
  taken: ProofOnly<List<Answer>> = proof_only([]),  // the answers that had a wanted checksum
}
  claim every node, _ in @wanted { node >= root_node }

  // The wanted checksums lead back to the root: they're those of the pages that it was made from.
  claim every right: List<Page> {
    if @aims_at(right) {
      every node, want in @wanted {
        node >= 2 * right.size or want.checksum == checksum_of(right, node)
      }
    }
  }

// Whether these pages give the checkpoint's root, and no answer has broken SHA-256 against them.
pub spec fn Repair.aims_at(self, right: [Page]) -> Bool {
  root_of(right) == @checkpoint.root and every given in @taken { not given.collides_with(right) }
}

// Whether it differs from what's really under its node, and yet has the same checksum.
spec fn Answer.collides_with(self, right: [Page]) -> Bool {
  match self {
    :children(node, first, second) => root_node <= node < right.size
      and tree.join(first, second) == checksum_of(right, node)
      and (first != checksum_of(right, 2 * node) or second != checksum_of(right, 2 * node + 1))
    :page(node, page) => right.size <= node < 2 * right.size
      and pages.checksum(page) == checksum_of(right, node)
      and page != right[node - right.size]
  }
}

// Whether every page that it's asking for failed its check when it was last hashed.
pub spec fn Repair.wants_only_damage(self, own: Tree) -> Bool {
  every node, want in @wanted {
    node < own.page_count() or (node < own.nodes.size and own.nodes[node] != want.checksum)
  }
}

pub spec fn Repair.is_idle(self) -> Bool { @wanted.is_empty() }

// The memory has to stay rolled back to this checkpoint until the repair passes.
pub fn Repair.new(checkpoint: Checkpoint) -> Repair { Repair { checkpoint } }

pub fn Repair.questions(self) -> List<Question> {
  @wanted.map((node, _) => Question { sequence: @checkpoint.sequence, node })
}

// Call this when the questions have been sent.
pub fn Repair.note_questions(edit self, now: Int) {
  claim identical(self, Repair { ..old self, wanted: @wanted })
  claim every node: Int {
    @wanted.get(node)?.checksum == (old @wanted).get(node)?.checksum
  }

  // Asking again doesn't restart the wait.
  claim every node, want in @wanted {
    want.asked_at == ((old @wanted).get(node)?.asked_at else now)
  }

  for _, edit want in @wanted { want.asked_at = want.asked_at else now }
}

// Whether the first of the unanswered questions about a node was sent at least `ticks` ago.
pub spec fn Repair.has_waited(self, node: Int, ticks: Int, now: Int) -> Bool {
  @wanted.get(node) is some(want) and want.asked_at is some(then) and now - then >= ticks
}

// The pages that the peers have been asked for, in vain, for at least `ticks`.
pub fn Repair.overdue_pages(self, own: Tree, ticks: Int, now: Int) -> List<Size> {
  claim every number: Size {
    result.has(number) == @has_waited(own.leaf_of(number), ticks, now)
  }

  @wanted.filter_map((node, want) => {
    if now - (try want.asked_at) >= ticks { own.page_under(node) } else { none }
  })
}

// Ignores an answer that's wrong, repeated or not asked for.
pub fn Repair.accept(edit self, edit own: Memory, given: Answer, source: Source) {
  proved require @wants_only_damage(own.tree)
  claim @checkpoint == old @checkpoint and @wants_only_damage(own.tree)
  claim @taken == old @taken or @taken == old @taken + [given]
  claim if (old self).is_idle() { @is_idle() and identical(own, old own) }

  // A page is only ever replaced by one that has the checksum that was wanted for it.
  claim own.pages.size == old own.pages.size
  claim every number, page in own.pages {
    page == (old own.pages)[number]
      or (old @wanted).get((old own.tree).leaf_of(number))?.checksum == pages.checksum(page)
  }

  // So that's the checkpoint's own page, whatever any peer or the ground has sent.
  claim every right: List<Page> {
    if right.size == own.pages.size and @aims_at(right) {
      every number, page in own.pages { page == (old own.pages)[number] or page == right[number] }
    }
  }

  // Only a page that failed its check is replaced, and each one is listed with its source.
  claim if @repaired == old @repaired {
    own.pages == old own.pages
  } else {
    @repaired.last() is some(Fetch { page: number, .. })
      and @repaired == old @repaired + [Fetch { page: number, source }]
      and number < own.pages.size
      and own.pages == (old own.pages).with_item_at(number, own.pages[number])
      and (old own.tree).at(own.tree.leaf_of(number)) != pages.checksum(own.pages[number])
  }

  match given {
    :children(node, left, right) => {
      if @wanted.get(node)?.checksum != tree.join(left, right) { return }
      if own.tree.page_under(node) is not none { return }
      @taken = proof_only(@taken + [given])
      _ = @wanted.swap_remove(node)
      if own.tree.at(2 * node) != left { @wanted[2 * node] = Want { checksum: left } }
      if own.tree.at(2 * node + 1) != right { @wanted[2 * node + 1] = Want { checksum: right } }
    }
    :page(node, page) => {
      edit want = @wanted.get(node) else return
      if not want.is_met_by(page) { return }
      number = own.tree.page_under(node) else return
      @taken = proof_only(@taken + [given])
      _ = @wanted.swap_remove(node)
      own.restore(number, page)
      @repaired.push(Fetch { page: number, source })
    }
  }
}

// Hashes every page afresh, unless a walk is under way, and returns true if they all match. If not,
// it starts a walk. So a bit that flips during one walk is caught by the next.
pub fn Repair.check(edit self, edit own: Memory) -> Bool {
  proved require @wants_only_damage(own.tree)
  claim @checkpoint == old @checkpoint and @wants_only_damage(own.tree)
  claim own.pages == old own.pages and @taken == old @taken
  claim if result { root_of(own.pages) == @checkpoint.root }
  claim if result and own.is_rolled_back() and own.has_right_pages() { own.is_sound() }

  // Pages that match pass at once, and nothing is fetched.
  claim if (old self).is_idle() and root_of(own.pages) == @checkpoint.root { result }

  if not @wanted.is_empty() { return false }
  own.rehash()
  if own.tree.root() == @checkpoint.root { return true }
  @wanted[root_node] = Want { checksum: @checkpoint.root }
  false
}
