// One computer's pages, as they are now and as they were at each checkpoint that it still holds.
// A *sequence* is a count of commands: checkpoint 32 is the memory after the first 32.
import ./ideal
import ./pages { Bit, Checksum, Command, Page, PageCount }
import ./past { Past }
import ./tree { Tree, root_node, root_of }

pub type Memory {
  pub readonly pages: List<Page>,
  pub readonly tree: Tree,
  pub readonly executed: Int = 0,
  sequences: List<Int> = [0],  // of the checkpoints that it holds, oldest first
  // What has been overwritten since those. The rest is shared with the working pages, so damage to
  // a working page may damage a checkpoint too.
  old_pages: Past<Page> = past.empty(),
  old_checksums: Past<Checksum> = past.empty(),
  swept_to: Int = 0,  // Those two hold nothing from before this checkpoint.
  // The commands that have been executed, and not rolled back.
  pub readonly history: ProofOnly<List<Command>> = proof_only([]),
} where sequences.size >= 1
  claim @tree.page_count() == @pages.size and @history.size == @executed
  claim every later, sequence in @sequences {
    0 <= sequence <= @executed and every earlier in 0..later { @sequences[earlier] <= sequence }
  }

  claim @has_saved_nothing_since(@newest_sequence() + 1)

  // The root is saved along with any checksum under it.
  claim every node in root_node..@tree.nodes.size {
    @old_checksums.first_since(node, @newest_sequence()) is none
      or @old_checksums.first_since(root_node, @newest_sequence()) is not none
  }

  claim every method { @pages.size == old @pages.size }

  // Nothing but radiation, or a wrong page from a peer, damages a memory.
  claim every method except [flip, restore] {
    if (old self).is_sound() { @is_sound() }
  }

// Whether the pages, the tree, and each checkpoint's pages and root, are just what the commands
// should have made.
pub spec fn Memory.is_sound(self) -> Bool {
  @has_right_pages() and @tree.covers(@pages) and every sequence in @sequences {
    @recalls(sequence, ideal.pages_after(@pages.size, @history[..sequence]))
  }
}

pub spec fn Memory.has_right_pages(self) -> Bool {
  @pages == ideal.pages_after(@pages.size, @history)
}

// Whether putting back what it has saved since a checkpoint gives these pages, and their root.
spec fn Memory.recalls(self, sequence: Int, earlier: [Page]) -> Bool {
  earlier.size == @pages.size
    and (@old_checksums.first_since(root_node, sequence) else root_of(@pages)) == root_of(earlier)
    and every number, page in @pages {
      (@old_pages.first_since(number, sequence) else page) == earlier[number]
    }
}

// Whether it has been rolled back, and has executed nothing since.
pub spec fn Memory.is_rolled_back(self) -> Bool {
  @sequences == [@executed] and @has_saved_nothing_since(@executed)
}

spec fn Memory.has_saved_nothing_since(self, first: Int) -> Bool {
  every number: Int {
    every sequence: Int {
      sequence < first
        or (@old_pages.first_since(number, sequence) is none
          and @old_checksums.first_since(number, sequence) is none)
    }
  }
}

pub fn Memory.new(page_count: PageCount) -> Memory {
  claim result.is_sound() and result.pages.size == page_count and result.executed == 0

  contents = pages.at_launch(page_count)
  Memory { tree: Tree.of(contents), pages: contents }
}

pub fn Memory.execute(edit self, command: Command) -> u32 {
  claim @history == old @history + [command]
  claim @pages == ideal.executed(old @pages, command)
  claim command.page < @pages.size and result == @pages[command.page][command.slot]

  @preserve(command.page)
  answer = pages.apply(edit @pages[command.page], command)
  @tree.update(command.page, @pages[command.page])
  @executed += 1
  @history = proof_only(@history + [command])
  answer
}

// Saves a page and the checksums above it, if this is their first change since the last
// checkpoint.
fn Memory.preserve(edit self, page_number: Size) {
  claim @old_pages.first_since(page_number, @newest_sequence()) is not none
  claim @old_checksums.first_since(root_node, @newest_sequence()) is not none

  proof if @tree.covers(@pages) { @tree.matches(@pages, root_node) }
  newest = @newest_sequence()
  _ = @old_pages.save(page_number, newest, @pages[page_number])
  var node = @tree.leaf_of(page_number)

  // Once it comes to a checksum that's saved already, so are all those above.
  while node >= root_node and @old_checksums.save(node, newest, @tree.at(node)) {
    invariant 0 <= node < @tree.nodes.size and @has_saved_nothing_since(newest + 1)
    invariant every each in root_node..=node {
      @old_checksums.first_since(each, newest) == (old @old_checksums).first_since(each, newest)
    }

    invariant every sequence in 0..=newest {
      @old_checksums.first_since(root_node, sequence)
        == ((old @old_checksums).first_since(root_node, sequence)
          else (if node < root_node { some(@tree.root()) } else { none }))
    }

    node /= 2
  }
}

// Radiation. The tree isn't told, which is what makes the damage silent.
pub fn Memory.flip(edit self, page_number: Size, bit: Bit) {
  pages.flip(edit @pages[page_number], bit)
}

// Holds the present state as a checkpoint. Nothing is copied until a command overwrites it.
pub fn Memory.mark_checkpoint(edit self) { @sequences.push(@executed) }

pub fn Memory.oldest_sequence(self) -> Int { @sequences[0] }

fn Memory.newest_sequence(self) -> Int { @sequences[@sequences.size - 1] }

// The sequences of the last `count` checkpoints that aren't after `limit`.
pub fn Memory.recent_sequences(self, count: Size, limit: Int) -> List<Int> {
  end = @sequences.partition_point(sequence => sequence <= limit)
  copy @sequences[..end].last_items(count)
}

fn Memory.holds(self, sequence: Int) -> Bool {
  @sequences.get(@sequences.partition_point(each => each < sequence)) == sequence
}

// A node's checksum at a checkpoint, or none if there's no such node or checkpoint.
pub fn Memory.checksum_at(self, sequence: Int, node: Int) -> Checksum? {
  claim if @is_sound() and node == root_node and result is some(root) {
    ideal.is_root(@pages.size, @history, sequence, root)
  }

  if not @tree.has(node) or not @holds(sequence) { return none }
  proof if @tree.covers(@pages) { @tree.matches(@pages, root_node) }
  @old_checksums.at(node, sequence) else @tree.at(node)
}

// A page at a checkpoint, or none if there's no such page or checkpoint.
pub fn Memory.page_at(self, sequence: Int, page_number: Int) -> Page? {
  if not @holds(sequence) { return none }
  @old_pages.at(page_number, sequence) else @pages.get(page_number)
}

// Drops the checkpoints before `sequence`, apart from the newest of all.
pub fn Memory.forget_before(edit self, sequence: Int) {
  older = @sequences[..@sequences.size - 1].partition_point(each => each < sequence)
  @sequences.remove_range(0, older)

  // A sweep visits all that's saved, so it waits until most of that is no longer needed.
  oldest = @oldest_sequence()
  if oldest - @swept_to <= @executed - oldest { return }
  @old_pages.forget_before(oldest)
  @old_checksums.forget_before(oldest)
  @swept_to = oldest
}

// Undoes the commands after a checkpoint. The other checkpoints go, since they may hold damage.
pub fn Memory.roll_back(edit self, sequence: Int) {
  claim @executed == sequence and @history.is_prefix_of(old @history) and @is_rolled_back()

  if not @holds(sequence) { panic("only a checkpoint that's held is rolled back to") }
  for number, edit page in @pages {
    if @old_pages.at(number, sequence) is some(earlier) { page = earlier }
  }

  @sequences = [sequence]
  @old_pages = past.empty()
  @old_checksums = past.empty()
  @swept_to = sequence
  @executed = sequence
  @history = proof_only(@history[..sequence])
  @rehash()
}

// Rebuilds the tree from what the pages really hold, which brings silent damage to light.
pub fn Memory.rehash(edit self) {
  claim @tree.covers(@pages) and @tree.root() == root_of(@pages)

  // So the right pages are all that it takes to mend a memory that's been rolled back.
  claim if @is_rolled_back() and @has_right_pages() { @is_sound() }

  @tree = Tree.of(@pages)
}

// Puts a good copy in place of a damaged page. Use it only between a rollback and the next command.
pub fn Memory.restore(edit self, page_number: Size, page: Page) {
  @pages[page_number] = page
  @tree.update(page_number, page)
}
