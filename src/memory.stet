// One computer's pages, as they are now and as they were at each checkpoint that it still holds.
// A *sequence* is a count of commands: checkpoint 32 is the memory after the first 32.
import ./ideal
import ./pages { Bit, Checksum, Command, Page, PageCount }
import ./tree { Tree, root_node, root_of }

// What was overwritten between one checkpoint and the next. The rest is shared with later
// snapshots or with the working pages, so damage to a working page may damage a checkpoint too.
type Snapshot {
  sequence: Int,
  pages: Map<Int, Page> = Map(),
  checksums: Map<Int, Checksum> = Map(),
}

pub type Memory {
  pub readonly pages: List<Page>,
  pub readonly tree: Tree,
  pub readonly executed: Int = 0,
  snapshots: List<Snapshot>,  // oldest first
  // The commands that have been executed, and not rolled back.
  pub readonly history: ProofOnly<List<Command>> = proof_only([]),
} where snapshots.size >= 1
  claim @tree.page_count() == @pages.size and @history.size == @executed
  claim every snapshot in @snapshots { 0 <= snapshot.sequence <= @executed }
  claim every method { @pages.size == old @pages.size }

  // Nothing but radiation, or a wrong page from a peer, damages a memory.
  claim every method except [flip, restore] {
    if (old self).is_sound() { @is_sound() }
  }

// Whether the pages, the tree, and each checkpoint's pages and root, are just what the commands
// should have made.
pub spec fn Memory.is_sound(self) -> Bool {
  @has_right_pages() and @tree.covers(@pages) and every position, snapshot in @snapshots {
    snapshot.undoes(@right_pages_at(position + 1), @right_pages_at(position))
  }
}

pub spec fn Memory.has_right_pages(self) -> Bool {
  @pages == ideal.pages_after(@pages.size, @history)
}

// What the pages should have been at a snapshot, or be now if it's past the last.
spec fn Memory.right_pages_at(self, position: Int) -> [Page] {
  sequence = @snapshots.get(position)?.sequence else @executed
  ideal.pages_after(@pages.size, @history[..sequence])
}

// Whether putting back what it saved turns the later pages and root into the earlier ones.
spec fn Snapshot.undoes(self, later: [Page], earlier: [Page]) -> Bool {
  later.size == earlier.size
    and (@checksums.get(root_node) else root_of(later)) == root_of(earlier)
    and every number, page in later { (@pages.get(number) else page) == earlier[number] }
}

// Whether it has been rolled back, and has executed nothing since.
pub spec fn Memory.is_rolled_back(self) -> Bool {
  @snapshots is [only]
    and only.sequence == @executed
    and only.pages.is_empty()
    and only.checksums.is_empty()
}

pub fn Memory.new(page_count: PageCount) -> Memory {
  claim result.is_sound() and result.pages.size == page_count and result.executed == 0

  contents = pages.at_launch(page_count)
  Memory { tree: Tree.of(contents), pages: contents, snapshots: [Snapshot { sequence: 0 }] }
}

pub fn Memory.execute(edit self, command: Command) -> u32 {
  claim @history == old @history + [command]
  claim @pages == ideal.executed(old @pages, command)
  claim command.page < @pages.size and result == @pages[command.page][command.slot]

  @preserve(command.page)
  answer = pages.apply(edit @pages[command.page], command)
  @tree.update(command.page, @pages[command.page])
  @executed += 1
  @history = proof_only(@history + [command])
  answer
}

// Saves a page and the checksums above it, if this is their first change since the last snapshot.
fn Memory.preserve(edit self, page_number: Size) {
  claim @snapshots.last() is some(last)
    and last.pages.has(page_number)
    and last.checksums.has(root_node)

  proof if @tree.covers(@pages) { @tree.matches(@pages, root_node) }
  edit snapshot = @snapshots[@snapshots.size - 1]
  _ = snapshot.pages.get_or_insert(page_number, @pages[page_number])
  var node = @tree.leaf_of(page_number)
  spec before = snapshot.checksums.get(root_node)
  while node >= root_node {
    invariant snapshot.checksums.get(root_node)
      == if node >= root_node { before } else { before else @tree.root() }

    _ = snapshot.checksums.get_or_insert(node, @tree.at(node))
    node /= 2
  }

  // Only the last snapshot has changed, and what it gained is what the memory holds now.
  prove @history[..@executed] == @history
  prove every position in 0..=@snapshots.size {
    @right_pages_at(position) == (old self).right_pages_at(position)
  }

  spec last = @snapshots.size - 1
  prove if (old self).is_sound() { @right_pages_at(@snapshots.size) == @pages }
  prove if (old self).is_sound() { (old @snapshots)[last].undoes(@pages, @right_pages_at(last)) }
  prove if (old self).is_sound() { @snapshots[last].undoes(@pages, @right_pages_at(last)) }
  prove every position in 0..last { identical(@snapshots[position], (old @snapshots)[position]) }
}

// Radiation. The tree isn't told, which is what makes the damage silent.
pub fn Memory.flip(edit self, page_number: Size, bit: Bit) {
  pages.flip(edit @pages[page_number], bit)
}

pub fn Memory.take_snapshot(edit self) { @snapshots.push(Snapshot { sequence: @executed }) }

pub fn Memory.oldest_sequence(self) -> Int { @snapshots[0].sequence }

// The sequences of the last `count` snapshots that aren't after `limit`.
pub fn Memory.recent_sequences(self, count: Size, limit: Int) -> List<Int> {
  end = @snapshots.partition_point(snapshot => snapshot.sequence <= limit)
  @snapshots[..end].last_items(count).map(snapshot => snapshot.sequence)
}

fn Memory.position_of(self, sequence: Int) -> Size? {
  position = @snapshots.partition_point(snapshot => snapshot.sequence < sequence)
  if (try @snapshots.get(position)).sequence == sequence { position } else { none }
}

// A node's checksum at a checkpoint, or none if there's no such node or snapshot.
pub fn Memory.checksum_at(self, sequence: Int, node: Int) -> Checksum? {
  claim if @is_sound() and node == root_node and result is some(root) {
    ideal.is_root(@pages.size, @history, sequence, root)
  }

  if not @tree.has(node) { return none }
  proof if @tree.covers(@pages) { @tree.matches(@pages, root_node) }
  first = try @position_of(sequence)
  for offset, snapshot in @snapshots[first..] {
    invariant if @is_sound() and node == root_node {
      root_of(@right_pages_at(first + offset)) == root_of(@right_pages_at(first))
    }

    if snapshot.checksums.get(node) is some(checksum) { return checksum }
  }

  @tree.at(node)
}

// A page at a checkpoint, or none if there's no such page or snapshot.
pub fn Memory.page_at(self, sequence: Int, page_number: Int) -> Page? {
  for snapshot in @snapshots[(try @position_of(sequence))..] {
    if snapshot.pages.get(page_number) is some(page) { return page }
  }

  @pages.get(page_number)
}

// Drops the snapshots before `sequence`, apart from the newest of all.
pub fn Memory.forget_before(edit self, sequence: Int) {
  older = @snapshots[..@snapshots.size - 1].partition_point(each => each.sequence < sequence)
  @snapshots.remove_range(0, older)
}

// Undoes the commands after a checkpoint. The other snapshots go, since they may hold damage.
pub fn Memory.roll_back(edit self, sequence: Int) {
  claim @executed == sequence and @history.is_prefix_of(old @history) and @is_rolled_back()

  position = @position_of(sequence) else panic("only a checkpoint that's held is rolled back to")
  for offset, snapshot in reverse @snapshots[position..] {
    invariant if (old self).is_sound() { @pages == (old self).right_pages_at(position + offset) }

    spec later = @pages
    for number, page in snapshot.pages {
      invariant every each in 0..later.size {
        @pages[each]
          == if _rest.has(each) { later[each] } else { snapshot.pages.get(each) else later[each] }
      }

      @pages[number] = page
    }
  }

  @snapshots = [Snapshot { sequence }]
  @executed = sequence
  @history = proof_only(@history[..sequence])
  @rehash()
}

// Rebuilds the tree from what the pages really hold, which brings silent damage to light.
pub fn Memory.rehash(edit self) {
  claim @tree.covers(@pages) and @tree.root() == root_of(@pages)

  // So the right pages are all that it takes to mend a memory that's been rolled back.
  claim if @is_rolled_back() and @has_right_pages() { @is_sound() }

  @tree = Tree.of(@pages)
}

// Puts a good copy in place of a damaged page. Use it only between a rollback and the next command.
pub fn Memory.restore(edit self, page_number: Size, page: Page) {
  @pages[page_number] = page
  @tree.update(page_number, page)
}
