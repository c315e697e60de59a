// One computer's pages, as they are now and as they were at each checkpoint that it still holds.
// A *sequence* is a count of commands: checkpoint 32 is the memory after the first 32.
import ./pages { Bit, Checksum, Command, Page, PageCount }
import ./tree { Tree, root_node }

// What was overwritten between one checkpoint and the next. The rest is shared with later
// snapshots or with the working pages, so damage to a working page may damage a checkpoint too.
type Snapshot {
  sequence: Int,
  pages: Map<Int, Page> = Map(),
  checksums: Map<Int, Checksum> = Map(),
}

pub type Memory {
  pub readonly pages: List<Page>,
  pub readonly tree: Tree,
  pub readonly executed: Int = 0,
  snapshots: List<Snapshot>,  // oldest first
} where snapshots.size >= 1
  claim @tree.page_count() == @pages.size

pub fn Memory.new(page_count: PageCount) -> Memory {
  contents = pages.at_launch(page_count)
  Memory { tree: Tree.of(contents), pages: contents, snapshots: [Snapshot { sequence: 0 }] }
}

pub fn Memory.execute(edit self, command: Command) -> u32 {
  @preserve(command.page)
  answer = pages.apply(edit @pages[command.page], command)
  @tree.update(command.page, @pages[command.page])
  @executed += 1
  answer
}

// Saves a page and the checksums above it, if this is their first change since the last snapshot.
fn Memory.preserve(edit self, page_number: Size) {
  edit snapshot = @snapshots[@snapshots.size - 1]
  _ = snapshot.pages.get_or_insert(page_number, @pages[page_number])
  var node = @tree.leaf_of(page_number)
  while node >= root_node {
    _ = snapshot.checksums.get_or_insert(node, @tree.at(node))
    node /= 2
  }
}

// Radiation. The tree isn't told, which is what makes the damage silent.
pub fn Memory.flip(edit self, page_number: Size, bit: Bit) {
  pages.flip(edit @pages[page_number], bit)
}

pub fn Memory.take_snapshot(edit self) { @snapshots.push(Snapshot { sequence: @executed }) }

// The sequences of the last `count` snapshots that aren't after `limit`.
pub fn Memory.recent_sequences(self, count: Size, limit: Int) -> List<Int> {
  end = @snapshots.partition_point(snapshot => snapshot.sequence <= limit)
  @snapshots[..end].last_items(count).map(snapshot => snapshot.sequence)
}

fn Memory.position_of(self, sequence: Int) -> Size? {
  position = @snapshots.partition_point(snapshot => snapshot.sequence < sequence)
  if (try @snapshots.get(position)).sequence == sequence { position } else { none }
}

// A node's checksum at a checkpoint, or none if there's no such node or snapshot.
pub fn Memory.checksum_at(self, sequence: Int, node: Int) -> Checksum? {
  if not @tree.has(node) { return none }
  for snapshot in @snapshots[(try @position_of(sequence))..] {
    if snapshot.checksums.get(node) is some(checksum) { return checksum }
  }

  @tree.at(node)
}

// A page at a checkpoint, or none if there's no such page or snapshot.
pub fn Memory.page_at(self, sequence: Int, page_number: Int) -> Page? {
  for snapshot in @snapshots[(try @position_of(sequence))..] {
    if snapshot.pages.get(page_number) is some(page) { return page }
  }

  @pages.get(page_number)
}

// Drops the snapshots before `sequence`, apart from the newest of all.
pub fn Memory.forget_before(edit self, sequence: Int) {
  older = @snapshots[..@snapshots.size - 1].partition_point(each => each.sequence < sequence)
  @snapshots.remove_range(0, older)
}

// Undoes the commands after a checkpoint. The other snapshots go, since they may hold damage.
pub fn Memory.roll_back(edit self, sequence: Int) {
  position = @position_of(sequence) else panic("only a checkpoint that's held is rolled back to")
  for snapshot in reverse @snapshots[position..] {
    for number, page in snapshot.pages { @pages[number] = page }
  }

  @snapshots = [Snapshot { sequence }]
  @executed = sequence
  @rehash()
}

// Rebuilds the tree from what the pages really hold, which brings silent damage to light.
pub fn Memory.rehash(edit self) { @tree = Tree.of(@pages) }

// Puts a good copy in place of a damaged page. Use it only between a rollback and the next command.
pub fn Memory.restore(edit self, page_number: Size, page: Page) {
  @pages[page_number] = page
  @tree.update(page_number, page)
}
