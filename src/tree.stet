// A tree of page checksums. Nodes are numbered as in a binary heap: the root is 1, the children of
// n are 2n and 2n + 1, and the last half of the nodes are the leaves, one for each page.
import sha256
import ./pages { Checksum, Page }

pub const root_node = 1

pub type Tree { pub readonly nodes: List<Checksum> }  // Node 0 isn't used.
  claim @nodes.size >= 2 and @nodes.size % 2 == 0

  // Each node is the checksum of its two children.
  claim every node in root_node..@nodes.size / 2 { is_joined(@nodes, node) }

spec fn is_joined(nodes: [Checksum], node: Int) -> Bool {
  0 <= 2 * node < nodes.size - 1 and nodes[node] == join(nodes[2 * node], nodes[2 * node + 1])
}

// What a node's checksum has to be, for these pages.
pub spec fn checksum_of(contents: [Page], node: Int) -> Checksum {
  decreases 2 * contents.size - node

  if not (root_node <= node < 2 * contents.size) { return [0; 32] }
  if node >= contents.size { return pages.checksum(contents[node - contents.size]) }
  join(checksum_of(contents, 2 * node), checksum_of(contents, 2 * node + 1))
}

pub spec fn root_of(contents: [Page]) -> Checksum { checksum_of(contents, root_node) }

pub spec fn Tree.page_count(self) -> Int { @nodes.size / 2 }

// Whether there's one leaf for each of these pages, with that page's checksum.
pub spec fn Tree.covers(self, contents: [Page]) -> Bool {
  contents.size == @page_count()
    and every number, page in contents { @nodes[contents.size + number] == pages.checksum(page) }
}

// The checksum of a node that has these children.
pub fn join(left: Checksum, right: Checksum) -> Checksum {
  claim never panics
  claim terminates
  claim result[..] == sha256.sha256_of(left[..] + right[..])

  var both = [u8(0); 64]
  both[..32].copy_from(left)
  both[32..].copy_from(right)
  sha256.sha256(both)
}

pub fn Tree.of(contents: [Page]) -> Tree {
  require contents.size >= 1
  claim result.covers(contents) and result.root() == root_of(contents) by {
    result.matches(contents, root_node)
  }

  var nodes = List.filled(contents.size, [u8(0); 32])
  for page in contents { nodes.push(pages.checksum(page)) }
  for node in reverse root_node..contents.size {
    nodes[node] = join(nodes[2 * node], nodes[2 * node + 1])
  }

  Tree { nodes }
}

pub fn Tree.at(self, node: Int) -> Checksum { @nodes[node] }

pub fn Tree.root(self) -> Checksum { @nodes[root_node] }

pub fn Tree.has(self, node: Int) -> Bool { root_node <= node < @nodes.size }

pub fn Tree.leaf_of(self, page_number: Size) -> Int { @nodes.size / 2 + page_number }

// Returns the number of a leaf's page, or none for a node that has children.
pub fn Tree.page_under(self, node: Int) -> Size? { Size.of(node - @nodes.size / 2) }

// Records one page's new contents. It reads no other page, so damage elsewhere stays silent.
pub fn Tree.update(edit self, page_number: Size, page: Page) {
  claim @nodes.size == old @nodes.size
  claim @at(@leaf_of(page_number)) == pages.checksum(page)
  claim every leaf in @page_count()..@nodes.size {
    leaf == @leaf_of(page_number) or @nodes[leaf] == (old @nodes)[leaf]
  }

  var node = @leaf_of(page_number)
  @nodes[node] = pages.checksum(page)
  while node > root_node {
    invariant every other in root_node..@nodes.size / 2 {
      other == node / 2 or is_joined(@nodes, other)
    }

    node /= 2
    @nodes[node] = join(@nodes[2 * node], @nodes[2 * node + 1])
  }
}

// A tree that has the right leaves has the right checksum at every node.
pub proof fn Tree.matches(self, contents: [Page], node: Int) {
  require @covers(contents), root_node <= node < 2 * contents.size
  decreases 2 * contents.size - node
  claim @nodes[node] == checksum_of(contents, node)

  if node < contents.size {
    @matches(contents, 2 * node)
    @matches(contents, 2 * node + 1)
  }
}

// Whether SHA-256 has been broken: at some node, these two trees get one checksum from two inputs.
pub spec fn collide(a: [Page], b: [Page]) -> Bool {
  any node in root_node..2 * a.size {
    checksum_of(a, node) == checksum_of(b, node) and not have_same_input(a, b, node)
  }
}

spec fn have_same_input(a: [Page], b: [Page], node: Int) -> Bool {
  if node >= a.size { return a.get(node - a.size) == b.get(node - a.size) }
  checksum_of(a, 2 * node) == checksum_of(b, 2 * node)
    and checksum_of(a, 2 * node + 1) == checksum_of(b, 2 * node + 1)
}

// The root covers every page: two memories that have the same root have the same pages, unless
// they're a collision.
pub proof fn root_covers_every_page(a: [Page], b: [Page]) {
  require a.size == b.size, root_of(a) == root_of(b), not collide(a, b)
  claim a == b

  prove every number in 0..a.size { a[number] == b[number] } by {
    agree_down_to(a, b, a.size + number)
  }
}

proof fn agree_down_to(a: [Page], b: [Page], node: Int) {
  require a.size == b.size, root_of(a) == root_of(b), not collide(a, b)
  require root_node <= node < 2 * a.size
  claim checksum_of(a, node) == checksum_of(b, node)

  if node > root_node { agree_down_to(a, b, node / 2) }
}

test "the root depends on every page, and an update gives the same tree as a new one" {
  count = each(1..=9)
  number = each(0..count)
  var contents = pages.at_launch(count)
  var tree = Tree.of(contents)
  clean_root = tree.root()

  pages.flip(edit contents[number], 77)
  tree.update(number, contents[number])
  expect tree.root() != clean_root
  expect tree == Tree.of(contents)
  expect tree.page_under(tree.leaf_of(number)) == number
}

test "the root depends on the order of the pages" {
  contents = pages.at_launch(4)
  expect Tree.of(contents).root() != Tree.of(contents.reversed()).root()
}
