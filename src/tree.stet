// A tree of page checksums. Nodes are numbered as in a binary heap: the root is 1, the children of
// n are 2n and 2n + 1, and the last half of the nodes are the leaves, one for each page.
import sha256
import ./pages { Checksum, Page }

pub const root_node = 1

pub type Tree { nodes: List<Checksum> }  // Node 0 isn't used.

// The checksum of a node that has these children.
pub fn join(left: Checksum, right: Checksum) -> Checksum {
  var hash = sha256.Sha256.new()
  hash.add(left)
  hash.add(right)
  hash.digest()
}

pub fn Tree.of(contents: [Page]) -> Tree {
  require contents.size >= 1

  var nodes = List.filled(contents.size, [u8(0); 32])
  for page in contents { nodes.push(pages.checksum(page)) }
  for node in reverse root_node..contents.size {
    nodes[node] = join(nodes[2 * node], nodes[2 * node + 1])
  }

  Tree { nodes }
}

pub fn Tree.at(self, node: Int) -> Checksum { @nodes[node] }

pub fn Tree.root(self) -> Checksum { @nodes[root_node] }

pub fn Tree.has(self, node: Int) -> Bool { root_node <= node < @nodes.size }

pub fn Tree.leaf_of(self, page_number: Size) -> Int { @nodes.size / 2 + page_number }

// Returns the number of a leaf's page, or none for a node that has children.
pub fn Tree.page_under(self, node: Int) -> Size? { Size.of(node - @nodes.size / 2) }

// Records one page's new contents. It reads no other page, so damage elsewhere stays silent.
pub fn Tree.update(edit self, page_number: Size, page: Page) {
  var node = @leaf_of(page_number)
  @nodes[node] = pages.checksum(page)
  while node > root_node {
    node /= 2
    @nodes[node] = join(@nodes[2 * node], @nodes[2 * node + 1])
  }
}

test "the root depends on every page, and an update gives the same tree as a new one" {
  count = each(1..=9)
  number = each(0..count)
  var contents = pages.at_launch(count)
  var tree = Tree.of(contents)
  clean_root = tree.root()

  pages.flip(edit contents[number], 77)
  tree.update(number, contents[number])
  expect tree.root() != clean_root
  expect tree == Tree.of(contents)
  expect tree.page_under(tree.leaf_of(number)) == number
}

test "the root depends on the order of the pages" {
  contents = pages.at_launch(4)
  expect Tree.of(contents).root() != Tree.of(contents.reversed()).root()
}
