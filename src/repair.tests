import random
import ./helpers { from_peers }

fn repair_of(page_count: Int) -> Repair {
  Repair.new(Checkpoint { sequence: 0, root: Memory.new(page_count).tree.root() })
}

// Puts each open question to a peer, and returns how many there were.
fn ask(edit repair: Repair, edit own: Memory, peer: Memory) -> Int {
  questions = repair.questions()
  for question in questions {
    given = answer(peer, question) else panic("the peer holds the checkpoint")
    repair.accept(edit own, given, :peer)
  }

  questions.size
}

// Returns how many questions it took.
fn finish(edit repair: Repair, edit own: Memory, peer: Memory) -> Int {
  var asked = 0
  for _ in 0..50 {
    if repair.check(edit own) { return asked }
    asked += ask(edit repair, edit own, peer)
  }

  panic("the repair didn't finish")
}

test "exactly the damaged pages are fetched" (flips: List<(u8, pages.Bit)>) {
  count = each(1, 2, 7, 16)
  peer = Memory.new(count)
  var own = Memory.new(count), repair = repair_of(count)
  for (number, bit) in flips { own.flip(Int(number) % count, bit) }
  damaged = List.filled_by(count, n => n).filter(n => own.pages[n] != peer.pages[n])

  _ = finish(edit repair, edit own, peer)
  expect repair.repaired.sorted_by(fetch => fetch.page) == damaged.map(page => Fetch { page })
  expect own.pages == peer.pages and own.tree == peer.tree
}

test "one bad page in 256 takes one question for each level of the tree" {
  var own = Memory.new(256), repair = repair_of(256)
  own.flip(200, 5)
  expect finish(edit repair, edit own, Memory.new(256)) == 9
}

test "a peer's damaged page or tree is refused" {
  var own = Memory.new(8), repair = repair_of(8), bad_peer = Memory.new(8)
  own.flip(3, 0)
  bad_peer.flip(3, 1)
  if each(false, true) { bad_peer.rehash() }
  before = own.pages
  for _ in 0..10 {
    expect not repair.check(edit own)
    _ = ask(edit repair, edit own, bad_peer)
  }

  expect own.pages == before
  _ = finish(edit repair, edit own, Memory.new(8))
  expect repair.repaired == from_peers([3])
}

// A bad copy of one page may be the good copy of another.
test "a good copy is taken after any bad ones, and no bad one however often it comes" (
  sent: List<(Bool, u8)>,
) {
  right = pages.at_launch(2)
  var own = Memory.new(2), repair = repair_of(2)
  for number in 0..2 { own.flip(number, 0) }
  expect not repair.check(edit own)
  _ = ask(edit repair, edit own, Memory.new(2))
  for (is_second, choice) in sent {
    number = Int(is_second)
    var bad = right[1 - number]
    if choice % 8 != 0 { pages.flip(edit bad, 32 + Int(choice % 8)) }
    repair.accept(edit own, :page(own.tree.leaf_of(number), bad), :peer)
  }

  expect repair.repaired.is_empty()
  for number, page in right {
    repair.accept(edit own, :page(own.tree.leaf_of(number), page), :peer)
  }

  expect repair.repaired == from_peers([0, 1]) and own.pages == right
}

// A page and a pair of checksums are both 64 bytes, and are hashed alike. So a liar can pass either
// off as the other, and it has the wanted checksum.
test "a page isn't taken for a node's children, nor they for a page" {
  peer = Memory.new(2)
  var own = Memory.new(2), repair = repair_of(2)
  own.flip(1, 0)
  expect not repair.check(edit own)

  both = concat([peer.tree.at(2), peer.tree.at(3)])
  var forged: Page = [0; 16]
  for slot in 0..16 {
    forged[slot] = both.be32(4 * slot) else panic("it has 64 bytes")
  }

  expect pages.checksum(forged) == peer.tree.root()
  repair.accept(edit own, :page(root_node, forged), :peer)
  expect repair.questions() == [Question { sequence: 0, node: root_node }]

  _ = ask(edit repair, edit own, peer)
  var half: Checksum = [0; 32]  // Each counter of page 1 is 1.
  for at in 3..32 by 4 { half[at] = 1 }
  expect tree.join(half, half) == peer.tree.at(3)
  repair.accept(edit own, :children(3, half, half), :peer)
  expect repair.questions() == [Question { sequence: 0, node: 3 }] and repair.repaired.is_empty()
}

test "made-up answers change nothing" (answers: List<Answer>) {
  var own = Memory.new(2), repair = repair_of(2)
  own.flip(0, 40)
  expect not repair.check(edit own)
  before = (own.pages, repair.questions())
  for given in answers { repair.accept(edit own, given, :peer) }
  expect (own.pages, repair.questions()) == before
}

test "a page that's damaged after the walk has passed it is still repaired" {
  peer = Memory.new(8)
  var own = Memory.new(8), repair = repair_of(8)
  own.flip(7, 0)
  expect not repair.check(edit own)
  _ = ask(edit repair, edit own, peer)
  own.flip(0, 0)
  _ = finish(edit repair, edit own, peer)
  expect repair.repaired == from_peers([7, 0]) and own.pages == peer.pages
}

test "a question about no node gets no answer" {
  expect answer(Memory.new(4), Question { sequence: 0, node: each(-1, 0, 8, Int.max_value()) })
    is none
}

// The commands all go to page 0, and the other pages are overwritten at the very end, or never. A
// peer that looked through its checkpoints for each answer would take minutes.
test "a peer answers promptly about any page or branch at any checkpoint, however many it holds" {
  var peer = Memory.new(4), rng = random.new(1)
  count = 100_000
  for _ in 0..count {
    _ = peer.execute(pages.Command { page: 0, slot: 0, amount: 1 })
    peer.mark_checkpoint()
  }

  for page in [1, 2] { _ = peer.execute(pages.Command { page, slot: 0, amount: 1 }) }
  launch = Memory.new(4)
  for _ in 0..500_000 {
    question = Question { sequence: rng.below(count), node: rng.between(3, 7) }
    if question.node == 4 {
      expect answer(peer, question) is some(:page(4, page)) and page[0] == question.sequence
    } else {
      expect answer(peer, question) == answer(launch, Question { ..question, sequence: 0 })
    }
  }
}
