// A page of memory, and the commands that change one.
import sha256

pub const counters_per_page = 16
pub const bits_per_page = counters_per_page * 32

pub type Page = [u32; counters_per_page]
pub type PageCount = Int where it >= 1
pub type Slot = Int where 0 <= it < counters_per_page
pub type Bit = Int where 0 <= it < bits_per_page
pub type Checksum = [u8; 32]

// Adds to one counter. Its result, which the computers vote on, is the counter's new value.
pub data Command { page: Size, slot: Slot, amount: u32 }

// What every computer holds at launch. No two pages are alike, so that a mix-up would show.
pub fn at_launch(count: PageCount) -> List<Page> {
  List.filled_by(count, number => [u32.wrap(number); counters_per_page])
}

pub fn apply(edit page: Page, command: Command) -> u32 {
  page[command.slot] = page[command.slot] +% command.amount
  page[command.slot]
}

pub fn undo(edit page: Page, command: Command) {
  page[command.slot] = page[command.slot] -% command.amount
}

pub fn flip(edit page: Page, bit: Bit) { page[bit / 32] ^= u32(1) << (bit % 32) }

spec fn bytes_of(counters: [u32]) -> [u8] {
  claim result.size == 4 * counters.size

  last = counters.last() else return []
  bytes_of(counters[..counters.size - 1]) + last.be_bytes()[..]
}

pub fn checksum(page: Page) -> Checksum {
  claim never panics
  claim terminates
  claim result[..] == sha256.sha256_of(bytes_of(page))

  var bytes = [u8(0); 4 * counters_per_page]
  for slot, counter in page {
    invariant bytes[..4 * slot] == bytes_of(page[..slot])

    bytes.store_be32(4 * slot, counter)
  }

  sha256.sha256(bytes)
}

test "a command adds to one counter, which wraps" {
  var page: Page = [7; 16]
  expect apply(edit page, Command { page: 0, slot: 2, amount: u32.max_value() }) == 6
  expect page[2] == 6 and page.count(counter => counter == 7) == 15
}

test "every flipped bit gives a page another checksum" {
  clean: Page = [0; 16]
  var seen = Set.of([checksum(clean)])
  for bit in 0..bits_per_page {
    var page = copy clean
    flip(edit page, bit)
    seen.add(checksum(page))
  }

  expect seen.size == 513
}
