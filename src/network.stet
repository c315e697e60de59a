// A simulated link, which drops some messages and delays the rest, so that they may pass each
// other.
import random

const max_delay = 5  // in ticks

pub type Chance = F64 where 0.0 <= it <= 1.0, "has to be from 0 to 1"

pub data Packet<T> { due: Int, message: T }

pub type Link<T> {
  drop_chance: Chance,
  rng: random.Rng,
  pub readonly in_flight: List<Packet<T>> = [],
  pub readonly sent: Int = 0,
  pub readonly dropped: Int = 0,
}

pub fn link<T>(drop_chance: Chance, rng: random.Rng) -> Link<T> { Link { drop_chance, rng } }

pub fn Link.send(edit self, now: Int, take message: T) {
  @sent += 1
  if @rng.chance(@drop_chance) {
    @dropped += 1
  } else {
    @in_flight.push(Packet { due: now + @rng.between(1, max_delay), message })
  }
}

// Takes the next message that has arrived.
pub fn Link.receive(edit self, now: Int) -> T? {
  position = try @in_flight.find_where(packet => packet.due <= now)
  @in_flight.remove(position).message
}

test "a message that isn't dropped arrives once, from 1 to 5 ticks later" {
  var wire = link<Int>(0.25, random.new(1)), delays = Set<Int>(), arrived = List<Int>()
  for now in 0..1005 {
    if now < 1000 { wire.send(now, now) }
    while wire.receive(now) is some(sent_at) {
      delays.add(now - sent_at)
      arrived.push(sent_at)
    }
  }

  expect delays == Set.of([1, 2, 3, 4, 5]) and not arrived.is_sorted()
  expect wire.sent == 1000 and 200 < wire.dropped < 300
  expect arrived.size == 1000 - wire.dropped and Set.of(arrived).size == arrived.size
}

// A link that looked through all its messages for each one that arrives would take many minutes.
test "a burst of any size arrives promptly, and those of each tick in the order sent" {
  count = each(0, 1, 1000, 1_000_000)
  var wire = link<Int>(0.0, random.new(1)), total = 0
  for number in 0..count { wire.send(0, number) }
  for now in 1..=5 {
    var arrived = List<Int>()
    while wire.receive(now) is some(number) { arrived.push(number) }
    expect arrived.is_sorted()
    total += arrived.size
  }

  expect total == count
}
