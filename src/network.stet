// A simulated link, which drops some messages and delays the rest, so that they may pass each
// other.
import random

const max_delay = 5  // in ticks
const slot_count = max_delay + 1

pub type Chance = F64 where 0.0 <= it <= 1.0, "has to be from 0 to 1"

pub data Packet<T> { due: Int, message: T }

pub type Link<T> {
  drop_chance: Chance,
  rng: random.Rng,
  // The ticks go round these slots, and a packet waits in that of the tick at which it's due.
  slots: [List<Packet<T>>; slot_count] = [[], [], [], [], [], []],
  pub readonly in_flight: ProofOnly<List<Packet<T>>> = proof_only([]),  // those of all the slots
  pub readonly sent: Int = 0,
  pub readonly dropped: Int = 0,
}
  claim every slot, packets in @slots {
    every packet in packets {
      packet.due % slot_count == slot and is_among(packet, @in_flight)
    }
  }

pub fn link<T>(drop_chance: Chance, rng: random.Rng) -> Link<T> { Link { drop_chance, rng } }

pub fn Link.send(edit self, now: Size, take message: T) {
  @sent += 1
  if @rng.chance(@drop_chance) {
    @dropped += 1
  } else {
    packet = Packet { due: now + @rng.between(1, max_delay), message }
    @in_flight = proof_only(@in_flight + [packet])
    @slots[packet.due % slot_count].push(packet)
  }
}

spec fn is_among<T>(packet: Packet<T>, packets: [Packet<T>]) -> Bool {
  any other in packets { identical(other, packet) }
}

// Takes all that has arrived, in the order that it was sent. Call this at every tick.
pub fn Link.arrivals(edit self, now: Size) -> List<Packet<T>> {
  // It makes nothing up.
  claim every packet in result { is_among(packet, old @in_flight) }
  claim every packet in @in_flight { is_among(packet, old @in_flight) }

  slot = now % slot_count
  @in_flight = proof_only(@in_flight.filter(packet => packet.due % slot_count != slot))
  replace(edit @slots[slot], [])
}

test "a message that isn't dropped arrives once, from 1 to 5 ticks later" {
  var wire = link<Int>(0.25, random.new(1)), delays = Set<Int>(), arrived = List<Int>()
  for now in 0..1005 {
    if now < 1000 { wire.send(now, now) }
    for packet in wire.arrivals(now) {
      sent_at = packet.message
      delays.add(now - sent_at)
      arrived.push(sent_at)
    }
  }

  expect delays == Set.of([1, 2, 3, 4, 5]) and not arrived.is_sorted()
  expect wire.sent == 1000 and 200 < wire.dropped < 300
  expect arrived.size == 1000 - wire.dropped and Set.of(arrived).size == arrived.size
}

// A link that looked through all its messages for each one that arrives would take many minutes.
test "a burst of any size arrives promptly, and those of each tick in the order sent" {
  count = each(0, 1, 1000, 1_000_000)
  var wire = link<Int>(0.0, random.new(1)), total = 0
  for number in 0..count { wire.send(0, number) }
  for now in 1..=5 {
    arrived = wire.arrivals(now).map(packet => packet.message)
    expect arrived.is_sorted()
    total += arrived.size
  }

  expect total == count
}
