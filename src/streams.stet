// Each use of chance has a random stream of its own, so that a change to one option leaves the
// other events where they were.
import random

// A case's position numbers its stream. Add a new one at the end, or every seed's flight changes.
pub type Stream = bus | downlink | uplink | commands | flips | uploads

pub fn Stream.rng(self, seed: u64) -> random.Rng { random.stream(seed, Int(self)) }
