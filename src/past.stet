// What a memory's pages, or its checksums, were at earlier checkpoints. They're filed by number, so
// that no time goes on the checkpoints that passed one by, however many there are.

// What was overwritten first after checkpoint `sequence`.
data Version<T> { sequence: Int, value: T }

pub type Past<T: Plain> { by_number: Map<Int, List<Version<T>>> }
  claim every _, versions in @by_number { is_oldest_first(versions) }

spec fn is_oldest_first<T: Plain>(versions: [Version<T>]) -> Bool {
  every later in 0..versions.size {
    every earlier in 0..later { versions[earlier].sequence < versions[later].sequence }
  }
}

// What was overwritten first after this checkpoint or a later one.
pub spec fn Past.first_since(self, number: Int, sequence: Int) -> T? {
  first_of(try @by_number.get(number), sequence)
}

spec fn first_of<T: Plain>(versions: [Version<T>], sequence: Int) -> T? {
  versions.first_where(each => each.sequence >= sequence)?.value
}

pub fn empty<T: Plain>() -> Past<T> {
  claim every number: Int {
    every sequence: Int { result.first_since(number, sequence) is none }
  }

  Past { by_number: Map() }
}

// The value at checkpoint `sequence`, or none if it hasn't been overwritten since.
pub fn Past.at(self, number: Int, sequence: Int) -> T? {
  claim identical(result, @first_since(number, sequence))

  versions = try @by_number.get(number)

  // A recovery mostly asks about the oldest checkpoints that are held, which this spares a search.
  if versions.first() is some(oldest) and oldest.sequence >= sequence { return oldest.value }
  versions.get(versions.partition_point(each => each.sequence < sequence))?.value
}

// Saves a value that's about to be overwritten. Returns false if one has been since checkpoint
// `sequence`.
pub fn Past.save(edit self, number: Int, sequence: Int, value: T) -> Bool {
  claim result == ((old self).first_since(number, sequence) is none)
  claim every each: Int {
    every since: Int {
      identical(
        @first_since(each, since),
        (old self).first_since(each, since)
          else (if each == number and since <= sequence { some(value) } else { none }),
      )
    }
  }

  edit versions = @by_number.get_or_insert(number, [])
  if versions.last() is some(newest) and newest.sequence >= sequence { return false }
  versions.push(Version { sequence, value })
  true
}

pub fn Past.forget_before(edit self, oldest: Int) {
  claim every number: Int {
    every sequence: Int {
      identical(
        @first_since(number, sequence),
        (old self).first_since(number, max(sequence, oldest)),
      )
    }
  }

  for _, edit versions in @by_number { drop_before(edit versions, oldest) }
  @by_number.retain((_, versions) => not versions.is_empty())
}

fn drop_before<T: Plain>(edit versions: List<Version<T>>, oldest: Int) {
  proved require is_oldest_first(versions)
  claim is_oldest_first(versions)
  claim every sequence: Int {
    identical(first_of(versions, sequence), first_of(old versions, max(sequence, oldest)))
  }

  versions.remove_range(0, versions.partition_point(each => each.sequence < oldest))
}
