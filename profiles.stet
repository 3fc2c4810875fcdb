// An item, as the rules see it.
import bitset { BitSet }

// The tags that an item has or inherits, in a form that's quick both to list and to test. The sieve
// has a bit for each tag, which many others share, and rules most of the rest out without a search.
// A bit of its own for each would make an item cost more the later its tags were declared.
pub type Profile { pub readonly tags: List<Size>, sieve: BitSet }
  claim is_nondecreasing(@tags)
  claim every tag in @tags { @sieve.has(tag % sieve_size) }

const sieve_size = 1024

pub fn Profile.of(tags: [Size]) -> Profile {
  proved require is_nondecreasing(tags)
  claim result.tags == tags

  var sieve = BitSet.of_words(List.filled(sieve_size / 64, u64(0)))  // It never has to grow.
  for tag in tags { sieve.add(tag % sieve_size) }
  Profile { tags, sieve }
}

pub inline fn Profile.has(self, tag: Size) -> Bool {
  claim result == @tags.has(tag)

  @may_have(tag) and @tags.get(@tags.partition_point(each => each < tag)) == tag
}

// Asks only the sieve, so it may also be true of a tag that the item doesn't have.
pub fn Profile.may_have(self, tag: Size) -> Bool { @sieve.has(tag % sieve_size) }

// The claims above are written in these terms, which are never compiled.

// Whether these are in order. Repeats are allowed.
pub spec fn is_nondecreasing(numbers: [Size]) -> Bool {
  opaque

  every j in 0..numbers.size {
    every i in 0..j { numbers[i] <= numbers[j] }
  }
}
