// A set of positions that takes at most a word for each, and only a bit where they're close.
import bitset { BitSet }

pub type Subset = sparse(List<Size>) | dense(BitSet)

const bits_in_word = 64

// A list this short is as quick as any bits.
const short_list_size = 8

pub fn Subset.of(bits: BitSet) -> Subset {
  claim never panics
  claim every at: Size { result.has(at) == bits.has(at) }
  claim result.is_in_order()

  if is_dense(bits.count(), bits.last() else 0) { :dense(bits) } else { :sparse(bits.list()) }
}

// `span` is how many positions there are in all.
pub fn Subset.add(edit self, position: Size, span: Size) {
  claim never panics
  claim every at: Size { @has(at) == ((old self).has(at) or at == position) }

  if self is :sparse(positions) and is_dense(positions.size, span) {
    self = :dense(BitSet.of(positions))
  }

  match edit self {
    :sparse(positions) => positions.push(position)
    :dense(bits) => bits.add(position)
  }
}

// Whether a bit for each of `span` positions is better than a list of this length.
pub fn is_dense(length: Size, span: Size) -> Bool { length > short_list_size + span / bits_in_word }

// A position that was added twice may count twice.
pub fn Subset.count(self) -> Size {
  match self {
    :sparse(positions) => positions.size
    :dense(bits) => bits.count()
  }
}

pub fn Subset.list(self) -> List<Size> {
  claim never panics
  claim every at: Size { result.has(at) == @has(at) }
  claim if @is_in_order() { is_strictly_increasing(result) }

  match self {
    :sparse(positions) => positions
    :dense(bits) => bits.list()
  }
}

pub fn Subset.add_to(self, edit other: BitSet) {
  claim never panics
  claim every at: Size { other.has(at) == ((old other).has(at) or @has(at)) }

  match self {
    :sparse(positions) => {
      for at in positions { other.add(at) }
    }
    :dense(bits) => other.add_all(bits)
  }
}

// This looks through a sparse set's whole list.
pub fn Subset.has(self, at: Size) -> Bool {
  match self {
    :sparse(positions) => positions.has(at)
    :dense(bits) => bits.has(at)
  }
}

// The claims above are written in these terms, which are never compiled.

pub spec fn Subset.is_in_order(self) -> Bool {
  if self is :sparse(positions) { is_strictly_increasing(positions) }
}

// Whether these are in order, and none is repeated.
pub spec fn is_strictly_increasing(positions: [Size]) -> Bool {
  every j in 0..positions.size {
    every i in 0..j { positions[i] < positions[j] }
  }
}
