// One item's rulings with many others, as a set of the others' positions for each ruling.
import bitset { BitSet }
import ./rulebook { Ruling }

pub data Part { ruling: Ruling, others: BitSet }

// `opponents` has each position that's in a part. No position is in two.
pub type Row { pub readonly parts: List<Part>, pub readonly opponents: BitSet }
  claim every at: Size {
    @opponents.has(at) == any part in @parts { part.others.has(at) }
  }
  claim every at: Size {
    every part in @parts {
      if part.others.has(at) { ruling_among(@parts, at) == part.ruling }
    }
  }

pub fn Row.new() -> Row {
  claim every at: Size { result.ruling(at) is none }

  Row { parts: [], opponents: BitSet.new() }
}

// Gives the ruling to those of the others that have none yet.
pub fn Row.add(edit self, ruling: Ruling, take others: BitSet) {
  claim never panics
  claim every at: Size {
    @ruling(at)
      == if (old self).ruling(at) is none and (old others).has(at) {
        ruling
      } else {
        (old self).ruling(at)
      }
  }

  others.remove_all(@opponents)
  if others.is_empty() { return }
  @opponents.add_all(others)
  @parts.push(Part { ruling, others })
}

pub fn Row.get(self, at: Size) -> Ruling? {
  claim never panics
  claim result == @ruling(at)

  if not @opponents.has(at) { return none }
  @parts.first_where(part => part.others.has(at))?.ruling
}

// Whether the two have the same parts, in the same order.
pub fn Row.matches(self, other: Row) -> Bool {
  claim never panics
  claim if result {
    every at: Size { @ruling(at) == other.ruling(at) }
  }

  @parts.size == other.parts.size and every i, part in @parts {
    part.ruling == other.parts[i].ruling
      and part.others.has_all(other.parts[i].others)
      and other.parts[i].others.has_all(part.others)
  }
}

// Rows that match have the same fingerprint, and others seldom do.
pub fn Row.fingerprint(self) -> u64 {
  var hash: u64 = 0
  for Part { ruling, others } in @parts {
    hash = mixed(mixed(hash, u64(ruling.severity)), u64(Int(ruling.actor)))
    for word in others.key() { hash = mixed(hash, word) }
  }

  hash
}

fn mixed(hash: u64, word: u64) -> u64 {
  product = (hash ^ word) *% 0x9e37_79b9_7f4a_7c15 +% 1
  product ^ (product >> 29)
}

// The claims above are written in these terms, which are never compiled.

pub spec fn Row.ruling(self, at: Int) -> Ruling? { ruling_among(@parts, at) }

spec fn ruling_among(parts: [Part], at: Int) -> Ruling? {
  claim match result {
    some(ruling) => any part in parts { part.others.has(at) and part.ruling == ruling }
    none => every part in parts { not part.others.has(at) }
  }

  last = parts.last() else return none
  earlier = ruling_among(parts[..parts.size - 1], at)
  if earlier is none and last.others.has(at) { last.ruling } else { earlier }
}
