// One item's rulings with many others, as a set of the others' positions for each ruling.
import bitset { BitSet }
import ./profiles { Profile }
import ./rule_meaning { is_right_clash, ruling_of }
import ./rulings { Rule, Ruling }

// The others that have this ruling or an earlier layer's. So a ruling is found by binary search.
data Layer { ruling: Ruling, others: BitSet }

// `opponents` has the others that have any ruling.
pub type Row { layers: List<Layer>, pub readonly opponents: BitSet }
  claim every at: Size {
    @opponents.has(at) == (ruling_among(@layers, at) is not none)
  }
  claim are_nested(@layers)

pub fn Row.new() -> Row {
  claim every at: Size { result.ruling(at) is none }

  Row { layers: [], opponents: BitSet.new() }
}

// Gives the ruling to those of the others that have none yet.
pub fn Row.add(edit self, ruling: Ruling, take others: BitSet) {
  claim never panics
  claim every at: Size {
    @ruling(at)
      == if (old self).ruling(at) is none and (old others).has(at) {
        ruling
      } else {
        (old self).ruling(at)
      }
  }

  if @opponents.has_all(others) { return }
  others.add_all(@opponents)
  @opponents.add_all(others)
  @layers.push(Layer { ruling, others })
}

// Gives a ruling of this severity to the others that the item acts on, and those that act on it,
// unless they have one already.
pub fn Row.add_level(edit self, severity: Size, take targets: BitSet, take actors: BitSet) {
  claim never panics
  claim every at: Size {
    @ruling(at)
      == ((old self).ruling(at)
        else ruling_of(severity, (old targets).has(at), (old actors).has(at)))
  }

  var both = copy targets
  both.retain_all(actors)
  @add(Ruling { severity, actor: :both }, both)
  @add(Ruling { severity, actor: :first }, targets)
  @add(Ruling { severity, actor: :second }, actors)
}

pub fn Row.get(self, at: Size) -> Ruling? {
  claim never panics
  claim result == @ruling(at)

  if not @opponents.has(at) { return none }
  @layers[@layers.partition_point(layer => not layer.others.has(at))].ruling
}

// Whether the two have the same layers, in the same order.
pub fn Row.matches(self, other: Row) -> Bool {
  claim never panics
  claim if result {
    every at: Size { @ruling(at) == other.ruling(at) }
  }

  @layers.size == other.layers.size and every i, layer in @layers {
    layer.ruling == other.layers[i].ruling
      and layer.others.has_all(other.layers[i].others)
      and other.layers[i].others.has_all(layer.others)
  }
}

// Rows that match have the same fingerprint, and others seldom do.
pub fn Row.fingerprint(self) -> u64 {
  var hash: u64 = 0
  for Layer { ruling, others } in @layers {
    hash = mixed(mixed(hash, u64(ruling.severity)), u64(Int(ruling.actor)))
    for word in others.key() { hash = mixed(hash, word) }
  }

  hash
}

// This is 2^64 divided by the golden ratio. It's odd, so multiplying by it loses nothing, and its
// bits are well spread, so each bit of a word affects many of the higher ones.
const golden_multiplier: u64 = 0x9e37_79b9_7f4a_7c15

// A product only carries upward, so its high bits are folded back down. About half a word will do.
const fold_shift = 29

// A poor mix would only cost time, since rows with one fingerprint are still compared.
fn mixed(hash: u64, word: u64) -> u64 {
  // Without the 1, a hash of zero would stay the same through any number of empty words.
  product = (hash ^ word) *% golden_multiplier +% 1
  product ^ (product >> fold_shift)
}

// The claims above are written in these terms, which are never compiled.

pub spec fn Row.ruling(self, at: Size) -> Ruling? { ruling_among(@layers, at) }

spec fn ruling_among(layers: [Layer], at: Size) -> Ruling? {
  opaque

  layers[try layers.find_where(layer => layer.others.has(at))].ruling
}

spec fn are_nested(layers: [Layer]) -> Bool {
  opaque

  every at: Size {
    every j in 0..layers.size {
      every i in 0..j {
        if layers[i].others.has(at) { layers[j].others.has(at) }
      }
    }
  }
}

// Whether the row has the item's clash with each of the others, and nothing past them.
pub spec fn is_row_of(
  rules: [Rule],
  item: [Size],
  others: [Profile],
  limit: Int,
  row: Row,
) -> Bool {
  (every at, other in others {
    is_right_clash(rules, item, other.tags, limit, row.ruling(at))
  })
    and every at: Size {
      if row.opponents.has(at) { at < others.size }
    }
}
