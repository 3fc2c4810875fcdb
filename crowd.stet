// Decides what happens between one item and each of many others.
import bitset { BitSet }
import ./crowd_index { CrowdIndex }
import ./pairs
import ./profiles { Profile }
import ./rows { Row, is_row_of }
import ./rulebook { Rulebook }

// With no more others than this, deciding each pair is quicker than making an index.
const max_unindexed_others = 8

// `limit` is the lowest severity that gets a ruling.
pub type Crowd {
  pub readonly book: read Rulebook,
  pub readonly others: [Profile],
  pub readonly limit: Size,
  // A small crowd has none.
  index: CrowdIndex?,
}
  claim if @index is some(index) {
    identical(index.book, @book) and identical(index.others, @others) and index.limit == @limit
  }

// `askers` are the profiles whose rows will be asked for. They only affect the speed.
pub fn Crowd.new(book: Rulebook, others: [Profile], limit: Size, askers: [Profile]) -> Crowd {
  claim never panics
  claim identical(result.book, book) and identical(result.others, others) and result.limit == limit

  if others.size <= max_unindexed_others { return Crowd { book, others, limit, index: none } }
  Crowd { book, others, limit, index: CrowdIndex.new(book, others, limit, askers) }
}

// Returns the item's rulings with all the others.
pub fn Crowd.row(self, item: Profile) -> Row {
  claim never panics
  claim is_row_of(@book.rules, item.tags, @others, @limit, result)

  if @index is some(index) and index.covers(item) { return index.row_by_rule(item) }

  var row = Row.new()
  for at, other in @others {
    if pairs.clash(@book, item, other, @limit) is some(ruling) { row.add(ruling, BitSet.of([at])) }
  }

  row
}
