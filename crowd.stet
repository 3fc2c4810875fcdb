// Decides what happens between one item and each of many others. A rule is applied to all the
// others that have its tag at once, as a set of bits, which costs far less than deciding each pair.
import bitset { BitSet }
import ./holders { Holders }
import ./rows { Row }
import ./rulebook { Profile, Rule, Rulebook, Ruling, TagPair, acts_at, is_right_clash }
import ./subsets { Subset, few }
import ./ways { Exemptions, Way, ways_between }

// `limit` is the lowest severity that gets a ruling.
pub type Crowd {
  pub readonly book: read Rulebook,
  pub readonly others: [Profile],
  pub readonly limit: Size,
  // A few others aren't indexed, since it's quicker to decide each pair.
  holders: Holders,
  // A way that isn't here has its exceptions tried for one pair at a time.
  exemptions: Map<Way, Exemptions>,
}
  claim every other in @others { @book.knows(other.tags) }
  claim @others.size <= few or @holders.are_of(@others)
  claim are_exemptions_of(@book.rules, @holders, @exemptions)

// `askers` are the profiles whose rows will be asked for. They only affect the speed.
pub fn Crowd.new(book: Rulebook, others: [Profile], limit: Size, askers: [Profile]) -> Crowd {
  proved require every other in others { book.knows(other.tags) }
  proved require every asker in askers { book.knows(asker.tags) }
  claim never panics
  claim identical(result.book, book) and identical(result.others, others) and result.limit == limit

  if others.size <= few {
    return Crowd { book, others, limit, holders: Holders.of([]), exemptions: Map() }
  }

  holders = Holders.of(others)
  exemptions = exemptions_for(book, askers, holders, others.size, limit)
  Crowd { book, others, limit, holders, exemptions }
}

// A rule's exceptions are only gone through if it fits more pairs than it has exceptions, so that a
// small call stays quick however large the rule set is.
fn exemptions_for(
  book: Rulebook,
  askers: [Profile],
  others: Holders,
  other_count: Size,
  limit: Size,
) -> Map<Way, Exemptions> {
  proved require every asker in askers { book.knows(asker.tags) }
  claim never panics
  claim are_exemptions_of(book.rules, others, result)

  asking = Holders.of(askers)
  var found = Map<Way, Exemptions>()
  for way in ways_between(book, asking.by_tag.keys(), others, limit) {
    rule = book.rules[way.rule]
    if rule.exceptions.is_empty() { continue }
    TagPair { first: own, second: other } = way.turned(rule.tags)
    pair_count: i128 = asking.count(own) * others.count(other)
    if others.count(other) > few and pair_count > rule.exceptions.size {
      found[way] = Exemptions.new(rule, way, others, other_count)
    }
  }

  found
}

// Returns the item's rulings with all the others.
pub fn Crowd.row(self, item: Profile) -> Row {
  proved require @book.knows(item.tags)
  claim never panics
  claim is_row_of(@book.rules, item.tags, @others, @limit, result)

  if @others.size > few { return @row_by_rule(item) }
  var row = Row.new()
  for at, other in @others {
    if @book.clash(item, other, @limit) is some(ruling) { row.add(ruling, BitSet.of([at])) }
  }

  row
}

// Items that get the same rulings get rows that match.
fn Crowd.row_by_rule(self, item: Profile) -> Row {
  proved require @book.knows(item.tags) and @holders.are_of(@others)
  claim never panics
  claim is_row_of(@book.rules, item.tags, @others, @limit, result)

  by_severity =
    ways_between(@book, item.tags, @holders, @limit).group_by(way => @book.rules[way.rule].severity)
  var row = Row.new()
  for severity in reverse by_severity.keys().sorted() {
    (targets, actors) = @roles(item, by_severity[severity])
    var both = copy targets
    both.retain_all(actors)
    row.add(Ruling { severity, actor: :both }, both)
    row.add(Ruling { severity, actor: :first }, targets)
    row.add(Ruling { severity, actor: :second }, actors)
  }

  row
}

// Returns the others that the item acts on in any of these ways, and those that act on it.
fn Crowd.roles(self, item: Profile, ways: [Way]) -> (BitSet, BitSet) {
  var targets = BitSet.new(), actors = BitSet.new()
  for way in ways {
    is_symmetric = @book.rules[way.rule].direction == :symmetric
    others = @standing(item, way)
    if is_symmetric or way.is_first { others.add_to(edit targets) }
    if is_symmetric or not way.is_first { others.add_to(edit actors) }
  }

  (targets, actors)
}

// Returns the others that have the way's other tag, and for which no exception lifts it.
fn Crowd.standing(self, item: Profile, way: Way) -> Subset {
  rule = @book.rules[way.rule]
  fitting = @holders.by_tag[way.turned(rule.tags).second]
  if rule.exceptions.is_empty() { return fitting }
  if @exemptions.get(way) is some(exemptions) {
    var left = BitSet.new()
    fitting.add_to(edit left)
    left.remove_all(exemptions.of_item(item.tags, @holders))
    return :dense(left)
  }

  var left = fitting.list()
  left.retain(at => not @is_lifted(item, way, @others[at]))
  :sparse(left)
}

fn Crowd.is_lifted(self, item: Profile, way: Way, other: Profile) -> Bool {
  if way.is_first {
    @book.is_lifted(way.rule, item, other)
  } else {
    @book.is_lifted(way.rule, other, item)
  }
}

// The claims above are written in these terms, which are never compiled.

// Whether the row has the item's clash with each of the others, and nothing past them.
pub spec fn is_row_of(
  rules: [Rule],
  item: [Size],
  others: [Profile],
  limit: Int,
  row: Row,
) -> Bool {
  (every at, other in others {
    is_right_clash(rules, item, other.tags, limit, row.ruling(at))
  })
    and every at: Size {
      if row.opponents.has(at) { at < others.size }
    }
}

spec fn are_exemptions_of(rules: [Rule], others: Holders, by_way: Map<Way, Exemptions>) -> Bool {
  every way, exemptions in by_way {
    way.rule < rules.size and exemptions.are_of(rules[way.rule], way, others)
  }
}
