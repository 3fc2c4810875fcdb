// The ways round that rules fit an item, and the others with which each of those stands.
import bitset { BitSet }
import ./holders { Holders }
import ./profiles { Profile }
import ./rule_meaning { lifts, stands_this_way }
import ./rulebook { Rulebook }
import ./rulings { Rule, TagPair, any_severity }
import ./subsets { is_dense }

// A rule, and whether it's the rule's first tag that the item has, or its second.
pub data Way { rule: Size, is_first: Bool }

// Turns a rule's or an exception's tags so that the item's own is first.
pub fn Way.turned(self, pair: TagPair) -> TagPair {
  if @is_first { pair } else { pair.swapped() }
}

// Returns the ways that rules of at least this severity fit between these tags and the others'.
pub fn ways_between(book: Rulebook, tags: [Size], others: Holders, limit: Size) -> List<Way> {
  claim never panics
  claim every way: Way {
    result.has(way) == any tag in tags { way.starts_at(book.rules, tag, others, limit) }
  }

  var found = List<Way>()
  for tag in tags { add_ways_from(edit found, book, tag, others, limit) }
  found
}

fn add_ways_from(edit found: List<Way>, book: Rulebook, tag: Size, others: Holders, limit: Size) {
  claim never panics
  claim every way: Way {
    found.has(way) == ((old found).has(way) or way.starts_at(book.rules, tag, others, limit))
  }

  // A broad tag can have far more rules than the others have tags, and then they're looked up.
  numbers = book.at_least(limit, book.rules_on(tag))
  if numbers.size <= others.by_tag.size {
    add_ways_of(edit found, book.rules, numbers, tag, others)
    return
  }

  for other, _ in others.by_tag {
    invariant every way: Way {
      if found.has(way) {
        (old found).has(way) or way.starts_at(book.rules, tag, others, limit)
      }
    }

    invariant every way: Way {
      if (old found).has(way)
          or (way.starts_at(book.rules, tag, others, limit)
            and not _rest.has(way.turned(book.rules[way.rule].tags).second)) {
        found.has(way)
      }
    }

    between = book.at_least(limit, book.rules_between(TagPair { first: tag, second: other }))
    add_ways_of(edit found, book.rules, between, tag, others)
  }
}

fn add_ways_of(edit found: List<Way>, rules: [Rule], numbers: [Size], tag: Size, others: Holders) {
  proved require every number in numbers { number < rules.size }
  claim never panics
  claim every way: Way {
    found.has(way)
      == ((old found).has(way)
        or (numbers.has(way.rule) and way.starts_at(rules, tag, others, any_severity)))
  }

  for rule in numbers {
    TagPair { first, second } = rules[rule].tags
    if first == tag and others.by_tag.has(second) { found.push(Way { rule, is_first: true }) }
    if second == tag and others.by_tag.has(first) { found.push(Way { rule, is_first: false }) }
  }
}

// A rule's exceptions, for one way round. For each tag that an asker has, it has the others
// with which an exception for that tag lifts this way.
pub type Exemptions { by_tag: Map<Size, Exempt> }

// A long list of tags is looked up once, and not for each item.
type Exempt = holders_of(List<Size>) | positions(BitSet)

// `exceptions` are those of the rule's that may fit the askers and the others.
pub fn Exemptions.new(
  rule: Rule,
  exceptions: [TagPair],
  way: Way,
  askers: Holders,
  others: Holders,
  other_count: Size,
) -> Exemptions {
  proved require are_enough(rule, exceptions, askers, others)
  claim never panics
  claim result.are_of(rule, way, askers, others)

  partners = partners_by_tag(rule, exceptions, way, askers, others)
  var by_tag = Map<Size, Exempt>()
  for tag, listed in partners {
    invariant every done, _ in partners { _rest.has(done) or by_tag.has(done) }
    invariant every done, exempt in by_tag {
      partners.get(done) is some(tags) and exempt.is_for(tags, others)
    }

    by_tag[tag] = Exempt.new(listed, others, other_count)
  }

  prove every tag: Size {
    every at: Size {
      Exemptions { by_tag }.cover(others, tag, at)
        == (partners.get(tag) is some(listed) and any other in listed { others.have(other, at) })
    }
  }

  Exemptions { by_tag }
}

fn Exempt.new(partners: [Size], others: Holders, other_count: Size) -> Exempt {
  claim never panics
  claim result.is_for(partners, others)

  if not is_dense(partners.size, other_count) { return :holders_of(partners) }
  var found = BitSet.new()
  others.add_to(edit found, partners)
  :positions(found)
}

// Returns the others' tags that the exceptions pair with each of the askers'.
fn partners_by_tag(
  rule: Rule,
  exceptions: [TagPair],
  way: Way,
  askers: Holders,
  others: Holders,
) -> Map<Size, List<Size>> {
  claim never panics
  claim every tag: Size {
    every other: Size {
      (result.get(tag) is some(listed) and listed.has(other))
        == (askers.by_tag.has(tag)
          and others.by_tag.has(other)
          and any pair in exceptions { way.pairs(rule, pair, tag, other) })
    }
  }

  var partners = Map<Size, List<Size>>()
  for exception in exceptions {
    TagPair { first, second } = way.turned(exception)
    if askers.by_tag.has(first) and others.by_tag.has(second) {
      partners.get_or_insert(first, []).push(second)
    }

    if rule.is_unordered() and askers.by_tag.has(second) and others.by_tag.has(first) {
      partners.get_or_insert(second, []).push(first)
    }
  }

  partners
}

// Returns the others with which this way is lifted, for an item that has these tags.
pub fn Exemptions.of_item(self, tags: [Size], others: Holders) -> BitSet {
  claim never panics
  claim every at: Size {
    result.has(at) == any tag in tags { @cover(others, tag, at) }
  }

  var found = BitSet.new()
  for tag in tags {
    match @by_tag.get(tag) {
      some(:holders_of(partners)) => others.add_to(edit found, partners)
      some(:positions(exempt)) => found.add_all(exempt)
      none => {}
    }
  }

  found
}

// The claims above are written in these terms, which are never compiled.

// Whether this way's rule is severe enough, and is between the tag and one that the others have.
pub spec fn Way.starts_at(self, rules: [Rule], tag: Size, others: Holders, limit: Int) -> Bool {
  @rule < rules.size
    and rules[@rule].severity >= limit
    and @turned(rules[@rule].tags).first == tag
    and others.by_tag.has(@turned(rules[@rule].tags).second)
}

pub spec fn Way.stands(self, rules: [Rule], own: [Size], other: [Size]) -> Bool {
  @rule < rules.size
    and if @is_first {
      stands_this_way(rules[@rule], own, other)
    } else {
      stands_this_way(rules[@rule], other, own)
    }
}

pub spec fn Way.is_lifted(self, rule: Rule, own: [Size], other: [Size]) -> Bool {
  if @is_first {
    any pair in rule.exceptions { lifts(pair, rule, own, other) }
  } else {
    any pair in rule.exceptions { lifts(pair, rule, other, own) }
  }
}

pub spec fn Way.acts(self, rules: [Rule]) -> Bool {
  @rule < rules.size and (@is_first or rules[@rule].direction == :symmetric)
}

pub spec fn Way.is_acted_on(self, rules: [Rule]) -> Bool {
  @rule < rules.size and (not @is_first or rules[@rule].direction == :symmetric)
}

// Whether the exception lifts this way between an item with the tag and one with the other.
pub spec fn Way.pairs(self, rule: Rule, exception: TagPair, tag: Size, other: Size) -> Bool {
  TagPair { first, second } = @turned(exception)
  (first == tag and second == other) or (rule.is_unordered() and second == tag and first == other)
}

// Whether these are exceptions of the rule, and include each whose tags are both held by someone.
pub spec fn are_enough(
  rule: Rule,
  exceptions: [TagPair],
  askers: Holders,
  others: Holders,
) -> Bool {
  (every pair in exceptions { rule.exceptions.has(pair) }) and every pair in rule.exceptions {
    if (askers.by_tag.has(pair.first) or others.by_tag.has(pair.first))
        and (askers.by_tag.has(pair.second) or others.by_tag.has(pair.second)) {
      exceptions.has(pair)
    }
  }
}

pub spec fn Exemptions.cover(self, others: Holders, tag: Size, at: Size) -> Bool {
  @by_tag.get(tag) is some(exempt) and exempt.has(others, at)
}

spec fn Exempt.is_for(self, partners: [Size], others: Holders) -> Bool {
  opaque

  every at: Size {
    @has(others, at) == any other in partners { others.have(other, at) }
  }
}

spec fn Exempt.has(self, others: Holders, at: Size) -> Bool {
  match self {
    :holders_of(partners) => any other in partners { others.have(other, at) }
    :positions(exempt) => exempt.has(at)
  }
}

pub spec fn Exemptions.are_of(
  self,
  rule: Rule,
  way: Way,
  askers: Holders,
  others: Holders,
) -> Bool {
  opaque

  every tag: Size {
    every at: Size {
      @cover(others, tag, at) == any other: Size {
        askers.by_tag.has(tag)
          and others.have(other, at)
          and any pair in rule.exceptions { way.pairs(rule, pair, tag, other) }
      }
    }
  }
}

// An item's exemptions cover just the others with which an exception lifts the way.
pub proof fn exemptions_lift(
  exemptions: Exemptions,
  rule: Rule,
  way: Way,
  askers: Holders,
  holders: Holders,
  others: [Profile],
  tags: [Size],
  at: Size,
) {
  require askers.include(tags)
  require exemptions.are_of(rule, way, askers, holders)
    and holders.are_of(others)
    and at < others.size
  claim way.is_lifted(rule, tags, others[at].tags)
    == any tag in tags { exemptions.cover(holders, tag, at) }

  prove every other: Size { holders.have(other, at) == others[at].tags.has(other) }
}
