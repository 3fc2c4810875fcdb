// Applies a rule to all of a large crowd's items that have its tag at once, as a set of bits, which
// costs far less than deciding each pair.
part proofs/crowd_index

import bitset { BitSet }
import ./holders { Holders }
import ./profiles { Profile, is_nondecreasing }
import ./rows { Row, is_row_of }
import ./rule_meaning { acts_at, is_right_clash, stands }
import ./rulebook { Rulebook }
import ./rulings { Rule, Ruling }
import ./subsets { Subset }
import ./ways { Exemptions, Way, exemptions_lift, ways_between }

// `limit` is the lowest severity that gets a ruling.
pub type CrowdIndex {
  pub readonly book: read Rulebook,
  pub readonly others: [Profile],
  pub readonly limit: Size,
  holders: Holders,
  askers: Holders,
  // A way that isn't here has its exceptions tried for one pair at a time.
  exemptions: Map<Way, Exemptions>,
}
  claim @holders.are_of(@others)
  claim are_exemptions_of(@book.rules, @askers, @holders, @exemptions)

// `askers` are the profiles whose rows will be asked for.
pub fn CrowdIndex.new(
  book: Rulebook,
  others: [Profile],
  limit: Size,
  askers: [Profile],
) -> CrowdIndex {
  claim never panics
  claim identical(result.book, book) and identical(result.others, others) and result.limit == limit

  (holders, asking) = (Holders.of(others), Holders.of(askers))
  exemptions = exemptions_for(book, asking, holders, others.size, limit)
  CrowdIndex { book, others, limit, holders, askers: asking, exemptions }
}

// If a way fits no more of the others than this, it's quicker to try its exceptions for each pair.
const max_unindexed_holders = 8

// Indexes the exceptions of each way that fits more of the others than that.
fn exemptions_for(
  book: Rulebook,
  askers: Holders,
  others: Holders,
  other_count: Size,
  limit: Size,
) -> Map<Way, Exemptions> {
  claim never panics
  claim are_exemptions_of(book.rules, askers, others, result)

  tags = Set.of(askers.by_tag.keys() + others.by_tag.keys()).keys()
  prove every tag: Size {
    if askers.by_tag.has(tag) or others.by_tag.has(tag) { tags.has(tag) }
  }

  var found = Map<Way, Exemptions>()
  for way in ways_between(book, askers.by_tag.keys(), others, limit) {
    rule = book.rules[way.rule]
    if rule.exceptions.is_empty()
        or others.count(way.turned(rule.tags).second) <= max_unindexed_holders {
      continue
    }

    exceptions = book.exceptions[way.rule].among(rule, tags)
    found[way] = Exemptions.new(rule, exceptions, way, askers, others, other_count)
  }

  found
}

// Whether all of the item's tags are among the askers'. No others have their exceptions indexed.
pub fn CrowdIndex.covers(self, item: Profile) -> Bool {
  claim result == @is_indexed_for(item)

  item.tags.all(tag => @askers.by_tag.has(tag))
}

// Returns the item's rulings with all the others. It goes through the rules that fit the item from
// the worst severity down, and each of the others gets its ruling from the first at which one
// stands. Since that order is fixed, items that get the same rulings get rows that match.
pub fn CrowdIndex.row_by_rule(self, item: Profile) -> Row {
  proved require @is_indexed_for(item)
  claim never panics
  claim is_row_of(@book.rules, item.tags, @others, @limit, result)

  by_severity = @ways_by_severity(item)
  severities = by_severity.keys().sorted()
  prove every severity in severities { by_severity.has(severity) and severity >= @limit }
  prove every severity, _ in by_severity { severities.has(severity) }
  var row = Row.new()
  for level, severity in reverse severities {
    // Each pair has its ruling, unless that's of a severity that's still to come.
    invariant every at, other in @others {
      is_settled(@book.rules, item.tags, other.tags, @limit, severities, level, row.ruling(at))
    }

    (targets, actors) = @roles(item, by_severity[severity])
    prove every at, other in @others {
      targets.has(at) == acts_at(@book.rules, item.tags, other.tags, severity)
        and actors.has(at) == acts_at(@book.rules, other.tags, item.tags, severity)
    } by {
      ways_give_roles(self, item, by_severity[severity], severity, at)
    }

    spec earlier = row
    row.add_level(severity, targets, actors)
    prove every at, other in @others {
      is_settled(@book.rules, item.tags, other.tags, @limit, severities, level, row.ruling(at))
    } by {
      level_settles(
        @book.rules,
        item.tags,
        other.tags,
        @limit,
        severities,
        level,
        earlier.ruling(at),
        row.ruling(at),
      )
    }
  }

  row
}

// Returns the ways that fit the item and any of the others.
fn CrowdIndex.ways_by_severity(self, item: Profile) -> Map<Size, List<Way>> {
  proved require @is_indexed_for(item)
  claim never panics
  claim every severity, ways in result { severity >= @limit and @has_ways(item, ways, severity) }
  claim every other in @others {
    every rule in @book.rules {
      if rule.severity >= @limit
          and (stands(rule, item.tags, other.tags) or stands(rule, other.tags, item.tags)) {
        result.has(rule.severity)
      }
    }
  }

  ways = ways_between(@book, item.tags, @holders, @limit)
  prove every way: Way { ways.has(way) == @fits(item, way) }
  prove every at, other in @others {
    every number, rule in @book.rules {
      if rule.severity >= @limit
          and (stands(rule, item.tags, other.tags) or stands(rule, other.tags, item.tags)) {
        any way in ways { way.rule == number }
      }
    }
  } by {
    rule_has_ways(self, item, number, at)
  }

  ways.group_by(way => @book.rules[way.rule].severity)
}

// Returns the others that the item acts on in any of these ways, and those that act on it.
fn CrowdIndex.roles(self, item: Profile, ways: [Way]) -> (BitSet, BitSet) {
  proved require @is_indexed_for(item) and every way in ways { @fits(item, way) }
  claim never panics
  claim every at: Size {
    result.0.has(at) == any way in ways { way.acts(@book.rules) and @stands(item, way, at) }
  }

  claim every at: Size {
    result.1.has(at) == any way in ways { way.is_acted_on(@book.rules) and @stands(item, way, at) }
  }

  var targets = BitSet.new(), actors = BitSet.new()
  for way in ways {
    is_symmetric = @book.rules[way.rule].direction == :symmetric
    others = @standing(item, way)
    if is_symmetric or way.is_first { others.add_to(edit targets) }
    if is_symmetric or not way.is_first { others.add_to(edit actors) }
  }

  (targets, actors)
}

// Returns the others that have the way's other tag, and for which no exception lifts it.
fn CrowdIndex.standing(self, item: Profile, way: Way) -> Subset {
  proved require @is_indexed_for(item) and @fits(item, way)
  claim never panics
  claim every at: Size { result.has(at) == @stands(item, way, at) }

  rule = @book.rules[way.rule]
  fitting = @holders.by_tag[way.turned(rule.tags).second]
  prove every at: Size {
    fitting.has(at) == (at < @others.size and @others[at].tags.has(way.turned(rule.tags).second))
  }

  prove every at: Size {
    @stands(item, way, at)
      == (fitting.has(at) and not way.is_lifted(rule, item.tags, @others[at].tags))
  }

  if rule.exceptions.is_empty() { return fitting }
  if @exemptions.get(way) is some(exemptions) {
    var left = BitSet.new()
    fitting.add_to(edit left)
    exempt = exemptions.of_item(item.tags, @holders)
    prove every at, other in @others {
      exempt.has(at) == way.is_lifted(rule, item.tags, other.tags)
    } by {
      exemptions_lift(exemptions, rule, way, @askers, @holders, @others, item.tags, at)
    }

    left.remove_all(exempt)
    return :dense(left)
  }

  listed = fitting.list()
  var left = List<Size>()
  for done, other in listed {
    invariant every at: Size {
      left.has(at) == (listed[..done].has(at) and @stands(item, way, at))
    }

    if not @is_lifted(item, way, @others[other]) { left.push(other) }
  }

  :sparse(left)
}

fn CrowdIndex.is_lifted(self, item: Profile, way: Way, other: Profile) -> Bool {
  proved require way.rule < @book.rules.size
  claim never panics
  claim result == way.is_lifted(@book.rules[way.rule], item.tags, other.tags)

  rule = @book.rules[way.rule]
  exceptions = @book.exceptions[way.rule]
  if way.is_first {
    exceptions.lifts(rule, item, other)
  } else {
    exceptions.lifts(rule, other, item)
  }
}

// The claims above are written in these terms, which are never compiled.

pub spec fn CrowdIndex.is_indexed_for(self, item: Profile) -> Bool { @askers.include(item.tags) }

spec fn CrowdIndex.fits(self, item: Profile, way: Way) -> Bool {
  any tag in item.tags { way.starts_at(@book.rules, tag, @holders, @limit) }
}

spec fn CrowdIndex.stands(self, item: Profile, way: Way, at: Size) -> Bool {
  at < @others.size and way.stands(@book.rules, item.tags, @others[at].tags)
}

spec fn are_exemptions_of(
  rules: [Rule],
  askers: Holders,
  others: Holders,
  by_way: Map<Way, Exemptions>,
) -> Bool {
  every way, exemptions in by_way {
    way.rule < rules.size and exemptions.are_of(rules[way.rule], way, askers, others)
  }
}
