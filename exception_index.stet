// Finds those of a rule's exceptions that fit some items, without going through the rest.
import ./profiles { Profile }
import ./rule_meaning { lifts }
import ./rulings { Rule, TagPair, lookup_cost }

// A rule keeps its exceptions as they were written, for `explain`. This set of them is quick to
// test, and is in the order of their first tags, so that those of one tag are quick to find too.
pub type ExceptionIndex { pairs: Set<TagPair> }
  claim is_by_first_tag(@pairs.keys())

pub fn ExceptionIndex.of(rule: Rule) -> ExceptionIndex {
  claim never panics
  claim result.is_of(rule)

  sorted = rule.exceptions.sorted_by(pair => pair.first)
  ExceptionIndex { pairs: ordered_set_of(sorted) }
}

// A set keeps the order that its pairs were added in.
fn ordered_set_of(sorted: [TagPair]) -> Set<TagPair> {
  claim never panics
  claim every pair: TagPair { result.has(pair) == sorted.has(pair) }
  claim if is_by_first_tag(sorted) { is_by_first_tag(result.keys()) }

  Set.of(sorted)
}

// Whether an exception lifts the way round in which a has the rule's first tag. A few are tried in
// turn, and many are looked up.
pub fn ExceptionIndex.lifts(self, rule: Rule, a: Profile, b: Profile) -> Bool {
  proved require @is_of(rule)
  claim never panics
  claim result == any pair in rule.exceptions { lifts(pair, rule, a.tags, b.tags) }

  pair_count: i128 = a.tags.size * b.tags.size
  if rule.exceptions.size <= lookup_cost * pair_count {
    return rule.exceptions.any(pair => rule.is_lifted_by(pair, a, b))
  }

  has_any_pair(@pairs, a.tags, b.tags)
    or (rule.is_unordered() and has_any_pair(@pairs, b.tags, a.tags))
}

fn has_any_pair(pairs: Set<TagPair>, firsts: [Size], seconds: [Size]) -> Bool {
  claim result == any pair in pairs { firsts.has(pair.first) and seconds.has(pair.second) }

  firsts.any(first => seconds.any(second => pairs.has(TagPair { first, second })))
}

// Returns the rule's exceptions that have only these tags, and maybe some more. The time grows with
// how many it has for these tags, and not with how many it has in all.
pub fn ExceptionIndex.among(self, rule: Rule, tags: [Size]) -> List<TagPair> {
  proved require @is_of(rule)
  claim never panics
  claim every pair in result { rule.exceptions.has(pair) }
  claim every pair in rule.exceptions {
    if tags.has(pair.first) and tags.has(pair.second) { result.has(pair) }
  }

  if rule.exceptions.size <= tags.size { return rule.exceptions }
  var found = List<TagPair>()
  for done, first in tags {
    invariant every pair in @pairs {
      if tags[..done].has(pair.first) and tags.has(pair.second) { found.has(pair) }
    }

    found.append(@starting_with(first, tags))
  }

  found
}

// Returns the exceptions that pair this first tag with one of the seconds, and maybe its others.
fn ExceptionIndex.starting_with(self, first: Size, seconds: [Size]) -> List<TagPair> {
  claim never panics
  claim every pair in result { @pairs.has(pair) }
  claim every pair in @pairs {
    if pair.first == first and seconds.has(pair.second) { result.has(pair) }
  }

  start = @pairs.size.partition_point(at => @pairs.key_at(at).first < first)
  count = (@pairs.size - start).partition_point(at => @pairs.key_at(start + at).first <= first)
  if count <= seconds.size {
    return List.filled_by(count, at => @pairs.key_at(start + at))
  }

  seconds.map(second => TagPair { first, second }).filter(pair => @pairs.has(pair))
}

// The claims above are written in these terms, which are never compiled.

pub spec fn ExceptionIndex.is_of(self, rule: Rule) -> Bool {
  opaque

  every pair: TagPair { @pairs.has(pair) == rule.exceptions.has(pair) }
}

spec fn is_by_first_tag(pairs: [TagPair]) -> Bool {
  every j in 0..pairs.size {
    every i in 0..j { pairs[i].first <= pairs[j].first }
  }
}
