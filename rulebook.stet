// A definition's rules, indexed by the tags that they mention. A rule goes by its position.
import ./exception_index { ExceptionIndex }
import ./profiles { is_nondecreasing }
import ./rule_meaning { are_within, is_in, is_mentioned }
import ./rulings { Rule, TagPair }

pub type Rulebook {
  pub readonly rules: List<Rule>,
  // For each tag, the rules that have it on either side. The worst are first, so that those that
  // are too mild for a question needn't be looked at.
  rules_by_tag: List<List<Size>>,
  // The same for each pair of tags, in either order.
  rules_by_pair: Map<TagPair, List<Size>>,
  // One for each rule.
  pub readonly exceptions: List<ExceptionIndex>,
  // For each tag, the severity of the worst rule that mentions it, itself or in an exception,
  // or -1.
  worst_mentions: List<Int>,
}
  claim is_tag_index(@rules_by_tag, @rules) and is_pair_index(@rules_by_pair, @rules)
  claim @exceptions.size == @rules.size
    and every number, rule in @rules { @exceptions[number].is_of(rule) }
  claim @worst_mentions.size == @rules_by_tag.size and are_mentions_of(@worst_mentions, @rules)

pub fn Rulebook.new(take rules: List<Rule>, tag_count: Size) -> Rulebook {
  proved require are_within(rules, tag_count)
  claim result.rules == old rules and result.tag_count() == tag_count
  claim never panics

  rules_by_tag = index_by_tag(rules, tag_count)
  rules_by_pair = index_by_pair(rules)
  exceptions = rules.map(rule => ExceptionIndex.of(rule))
  worst_mentions = worst_mentions_of(rules, tag_count)
  Rulebook { rules, rules_by_tag, rules_by_pair, exceptions, worst_mentions }
}

fn index_by_tag(rules: [Rule], tag_count: Size) -> List<List<Size>> {
  proved require are_within(rules, tag_count)
  claim never panics
  claim result.size == tag_count and is_tag_index(result, rules)

  var index = List.filled(tag_count, List<Size>())
  order = worst_first(rules)
  for at, number in order {
    invariant every numbers in index { is_drawn_from(rules, numbers, order, at) }
    invariant every done in order[..at] { is_indexed(index, done, rules[done]) }

    rule = rules[number]
    index[rule.tags.first].push(number)
    if rule.tags.first != rule.tags.second { index[rule.tags.second].push(number) }
  }

  index
}

fn index_by_pair(rules: [Rule]) -> Map<TagPair, List<Size>> {
  claim never panics
  claim is_pair_index(result, rules)

  var index = Map<TagPair, List<Size>>()
  order = worst_first(rules)
  for at, number in order {
    invariant every _, numbers in index { is_drawn_from(rules, numbers, order, at) }
    invariant every done in order[..at] { is_paired(index, done, rules[done]) }

    rule = rules[number]
    index.get_or_insert(rule.tags, []).push(number)
    if rule.tags.first != rule.tags.second {
      index.get_or_insert(rule.tags.swapped(), []).push(number)
    }
  }

  index
}

fn worst_first(rules: [Rule]) -> List<Size> {
  claim never panics
  claim are_worst_first(rules, result) and every number in 0..rules.size { result.has(number) }

  var order = List.filled_by(rules.size, number => Size(number))
  order.sort_by(number => -rules[number].severity)
  order
}

fn worst_mentions_of(rules: [Rule], tag_count: Size) -> List<Int> {
  proved require are_within(rules, tag_count)
  claim never panics
  claim result.size == tag_count and are_mentions_of(result, rules)

  var worst = List.filled(tag_count, -1)
  for number, rule in rules {
    // The rules so far are noted, with all their exceptions.
    invariant worst.size == tag_count and are_mentions_of(worst, rules[..number])

    note(edit worst, rule.tags, rule.severity)
    for pair in rule.exceptions {
      invariant worst.size == tag_count and are_mentions_of(worst, rules[..number])
      invariant is_noted(worst, rule.tags, rule.severity)

      note(edit worst, pair, rule.severity)
    }
  }

  worst
}

fn note(edit worst: [Int], pair: TagPair, severity: Size) {
  proved require pair.first < worst.size and pair.second < worst.size
  claim is_noted(worst, pair, severity) and every tag, before in old worst { worst[tag] >= before }

  worst[pair.first] = max(worst[pair.first], severity)
  worst[pair.second] = max(worst[pair.second], severity)
}

// Returns those of an item's tags that are mentioned by a rule of at least this severity, or by one
// of its exceptions. They're sorted, so that items that only differ in ways that no such rule sees
// get equal lists.
pub fn Rulebook.relevant(self, tags: Set<Size>, limit: Size) -> List<Size> {
  proved require every tag in tags { tag < @tag_count() }
  claim is_nondecreasing(result) and every tag in result { tags.has(tag) }
  claim every tag in tags {
    if is_mentioned(@rules, tag, limit) { result.has(tag) }
  }

  tags.keys().filter(tag => @worst_mentions[tag] >= limit).sorted()
}

// Returns the rules that have the tag on either side, the worst first.
pub fn Rulebook.rules_on(self, tag: Size) -> [Size] {
  claim never panics
  claim are_worst_first(@rules, result)
  claim every number, rule in @rules {
    if is_in(rule.tags, tag) { result.has(number) }
  }

  @rules_by_tag.get(tag) else []
}

// Returns the rules that have these two tags in either order, the worst first.
pub fn Rulebook.rules_between(self, tags: TagPair) -> [Size] {
  claim never panics
  claim are_worst_first(@rules, result)
  claim every number, rule in @rules {
    if rule.tags == tags or rule.tags.swapped() == tags { result.has(number) }
  }

  @rules_by_pair.get(tags) else []
}

// Leaves out those of these rules that are milder than the limit.
pub fn Rulebook.at_least(self, limit: Size, numbers: [Size]) -> [Size] {
  proved require are_worst_first(@rules, numbers)
  claim never panics
  claim every number in result { numbers.has(number) and @rules[number].severity >= limit }
  claim every number in numbers {
    if @rules[number].severity >= limit { result.has(number) }
  }

  numbers[..numbers.partition_point(number => @rules[number].severity >= limit)]
}

// The claims above are written in these terms, which are never compiled.

pub spec fn Rulebook.tag_count(self) -> Int { @rules_by_tag.size }

spec fn are_mentions_of(worst: [Int], rules: [Rule]) -> Bool {
  every rule in rules {
    is_noted(worst, rule.tags, rule.severity)
      and every pair in rule.exceptions { is_noted(worst, pair, rule.severity) }
  }
}

spec fn is_noted(worst: [Int], pair: TagPair, severity: Int) -> Bool {
  pair.first < worst.size
    and pair.second < worst.size
    and worst[pair.first] >= severity
    and worst[pair.second] >= severity
}

pub spec fn are_worst_first(rules: [Rule], numbers: [Size]) -> Bool {
  (every number in numbers { number < rules.size }) and every j in 0..numbers.size {
    every i in 0..j { rules[numbers[i]].severity >= rules[numbers[j]].severity }
  }
}

// Whether the worst of these rules are first, and none is milder than the next one in the order.
spec fn is_drawn_from(rules: [Rule], numbers: [Size], order: [Size], next: Int) -> Bool {
  are_worst_first(rules, numbers)
    and if 0 <= next < order.size and order[next] < rules.size {
      every number in numbers { rules[number].severity >= rules[order[next]].severity }
    }
}

spec fn is_tag_index(index: [List<Size>], rules: [Rule]) -> Bool {
  (every numbers in index { are_worst_first(rules, numbers) })
    and every number, rule in rules { is_indexed(index, number, rule) }
}

spec fn is_pair_index(index: Map<TagPair, List<Size>>, rules: [Rule]) -> Bool {
  (every _, numbers in index { are_worst_first(rules, numbers) })
    and every number, rule in rules { is_paired(index, number, rule) }
}

spec fn is_paired(index: Map<TagPair, List<Size>>, number: Int, rule: Rule) -> Bool {
  is_filed(index, rule.tags, number) and is_filed(index, rule.tags.swapped(), number)
}

spec fn is_filed(index: Map<TagPair, List<Size>>, pair: TagPair, number: Int) -> Bool {
  index.get(pair) is some(numbers) and any filed in numbers { filed == number }
}

spec fn is_indexed(rules_by_tag: [List<Size>], number: Int, rule: Rule) -> Bool {
  is_listed(rules_by_tag, rule.tags.first, number)
    and is_listed(rules_by_tag, rule.tags.second, number)
}

spec fn is_listed(rules_by_tag: [List<Size>], tag: Size, number: Int) -> Bool {
  tag < rules_by_tag.size and any listed in rules_by_tag[tag] { listed == number }
}
