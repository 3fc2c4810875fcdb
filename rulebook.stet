// Decides what happens to a pair of items. Tags, outcomes and rules all go by number here.
import bitset { BitSet }
import ./definition { Direction }

// The tags that an item has or inherits, in a form that's quick both to list and to test.
pub type Profile { pub readonly tags: List<Size>, members: BitSet }
  claim every tag: Size { @members.has(tag) == @tags.has(tag) }

pub fn Profile.of(tags: [Size]) -> Profile {
  claim result.tags == tags

  Profile { tags, members: BitSet.of(tags) }
}

pub fn Profile.has(self, tag: Size) -> Bool { @members.has(tag) }

pub data TagPair { first: Size, second: Size }

pub data Rule { tags: TagPair, direction: Direction, severity: Size, exceptions: List<TagPair> }

// Which of the two items acts on the other, in the order that the caller gave them.
pub type Actor = first | second | both

pub fn Actor.swapped(self) -> Actor {
  match self {
    :first => :second
    :second => :first
    :both => :both
  }
}

pub data Ruling { severity: Size, actor: Actor }

pub type Rulebook {
  pub readonly rules: List<Rule>,
  // For each tag, the rules under which an item with that tag may be the actor.
  rules_by_tag: List<List<Size>>,
  mentioned: BitSet,
}
  claim every number, rule in @rules { is_indexed(@rules_by_tag, number, rule) }
  claim every numbers in @rules_by_tag {
    every number in numbers { number < @rules.size }
  }
  claim every rule in @rules { has_tags_of(@mentioned, rule) }

pub fn Rulebook.new(take rules: List<Rule>, tag_count: Size) -> Rulebook {
  proved require every rule in rules {
    rule.tags.first < tag_count and rule.tags.second < tag_count
  }

  claim result.rules == old rules and result.tag_count() == tag_count
  claim never panics

  var rules_by_tag = List.filled(tag_count, List<Size>()), mentioned = BitSet.new()
  for number, rule in rules {
    rules_by_tag[rule.tags.first].push(number)
    if rule.direction == :symmetric { rules_by_tag[rule.tags.second].push(number) }
    rule.add_tags_to(edit mentioned)
  }

  Rulebook { rules, rules_by_tag, mentioned }
}

fn Rule.add_tags_to(self, edit tags: BitSet) {
  claim has_tags_of(tags, self)
  claim every tag: Size {
    if (old tags).has(tag) { tags.has(tag) }
  }

  tags.add(@tags.first)
  tags.add(@tags.second)
  for pair in @exceptions {
    tags.add(pair.first)
    tags.add(pair.second)
  }
}

// Returns those of an item's tags that a rule or an exception mentions. They're sorted, so that
// items that only differ in ways that no rule sees get equal lists.
pub fn Rulebook.relevant(self, tags: Set<Size>) -> List<Size> {
  claim every tag in result { tags.has(tag) }
  claim every tag in tags {
    if is_mentioned(@rules, tag) { result.has(tag) }
  }

  tags.keys().filter(tag => @mentioned.has(tag)).sorted()
}

// Returns none if no rule stands between the two.
pub fn Rulebook.decide(self, first: Profile, second: Profile) -> Ruling? {
  proved require @knows(first.tags) and @knows(second.tags)
  claim is_right_ruling(@rules, first.tags, second.tags, result)
  claim never panics

  match (@worst_from(first, second), @worst_from(second, first)) {
    (none, none) => none
    (some(forward), none) => Ruling { severity: forward, actor: :first }
    (none, some(backward)) => Ruling { severity: backward, actor: :second }
    (some(forward), some(backward)) => Ruling {
      severity: max(forward, backward),
      actor: if forward > backward { :first } else if forward < backward { :second } else { :both },
    }
  }
}

// Returns the severity of the worst that the actor does to the target.
fn Rulebook.worst_from(self, actor: Profile, target: Profile) -> Size? {
  proved require @knows(actor.tags)
  claim never panics
  claim every rule in @rules {
    if stands(rule, actor.tags, target.tags) { covers(result, rule) }
  }

  claim if result is some(severity) { acts_at(@rules, actor.tags, target.tags, severity) }

  var worst: Size? = none
  for tags_done, tag in actor.tags {
    invariant every done in actor.tags[..tags_done] {
      covers_all(worst, @rules, @rules_by_tag[done], actor.tags, target.tags)
    }

    for rules_done, number in @rules_by_tag[tag] {
      invariant covers_all(worst, @rules, @rules_by_tag[tag][..rules_done], actor.tags, target.tags)

      rule = @rules[number]
      if not rule.fits(rule.tags, actor, target) { continue }
      if worst is some(severity) and severity >= rule.severity { continue }
      if rule.exceptions.any(pair => rule.fits(pair, actor, target)) { continue }
      worst = rule.severity
    }
  }

  worst
}

// Whether the two items have this pair of tags, read in this rule's direction.
pub fn Rule.fits(self, pair: TagPair, actor: Profile, target: Profile) -> Bool {
  claim result == have_tags(pair, @direction, actor.tags, target.tags)

  if actor.has(pair.first) and target.has(pair.second) { return true }
  @direction == :symmetric and actor.has(pair.second) and target.has(pair.first)
}

// The claims above are written in these terms, which are never compiled. They take each item as the
// list of its tags.

pub spec fn Rulebook.tag_count(self) -> Int { @rules_by_tag.size }

pub spec fn Rulebook.knows(self, tags: [Size]) -> Bool {
  every tag in tags { tag < @tag_count() }
}

// The ruling has the severity of the worst rule that stands, either way round, and its actors are
// just the items that act at that severity.
pub spec fn is_right_ruling(rules: [Rule], a: [Size], b: [Size], ruling: Ruling?) -> Bool {
  opaque

  match ruling {
    none => every rule in rules { not stands(rule, a, b) and not stands(rule, b, a) }
    some(Ruling { severity, actor }) => (every rule in rules {
      if stands(rule, a, b) or stands(rule, b, a) { rule.severity <= severity }
    })
      and (actor is :first | :both) == acts_at(rules, a, b, severity)
      and (actor is :second | :both) == acts_at(rules, b, a, severity)
  }
}

// Whether the actor acts on the target under this rule: it applies, and none of its exceptions
// does.
pub spec fn stands(rule: Rule, actor: [Size], target: [Size]) -> Bool {
  have_tags(rule.tags, rule.direction, actor, target)
    and every pair in rule.exceptions { not have_tags(pair, rule.direction, actor, target) }
}

pub spec fn have_tags(pair: TagPair, direction: Direction, a: [Size], b: [Size]) -> Bool {
  in_order = a.has(pair.first) and b.has(pair.second)
  reversed = b.has(pair.first) and a.has(pair.second)
  match direction {
    :one_way => in_order
    :symmetric => in_order or reversed
  }
}

pub spec fn acts_at(rules: [Rule], actor: [Size], target: [Size], severity: Int) -> Bool {
  any rule in rules { rule.severity == severity and stands(rule, actor, target) }
}

pub spec fn is_mentioned(rules: [Rule], tag: Int) -> Bool {
  any rule in rules {
    is_in(rule.tags, tag) or any pair in rule.exceptions { is_in(pair, tag) }
  }
}

spec fn is_in(pair: TagPair, tag: Int) -> Bool { tag == pair.first or tag == pair.second }

spec fn has_tags_of(tags: BitSet, rule: Rule) -> Bool {
  tags.has(rule.tags.first)
    and tags.has(rule.tags.second)
    and every pair in rule.exceptions { tags.has(pair.first) and tags.has(pair.second) }
}

spec fn covers(worst: Size?, rule: Rule) -> Bool {
  worst is some(severity) and severity >= rule.severity
}

spec fn covers_all(worst: Size?, rules: [Rule], numbers: [Size], a: [Size], b: [Size]) -> Bool {
  every number in numbers {
    if number < rules.size and stands(rules[number], a, b) { covers(worst, rules[number]) }
  }
}

spec fn is_indexed(rules_by_tag: [List<Size>], number: Int, rule: Rule) -> Bool {
  is_listed(rules_by_tag, rule.tags.first, number)
    and (rule.direction == :one_way or is_listed(rules_by_tag, rule.tags.second, number))
}

spec fn is_listed(rules_by_tag: [List<Size>], tag: Size, number: Int) -> Bool {
  tag < rules_by_tag.size and any listed in rules_by_tag[tag] { listed == number }
}

// No pair has two right rulings.
pub proof fn ruling_is_unique(rules: [Rule], a: [Size], b: [Size], one: Ruling?, other: Ruling?) {
  about is_right_ruling(rules, a, b, one), is_right_ruling(rules, a, b, other)

  require is_right_ruling(rules, a, b, one) and is_right_ruling(rules, a, b, other)

  claim one == other
}
