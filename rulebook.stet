// Decides what happens to a pair of items. Tags, outcomes and rules all go by number here.
import bitset { BitSet }
import ./definition { Direction }

// The tags that an item has or inherits, in a form that's quick both to list and to test. The sieve
// has a bit for each tag, which many others share, and rules most of the rest out without a search.
// A bit of its own for each would make an item cost more the later its tags were declared.
pub type Profile { pub readonly tags: List<Size>, sieve: BitSet }
  claim is_ascending(@tags)
  claim every tag in @tags { @sieve.has(tag % sieve_size) }

const sieve_size = 1024

pub fn Profile.of(tags: [Size]) -> Profile {
  proved require is_ascending(tags)
  claim result.tags == tags

  var sieve = BitSet.of_words(List.filled(sieve_size / 64, u64(0)))
  for tag in tags { sieve.add(tag % sieve_size) }
  Profile { tags, sieve }
}

pub inline fn Profile.has(self, tag: Size) -> Bool {
  claim result == @tags.has(tag)

  @may_have(tag) and @tags.get(@tags.partition_point(each => each < tag)) == tag
}

fn Profile.may_have(self, tag: Size) -> Bool { @sieve.has(tag % sieve_size) }

pub data TagPair { first: Size, second: Size }

fn TagPair.swapped(self) -> TagPair { TagPair { first: @second, second: @first } }

pub data Rule { tags: TagPair, direction: Direction, severity: Size, exceptions: List<TagPair> }

// Whether the rule has only one way round, since nothing tells its two sides apart.
pub fn Rule.is_unordered(self) -> Bool { @direction == :symmetric and @tags.first == @tags.second }

// Which of the two items acts on the other, in the order that the caller gave them.
pub type Actor = first | second | both

pub fn Actor.swapped(self) -> Actor {
  match self {
    :first => :second
    :second => :first
    :both => :both
  }
}

pub data Ruling { severity: Size, actor: Actor }

// Looking up a pair of tags takes about as long as trying this many rules or exceptions in turn.
const lookup_cost = 4

pub type Rulebook {
  pub readonly rules: List<Rule>,
  // For each tag, the rules under which an item with that tag may be the actor.
  rules_by_tag: List<List<Size>>,
  // The same for each pair of an actor's tag and a target's.
  rules_by_pair: Map<TagPair, List<Size>>,
  // Each rule's exceptions, in a form that's quick to test.
  exception_sets: List<Set<TagPair>>,
  mentioned: BitSet,
}
  claim every number, rule in @rules { is_indexed(@rules_by_tag, number, rule) }
  claim every numbers in @rules_by_tag {
    every number in numbers { number < @rules.size }
  }
  claim is_pair_index(@rules_by_pair, @rules)
  claim @exception_sets.size == @rules.size and every number, rule in @rules {
    every pair: TagPair {
      @exception_sets[number].has(pair) == rule.exceptions.has(pair)
    }
  }
  claim every rule in @rules { has_tags_of(@mentioned, rule) }

pub fn Rulebook.new(take rules: List<Rule>, tag_count: Size) -> Rulebook {
  proved require every rule in rules {
    rule.tags.first < tag_count and rule.tags.second < tag_count
  }

  claim result.rules == old rules and result.tag_count() == tag_count
  claim never panics

  var rules_by_tag = List.filled(tag_count, List<Size>()), mentioned = BitSet.new()
  for number, rule in rules {
    rules_by_tag[rule.tags.first].push(number)
    if rule.direction == :symmetric { rules_by_tag[rule.tags.second].push(number) }
    rule.add_tags_to(edit mentioned)
  }

  rules_by_pair = index_by_pair(rules)
  exception_sets = rules.map(rule => Set.of(rule.exceptions))
  Rulebook { rules, rules_by_tag, rules_by_pair, exception_sets, mentioned }
}

fn index_by_pair(rules: [Rule]) -> Map<TagPair, List<Size>> {
  claim is_pair_index(result, rules)

  var index = Map<TagPair, List<Size>>()
  for number, rule in rules {
    invariant is_pair_index(index, rules[..number])

    index.get_or_insert(rule.tags, []).push(number)
    if rule.direction == :symmetric { index.get_or_insert(rule.tags.swapped(), []).push(number) }
  }

  index
}

fn Rule.add_tags_to(self, edit tags: BitSet) {
  claim has_tags_of(tags, self)
  claim every tag: Size {
    if (old tags).has(tag) { tags.has(tag) }
  }

  tags.add(@tags.first)
  tags.add(@tags.second)
  for pair in @exceptions {
    tags.add(pair.first)
    tags.add(pair.second)
  }
}

// Returns those of an item's tags that a rule or an exception mentions. They're sorted, so that
// items that only differ in ways that no rule sees get equal lists.
pub fn Rulebook.relevant(self, tags: Set<Size>) -> List<Size> {
  claim is_ascending(result) and every tag in result { tags.has(tag) }
  claim every tag in tags {
    if is_mentioned(@rules, tag) { result.has(tag) }
  }

  tags.keys().filter(tag => @mentioned.has(tag)).sorted()
}

// Returns none if no rule stands between the two.
pub fn Rulebook.decide(self, first: Profile, second: Profile) -> Ruling? {
  proved require @knows(first.tags) and @knows(second.tags)
  claim is_right_ruling(@rules, first.tags, second.tags, result)
  claim never panics

  match (@worst_from(first, second), @worst_from(second, first)) {
    (none, none) => none
    (some(forward), none) => Ruling { severity: forward, actor: :first }
    (none, some(backward)) => Ruling { severity: backward, actor: :second }
    (some(forward), some(backward)) => Ruling {
      severity: max(forward, backward),
      actor: if forward > backward { :first } else if forward < backward { :second } else { :both },
    }
  }
}

// Returns the severity of the worst that the actor does to the target.
fn Rulebook.worst_from(self, actor: Profile, target: Profile) -> Size? {
  proved require @knows(actor.tags)
  claim never panics
  claim every rule in @rules {
    if stands(rule, actor.tags, target.tags) { covers(result, rule) }
  }

  claim if result is some(severity) { acts_at(@rules, actor.tags, target.tags, severity) }

  var worst: Size? = none
  for tags_done, tag in actor.tags {
    // `worst` is from a rule that stands, and no worse one stands on a tag that's done.
    invariant if worst is some(severity) { acts_at(@rules, actor.tags, target.tags, severity) }
    invariant every done in actor.tags[..tags_done] {
      every other in target.tags {
        covers_pair(worst, @rules, done, other, actor.tags, target.tags)
      }
    }

    // A broad tag can have far more rules than the target has tags, and then they're looked up.
    if @rules_by_tag[tag].size <= lookup_cost * target.tags.size {
      @raise(edit worst, @rules_by_tag[tag], actor, target)
      continue
    }

    for others_done, other in target.tags {
      invariant every done in target.tags[..others_done] {
        covers_pair(worst, @rules, tag, done, actor.tags, target.tags)
      }

      numbers = @rules_by_pair.get(TagPair { first: tag, second: other }) else continue
      @raise(edit worst, numbers, actor, target)
    }
  }

  worst
}

// Raises `worst` to the severity of each of these rules under which the actor acts on the target.
fn Rulebook.raise(self, edit worst: Size?, numbers: [Size], actor: Profile, target: Profile) {
  proved require every number in numbers { number < @rules.size }
  claim never panics
  claim covers_all(worst, @rules, numbers, actor.tags, target.tags)
  claim (worst else -1) >= (old worst else -1)
  claim worst == old worst
    or (worst is some(severity) and acts_at(@rules, actor.tags, target.tags, severity))

  for number in numbers {
    rule = @rules[number]
    if not rule.fits(actor, target) { continue }
    if worst is some(severity) and severity >= rule.severity { continue }
    if @acts(number, actor, target) { worst = rule.severity }
  }
}

// Whether the actor acts on the target under this rule. Each way round is judged by itself.
fn Rulebook.acts(self, number: Size, actor: Profile, target: Profile) -> Bool {
  proved require number < @rules.size
  claim never panics
  claim result == stands(@rules[number], actor.tags, target.tags)

  rule = @rules[number]
  if rule.tags.fits(actor, target) and not @is_lifted(number, actor, target) { return true }
  if rule.direction == :one_way or rule.is_unordered() { return false }
  rule.tags.fits(target, actor) and not @is_lifted(number, target, actor)
}

// Whether an exception lifts the way round in which a has this rule's first tag. A few are tried in
// turn, and many are looked up.
fn Rulebook.is_lifted(self, number: Size, a: Profile, b: Profile) -> Bool {
  proved require number < @rules.size
  claim never panics
  claim result
    == any pair in @rules[number].exceptions { lifts(pair, @rules[number], a.tags, b.tags) }

  rule = @rules[number]
  pair_count: i128 = a.tags.size * b.tags.size
  if rule.exceptions.size <= lookup_cost * pair_count {
    return rule.exceptions.any(pair => rule.is_lifted_by(pair, a, b))
  }

  exceptions = @exception_sets[number]
  has_any_pair(exceptions, a.tags, b.tags)
    or (rule.is_unordered() and has_any_pair(exceptions, b.tags, a.tags))
}

fn has_any_pair(pairs: Set<TagPair>, firsts: [Size], seconds: [Size]) -> Bool {
  claim result == any pair in pairs { firsts.has(pair.first) and seconds.has(pair.second) }

  firsts.any(first => seconds.any(second => pairs.has(TagPair { first, second })))
}

// Whether the exception lifts the way round in which a has this rule's first tag.
pub fn Rule.is_lifted_by(self, exception: TagPair, a: Profile, b: Profile) -> Bool {
  claim result == lifts(exception, self, a.tags, b.tags)

  exception.fits(a, b) or (@is_unordered() and exception.fits(b, a))
}

// Whether the actor would act on the target if this rule had no exceptions.
fn Rule.fits(self, actor: Profile, target: Profile) -> Bool {
  claim result
    == (have_tags(@tags, actor.tags, target.tags)
      or (@direction == :symmetric and have_tags(@tags, target.tags, actor.tags)))

  @tags.fits(actor, target) or (@direction == :symmetric and @tags.swapped().fits(actor, target))
}

fn TagPair.fits(self, a: Profile, b: Profile) -> Bool {
  claim result == have_tags(self, a.tags, b.tags)

  a.may_have(@first) and b.has(@second) and a.has(@first)  // This usually needs no search.
}

// The claims above are written in these terms, which are never compiled. They take each item as the
// list of its tags.

pub spec fn Rulebook.tag_count(self) -> Int { @rules_by_tag.size }

pub spec fn Rulebook.knows(self, tags: [Size]) -> Bool {
  is_ascending(tags) and every tag in tags { tag < @tag_count() }
}

pub spec fn is_ascending(tags: [Size]) -> Bool {
  opaque

  every j in 0..tags.size {
    every i in 0..j { tags[i] <= tags[j] }
  }
}

// The ruling has the severity of the worst rule that stands, either way round, and its actors are
// just the items that act at that severity.
pub spec fn is_right_ruling(rules: [Rule], a: [Size], b: [Size], ruling: Ruling?) -> Bool {
  opaque

  match ruling {
    none => every rule in rules { not stands(rule, a, b) and not stands(rule, b, a) }
    some(Ruling { severity, actor }) => (every rule in rules {
      if stands(rule, a, b) or stands(rule, b, a) { rule.severity <= severity }
    })
      and (actor is :first | :both) == acts_at(rules, a, b, severity)
      and (actor is :second | :both) == acts_at(rules, b, a, severity)
  }
}

// Whether the actor acts on the target under this rule. For a symmetric one, either way round will
// do.
pub spec fn stands(rule: Rule, actor: [Size], target: [Size]) -> Bool {
  stands_this_way(rule, actor, target)
    or (rule.direction == :symmetric and stands_this_way(rule, target, actor))
}

pub spec fn stands_this_way(rule: Rule, a: [Size], b: [Size]) -> Bool {
  have_tags(rule.tags, a, b) and every pair in rule.exceptions { not lifts(pair, rule, a, b) }
}

pub spec fn lifts(exception: TagPair, rule: Rule, a: [Size], b: [Size]) -> Bool {
  is_unordered = rule.direction == :symmetric and rule.tags.first == rule.tags.second
  have_tags(exception, a, b) or (is_unordered and have_tags(exception, b, a))
}

pub spec fn have_tags(pair: TagPair, a: [Size], b: [Size]) -> Bool {
  a.has(pair.first) and b.has(pair.second)
}

pub spec fn acts_at(rules: [Rule], actor: [Size], target: [Size], severity: Int) -> Bool {
  any rule in rules { rule.severity == severity and stands(rule, actor, target) }
}

pub spec fn is_mentioned(rules: [Rule], tag: Int) -> Bool {
  any rule in rules {
    is_in(rule.tags, tag) or any pair in rule.exceptions { is_in(pair, tag) }
  }
}

spec fn is_in(pair: TagPair, tag: Int) -> Bool { tag == pair.first or tag == pair.second }

spec fn has_tags_of(tags: BitSet, rule: Rule) -> Bool {
  tags.has(rule.tags.first)
    and tags.has(rule.tags.second)
    and every pair in rule.exceptions { tags.has(pair.first) and tags.has(pair.second) }
}

spec fn covers(worst: Size?, rule: Rule) -> Bool {
  worst is some(severity) and severity >= rule.severity
}

spec fn covers_all(worst: Size?, rules: [Rule], numbers: [Size], a: [Size], b: [Size]) -> Bool {
  every number in numbers {
    if number < rules.size and stands(rules[number], a, b) { covers(worst, rules[number]) }
  }
}

// Whether `worst` covers each rule that stands and is between these two tags.
spec fn covers_pair(
  worst: Size?,
  rules: [Rule],
  first: Size,
  second: Size,
  a: [Size],
  b: [Size],
) -> Bool {
  pair = TagPair { first, second }
  every rule in rules {
    if (rule.tags == pair or (rule.direction == :symmetric and rule.tags.swapped() == pair))
        and stands(rule, a, b) {
      covers(worst, rule)
    }
  }
}

spec fn is_pair_index(index: Map<TagPair, List<Size>>, rules: [Rule]) -> Bool {
  (every _, numbers in index {
    every number in numbers { number < rules.size }
  })
    and every number, rule in rules {
      is_filed(index, rule.tags, number)
        and (rule.direction == :one_way or is_filed(index, rule.tags.swapped(), number))
    }
}

spec fn is_filed(index: Map<TagPair, List<Size>>, pair: TagPair, number: Int) -> Bool {
  index.get(pair) is some(numbers) and any filed in numbers { filed == number }
}

spec fn is_indexed(rules_by_tag: [List<Size>], number: Int, rule: Rule) -> Bool {
  is_listed(rules_by_tag, rule.tags.first, number)
    and (rule.direction == :one_way or is_listed(rules_by_tag, rule.tags.second, number))
}

spec fn is_listed(rules_by_tag: [List<Size>], tag: Size, number: Int) -> Bool {
  tag < rules_by_tag.size and any listed in rules_by_tag[tag] { listed == number }
}

// No pair has two right rulings.
pub proof fn ruling_is_unique(rules: [Rule], a: [Size], b: [Size], one: Ruling?, other: Ruling?) {
  about is_right_ruling(rules, a, b, one), is_right_ruling(rules, a, b, other)

  require is_right_ruling(rules, a, b, one) and is_right_ruling(rules, a, b, other)

  claim one == other
}
