// Decides what happens to one pair of items. `limit` is the lowest severity that counts.
import ./profiles { Profile }
import ./rule_meaning { acts_at, is_right_clash, is_right_ruling, stands }
import ./rulebook { Rulebook, are_worst_first }
import ./rulings { Rule, Ruling, TagPair, any_severity, lookup_cost }

// Returns none if no rule stands between the two.
pub fn decide(book: Rulebook, first: Profile, second: Profile) -> Ruling? {
  claim is_right_ruling(book.rules, first.tags, second.tags, result)
  claim never panics

  clash(book, first, second, any_severity)
}

// Returns the pair's ruling, if it's at least this severe.
pub fn clash(book: Rulebook, first: Profile, second: Profile, limit: Size) -> Ruling? {
  claim is_right_clash(book.rules, first.tags, second.tags, limit, result)
  claim never panics

  match (worst_from(book, first, second, limit), worst_from(book, second, first, limit)) {
    (none, none) => none
    (some(forward), none) => Ruling { severity: forward, actor: :first }
    (none, some(backward)) => Ruling { severity: backward, actor: :second }
    (some(forward), some(backward)) => Ruling {
      severity: max(forward, backward),
      actor: if forward > backward { :first } else if forward < backward { :second } else { :both },
    }
  }
}

// Returns the severity of the worst that the actor does to the target, if it's at least the limit.
fn worst_from(book: Rulebook, actor: Profile, target: Profile, limit: Size) -> Size? {
  claim never panics
  claim every rule in book.rules {
    if stands(rule, actor.tags, target.tags) { covers(result, limit, rule) }
  }

  claim if result is some(severity) {
    severity >= limit and acts_at(book.rules, actor.tags, target.tags, severity)
  }

  var worst: Size? = none
  for tags_done, tag in actor.tags {
    // `worst` is from a rule that stands, and no worse one stands on a tag that's done.
    invariant if worst is some(severity) {
      severity >= limit and acts_at(book.rules, actor.tags, target.tags, severity)
    }

    invariant every done in actor.tags[..tags_done] {
      every other in target.tags {
        covers_pair(worst, limit, book.rules, done, other, actor.tags, target.tags)
      }
    }

    raise_on_tag(book, edit worst, limit, tag, actor, target)
  }

  worst
}

// Raises `worst` by the rules between one of the actor's tags and any of the target's.
fn raise_on_tag(
  book: Rulebook,
  edit worst: Size?,
  limit: Size,
  tag: Size,
  actor: Profile,
  target: Profile,
) {
  claim never panics
  claim every other in target.tags {
    covers_pair(worst, limit, book.rules, tag, other, actor.tags, target.tags)
  }

  claim is_raised(old worst, worst, limit, book.rules, actor.tags, target.tags)

  // A broad tag can have far more rules than the target has tags, and then they're looked up.
  on_tag = book.rules_on(tag)
  if on_tag.size <= lookup_cost * target.tags.size {
    raise(book, edit worst, limit, on_tag, actor, target)
    return
  }

  for other in target.tags {
    numbers = book.rules_between(TagPair { first: tag, second: other })
    raise(book, edit worst, limit, numbers, actor, target)
  }
}

// Raises `worst` to the severity of each of these rules under which the actor acts on the target.
fn raise(
  book: Rulebook,
  edit worst: Size?,
  limit: Size,
  numbers: [Size],
  actor: Profile,
  target: Profile,
) {
  proved require are_worst_first(book.rules, numbers)
  claim never panics
  claim covers_all(worst, limit, book.rules, numbers, actor.tags, target.tags)
  claim is_raised(old worst, worst, limit, book.rules, actor.tags, target.tags)

  for number in numbers {
    rule = book.rules[number]
    if rule.severity < limit or (worst is some(severity) and severity >= rule.severity) { return }
    if rule.fits(actor, target) and acts(book, number, actor, target) { worst = rule.severity }
  }
}

// Whether the actor acts on the target under this rule. Each way round is judged by itself.
fn acts(book: Rulebook, number: Size, actor: Profile, target: Profile) -> Bool {
  proved require number < book.rules.size
  claim never panics
  claim result == stands(book.rules[number], actor.tags, target.tags)

  rule = book.rules[number]
  if rule.tags.fits(actor, target) and not book.exceptions[number].lifts(rule, actor, target) {
    return true
  }

  if rule.direction == :one_way or rule.is_unordered() { return false }
  rule.tags.fits(target, actor) and not book.exceptions[number].lifts(rule, target, actor)
}

// The claims above are written in these terms, which are never compiled.

// Whether `later` is the same as `earlier`, or else is from a worse rule that stands.
spec fn is_raised(
  earlier: Size?,
  later: Size?,
  limit: Int,
  rules: [Rule],
  a: [Size],
  b: [Size],
) -> Bool {
  later == earlier
    or (later is some(severity)
      and severity >= max(limit, earlier else 0)
      and acts_at(rules, a, b, severity))
}

spec fn covers(worst: Size?, limit: Int, rule: Rule) -> Bool {
  rule.severity < limit or rule.severity <= (worst else -1)
}

spec fn covers_all(
  worst: Size?,
  limit: Int,
  rules: [Rule],
  numbers: [Size],
  a: [Size],
  b: [Size],
) -> Bool {
  every number in numbers {
    if number < rules.size and stands(rules[number], a, b) { covers(worst, limit, rules[number]) }
  }
}

// Whether `worst` covers each rule that stands and is between these two tags.
spec fn covers_pair(
  worst: Size?,
  limit: Int,
  rules: [Rule],
  first: Size,
  second: Size,
  a: [Size],
  b: [Size],
) -> Bool {
  pair = TagPair { first, second }
  every rule in rules {
    if (rule.tags == pair or (rule.direction == :symmetric and rule.tags.swapped() == pair))
        and stands(rule, a, b) {
      covers(worst, limit, rule)
    }
  }
}
