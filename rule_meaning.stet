// What the rules mean once they're numbered, as meaning.stet says of names. The private modules'
// claims are written in these terms, which are never compiled. They take each item as the list of
// its tags, and `limit` is the lowest severity that counts. Nothing here calls the code that it
// judges.
import ./rulings { Rule, Ruling, TagPair }

// The ruling has the severity of the worst rule that stands, either way round, and its actors are
// just the items that act at that severity.
pub spec fn is_right_ruling(rules: [Rule], a: [Size], b: [Size], ruling: Ruling?) -> Bool {
  opaque

  match ruling {
    none => every rule in rules { not stands(rule, a, b) and not stands(rule, b, a) }
    some(Ruling { severity, actor }) => (every rule in rules {
      if stands(rule, a, b) or stands(rule, b, a) { rule.severity <= severity }
    })
      and (actor is :first | :both) == acts_at(rules, a, b, severity)
      and (actor is :second | :both) == acts_at(rules, b, a, severity)
  }
}

// There's a ruling just if the pair must part, and then it's the right one.
pub spec fn is_right_clash(
  rules: [Rule],
  a: [Size],
  b: [Size],
  limit: Int,
  clash: Ruling?,
) -> Bool {
  opaque

  (clash is not none) == must_part(rules, a, b, limit)
    and if clash is some(ruling) {
      ruling.severity >= limit and is_right_ruling(rules, a, b, ruling)
    }
}

// The pair's ruling, if it's at least this severe.
pub spec fn clash_of(rules: [Rule], a: [Size], b: [Size], limit: Int) -> Ruling? {
  opaque

  claim is_right_clash(rules, a, b, limit, result)

  severity = try worst_severity(rules, a, b)
  if severity < limit { return none }
  ruling_of(severity, acts_at(rules, a, b, severity), acts_at(rules, b, a, severity))
}

// The severity of the worst rule that stands, either way round.
spec fn worst_severity(rules: [Rule], a: [Size], b: [Size]) -> Size? {
  opaque

  claim every rule in rules {
    if stands(rule, a, b) or stands(rule, b, a) { rule.severity <= (result else -1) }
  }

  claim if result is some(worst) { acts_at(rules, a, b, worst) or acts_at(rules, b, a, worst) }

  last = try rules.last()
  earlier = worst_severity(rules[..rules.size - 1], a, b)
  if stands(last, a, b) or stands(last, b, a) {
    max(last.severity, earlier else 0)
  } else {
    earlier
  }
}

pub spec fn ruling_of(severity: Size, acts: Bool, is_acted_on: Bool) -> Ruling? {
  match (acts, is_acted_on) {
    (true, true) => Ruling { severity, actor: :both }
    (true, false) => Ruling { severity, actor: :first }
    (false, true) => Ruling { severity, actor: :second }
    (false, false) => none
  }
}

// Whether either item harms the other by any rule that's severe enough. This doesn't ask which
// wins.
pub spec fn must_part(rules: [Rule], a: [Size], b: [Size], limit: Int) -> Bool {
  any rule in rules {
    rule.severity >= limit and (stands(rule, a, b) or stands(rule, b, a))
  }
}

// Whether the actor acts on the target under this rule. For a symmetric one, either way round will
// do.
pub spec fn stands(rule: Rule, actor: [Size], target: [Size]) -> Bool {
  stands_this_way(rule, actor, target)
    or (rule.direction == :symmetric and stands_this_way(rule, target, actor))
}

pub spec fn stands_this_way(rule: Rule, a: [Size], b: [Size]) -> Bool {
  have_tags(rule.tags, a, b) and every pair in rule.exceptions { not lifts(pair, rule, a, b) }
}

pub spec fn lifts(exception: TagPair, rule: Rule, a: [Size], b: [Size]) -> Bool {
  is_unordered = rule.direction == :symmetric and rule.tags.first == rule.tags.second
  have_tags(exception, a, b) or (is_unordered and have_tags(exception, b, a))
}

pub spec fn have_tags(pair: TagPair, a: [Size], b: [Size]) -> Bool {
  a.has(pair.first) and b.has(pair.second)
}

pub spec fn acts_at(rules: [Rule], actor: [Size], target: [Size], severity: Int) -> Bool {
  any rule in rules { rule.severity == severity and stands(rule, actor, target) }
}

pub spec fn is_mentioned(rules: [Rule], tag: Int, limit: Int) -> Bool {
  any rule in rules {
    rule.severity >= limit
      and (is_in(rule.tags, tag) or any pair in rule.exceptions { is_in(pair, tag) })
  }
}

pub spec fn is_in(pair: TagPair, tag: Int) -> Bool { tag == pair.first or tag == pair.second }

// Whether the rules and their exceptions only have tags below the count.
pub spec fn are_within(rules: [Rule], count: Int) -> Bool {
  every rule in rules {
    rule.tags.first < count
      and rule.tags.second < count
      and every pair in rule.exceptions { pair.first < count and pair.second < count }
  }
}

// Whether every rule's severity is that of one of this many outcomes.
pub spec fn are_below(rules: [Rule], outcome_count: Int) -> Bool {
  every rule in rules { rule.severity < outcome_count }
}

// No pair has two right rulings.
pub proof fn ruling_is_unique(rules: [Rule], a: [Size], b: [Size], one: Ruling?, other: Ruling?) {
  about is_right_ruling(rules, a, b, one), is_right_ruling(rules, a, b, other)

  require is_right_ruling(rules, a, b, one) and is_right_ruling(rules, a, b, other)

  claim one == other
}
