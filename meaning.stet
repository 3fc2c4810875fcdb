// What a definition means, in the user's own names. The package's claims are written in these
// terms, which are never compiled. Nothing here calls the code that it judges.
import ./definition { Definition, Exception, Rule, Tag }
import ./reasons { Reason }
import ./verdict { Verdict }

// The verdict has the outcome of the most severe rule under which either item acts, and its actors
// are just the items that act with that outcome. There's none if neither acts under any rule.
pub spec fn is_right_verdict(given: Definition, a: [Text], b: [Text], verdict: Verdict?) -> Bool {
  opaque

  match verdict {
    none => not must_part(given, a, b, 0)
    some(Verdict { outcome, severity, actor }) => given.outcomes.get(severity) == outcome
      and not must_part(given, a, b, severity + 1)
      and (actor is :first | :both) == acts_with(given, outcome, a, b)
      and (actor is :second | :both) == acts_with(given, outcome, b, a)
  }
}

// Whether either item acts on the other under a rule that's at least this severe.
pub spec fn must_part(given: Definition, a: [Text], b: [Text], limit: Int) -> Bool {
  opaque

  any rule in given.rules {
    severity_of(given, rule.outcome) >= limit
      and (acts(given, rule, a, b) or acts(given, rule, b, a))
  }
}

pub spec fn can_join(given: Definition, newcomer: [Text], group: [List<Text>], limit: Int) -> Bool {
  every member in group { not must_part(given, newcomer, member, limit) }
}

pub spec fn severity_of(given: Definition, outcome: Text) -> Int {
  given.outcomes.find(outcome) else -1
}

pub spec fn acts_with(given: Definition, outcome: Text, actor: [Text], target: [Text]) -> Bool {
  any rule in given.rules { rule.outcome == outcome and acts(given, rule, actor, target) }
}

// Under a one-way rule that stands, the item with its first tag acts. Under a symmetric rule that
// stands either way round, both do.
pub spec fn acts(given: Definition, rule: Rule, actor: [Text], target: [Text]) -> Bool {
  stands_this_way(given, rule, actor, target)
    or (rule.direction == :symmetric and stands_this_way(given, rule, target, actor))
}

// Whether a has the rule's first tag and b its second, and no exception lifts that way round.
pub spec fn stands_this_way(given: Definition, rule: Rule, a: [Text], b: [Text]) -> Bool {
  meet(given.tags, rule.first, rule.second, a, b)
    and every exception in given.exceptions { not lifts(given.tags, exception, rule, a, b) }
}

// Whether the exception lifts the way round in which a has the rule's first tag. A symmetric rule
// with one tag on both sides has only one way round, so there the items can be in either order.
pub spec fn lifts(tags: [Tag], exception: Exception, rule: Rule, a: [Text], b: [Text]) -> Bool {
  is_unordered = rule.direction == :symmetric and rule.first == rule.second
  exception.rule == rule.name
    and (meet(tags, exception.first, exception.second, a, b)
      or (is_unordered and meet(tags, exception.first, exception.second, b, a)))
}

// Whether a has the first tag and b the second.
pub spec fn meet(tags: [Tag], first: Text, second: Text, a: [Text], b: [Text]) -> Bool {
  has_tag(tags, a, first) and has_tag(tags, b, second)
}

// Whether each reason is true of some rule, and each way round that a rule fits has a reason.
pub spec fn are_right_reasons(given: Definition, a: [Text], b: [Text], reasons: [Reason]) -> Bool {
  (every reason in reasons {
    any rule in given.rules { is_reason(given, rule, a, b, reason) }
  }) and every rule in given.rules { is_explained(given, rule, a, b, reasons) }
}

// Whether all that the reason says is true of this rule and these items.
pub spec fn is_reason(given: Definition, rule: Rule, a: [Text], b: [Text], reason: Reason) -> Bool {
  opaque

  has_tag(given.tags, a, reason.first_as)
    and has_tag(given.tags, b, reason.second_as)
    and given.outcomes.get(reason.verdict.severity) == rule.outcome
    and reason.verdict.outcome == rule.outcome
    and (reason.verdict.actor == :both) == (rule.direction == :symmetric)
    and ((is_forward(rule, reason) and are_lifting(given, rule, a, b, reason.lifted_by))
      or (is_backward(rule, reason) and are_lifting(given, rule, b, a, reason.lifted_by)))
}

pub spec fn is_explained(
  given: Definition,
  rule: Rule,
  a: [Text],
  b: [Text],
  reasons: [Reason],
) -> Bool {
  fits_forward = has_tag(given.tags, a, rule.first) and has_tag(given.tags, b, rule.second)
  fits_backward = has_tag(given.tags, b, rule.first) and has_tag(given.tags, a, rule.second)
  (not fits_forward or any reason in reasons { is_forward(rule, reason) })
    and (not fits_backward or any reason in reasons { is_backward(rule, reason) })
}

// Whether the reason casts the first item as the rule's first tag.
pub spec fn is_forward(rule: Rule, reason: Reason) -> Bool {
  reason.rule == rule.name
    and reason.first_as == rule.first
    and reason.second_as == rule.second
    and reason.verdict.actor != :second
}

// Whether the reason casts the second item as the rule's first tag.
pub spec fn is_backward(rule: Rule, reason: Reason) -> Bool {
  reason.rule == rule.name
    and reason.first_as == rule.second
    and reason.second_as == rule.first
    and reason.verdict.actor != :first
}

// Whether just the exceptions are listed that lift the way round in which a has the first tag.
pub spec fn are_lifting(
  given: Definition,
  rule: Rule,
  a: [Text],
  b: [Text],
  listed: [Exception],
) -> Bool {
  opaque

  (every exception in listed {
    given.exceptions.has(exception) and lifts(given.tags, exception, rule, a, b)
  })
    and every exception in given.exceptions {
      if lifts(given.tags, exception, rule, a, b) { listed.has(exception) }
    }
}

// A number of steps from a tag to a parent. Unlike an Int, it has no upper limit.
pub spec data Steps { count: Int }

// Whether the item has this tag, itself or by inheritance.
pub spec fn has_tag(tags: [Tag], item: [Text], name: Text) -> Bool {
  opaque

  any steps: Steps { inherits(tags, item, name, steps.count) }
}

// Whether this many steps lead from one of the item's own tags to the named one.
pub spec fn inherits(tags: [Tag], item: [Text], name: Text, steps: Int) -> Bool {
  decreases steps

  if steps <= 0 { return item.has(name) }
  any child in tags {
    child.parents.has(name) and inherits(tags, item, child.name, steps - 1)
  }
}

// Whether each name is declared once, each that's used is declared, and the tags have no cycle.
pub spec fn is_valid(given: Definition) -> Bool {
  is_valid_hierarchy(given.tags)
    and are_distinct(given.outcomes)
    and are_distinct(given.rules.map(rule => rule.name))
    and uses_declared_names(given)
}

pub spec fn uses_declared_names(given: Definition) -> Bool {
  (every rule in given.rules {
    is_declared(given.tags, rule.first)
      and is_declared(given.tags, rule.second)
      and given.outcomes.has(rule.outcome)
  })
    and every exception in given.exceptions {
      is_declared(given.tags, exception.first)
        and is_declared(given.tags, exception.second)
        and any rule in given.rules { rule.name == exception.rule }
    }
}

// Whether each tag is declared once, its parents are declared, and it isn't its own ancestor.
pub spec fn is_valid_hierarchy(tags: [Tag]) -> Bool {
  are_distinct(tags.map(tag => tag.name))
    and (every tag in tags { are_declared(tags, tag.parents) })
    and every tag in tags { not has_tag(tags, tag.parents, tag.name) }
}

pub spec fn are_declared(tags: [Tag], names: [Text]) -> Bool {
  every name in names { is_declared(tags, name) }
}

pub spec fn is_declared(tags: [Tag], name: Text) -> Bool {
  any tag in tags { tag.name == name }
}

pub spec fn are_distinct(names: [Text]) -> Bool {
  every j in 0..names.size {
    every i in 0..j { names[i] != names[j] }
  }
}
