// The lemmas that the public calls' claims are proved with.
part of interactions

// A verdict that's right for two items' numbered tags is right by the definition.
proof fn verdict_holds_by_name(rules: RuleSet, a: [Text], b: [Text], answer: Verdict?) {
  require a.size <= Size.max_items() and b.size <= Size.max_items()
  require rules.knows(a) and rules.knows(b)
  require if answer is some(found) { rules.given.outcomes.get(found.severity) == found.outcome }
  claim if rules.tags_of(a, any_severity) returns x
      and rules.tags_of(b, any_severity) returns y
      and is_right_ruling(rules.book.rules, x, y, ruling_in(answer)) {
    meaning.is_right_verdict(rules.given, a, b, answer)
  } by {
    spec x = rules.tags_of(a, any_severity)
    spec y = rules.tags_of(b, any_severity)
    numbering.same_verdict(rules.given, rules.book.rules, a, x, b, y, answer, any_severity)
  }
}

// Two items must part by their numbered tags just when they must by the definition.
proof fn parting_holds_by_name(rules: RuleSet, a: [Text], b: [Text], limit: Size) {
  require a.size <= Size.max_items() and b.size <= Size.max_items()
  require rules.knows(a) and rules.knows(b)
  claim if rules.tags_of(a, limit) returns x and rules.tags_of(b, limit) returns y {
    rule_meaning.must_part(rules.book.rules, x, y, limit)
      == meaning.must_part(rules.given, a, b, limit)
  } by {
    spec x = rules.tags_of(a, limit)
    spec y = rules.tags_of(b, limit)
    numbering.same_pairs_part(rules.given, rules.book.rules, a, x, b, y, limit)
  }
}

// The same at the severity of a named outcome.
proof fn clash_holds_by_name(rules: RuleSet, a: [Text], b: [Text], at_least: Str) {
  require a.size <= Size.max_items() and b.size <= Size.max_items()
  require rules.knows(a) and rules.knows(b) and rules.outcomes.all.has(at_least)

  spec limit = rules.outcomes.number(at_least)

  claim limit == meaning.severity_of(rules.given, at_least)
  claim if rules.tags_of(a, limit) returns x and rules.tags_of(b, limit) returns y {
    rule_meaning.must_part(rules.book.rules, x, y, limit)
      == meaning.must_part(rules.given, a, b, meaning.severity_of(rules.given, at_least))
  }

  parting_holds_by_name(rules, a, b, limit)
}

// The same for a newcomer and all of a group.
proof fn joining_holds_by_name(rules: RuleSet, newcomer: [Text], group: [List<Text>], limit: Size) {
  require newcomer.size <= Size.max_items() and group.size <= Size.max_items()
  require rules.knows(newcomer)
    and every member in group { member.size <= Size.max_items() and rules.knows(member) }
  claim if rules.tags_of(newcomer, limit) returns tags
      and rules.tags_of_each(group, limit) returns members {
    groups.is_safe(rules.book.rules, tags, members, limit)
      == meaning.can_join(rules.given, newcomer, group, limit)
  } by {
    spec tags = rules.tags_of(newcomer, limit)
    spec members = rules.tags_of_each(group, limit)
    prove every at, member in group {
      rule_meaning.must_part(rules.book.rules, tags, members[at], limit)
        == meaning.must_part(rules.given, newcomer, member, limit)
    } by {
      parting_holds_by_name(rules, newcomer, member, limit)
    }
  }
}

// `resolve` sees all of a pair's tags, and agrees with a call that leaves out the mild rules'.
proof fn resolve_gives_the_clash(rules: RuleSet, a: [Text], b: [Text], at_least: Str) {
  require a.size <= Size.max_items() and b.size <= Size.max_items()
  require rules.knows(a) and rules.knows(b) and rules.outcomes.all.has(at_least)

  spec limit = rules.outcomes.number(at_least)

  claim if rules.resolve(a, b) returns answer
      and rules.tags_of(a, limit) returns x
      and rules.tags_of(b, limit) returns y {
    is_clash = answer is some(found) and found.severity >= limit
    rule_meaning.must_part(rules.book.rules, x, y, limit) == is_clash
      and if is_clash { is_right_ruling(rules.book.rules, x, y, ruling_in(answer)) }
  } by {
    numbering.mild_tags_change_no_clash(
      rules.given,
      rules.book.rules,
      a,
      rules.tags_of(a, limit),
      rules.tags_of(a, any_severity),
      b,
      rules.tags_of(b, limit),
      rules.tags_of(b, any_severity),
      limit,
      ruling_in(rules.resolve(a, b)),
    )
  }
}

// A pair gets the outcome of any rule that stands between them, or a worse one.
proof fn verdict_is_no_milder(given: Definition, rule: Rule, a: [Text], b: [Text]) {
  require a.size <= Size.max_items() and b.size <= Size.max_items()
  require given.rules.has(rule) and meaning.acts(given, rule, a, b)
  claim if RuleSet.new(given) returns rules and rules.resolve(a, b) returns answer {
    answer is some(found) and given.outcomes[..found.severity + 1].has(rule.outcome)
  }
}

// An item has a tag that's its own, or a parent of one of its own.
proof fn has_own_or_parent_tag(tags: [Tag], item: [Text], child: Tag, name: Text) {
  require item.has(name) or (tags.has(child) and item.has(child.name) and child.parents.has(name))
  claim meaning.has_tag(tags, item, name)

  // The tag is either no steps from one of the item's own, or one.
  if item.has(name) {
    has_own_tag(tags, item, name)
  } else {
    has_own_tag(tags, item, child.name)
    has_parent_too(tags, item, child, name)
  }
}
