// The lemmas that turn what's proved of numbers into what's claimed of names.
part of numbering

// Whether `rules` stands for the definition, and x and y stand for the items a and b as far as
// rules of at least this severity can tell.
pub spec fn stand_for(
  given: Definition,
  rules: [Rule],
  a: [Text],
  x: [Size],
  b: [Text],
  y: [Size],
  limit: Int,
) -> Bool {
  meaning.are_distinct(given.outcomes)
    and meaning.are_distinct(given.tags.map(tag => tag.name))
    and are_rules_of(given, given.exceptions, rules)
    and are_tags_of(given, rules, a, x, limit)
    and are_tags_of(given, rules, b, y, limit)
}

pub proof fn same_tags_fit(
  given: Definition,
  rules: [Rule],
  item: [Text],
  numbers: [Size],
  number: Int,
) {
  require are_rules_of(given, given.exceptions, rules)
    and are_tags_of(given, rules, item, numbers, any_severity)
  require 0 <= number < rules.size
  claim numbers.has(rules[number].tags.first)
    == has_tag(given.tags, item, given.rules[number].first)
  claim numbers.has(rules[number].tags.second)
    == has_tag(given.tags, item, given.rules[number].second)
}

pub proof fn same_exceptions_lift(
  given: Definition,
  rules: [Rule],
  a: [Text],
  x: [Size],
  b: [Text],
  y: [Size],
  number: Int,
) {
  require 0 <= number < rules.size and stand_for(given, rules, a, x, b, y, rules[number].severity)

  spec named = given.rules[number]
  spec own = given.exceptions.filter(exception => exception.rule == named.name)

  claim is_rule_of(given, given.exceptions, named, rules[number])
  claim every i, pair in rules[number].exceptions {
    rule_meaning.lifts(pair, rules[number], x, y) == meaning.lifts(given.tags, own[i], named, a, b)
  }
}

proof fn same_rule_stands(
  given: Definition,
  rules: [Rule],
  a: [Text],
  x: [Size],
  b: [Text],
  y: [Size],
  number: Int,
) {
  require 0 <= number < rules.size and stand_for(given, rules, a, x, b, y, rules[number].severity)
  claim rule_meaning.stands(rules[number], x, y) == meaning.acts(given, given.rules[number], a, b)

  same_exceptions_lift(given, rules, a, x, b, y, number)
  same_exceptions_lift(given, rules, b, y, a, x, number)
}

pub proof fn same_verdict(
  given: Definition,
  rules: [Rule],
  a: [Text],
  x: [Size],
  b: [Text],
  y: [Size],
  verdict: Verdict?,
  limit: Int,
) {
  require stand_for(given, rules, a, x, b, y, limit) and limit <= (verdict?.severity else 0)
  require rule_meaning.is_right_ruling(rules, x, y, ruling_in(verdict))
  require if verdict is some(found) { given.outcomes.get(found.severity) == found.outcome }
  claim meaning.is_right_verdict(given, a, b, verdict)

  same_rules_stand(given, rules, a, x, b, y, limit)
}

pub proof fn same_rules_stand(
  given: Definition,
  rules: [Rule],
  a: [Text],
  x: [Size],
  b: [Text],
  y: [Size],
  limit: Int,
) {
  require stand_for(given, rules, a, x, b, y, limit)
  claim rules.size == given.rules.size
  claim every number, rule in rules {
    if rule.severity >= limit {
      rule_meaning.stands(rule, x, y) == meaning.acts(given, given.rules[number], a, b)
        and rule_meaning.stands(rule, y, x) == meaning.acts(given, given.rules[number], b, a)
    }
  } by {
    same_rule_stands(given, rules, a, x, b, y, number)
    same_rule_stands(given, rules, b, y, a, x, number)
  }

  claim every number, rule in rules {
    rule.severity == meaning.severity_of(given, given.rules[number].outcome)
      and given.outcomes.get(rule.severity) == given.rules[number].outcome
  }
}

pub proof fn same_pairs_part(
  given: Definition,
  rules: [Rule],
  a: [Text],
  x: [Size],
  b: [Text],
  y: [Size],
  limit: Int,
) {
  require stand_for(given, rules, a, x, b, y, limit)
  claim rule_meaning.must_part(rules, x, y, limit) == meaning.must_part(given, a, b, limit)

  same_rules_stand(given, rules, a, x, b, y, limit)
}

// Leaving out the tags that only milder rules mention changes no clash.
pub proof fn mild_tags_change_no_clash(
  given: Definition,
  rules: [Rule],
  a: [Text],
  x: [Size],
  all_x: [Size],
  b: [Text],
  y: [Size],
  all_y: [Size],
  limit: Size,
  ruling: rulings.Ruling?,
) {
  require stand_for(given, rules, a, x, b, y, limit)
    and stand_for(given, rules, a, all_x, b, all_y, any_severity)
  require rule_meaning.is_right_ruling(rules, all_x, all_y, ruling)
  claim rule_meaning.must_part(rules, x, y, limit)
    == (ruling is some(found) and found.severity >= limit)
  claim if ruling is some(found) and found.severity >= limit {
    rule_meaning.is_right_ruling(rules, x, y, ruling)
  }

  prove every rule in rules {
    if rule.severity >= limit {
      rule_meaning.stands(rule, x, y) == rule_meaning.stands(rule, all_x, all_y)
        and rule_meaning.stands(rule, y, x) == rule_meaning.stands(rule, all_y, all_x)
    }
  } by {
    same_rules_stand(given, rules, a, x, b, y, limit)
    same_rules_stand(given, rules, a, all_x, b, all_y, any_severity)
  }
}
