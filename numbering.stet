// Turns a definition's rules into the numbers that the rulebook works with.
part proofs/numbering

import ./definition { Definition, Exception, Problem }
import ./meaning { has_tag, uses_declared_names }
import ./names { Names }
import ./rule_meaning { is_mentioned }
import ./rulings { Rule, TagPair, any_severity }
import ./verdict { Verdict, ruling_in }

// Returns the rules in their order, each with the exceptions that name it.
pub fn rules_of(given: Definition, tags: Names, outcomes: Names, rule_names: Names) -> List<Rule>
    fails Problem {
  proved require are_names_of(given, tags, outcomes, rule_names)
  claim succeeds == uses_declared_names(given)
  claim if succeeds { are_rules_of(given, given.exceptions, result) }
  claim never panics
  claim terminates

  var rules = given.rules.map(rule => Rule {
    tags: tag_pair(tags, rule.first, rule.second),
    direction: rule.direction,
    severity: outcomes.number(rule.outcome),
    exceptions: [],
  })

  for at, exception in given.exceptions {
    invariant are_rules_of(given, given.exceptions[..at], rules)

    pair = tag_pair(tags, exception.first, exception.second)
    rules[rule_names.number(exception.rule)].exceptions.push(pair)
  }

  rules
}

fn tag_pair(tags: Names, first: Str, second: Str) -> TagPair fails Problem {
  TagPair { first: tags.number(first), second: tags.number(second) }
}

// The claims above are written in these terms, which are never compiled.

pub spec fn are_names_of(given: Definition, tags: Names, outcomes: Names, rules: Names) -> Bool {
  tags.all.keys() == given.tags.map(tag => tag.name)
    and outcomes.all.keys() == given.outcomes
    and rules.all.keys() == given.rules.map(rule => rule.name)
}

// Whether the numbered rules say just what the definition's do, with just these exceptions.
pub spec fn are_rules_of(given: Definition, exceptions: [Exception], rules: [Rule]) -> Bool {
  rules.size == given.rules.size
    and every number, rule in rules { is_rule_of(given, exceptions, given.rules[number], rule) }
}

pub spec fn is_rule_of(
  given: Definition,
  exceptions: [Exception],
  named: definition.Rule,
  rule: Rule,
) -> Bool {
  own = exceptions.filter(exception => exception.rule == named.name)
  is_pair_of(given, rule.tags, named.first, named.second)
    and rule.direction == named.direction
    and rule.severity < given.outcomes.size
    and given.outcomes[rule.severity] == named.outcome
    and rule.exceptions.size == own.size
    and every i, pair in rule.exceptions { is_pair_of(given, pair, own[i].first, own[i].second) }
}

pub spec fn is_pair_of(given: Definition, pair: TagPair, first: Text, second: Text) -> Bool {
  pair.first < given.tags.size
    and pair.second < given.tags.size
    and given.tags[pair.first].name == first
    and given.tags[pair.second].name == second
}

// Whether the numbers are of tags that the item has, and include each one that's mentioned by a
// rule of at least this severity.
pub spec fn are_tags_of(
  given: Definition,
  rules: [Rule],
  item: [Text],
  numbers: [Size],
  limit: Int,
) -> Bool {
  opaque

  (every number in numbers {
    number < given.tags.size and has_tag(given.tags, item, given.tags[number].name)
  })
    and every number, tag in given.tags {
      if is_mentioned(rules, number, limit) and has_tag(given.tags, item, tag.name) {
        any each in numbers { each == number }
      }
    }
}
