// A slow, plain reading of the spec. It works on the definition's names, and calls none of the
// package's code.
import interactions { Actor, Definition, Exception, NameKind, Problem, Reason, Rule, Verdict }

fn is_kind_of(definition: Definition, tag: Str, ancestor: Str) -> Bool {
  declared = definition.tags.first_where(each => each.name == tag) else panic("an unknown tag")
  tag == ancestor or declared.parents.any(parent => is_kind_of(definition, parent, ancestor))
}

fn meet(definition: Definition, a: [Text], a_tag: Str, b: [Text], b_tag: Str) -> Bool {
  a.any(tag => is_kind_of(definition, tag, a_tag))
    and b.any(tag => is_kind_of(definition, tag, b_tag))
}

// The exceptions that lift the way round in which a has the rule's first tag.
fn lifting(definition: Definition, rule: Rule, a: [Text], b: [Text]) -> List<Exception> {
  definition.exceptions.filter(exception => {
    exception.rule == rule.name
      and (meet(definition, a, exception.first, b, exception.second)
        or (rule.direction == :symmetric
          and rule.first == rule.second
          and meet(definition, b, exception.first, a, exception.second)))
  })
}

fn stands_this_way(definition: Definition, rule: Rule, a: [Text], b: [Text]) -> Bool {
  meet(definition, a, rule.first, b, rule.second) and lifting(definition, rule, a, b).is_empty()
}

// Whether a acts on b under this rule.
pub fn acts(definition: Definition, rule: Rule, a: [Text], b: [Text]) -> Bool {
  stands_this_way(definition, rule, a, b)
    or (rule.direction == :symmetric and stands_this_way(definition, rule, b, a))
}

pub fn resolve(definition: Definition, a: [Text], b: [Text]) -> Verdict? {
  for severity, outcome in reverse definition.outcomes {
    rules = definition.rules.filter(rule => rule.outcome == outcome)
    actor: Actor = match (
      rules.any(rule => acts(definition, rule, a, b)),
      rules.any(rule => acts(definition, rule, b, a)),
    ) {
      (true, true) => :both
      (true, false) => :first
      (false, true) => :second
      (false, false) => continue
    }

    return Verdict { outcome, severity, actor }
  }

  none
}

pub fn explain(definition: Definition, a: [Text], b: [Text]) -> List<Reason> {
  var reasons = List<Reason>()
  for severity, outcome in reverse definition.outcomes {
    for rule in definition.rules.filter(each => each.outcome == outcome) {
      is_symmetric = rule.direction == :symmetric
      if meet(definition, a, rule.first, b, rule.second) {
        reasons.push(Reason {
          rule: rule.name,
          first_as: rule.first,
          second_as: rule.second,
          verdict: Verdict { outcome, severity, actor: if is_symmetric { :both } else { :first } },
          lifted_by: lifting(definition, rule, a, b),
        })
      }

      is_repeat = is_symmetric and rule.first == rule.second
      if meet(definition, a, rule.second, b, rule.first) and not is_repeat {
        reasons.push(Reason {
          rule: rule.name,
          first_as: rule.second,
          second_as: rule.first,
          verdict: Verdict { outcome, severity, actor: if is_symmetric { :both } else { :second } },
          lifted_by: lifting(definition, rule, b, a),
        })
      }
    }
  }

  reasons
}

// Every name that's declared twice, or used and not declared.
pub fn name_problems(definition: Definition) -> List<Problem> {
  Definition { outcomes, tags, rules, exceptions } = definition
  used_tags = tags.flat_map(tag => tag.parents)
    + rules.flat_map(rule => [rule.first, rule.second])
    + exceptions.flat_map(exception => [exception.first, exception.second])
  problems_among(:tag, tags.map(tag => tag.name), used_tags)
    + problems_among(:outcome, outcomes, rules.map(rule => rule.outcome))
    + problems_among(:rule, rules.map(rule => rule.name), exceptions.map(each => each.rule))
}

fn problems_among(kind: NameKind, declared: [Text], used: [Text]) -> List<Problem> {
  repeated = declared.filter(name => declared.count(other => other == name) > 1)
  unknown = used.filter(name => not declared.has(name))
  repeated.map(name => Problem.duplicate(kind, name))
    + unknown.map(name => Problem.unknown(kind, name))
}

// Takes away tags that have no parent left, until only cycles and their descendants remain.
pub fn has_cycle(definition: Definition) -> Bool {
  var left = copy definition.tags
  while left.find_where(tag => not left.any(other => tag.parents.has(other.name))) is some(root) {
    left.remove(root)
  }

  not left.is_empty()
}

// Whether these are different tags, each with the next as a parent, and the last with the first.
pub fn is_cycle(definition: Definition, names: [Text]) -> Bool {
  not names.is_empty() and Set.of(names).size == names.size and every i in 0..names.size {
    definition.tags.any(
      tag => tag.name == names[i] and tag.parents.has(names[(i + 1) % names.size])
    )
  }
}
