// A slow, plain reading of the spec. It works on the definition's names, and calls none of the
// package's code.
import interactions { Actor, Definition, Exception, Reason, Rule, Verdict }

fn is_kind_of(definition: Definition, tag: Str, ancestor: Str) -> Bool {
  declared = definition.tags.first_where(each => each.name == tag) else panic("an unknown tag")
  tag == ancestor or declared.parents.any(parent => is_kind_of(definition, parent, ancestor))
}

fn meet(definition: Definition, a: [Text], a_tag: Str, b: [Text], b_tag: Str) -> Bool {
  a.any(tag => is_kind_of(definition, tag, a_tag))
    and b.any(tag => is_kind_of(definition, tag, b_tag))
}

// The exceptions that keep a from acting on b under this rule.
fn lifting(definition: Definition, rule: Rule, a: [Text], b: [Text]) -> List<Exception> {
  definition.exceptions.filter(exception => {
    exception.rule == rule.name
      and (meet(definition, a, exception.first, b, exception.second)
        or (rule.direction == :symmetric
          and meet(definition, b, exception.first, a, exception.second)))
  })
}

// Whether a acts on b under this rule.
pub fn acts(definition: Definition, rule: Rule, a: [Text], b: [Text]) -> Bool {
  applies = meet(definition, a, rule.first, b, rule.second)
    or (rule.direction == :symmetric and meet(definition, b, rule.first, a, rule.second))
  applies and lifting(definition, rule, a, b).is_empty()
}

pub fn resolve(definition: Definition, a: [Text], b: [Text]) -> Verdict? {
  for severity, outcome in reverse definition.outcomes {
    rules = definition.rules.filter(rule => rule.outcome == outcome)
    actor: Actor = match (
      rules.any(rule => acts(definition, rule, a, b)),
      rules.any(rule => acts(definition, rule, b, a)),
    ) {
      (true, true) => :both
      (true, false) => :first
      (false, true) => :second
      (false, false) => continue
    }

    return Verdict { outcome, severity, actor }
  }

  none
}

pub fn explain(definition: Definition, a: [Text], b: [Text]) -> List<Reason> {
  var reasons = List<Reason>()
  for severity, outcome in reverse definition.outcomes {
    for rule in definition.rules.filter(each => each.outcome == outcome) {
      is_symmetric = rule.direction == :symmetric
      if meet(definition, a, rule.first, b, rule.second) {
        reasons.push(Reason {
          rule: rule.name,
          first_as: rule.first,
          second_as: rule.second,
          verdict: Verdict { outcome, severity, actor: if is_symmetric { :both } else { :first } },
          lifted_by: lifting(definition, rule, a, b),
        })
      }

      is_repeat = is_symmetric and rule.first == rule.second
      if meet(definition, a, rule.second, b, rule.first) and not is_repeat {
        reasons.push(Reason {
          rule: rule.name,
          first_as: rule.second,
          second_as: rule.first,
          verdict: Verdict { outcome, severity, actor: if is_symmetric { :both } else { :second } },
          lifted_by: lifting(definition, rule, b, a),
        })
      }
    }
  }

  reasons
}
