// A slow, plain reading of the spec. It works on the definition's names, and calls none of the
// package's code.
import interactions { Actor, Definition, Rule, Verdict }

fn is_kind_of(definition: Definition, tag: Str, ancestor: Str) -> Bool {
  declared = definition.tags.first_where(each => each.name == tag) else panic("an unknown tag")
  tag == ancestor or declared.parents.any(parent => is_kind_of(definition, parent, ancestor))
}

fn meet(definition: Definition, a: [Text], a_tag: Str, b: [Text], b_tag: Str) -> Bool {
  a.any(tag => is_kind_of(definition, tag, a_tag))
    and b.any(tag => is_kind_of(definition, tag, b_tag))
}

// Whether a acts on b under this rule.
pub fn acts(definition: Definition, rule: Rule, a: [Text], b: [Text]) -> Bool {
  is_symmetric = rule.direction == :symmetric
  applies = meet(definition, a, rule.first, b, rule.second)
    or (is_symmetric and meet(definition, b, rule.first, a, rule.second))
  is_excepted = definition.exceptions.any(exception => {
    exception.rule == rule.name
      and (meet(definition, a, exception.first, b, exception.second)
        or (is_symmetric and meet(definition, b, exception.first, a, exception.second)))
  })

  applies and not is_excepted
}

pub fn resolve(definition: Definition, a: [Text], b: [Text]) -> Verdict? {
  for severity, outcome in reverse definition.outcomes {
    rules = definition.rules.filter(rule => rule.outcome == outcome)
    actor: Actor = match (
      rules.any(rule => acts(definition, rule, a, b)),
      rules.any(rule => acts(definition, rule, b, a)),
    ) {
      (true, true) => :both
      (true, false) => :first
      (false, true) => :second
      (false, false) => continue
    }

    return Verdict { outcome, severity, actor }
  }

  none
}
